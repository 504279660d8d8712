// What's kept in the browser between visits.
import json { Json }
import ./cakes { Cake }
import ./cherries
import ./party { Party }
import ./plates { Plates }

// The ids of the tiles on each plate.
type Seating = List<List<Int>>

pub data Progress { served: List<Seating> = [], plates: Seating = [], had_hint: Bool = false }

// The two bests may come from different parties.
pub data Best { grumbles: Int, cherries: Int }

// The maps go by a cake's name.
pub data Saves {
  cake: Cake = :birthday,
  progress: Map<Text, Progress> = Map(),
  bests: Map<Text, Best> = Map(),
}

Progress is Json
Best is Json
Saves is Json

pub fn Saves.remember(edit self, party: Party, had_hint: Bool) {
  // However a later party goes, it can't spoil a best.
  claim every name, best in old @bests {
    @bests.get(name) is some(now)
      and now.grumbles <= best.grumbles
      and now.cherries >= best.cherries
  }

  @cake = party.cake
  @progress[party.cake.name] = Progress {
    served: party.served.map(seating),
    plates: seating(party.plates),
    had_hint,
  }

  if not party.is_over() { return }
  latest = Best { grumbles: party.grumbles(), cherries: cherries.count_won(party, had_hint) }
  edit best = @bests.get_or_insert(party.cake.name, latest)
  best.grumbles = min(best.grumbles, latest.grumbles)
  best.cherries = max(best.cherries, latest.cherries)
}

fn seating(plates: Plates) -> Seating {
  List.filled_by(plates.guests, guest => plates.on(:plate(guest)).map(tile => tile.id))
}

pub fn Saves.had_hint(self, cake: Cake) -> Bool { @progress.get(cake.name)?.had_hint else false }

// The saved rounds are played again by the rules, so no save can hold a party that breaks them. It
// stops at the first round that's refused.
pub fn Saves.resume(self, cake: Cake) -> Party {
  var party = Party(cake)
  progress = @progress.get(cake.name) else return party
  for round in progress.served {
    seat(edit party, round)
    if not party.serve() { return party }
  }

  seat(edit party, progress.plates)
  party
}

fn seat(edit party: Party, plates: Seating) {
  for id in 0..party.plates.tiles.size { party.move_to_end(id, :stand) }
  for guest, ids in plates {
    for id in ids { party.move_to_end(id, :plate(guest)) }
  }
}
