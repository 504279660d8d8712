// What's kept in the browser between visits.
import json { Json }
import ./cakes { Cake }
import ./cherries
import ./party { Party, round_count }
import ./plates { Plates }

// The ids of the tiles on each plate.
type Seating = List<List<Int>>

pub data Progress { served: List<Seating> = [], plates: Seating = [], had_hint: Bool = false }

// The two bests may come from different parties.
pub data Best { grumbles: Int, cherries: Int }

// The maps go by a cake's name.
pub type Saves {
  pub readonly cake: Cake = :birthday,
  pub readonly progress: Map<Text, Progress> = Map(),
  pub readonly bests: Map<Text, Best> = Map(),
}
  // However a later party goes, it can't spoil a best.
  claim every method {
    every name, best in old @bests {
      @bests.get(name) is some(now)
        and now.grumbles <= best.grumbles
        and now.cherries >= best.cherries
    }
  }

Progress is Json
Best is Json
pub Saves is Json

pub fn Saves.new() -> Saves { Saves {} }

pub fn Saves.remember(edit self, party: Party, had_hint: Bool) {
  spec name = party.cake.name
  spec earned = Best { grumbles: party.grumbles(), cherries: cherries.count_won(party, had_hint) }

  // Only a finished party sets a best, and each half of it is the better of the old and the new.
  claim if party.served.size < round_count {
    identical(@bests, old @bests)
  } else if (old @bests).get(name) is some(was) {
    @bests.get(name) == Best {
      grumbles: min(was.grumbles, earned.grumbles),
      cherries: max(was.cherries, earned.cherries),
    }
  } else {
    @bests.get(name) == earned
  }

  // It's this party that's open next time, and no other cake's party or best is touched.
  claim @cake == party.cake and @had_hint(party.cake) == had_hint
  claim every other: Text {
    if other != name {
      @bests.get(other) == (old @bests).get(other)
        and @progress.get(other) == (old @progress).get(other)
    }
  }

  @cake = party.cake
  @progress[party.cake.name] = Progress {
    served: party.served.map(seating),
    plates: seating(party.plates),
    had_hint,
  }

  if not party.is_over() { return }
  latest = Best { grumbles: party.grumbles(), cherries: cherries.count_won(party, had_hint) }
  edit best = @bests.get_or_insert(party.cake.name, latest)
  best.grumbles = min(best.grumbles, latest.grumbles)
  best.cherries = max(best.cherries, latest.cherries)
}

fn seating(plates: Plates) -> Seating {
  List.filled_by(plates.guests, guest => plates.on(:plate(guest)).map(tile => tile.id))
}

pub fn Saves.had_hint(self, cake: Cake) -> Bool { @progress.get(cake.name)?.had_hint else false }

// The saved rounds are played again by the rules, so no save can hold a party that breaks them. It
// stops at the first round that's refused.
pub fn Saves.resume(self, cake: Cake) -> Party {
  var party = Party(cake)
  progress = @progress.get(cake.name) else return party
  for round in progress.served {
    seat(edit party, round)
    if not party.serve() { return party }
  }

  seat(edit party, progress.plates)
  party
}

fn seat(edit party: Party, plates: Seating) {
  for id in 0..party.plates.tiles.size { party.move_to_end(id, :stand) }
  for guest, ids in plates {
    for id in ids { party.move_to_end(id, :plate(guest)) }
  }
}
