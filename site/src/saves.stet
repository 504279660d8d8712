// What's kept in the browser between visits: each cake's party and its best. The parts in saves/
// merge two tabs' saves, say which cakes may be opened, and replay a party.
import json { Json }
import time { Date }
import ./cakes { Cake, CakeDay, Classic }
import ./cherries
import ./party { Party, round_count }
import ./plates { Place, Plates, ids_on, row }

part saves/merging, saves/opening, saves/replay, proofs/replay

// The ids of the tiles on each plate.
type Seating = List<List<Int>>

pub data Progress {
  served: List<Seating> = [],
  plates: Seating = [],
  stand: List<Int> = [],
  had_hint: Bool = false,
}

// The two bests may come from different parties.
pub data Best { grumbles: Int, cherries: Int }

// The maps go by a cake's name.
pub type Saves {
  // The cake that was last open is `day`'s, or else `cake`. A tab that still has the release from
  // before the days can read this, where a date in `cake` would make it throw the whole save away.
  cake: Classic = :birthday,
  day: CakeDay? = none,
  pub readonly progress: Map<Text, Progress> = Map(),
  pub readonly bests: Map<Text, Best> = Map(),
}
  // However a later party goes, it can't spoil a best.
  claim every method {
    every name, best in old @bests {
      @bests.get(name) is some(now)
        and now.grumbles <= best.grumbles
        and now.cherries >= best.cherries
    }
  }

Progress is Json
Best is Json
pub Saves is Json

pub fn Saves.new() -> Saves { Saves {} }

pub fn Saves.last_open(self) -> Cake {
  if @day is some(day) { :daily(day) } else { :classic(@cake) }
}

pub fn Saves.set_last_open(edit self, cake: Cake) {
  claim @last_open() == cake

  // No party, hint or best is touched.
  claim identical(@progress, old @progress) and identical(@bests, old @bests)

  match cake {
    :classic(classic) => (@cake, @day) = (classic, none)
    :daily(day) => @day = day
  }
}

pub fn Saves.remember(edit self, party: Party) {
  spec name = party.cake.name()
  spec earned = Best { grumbles: party.grumbles(), cherries: cherries.count_won(party) }

  // Only a finished party sets a best, and each half of it is the better of the old and the new.
  claim if party.served.size < round_count {
    identical(@bests, old @bests)
  } else if (old @bests).get(name) is some(was) {
    @bests.get(name) == Best {
      grumbles: min(was.grumbles, earned.grumbles),
      cherries: max(was.cherries, earned.cherries),
    }
  } else {
    @bests.get(name) == earned
  }

  // It's this party that's open next time, and no other cake's party or best is touched.
  claim @progress.get(name) is some(progress) and records(progress, party)
  claim @last_open() == party.cake
  claim every other: Text {
    if other != name {
      @bests.get(other) == (old @bests).get(other)
        and @progress.get(other) == (old @progress).get(other)
    }
  }

  @set_last_open(party.cake)
  @progress[party.cake.name()] = progress_of(party)
  if not party.is_over() { return }
  latest = Best { grumbles: party.grumbles(), cherries: cherries.count_won(party) }
  @bests.get_or_insert(party.cake.name(), latest).improve(latest)
}

fn Best.improve(edit self, other: Best) {
  @grumbles = min(@grumbles, other.grumbles)
  @cherries = max(@cherries, other.cherries)
}

fn progress_of(party: Party) -> Progress {
  claim records(result, party)

  Progress {
    served: party.served.map(seating),
    plates: seating(party.plates),
    stand: party.plates.on(:stand).map(tile => tile.id),
    had_hint: party.had_hint,
  }
}

fn seating(plates: Plates) -> Seating {
  claim seats(result, plates)

  List.filled_by(plates.guests, guest => plates.on(:plate(guest)).map(tile => tile.id))
}

// What a save has to say, to stand for this party.
spec fn records(progress: Progress, party: Party) -> Bool {
  progress.served.size == party.served.size
    and (every round, plates in party.served { seats(progress.served[round], plates) })
    and seats(progress.plates, party.plates)
    and progress.stand == row(party.plates.tiles, :stand).map(tile => tile.id)
    and progress.had_hint == party.had_hint
}

spec fn seats(seating: [List<Int>], plates: Plates) -> Bool {
  seating.size == plates.guests
    and every guest, ids in seating { ids == ids_on(plates.tiles, guest) }
}
