// What's kept in the browser between visits.
import json { Json }
import time { Date }
import ./cakes { Cake, CakeDay, Classic }
import ./cherries
import ./party { Party, round_count }
import ./plates { Place, Plates, ids_on, row }

part proofs/saves

// The ids of the tiles on each plate.
type Seating = List<List<Int>>

pub data Progress {
  served: List<Seating> = [],
  plates: Seating = [],
  stand: List<Int> = [],
  had_hint: Bool = false,
}

// The two bests may come from different parties.
pub data Best { grumbles: Int, cherries: Int }

// The maps go by a cake's name.
pub type Saves {
  // The cake that was last open is `day`'s, or else `cake`. A tab that still has the release from
  // before the days can read this, where a date in `cake` would make it throw the whole save away.
  cake: Classic = :birthday,
  day: CakeDay? = none,
  pub readonly progress: Map<Text, Progress> = Map(),
  pub readonly bests: Map<Text, Best> = Map(),
}
  // However a later party goes, it can't spoil a best.
  claim every method {
    every name, best in old @bests {
      @bests.get(name) is some(now)
        and now.grumbles <= best.grumbles
        and now.cherries >= best.cherries
    }
  }

Progress is Json
Best is Json
pub Saves is Json

pub fn Saves.new() -> Saves { Saves {} }

pub fn Saves.last_open(self) -> Cake {
  if @day is some(day) { :daily(day) } else { :classic(@cake) }
}

pub fn Saves.set_last_open(edit self, cake: Cake) {
  claim @last_open() == cake

  // No party, hint or best is touched.
  claim identical(@progress, old @progress) and identical(@bests, old @bests)

  match cake {
    :classic(classic) => (@cake, @day) = (classic, none)
    :daily(day) => @day = day
  }
}

pub fn Saves.remember(edit self, party: Party) {
  spec name = party.cake.name()
  spec earned = Best { grumbles: party.grumbles(), cherries: cherries.count_won(party) }

  // Only a finished party sets a best, and each half of it is the better of the old and the new.
  claim if party.served.size < round_count {
    identical(@bests, old @bests)
  } else if (old @bests).get(name) is some(was) {
    @bests.get(name) == Best {
      grumbles: min(was.grumbles, earned.grumbles),
      cherries: max(was.cherries, earned.cherries),
    }
  } else {
    @bests.get(name) == earned
  }

  // It's this party that's open next time, and no other cake's party or best is touched.
  claim @progress.get(name) is some(progress) and records(progress, party)
  claim @last_open() == party.cake
  claim every other: Text {
    if other != name {
      @bests.get(other) == (old @bests).get(other)
        and @progress.get(other) == (old @progress).get(other)
    }
  }

  @set_last_open(party.cake)
  @progress[party.cake.name()] = progress_of(party)
  if not party.is_over() { return }
  latest = Best { grumbles: party.grumbles(), cherries: cherries.count_won(party) }
  @bests.get_or_insert(party.cake.name(), latest).improve(latest)
}

fn Best.improve(edit self, other: Best) {
  @grumbles = min(@grumbles, other.grumbles)
  @cherries = max(@cherries, other.cherries)
}

// Takes in what other tabs have saved while this one couldn't. Both sides began from `base`.
pub fn Saves.merge(edit self, theirs: Saves, base: Saves) {
  // Their bests are kept, as well as this side's.
  claim every name, best in theirs.bests {
    @bests.get(name) is some(now)
      and now.grumbles <= best.grumbles
      and now.cherries >= best.cherries
  }

  // Each half of a best is one that a side had, so none is better than was earned.
  claim every name, now in @bests {
    comes_from(now, (old @bests).get(name), theirs.bests.get(name))
  }

  // A cake that only one side has played gets that side's party.
  claim every name, saved in theirs.progress {
    if (old @progress).get(name) == base.progress.get(name) { @progress.get(name) == saved }
  }

  claim every name, own in old @progress {
    if not theirs.progress.has(name) or theirs.progress.get(name) == base.progress.get(name) {
      @progress.get(name) == own
    }
  }

  // One that both have played gets the party with more rounds, or this side's if they're level.
  claim every name, own in old @progress {
    if theirs.progress.get(name) is some(saved)
        and base.progress.get(name) != own
        and base.progress.get(name) != saved {
      @progress.get(name) == if saved.served.size > own.served.size { saved } else { own }
    }
  }

  (@cake, @day) = (theirs.cake, theirs.day)
  for name, best in theirs.bests { @bests.get_or_insert(name, best).improve(best) }
  for name, saved in theirs.progress {
    invariant every cake: Text {
      @progress.get(cake)
        == if theirs.progress.get(cake) is some(other)
            and not _rest.has(cake)
            and replaces(other, (old @progress).get(cake), base.progress.get(cake)) {
              some(other)
            } else {
              (old @progress).get(cake)
            }
    }

    if replaces(saved, @progress.get(name), base.progress.get(name)) { @progress[name] = saved }
  }
}

spec fn comes_from(best: Best, own: Best?, theirs: Best?) -> Bool {
  (best.grumbles == own?.grumbles or best.grumbles == theirs?.grumbles)
    and (best.cherries == own?.cherries or best.cherries == theirs?.cherries)
}

fn replaces(saved: Progress, unsaved: read Progress?, base: read Progress?) -> Bool {
  own = unsaved else return true
  base == own or (base != saved and saved.served.size > own.served.size)
}

// Whether what's saved for this party's cake is some other party, or this one at another point.
pub fn Saves.has_another(self, party: Party) -> Bool {
  saved = @progress.get(party.cake.name()) else return false
  own = progress_of(party)

  // An older save may not be what it reopens as, such as one that served a word since removed.
  saved != own and progress_of(@resume(party.cake)) != own
}

fn progress_of(party: Party) -> Progress {
  claim records(result, party)

  Progress {
    served: party.served.map(seating),
    plates: seating(party.plates),
    stand: party.plates.on(:stand).map(tile => tile.id),
    had_hint: party.had_hint,
  }
}

// What a save has to say, to stand for this party.
spec fn records(progress: Progress, party: Party) -> Bool {
  progress.served.size == party.served.size
    and (every round, plates in party.served { seats(progress.served[round], plates) })
    and seats(progress.plates, party.plates)
    and progress.stand == row(party.plates.tiles, :stand).map(tile => tile.id)
    and progress.had_hint == party.had_hint
}

spec fn seats(seating: [List<Int>], plates: Plates) -> Bool {
  seating.size == plates.guests
    and every guest, ids in seating { ids == ids_on(plates.tiles, guest) }
}

// The same tiles are on each plate in the same order.
spec fn looks_like(one: Plates, other: Plates) -> Bool {
  one.guests == other.guests and one.letters == other.letters and every guest in 0..one.guests {
    row(one.tiles, :plate(guest)) == row(other.tiles, :plate(guest))
  }
}

fn seating(plates: Plates) -> Seating {
  claim seats(result, plates)

  List.filled_by(plates.guests, guest => plates.on(:plate(guest)).map(tile => tile.id))
}

// Only looking at a cake doesn't begin it.
pub fn Saves.has_begun(self, cake: Cake) -> Bool {
  if @bests.has(cake.name()) { return true }
  saved = @progress.get(cake.name()) else return false
  saved.had_hint or not saved.served.is_empty() or saved.plates.any(ids => not ids.is_empty())
}

// A player who flies west may have begun a day that hasn't come yet.
pub fn Saves.can_open(self, day: CakeDay, today: Date) -> Bool {
  spec name = Cake.daily(day).name()
  claim if day <= today { result }

  // Nobody gets an early look at a cake, or is shut out of one that they've served a round of.
  claim if day > today and not @progress.has(name) and not @bests.has(name) { not result }
  claim if @progress.get(name) is some(saved) and saved.served.size > 0 { result }

  day <= today or @has_begun(:daily(day))
}

// The cake that a link with this name opens, or none if the link can't be followed.
pub fn Saves.linked_cake(self, name: Str, today: Date) -> Cake? {
  claim if result is some(cake) { cake.name() == name }
  claim every classic: Classic {
    if classic.name == name { result == Cake.classic(classic) }
  }

  claim every day: CakeDay {
    if Cake.daily(day).name() == name and @can_open(day, today) { result == Cake.daily(day) }
  }

  // A link gives nobody an early look at a cake.
  claim if result is some(:daily(day)) and day > today {
    @progress.has(name) or @bests.has(name) or @day == day
  }

  cake = try Cake.from_name(name)
  if cake is :daily(day) and cake != @last_open() and not @can_open(day, today) { return none }
  cake
}

// It's none if no day's cake can be opened, as before 2027.
pub fn Saves.last_day_to_open(self, today: Date) -> CakeDay? {
  played = @progress.keys().filter_map(name => Date.parse(name))
  (played + [today]).filter_map(date => CakeDay.of(date)).filter(day => @can_open(day, today)).max()
}

// The saved rounds are played again by the rules, so no save can hold a party that breaks them. It
// stops at the first round that's refused.
pub fn Saves.resume(self, cake: Cake) -> Party {
  claim result.cake == cake
  claim if not @progress.has(cake.name()) {
    result.served.is_empty() and result.is_at_start_of_round()
  }

  // A hint counts against its own cake, and no other.
  claim result.had_hint == (@progress.get(cake.name()) is some(saved) and saved.had_hint)

  // A party that was remembered comes back as it was left.
  claim every left: Party {
    if left.cake == cake and @progress.get(cake.name()) is some(saved) and records(saved, left) {
      result.served.size == left.served.size
        and follows(result, left)
        and looks_like(result.plates, left.plates)
        and every place: Place {
          row(result.plates.tiles, place) == row(left.plates.tiles, place)
        }
    }
  } by {
    every_row_is_alike(result.plates, left.plates)
  }

  var party = Party(cake)
  progress = @progress.get(cake.name()) else return party
  if progress.had_hint { party.note_hint() }
  for round, plates in progress.served {
    invariant party.cake == cake and party.served.size == round
    invariant party.had_hint == progress.had_hint
    invariant every left: Party {
      if left.cake == cake and records(progress, left) { follows(party, left) }
    }

    seat(edit party, plates)
    prove every left: Party {
      if left.cake == cake and records(progress, left) {
        looks_like(party.plates, left.served[round]) and party.plates.is_stand_empty()
      }
    } by {
      stand_is_alike(party.plates, left.served[round])
    }

    if not party.serve() {
      // A round that was really served is never refused.
      prove every left: Party { not (left.cake == cake and records(progress, left)) }
      return party
    }
  }

  seat(edit party, progress.plates)
  line_up(edit party, progress.stand)
  party
}

// Each round that `party` has served looks like the same round of `other`.
spec fn follows(party: Party, other: Party) -> Bool {
  every round, plates in party.served {
    round < other.served.size and looks_like(plates, other.served[round])
  }
}

fn seat(edit party: Party, plates: Seating) {
  spec is_open = old party.served.size < round_count
  claim party.cake == old party.cake and identical(party.served, old party.served)
  claim party.had_hint == old party.had_hint
  claim every saved: Plates {
    if is_open
        and saved.letters == party.plates.letters
        and saved.guests == party.plates.guests
        and seats(plates, saved) {
      looks_like(party.plates, saved)
    }
  } by {
    has_no_repeats(plates, saved)
    ids_decide(party.plates, saved)
  }

  spec is_sound = is_open and fits(plates, party.plates.guests, party.plates.letters.size)
  for id in 0..party.plates.tiles.size {
    invariant if is_open {
      every guest in 0..party.plates.guests {
        every tile in row(party.plates.tiles, :plate(guest)) { tile.id >= id }
      }
    }

    party.move_to_end(id, :stand)
  }

  for guest, ids in plates {
    invariant if is_sound { is_seated_up_to(party.plates, plates, guest, 0) }

    for at, id in ids {
      invariant if is_sound { is_seated_up_to(party.plates, plates, guest, at) }

      spec before = party.plates
      party.move_to_end(id, :plate(guest))
      proof if is_sound { one_more_seated(before, party.plates, plates, guest, at) }
    }
  }
}

// Puts the letters that are left on the stand in order. An older save names none of them.
fn line_up(edit party: Party, ids: [Int]) {
  spec is_open = old party.served.size < round_count
  spec seated = old party.plates
  claim party.cake == old party.cake and identical(party.served, old party.served)
  claim party.had_hint == old party.had_hint
  claim every saved: Plates {
    if has_stand(saved, seated, ids) {
      looks_like(party.plates, saved)
        and row(party.plates.tiles, :stand) == row(saved.tiles, :stand)
    }
  } by {
    if is_open {
      nothing_else_on_stand(party.plates, saved)
    } else {
      stand_is_alike(saved, party.plates)
    }
  }

  for at, id in ids {
    invariant if not is_open { identical(party, old party) }
    invariant every saved: Plates {
      if is_open and has_stand(saved, seated, ids) { is_lined_up_to(party.plates, saved, at) }
    }

    spec before = party.plates
    party.move(id, :stand, at)
    prove every saved: Plates {
      if is_open and has_stand(saved, seated, ids) { is_lined_up_to(party.plates, saved, at + 1) }
    } by {
      one_more_in_line(before, party.plates, saved, at)
    }
  }
}
