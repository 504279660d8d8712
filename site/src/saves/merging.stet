// Squaring one tab's work with what other tabs have saved.
part of saves

// Whether what's saved for this party's cake is some other party, or this one at another point.
// It's false if nothing is saved for that cake.
pub fn Saves.party_differs_from(self, party: Party) -> Bool {
  saved = @progress.get(party.cake.name()) else return false
  own = progress_of(party)

  // An older save may not be what it reopens as, such as one that served a word since removed.
  saved != own and progress_of(@resume(party.cake)) != own
}

// Takes in what other tabs have saved while this one couldn't. Both sides began from `base`.
pub fn Saves.merge(edit self, theirs: Saves, base: Saves) {
  // Their bests are kept, as well as this side's.
  claim every name, best in theirs.bests {
    @bests.get(name) is some(now)
      and now.grumbles <= best.grumbles
      and now.cherries >= best.cherries
  }

  // Each half of a best is one that a side had, so none is better than was earned.
  claim every name, now in @bests {
    comes_from(now, (old @bests).get(name), theirs.bests.get(name))
  }

  // A cake that only one side has played gets that side's party.
  claim every name, saved in theirs.progress {
    if (old @progress).get(name) == base.progress.get(name) { @progress.get(name) == saved }
  }

  claim every name, own in old @progress {
    if not theirs.progress.has(name) or theirs.progress.get(name) == base.progress.get(name) {
      @progress.get(name) == own
    }
  }

  // One that both have played gets the party with more rounds, or this side's if they're level.
  claim every name, own in old @progress {
    if theirs.progress.get(name) is some(saved)
        and base.progress.get(name) != own
        and base.progress.get(name) != saved {
      @progress.get(name) == if saved.served.size > own.served.size { saved } else { own }
    }
  }

  (@cake, @day) = (theirs.cake, theirs.day)
  for name, best in theirs.bests { @bests.get_or_insert(name, best).improve(best) }
  for name, saved in theirs.progress {
    invariant every cake: Text {
      @progress.get(cake)
        == if theirs.progress.get(cake) is some(other)
            and not _rest.has(cake)
            and replaces(other, (old @progress).get(cake), base.progress.get(cake)) {
              some(other)
            } else {
              (old @progress).get(cake)
            }
    }

    if replaces(saved, @progress.get(name), base.progress.get(name)) { @progress[name] = saved }
  }
}

spec fn comes_from(best: Best, own: Best?, theirs: Best?) -> Bool {
  (best.grumbles == own?.grumbles or best.grumbles == theirs?.grumbles)
    and (best.cherries == own?.cherries or best.cherries == theirs?.cherries)
}

fn replaces(saved: Progress, unsaved: read Progress?, base: read Progress?) -> Bool {
  own = unsaved else return true
  base == own or (base != saved and saved.served.size > own.served.size)
}
