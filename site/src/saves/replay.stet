// Bringing a saved party back, by playing it again.
part of saves

// The saved rounds are played again by the rules, so no save can hold a party that breaks them. It
// stops at the first round that's refused.
pub fn Saves.resume(self, cake: Cake) -> Party {
  claim result.cake == cake
  claim if not @progress.has(cake.name()) {
    result.served.is_empty() and result.is_at_start_of_round()
  }

  // A hint counts against its own cake, and no other.
  claim result.had_hint == (@progress.get(cake.name()) is some(saved) and saved.had_hint)

  // A party that was remembered comes back as it was left.
  claim every left: Party {
    if left.cake == cake and @progress.get(cake.name()) is some(saved) and records(saved, left) {
      result.served.size == left.served.size
        and follows(result, left)
        and looks_like(result.plates, left.plates)
        and every place: Place {
          row(result.plates.tiles, place) == row(left.plates.tiles, place)
        }
    }
  } by {
    every_row_is_alike(result.plates, left.plates)
  }

  var party = Party(cake)
  progress = @progress.get(cake.name()) else return party
  if progress.had_hint { party.note_hint() }
  for round, plates in progress.served {
    invariant party.cake == cake and party.served.size == round
    invariant party.had_hint == progress.had_hint
    invariant every left: Party {
      if left.cake == cake and records(progress, left) { follows(party, left) }
    }

    seat(edit party, plates)
    prove every left: Party {
      if left.cake == cake and records(progress, left) {
        looks_like(party.plates, left.served[round]) and party.plates.is_stand_empty()
      }
    } by {
      stand_is_alike(party.plates, left.served[round])
    }

    if not party.serve() {
      // A round that was really served is never refused.
      prove every left: Party { not (left.cake == cake and records(progress, left)) }
      return party
    }
  }

  seat(edit party, progress.plates)
  line_up(edit party, progress.stand)
  party
}

// Each round that `party` has served looks like the same round of `other`.
spec fn follows(party: Party, other: Party) -> Bool {
  every round, plates in party.served {
    round < other.served.size and looks_like(plates, other.served[round])
  }
}

// The same tiles are on each plate in the same order.
spec fn looks_like(one: Plates, other: Plates) -> Bool {
  one.guests == other.guests and one.letters == other.letters and every guest in 0..one.guests {
    row(one.tiles, :plate(guest)) == row(other.tiles, :plate(guest))
  }
}

fn seat(edit party: Party, plates: Seating) {
  spec is_open = old party.served.size < round_count
  claim party.cake == old party.cake and identical(party.served, old party.served)
  claim party.had_hint == old party.had_hint
  claim every saved: Plates {
    if is_open
        and saved.letters == party.plates.letters
        and saved.guests == party.plates.guests
        and seats(plates, saved) {
      looks_like(party.plates, saved)
    }
  } by {
    has_no_repeats(plates, saved)
    ids_decide(party.plates, saved)
  }

  spec is_sound = is_open and fits(plates, party.plates.guests, party.plates.letters.size)
  for id in 0..party.plates.tiles.size {
    invariant if is_open {
      every guest in 0..party.plates.guests {
        every tile in row(party.plates.tiles, :plate(guest)) { tile.id >= id }
      }
    }

    party.move_to_end(id, :stand)
  }

  for guest, ids in plates {
    invariant if is_sound { is_seated_up_to(party.plates, plates, guest, 0) }

    for at, id in ids {
      invariant if is_sound { is_seated_up_to(party.plates, plates, guest, at) }

      spec before = party.plates
      party.move_to_end(id, :plate(guest))
      proof if is_sound { one_more_seated(before, party.plates, plates, guest, at) }
    }
  }
}

// Puts the letters that are left on the stand in order. An older save names none of them.
fn line_up(edit party: Party, ids: [Int]) {
  spec is_open = old party.served.size < round_count
  spec seated = old party.plates
  claim party.cake == old party.cake and identical(party.served, old party.served)
  claim party.had_hint == old party.had_hint
  claim every saved: Plates {
    if has_stand(saved, seated, ids) {
      looks_like(party.plates, saved)
        and row(party.plates.tiles, :stand) == row(saved.tiles, :stand)
    }
  } by {
    if is_open {
      nothing_else_on_stand(party.plates, saved)
    } else {
      stand_is_alike(saved, party.plates)
    }
  }

  for at, id in ids {
    invariant if not is_open { identical(party, old party) }
    invariant every saved: Plates {
      if is_open and has_stand(saved, seated, ids) { is_lined_up_to(party.plates, saved, at) }
    }

    spec before = party.plates
    party.move(id, :stand, at)
    prove every saved: Plates {
      if is_open and has_stand(saved, seated, ids) { is_lined_up_to(party.plates, saved, at + 1) }
    } by {
      one_more_in_line(before, party.plates, saved, at)
    }
  }
}
