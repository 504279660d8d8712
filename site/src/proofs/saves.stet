part of saves

// There's a list for each guest, and they name real tiles, none of them twice.
spec fn fits(seating: [List<Int>], guests: Int, tiles: Int) -> Bool {
  seating.size == guests and every guest, ids in seating {
    every at, id in ids {
      0 <= id < tiles and every other, others in seating {
        every other_at, other_id in others { id != other_id or (guest == other and at == other_at) }
      }
    }
  }
}

// The guests before `guest` have all their tiles, that one has the first `count`, and the rest have
// none.
spec fn is_seated_up_to(now: Plates, seating: [List<Int>], guest: Int, count: Int) -> Bool {
  every other, ids in seating {
    ids_on(now.tiles, other)
      == if other < guest {
        ids[..]
      } else if other == guest and 0 <= count <= ids.size {
        ids[..count]
      } else {
        []
      }
  }
}

proof fn one_more_seated(before: Plates, after: Plates, seating: [List<Int>], guest: Int, at: Int) {
  require fits(seating, before.guests, before.letters.size),
    0 <= guest < seating.size,
    0 <= at < seating[guest].size

  spec id = seating[guest][at]

  require is_seated_up_to(before, seating, guest, at),
    plates.is_moved(before, after, id, :plate(guest), before.tiles.size)

  claim is_seated_up_to(after, seating, guest, at + 1)

  prove every other in 0..seating.size {
    ids_on(after.tiles, other)
      == ids_on(before.tiles, other) + if other == guest { [id] } else { [] }
  } by {
    spec own = row(before.tiles, :plate(other))
    filter_all(own, tile => tile.id != id)
  }
}

proof fn has_no_repeats(seating: [List<Int>], saved: Plates) {
  require seats(seating, saved)
  claim fits(seating, saved.guests, saved.letters.size)

  prove every guest, ids in seating {
    every at, id in ids {
      saved.tiles.has(row(saved.tiles, :plate(guest))[at])
        and row(saved.tiles, :plate(guest))[at].id == id
        and row(saved.tiles, :plate(guest))[at].place == :plate(guest)
    }
  }
}

// An id is enough to say which letter a tile has.
proof fn ids_decide(one: Plates, other: Plates) {
  require one.guests == other.guests, one.letters == other.letters
  require every guest in 0..one.guests { ids_on(one.tiles, guest) == ids_on(other.tiles, guest) }
  claim looks_like(one, other)

  prove every guest in 0..one.guests {
    row(one.tiles, :plate(guest)) == row(other.tiles, :plate(guest))
  }
}

// Every tile is somewhere, so if the plates are alike and one stand is empty, the other is too.
proof fn stand_is_alike(one: Plates, other: Plates) {
  require looks_like(one, other), every tile in other.tiles { tile.place != :stand }
  claim every tile in one.tiles { tile.place != :stand }

  prove every twin in other.tiles { one.tiles.has(twin) } by {
    if twin.place is :plate(guest) {
      prove row(other.tiles, :plate(guest)).has(twin)
      prove row(one.tiles, :plate(guest)).has(twin)
    }
  }

  prove every tile in one.tiles {
    any twin in other.tiles { twin.id == tile.id }
  }
}
