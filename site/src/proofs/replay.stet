part of saves

// There's a list for each guest, and they name real tiles, none of them twice.
spec fn fits(seating: [List<Int>], guests: Int, tiles: Int) -> Bool {
  seating.size == guests and every guest, ids in seating {
    every at, id in ids {
      0 <= id < tiles and every other, others in seating {
        every other_at, other_id in others { id != other_id or (guest == other and at == other_at) }
      }
    }
  }
}

// The guests before `guest` have all their tiles, that one has the first `count`, and the rest have
// none.
spec fn is_seated_up_to(now: Plates, seating: [List<Int>], guest: Int, count: Int) -> Bool {
  every other, ids in seating {
    ids_on(now.tiles, other)
      == if other < guest {
        ids[..]
      } else if other == guest and 0 <= count <= ids.size {
        ids[..count]
      } else {
        []
      }
  }
}

proof fn one_more_seated(before: Plates, after: Plates, seating: [List<Int>], guest: Int, at: Int) {
  require fits(seating, before.guests, before.letters.size),
    0 <= guest < seating.size,
    0 <= at < seating[guest].size

  spec id = seating[guest][at]

  require is_seated_up_to(before, seating, guest, at),
    plates.is_moved(before, after, id, :plate(guest), before.tiles.size)

  claim is_seated_up_to(after, seating, guest, at + 1)

  prove every other in 0..seating.size {
    ids_on(after.tiles, other)
      == ids_on(before.tiles, other) + if other == guest { [id] } else { [] }
  } by {
    spec own = row(before.tiles, :plate(other))
    filter_all(own, tile => tile.id != id)
  }
}

proof fn has_no_repeats(seating: [List<Int>], saved: Plates) {
  require seats(seating, saved)
  claim fits(seating, saved.guests, saved.letters.size)

  prove every guest, ids in seating {
    every at, id in ids {
      saved.tiles.has(row(saved.tiles, :plate(guest))[at])
        and row(saved.tiles, :plate(guest))[at].id == id
        and row(saved.tiles, :plate(guest))[at].place == :plate(guest)
    }
  }
}

// An id is enough to say which letter a tile has.
proof fn ids_decide(one: Plates, other: Plates) {
  require one.guests == other.guests, one.letters == other.letters
  require every guest in 0..one.guests { ids_on(one.tiles, guest) == ids_on(other.tiles, guest) }
  claim looks_like(one, other)
}

// Every tile is somewhere, so if the plates are alike and one stand is empty, the other is too.
proof fn stand_is_alike(one: Plates, other: Plates) {
  require looks_like(one, other), every tile in other.tiles { tile.place != :stand }
  claim every tile in one.tiles { tile.place != :stand }

  prove every twin in other.tiles { one.tiles.has(twin) } by {
    if twin.place is :plate(guest) {
      prove row(other.tiles, :plate(guest)).has(twin)
      prove row(one.tiles, :plate(guest)).has(twin)
    }
  }

  prove every tile in one.tiles {
    any twin in other.tiles { twin.id == tile.id }
  }
}

// `saved` has the same plates as `seated`, and these tiles on its stand.
spec fn has_stand(saved: Plates, seated: Plates, ids: [Int]) -> Bool {
  looks_like(seated, saved) and ids == row(saved.tiles, :stand).map(tile => tile.id)
}

// The plates are as they were saved, and so are the first `count` tiles on the stand.
spec fn is_lined_up_to(now: Plates, saved: Plates, count: Int) -> Bool {
  (has, had) = (row(now.tiles, :stand), row(saved.tiles, :stand))
  looks_like(now, saved) and 0 <= count <= min(has.size, had.size) and has[..count] == had[..count]
}

proof fn one_more_in_line(before: Plates, after: Plates, saved: Plates, at: Int) {
  require is_lined_up_to(before, saved, at), at < row(saved.tiles, :stand).size

  spec next = row(saved.tiles, :stand)[at]

  require plates.is_moved(before, after, next.id, :stand, at)

  claim is_lined_up_to(after, saved, at + 1)

  spec has = row(before.tiles, :stand)
  prove saved.tiles.has(next) and next.place == :stand
  prove every guest in 0..saved.guests {
    row(after.tiles, :plate(guest)) == row(saved.tiles, :plate(guest))
  } by {
    filter_all(row(saved.tiles, :plate(guest)), tile => tile.id != next.id)
  }

  filter_all(has[..at], tile => tile.id != next.id)
}

// Any further tile on the stand would be on the saved one too, and so be here twice.
proof fn nothing_else_on_stand(now: Plates, saved: Plates) {
  spec has = row(now.tiles, :stand)
  spec had = row(saved.tiles, :stand)

  require is_lined_up_to(now, saved, had.size)

  claim has == had

  if has.size > had.size {
    spec extra = has[had.size]
    prove now.tiles.has(extra) and extra.place == :stand
    prove every twin in saved.tiles {
      if twin.id == extra.id { twin == extra }
    } by {
      if twin.place is :plate(guest) {
        prove row(saved.tiles, :plate(guest)).has(twin)
        prove row(now.tiles, :plate(guest)).has(twin)
      }
    }

    prove has.all_distinct(tile => tile.id)
  }
}

// A plate that isn't there has no tiles.
proof fn every_row_is_alike(one: Plates, other: Plates) {
  require looks_like(one, other), row(one.tiles, :stand) == row(other.tiles, :stand)
  claim every place: Place { row(one.tiles, place) == row(other.tiles, place) }
}
