part of plates

// Since ids aren't repeated, leaving out an id takes out just one tile.
proof fn taken_out(tiles: [Tile], at: Int) {
  require tiles.all_distinct(tile => tile.id), 0 <= at < tiles.size
  claim all_but(tiles, tiles[at].id) == tiles.without(at)
}

proof fn filters_commute(tiles: [Tile], place: Place, id: Int) {
  claim row(all_but(tiles, id), place) == all_but(row(tiles, place), id)

  if tiles.size > 0 { filters_commute(tiles[..tiles.size - 1], place, id) }
}

proof fn row_is_distinct(tiles: [Tile], place: Place) {
  require tiles.all_distinct(tile => tile.id)
  claim row(tiles, place).all_distinct(tile => tile.id)
}

// A tile that goes into the one list of tiles at `at` lands at `index` in its own row.
proof fn put_back(before: [Tile], rest: [Tile], at: Int, tile: Tile, index: Int) {
  require rest == all_but(before, tile.id), 0 <= at <= rest.size
  require row(rest[..at], tile.place).size == max(0, min(index, row(rest, tile.place).size))

  spec after = rest[..at] + [tile] + rest[at..]
  claim lands(before, after, tile, index)
  claim all_but(after, tile.id) == rest

  filter_all(rest[..at], other => other.id != tile.id)
  filter_all(rest[at..], other => other.id != tile.id)
  prove every place: Place {
    all_but(row(before, place), tile.id) == row(rest[..at], place) + row(rest[at..], place)
  } by {
    filters_commute(before, place, tile.id)
  }
}

// A tile that's already where it's wanted has landed without anything being done.
proof fn stays_put(tiles: [Tile], tile: Tile, index: Int) {
  spec own = row(tiles, tile.place)
  spec at = min(index, own.size - 1)

  require tiles.all_distinct(other => other.id), tiles.has(tile)
  require 0 <= at and own[at].id == tile.id

  claim lands(tiles, tiles, tile, index)

  taken_out(own, at)
}

// A move takes one copy of its letter from where it was, and adds one where it lands.
proof fn carries_one_letter(
  before: Plates,
  after: Plates,
  tile: Tile,
  to: Place,
  index: Int,
  place: Place,
  letter: u8,
) {
  require before.tiles.has(tile),
    exists(to, before.guests),
    is_moved(before, after, tile.id, to, index)
  claim letters_on(after.tiles, place).count_of(letter)
    == letters_on(before.tiles, place).count_of(letter)
      - Int(tile.letter == letter and tile.place == place)
      + Int(tile.letter == letter and to == place)

  spec own = row(before.tiles, place)
  spec others = all_but(own, tile.id)
  spec at = max(0, min(index, others.size))
  prove own.has(tile) == (tile.place == place)
  prove every other in own { (other.id == tile.id) == (other == tile) }
  prove others.count(other => other.letter == letter)
      == own.count(other => other.letter == letter)
        - Int(tile.letter == letter and tile.place == place) by {
    row_is_distinct(before.tiles, place)
    if own.find(tile) is some(from) {
      taken_out(own, from)
    } else {
      filter_all(own, other => other.id != tile.id)
    }
  }

  prove row(after.tiles, place)
    == if place == to { others[..at] + [Tile { ..tile, place: to }] + others[at..] } else { others }
  prove row(after.tiles, place).count(other => other.letter == letter)
    == others.count(other => other.letter == letter) + Int(tile.letter == letter and to == place)
}

pub proof fn slide_keeps_letters(before: Plates, after: Plates, tile: Tile, index: Int) {
  require before.tiles.has(tile), is_moved(before, after, tile.id, tile.place, index)
  claim has_same_letters(before, after)

  prove every place: Place {
    every letter: u8 {
      letters_on(after.tiles, place).count_of(letter)
        == letters_on(before.tiles, place).count_of(letter)
    }
  } by {
    carries_one_letter(before, after, tile, tile.place, index, place, letter)
  }
}

pub proof fn swap_keeps_letters(
  before: Plates,
  halfway: Plates,
  after: Plates,
  first: Tile,
  second: Tile,
  first_index: Int,
  second_index: Int,
) {
  require before.tiles.has(first), before.tiles.has(second), first.letter == second.letter
  require is_moved(before, halfway, first.id, second.place, first_index)
  require is_moved(halfway, after, second.id, first.place, second_index)
  claim has_same_letters(before, after)

  prove row(before.tiles, second.place).has(second)
  prove row(halfway.tiles, second.place).has(second)
  prove halfway.tiles.has(second)
  prove every place: Place {
    every letter: u8 {
      letters_on(after.tiles, place).count_of(letter)
        == letters_on(before.tiles, place).count_of(letter)
    }
  } by {
    carries_one_letter(before, halfway, first, second.place, first_index, place, letter)
    carries_one_letter(halfway, after, second, first.place, second_index, place, letter)
  }
}
