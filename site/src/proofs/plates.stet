part of plates

// Since ids aren't repeated, leaving out an id takes out just one tile.
proof fn taken_out(tiles: [Tile], at: Int) {
  require tiles.all_distinct(tile => tile.id), 0 <= at < tiles.size
  claim all_but(tiles, tiles[at].id) == tiles.without(at)

  distinct_without(tiles, at, tile => tile.id)
}

proof fn filters_commute(tiles: [Tile], place: Place, id: Int) {
  claim row(all_but(tiles, id), place) == all_but(row(tiles, place), id)

  if tiles.size > 0 { filters_commute(tiles[..tiles.size - 1], place, id) }
}

proof fn row_is_distinct(tiles: [Tile], place: Place) {
  require tiles.all_distinct(tile => tile.id)
  claim row(tiles, place).all_distinct(tile => tile.id)
}

// A tile that goes into the one list of tiles at `at` lands at `index` in its own row.
proof fn put_back(before: [Tile], rest: [Tile], at: Int, tile: Tile, index: Int) {
  require rest == all_but(before, tile.id), 0 <= at <= rest.size
  require row(rest[..at], tile.place).size == max(0, min(index, row(rest, tile.place).size))

  spec after = rest[..at] + [tile] + rest[at..]
  claim lands(before, after, tile, index)
  claim all_but(after, tile.id) == rest

  filter_all(rest[..at], other => other.id != tile.id)
  filter_all(rest[at..], other => other.id != tile.id)
  prove every place: Place {
    all_but(row(before, place), tile.id) == row(rest[..at], place) + row(rest[at..], place)
  } by {
    filters_commute(before, place, tile.id)
    prove rest == rest[..at] + rest[at..]
  }

  prove every place: Place {
    row(after, place)
      == row(rest[..at], place)
        + (if place == tile.place { [tile] } else { [] })
        + row(rest[at..], place)
  }
}

// A tile that's already where it's wanted has landed without anything being done.
proof fn stays_put(tiles: [Tile], tile: Tile, index: Int) {
  spec own = row(tiles, tile.place)
  spec at = min(index, own.size - 1)

  require tiles.all_distinct(other => other.id), tiles.has(tile)
  require 0 <= at and own[at].id == tile.id

  claim lands(tiles, tiles, tile, index)

  row_is_distinct(tiles, tile.place)
  taken_out(own, at)
  prove own[at] == tile
  prove own == own.without(at)[..at] + [tile] + own.without(at)[at..]
  prove every place: Place {
    if place != tile.place { all_but(row(tiles, place), tile.id) == row(tiles, place) }
  } by {
    prove every other in row(tiles, place) { other.id != tile.id }
    filter_all(row(tiles, place), other => other.id != tile.id)
  }
}
