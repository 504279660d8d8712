import ./helpers { put_last }

fn cat_and_dog() -> Plates {
  var plates = Plates("catdog")
  for id in 0..6 { put_last(edit plates, id, :plate(id / 3)) }
  plates
}

expect Plates("catdog").portions() == ["", ""]
expect cat_and_dog().portions() == ["cat", "dog"] and cat_and_dog().is_stand_empty()
expect cat_and_dog().with_one_more().portions() == ["cat", "dog", ""]

test "a letter moves within a plate, between plates and back to the stand" {
  var plates = cat_and_dog()
  plates.move(0, :plate(0), 1)
  expect plates.portions() == ["act", "dog"]
  plates.move(2, :plate(1), 2)
  expect plates.portions() == ["ac", "dotg"]
  put_last(edit plates, 5, :stand)
  expect plates.portions() == ["ac", "dot"] and not plates.is_stand_empty()
}

test "a move that goes nowhere changes nothing, so there's nothing to undo" {
  var plates = cat_and_dog()
  plates.move(1, :plate(0), 1)
  put_last(edit plates, 2, :plate(0))
  plates.move(1, :plate(2), 0)
  plates.move(6, :plate(1), 0)
  expect plates == cat_and_dog()
}

type TileId = Int where 0 <= it < 6
type Row = Int where 0 <= it < 3
type Gap = Int where 0 <= it <= 7

test "moves agree with keeping a list for each place" (moves: List<(TileId, Row, Gap)>) {
  places = [Place.stand, Place.plate(0), Place.plate(1)]
  var plates = Plates("catdog")
  var rows: List<List<Int>> = [[0, 1, 2, 3, 4, 5], [], []]
  for (id, row, index) in moves {
    plates.move(id, places[row], index)
    for edit ids in rows { ids.retain(other => other != id) }
    rows[row].insert(min(index, rows[row].size), id)
    expect places.map(place => plates.on(place).map(tile => tile.id)) == rows
  }
}
