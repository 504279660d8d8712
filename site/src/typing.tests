import ./helpers { put_last }

test "a typed letter comes from the stand, clockwise, and then from the fullest plate" {
  var plates = Plates("tattoo").with_one_more()
  put_last(edit plates, 1, :plate(0))
  expect tile_for(plates, 0, 't')?.id == 2
  expect tile_for(plates, 0, 'a') is none and tile_for(plates, 0, 'z') is none

  put_last(edit plates, 0, :plate(0))
  put_last(edit plates, 2, :plate(1))
  expect tile_for(plates, 2, 't')?.id == 3
  for id in 3..6 { put_last(edit plates, id, :plate(1)) }
  expect tile_for(plates, 2, 't')?.place == :plate(1)
}
