import ./helpers { put_last }

test "letters stay on their plate and never overlap, however many it holds" {
  for shape in Shape.all {
    for guests in 2..=5 {
      layout = Layout { shape, guests }
      plate = layout.plate(guests - 1)
      for count in 1..=18 {
        slots = List.filled_by(count, index => layout.slot(:plate(guests - 1), index, count))
        for index, slot in slots {
          expect (slot.center.x - plate.center.x).abs() + slot.width / 2.0 <= plate.width / 2.0
          expect (slot.center.y - plate.center.y).abs() + slot.height / 2.0
            <= plate.height / 2.0 + 0.01
          expect slots[..index].all(
            other => distance(other.center, slot.center) > slot.width - 0.01
          )
        }
      }
    }
  }
}

test "every plate and the stand are in the room, and a letter that's dropped on one goes there" {
  for shape in Shape.all {
    var plates = Plates("amerschocolatestre")
    for guests in 2..=5 {
      layout = Layout { shape, guests }
      room = Area(shape.width / 2.0, shape.height / 2.0, shape.width, shape.height)
      places = [Place.stand] + List.filled_by(guests, guest => Place.plate(guest))
      for place in places {
        for id in 0..18 { put_last(edit plates, id, place) }
        for tile in plates.tiles {
          center = layout.tile(plates, tile).center
          expect room.has(center) and layout.landing(plates, tile.id, center)?.place == place
        }
      }

      if guests < 5 { plates = plates.with_one_more() }
    }
  }
}

test "the icing runs clockwise from the top, with room for each letter" (shape: Shape) {
  plates = Plates("amerschocolatestre")
  layout = Layout { shape, guests: 2 }
  ring = plates.tiles.map(tile => layout.tile(plates, tile).center)
  expect ring[0].y < ring[1].y and ring[0].x < ring[1].x
  for id in 0..18 {
    expect distance(ring[id], ring[(id + 1) % 18]) >= shape.iced_size
  }
}

test "a letter lands in the gap that it's held over" (shape: Shape) {
  var plates = Plates("catdog")
  for id in 0..6 { put_last(edit plates, id, :plate(id / 3)) }
  layout = Layout { shape, guests: 2 }
  middle = layout.plate(1).center
  for (offset, index) in [(-120.0, 0), (-20.0, 1), (20.0, 2), (120.0, 3)] {
    pointer = Point { x: middle.x + offset, y: middle.y }
    expect layout.landing(plates, 0, pointer) == Landing { place: :plate(1), index }
  }

  // A letter that's on this plate already doesn't count as one of its own neighbors.
  expect layout.landing(plates, 3, Point { x: middle.x + 120.0, y: middle.y })?.index == 2
  expect layout.landing(plates, 3, layout.stand().center)?.place == :stand
  expect layout.landing(plates, 3, Point { x: -50.0, y: 10.0 }) is none
}

type Seats = Int where 2 <= it <= 5
type TileId = Int where 0 <= it < 18

// Undo has a step for each change to the plates, so one that can't be seen would waste a press.
test "a drop changes the plates just when it moves a letter on the screen" (
  shape: Shape,
  guests: Seats,
  plated: List<(TileId, Seats)>,
  held: TileId,
) {
  var plates = Plates("amerschocolatestre")
  for _ in 2..guests { plates = plates.with_one_more() }
  for (id, seat) in plated { put_last(edit plates, id, :plate(seat % guests)) }
  layout = Layout { shape, guests }
  spots = spots_by_id(layout, plates)
  for spot in spots {
    landing = layout.landing(plates, held, spot.center) else panic("a letter is out of reach")
    var dropped = copy plates
    dropped.move(held, landing.place, landing.index)
    expect (dropped == plates) == (spots_by_id(layout, dropped) == spots)
  }
}

fn spots_by_id(layout: Layout, plates: Plates) -> List<Area> {
  plates.tiles.sorted_by(tile => tile.id).map(tile => layout.tile(plates, tile))
}
