fn distance(a: Point, b: Point) -> F64 {
  ((a.x - b.x) * (a.x - b.x) + (a.y - b.y) * (a.y - b.y)).sqrt()
}

test "letters stay on their plate and never overlap, however many it holds" {
  for shape in Shape.all {
    for guests in 2..=5 {
      layout = Layout { shape, guests }
      plate = layout.plate(guests - 1)
      for count in 1..=18 {
        slots = List.filled_by(count, index => layout.slot(:plate(guests - 1), index, count))
        for index, slot in slots {
          expect (slot.center.x - plate.center.x).abs() + slot.width / 2.0 <= plate.width / 2.0
          expect (slot.center.y - plate.center.y).abs() + slot.height / 2.0
            <= plate.height / 2.0 + 0.01
          expect slots[..index].all(
            other => distance(other.center, slot.center) > slot.width - 0.01
          )
        }
      }
    }
  }
}

test "the icing runs clockwise from the top, with room for each letter" (shape: Shape) {
  plates = Plates("amerschocolatestre")
  layout = Layout { shape, guests: 2 }
  ring = plates.tiles.map(tile => layout.tile(plates, tile).center)
  expect ring[0].y < ring[1].y and ring[0].x < ring[1].x
  for id in 0..18 { expect distance(ring[id], ring[(id + 1) % 18]) >= iced_tile }
}
