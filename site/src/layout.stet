// Where things are in the room. Every length is in the room's own units, which CSS scales to fit.
import math { tau }
import ./cakes { letter_count }
import ./division { fewest_guests }
import ./plates { Place, Plates, Tile }

// In a wide room the guests sit side by side. In a tall one, for phones, each has a row.
pub table Shape | width: F64 | height: F64 | tile_size: F64 {
  wide          | 1200.0     | 745.0       | 50.0
  tall          | 400.0      | 600.0       | 44.0
}

pub data Point { x: F64, y: F64 }
pub data Area { center: Point, width: F64, height: F64 }
pub data Layout { shape: Shape, guests: Int }

// The right end of a wide room is kept for the door.
const wide_seats = Area { center: Point { x: 555.0, y: 200.0 }, width: 1080.0, height: 400.0 }
const row_height = 98.0

// A plate that would have to draw its letters smaller than this starts a second row.
const smallest_tile = 26.0
const plate_rim = 12.0
const iced_tile = 44.0

// All that belongs to one guest: their face, their words and their plate.
pub fn Layout.seat(self, guest: Int) -> Area {
  middle = F64(guest) + 0.5
  match @shape {
    :wide => {
      width = wide_seats.width / F64(@guests)
      x = wide_seats.center.x - wide_seats.width / 2.0 + middle * width
      Area { center: Point { x, y: wide_seats.center.y }, width, height: wide_seats.height }
    }
    :tall => Area {
      center: Point { x: 200.0, y: middle * row_height + 6.0 },
      width: 400.0,
      height: row_height,
    }
  }
}

pub fn Layout.plate(self, guest: Int) -> Area {
  seat = @seat(guest)
  match @shape {
    :wide => Area {
      center: Point { x: seat.center.x, y: 322.0 },
      width: min(seat.width - 12.0, 510.0),
      height: 78.0,
    }
    :tall => Area { center: Point { x: 234.0, y: seat.center.y }, width: 320.0, height: 56.0 }
  }
}

// The top of the cake, or of the bare stand once the cake has been cut up.
pub fn Layout.stand(self) -> Area {
  match @shape {
    :wide if @has_cake() => Area {
      center: Point { x: 600.0, y: 536.0 },
      width: 450.0,
      height: 256.0,
    }
    :wide => Area { center: Point { x: 600.0, y: 552.0 }, width: 420.0, height: 200.0 }
    :tall if @has_cake() => Area {
      center: Point { x: 200.0, y: 370.0 },
      width: 356.0,
      height: 300.0,
    }
    :tall => {
      top = F64(@guests) * row_height + 14.0
      height = min(@shape.height - top - 22.0, 170.0)
      Area {
        center: Point { x: 200.0, y: (top + @shape.height - 22.0) / 2.0 },
        width: 356.0,
        height,
      }
    }
  }
}

pub fn Layout.has_cake(self) -> Bool { @guests == fewest_guests }

// A point on the oval that fills this area, `slices` eighteenths of the way round from the top.
pub fn Area.rim(self, slices: F64) -> Point {
  even_angle = tau * slices / F64(letter_count)

  // Equal angles would crowd the letters at the oval's two ends. These are the first two terms of
  // the series that gives equal distances.
  stretch = (@width - @height) / (@width + @height)
  angle = even_angle
    - stretch / 2.0 * (2.0 * even_angle).sin()
    + stretch * stretch * 5.0 / 16.0 * (4.0 * even_angle).sin()
  Point { x: @center.x + angle.sin() * @width / 2.0, y: @center.y - angle.cos() * @height / 2.0 }
}

pub fn Area.shrunk(self, margin: F64) -> Area {
  Area { center: @center, width: @width - 2.0 * margin, height: @height - 2.0 * margin }
}

pub fn Layout.tile(self, plates: Plates, tile: Tile) -> Area {
  if tile.place == :stand and @has_cake() {
    center = @stand().shrunk(34.0).rim(F64(tile.id))
    return Area { center, width: iced_tile, height: iced_tile }
  }

  index = plates.index_of(tile) else panic("the tile isn't on these plates")
  @slot(tile.place, index, plates.on(tile.place).size)
}

// Where one of `count` letters sits on a plate, or on the bare stand.
fn Layout.slot(self, place: Place, index: Int, count: Int) -> Area {
  area = match place {
    :stand => @stand().shrunk(8.0)
    :plate(guest) => @plate(guest)
  }

  room = area.width - 2.0 * plate_rim
  rows = if room / F64(count) >= smallest_tile { 1 } else { 2 }
  columns = count.ceil_div(rows)
  size = min(@shape.tile_size, min(room / F64(columns), area.height / F64(rows)))
  x = area.center.x + (F64(index % columns) - F64(columns - 1) / 2.0) * size
  y = area.center.y + (F64(index / columns) - F64(rows - 1) / 2.0) * size
  Area { center: Point { x, y }, width: size, height: size }
}
