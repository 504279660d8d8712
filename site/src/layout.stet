// Where things are in the room. Every length is in the room's own units, which CSS scales to fit.
import math { tau }
import ./cakes { letter_count }
import ./division { fewest_guests }
import ./plates { Place, Plates, Tile }

// In a wide room the guests sit side by side. In the others, for phones, each has a row. The stand
// is below the rows, or beside them if the phone is sideways.
pub table Shape | width: F64 | height: F64 | tile_size: F64 | iced_size: F64 {
  wide          | 1200.0     | 745.0       | 50.0           | 44.0
  tall          | 400.0      | 600.0       | 44.0           | 44.0
  short         | 360.0      | 495.0       | 38.0           | 34.0
  sideways      | 844.0      | 342.0       | 38.0           | 32.0
}

pub data Point { x: F64, y: F64 }
pub data Area { center: Point, width: F64, height: F64 }
pub data Layout { shape: Shape, guests: Int }

// These stop short of a wide room's right end, which is kept for the door.
const seats_left = 15.0
const seats_width = 1080.0

// The rows leave at least this much of the height to a stand that's below them.
const room_for_stand = 90.0

// In a sideways room, they leave the rest of the width to the stand and the controls.
const rows_width = 500.0

// A plate that would have to draw its letters smaller than this starts a second row.
const smallest_tile = 26.0
const plate_rim = 12.0
const cake_rim = 12.0

// An area is placed by its center.
fn Area.new(x: F64, y: F64, width: F64, height: F64) -> Area {
  Area { center: Point { x, y }, width, height }
}

// All that belongs to one guest: their face, their words and their plate.
pub fn Layout.seat(self, guest: Int) -> Area {
  middle = F64(guest) + 0.5
  width = seats_width / F64(@guests)
  match @shape {
    :wide => Area(seats_left + middle * width, 200.0, width, 400.0)
    :tall | :short => Area(@shape.width / 2.0, middle * @row_height(), @shape.width, @row_height())
    :sideways => Area(rows_width / 2.0, middle * @row_height(), rows_width, @row_height())
  }
}

fn Layout.row_height(self) -> F64 {
  match @shape {
    :sideways => @shape.height / F64(@guests)
    :short if @has_cake() => 90.0
    :tall if @has_cake() => 108.0
    else => min(124.0, (@shape.height - room_for_stand) / F64(@guests))
  }
}

pub fn Layout.plate(self, guest: Int) -> Area {
  seat = @seat(guest)
  match @shape {
    :wide => Area(seat.center.x, 322.0, min(seat.width - 12.0, 510.0), 78.0)
    :tall => Area(238.0, seat.center.y - 2.0, 308.0, 54.0)
    :short => Area(210.0, seat.center.y - 1.0, 288.0, 40.0)
    :sideways => Area(218.0, seat.center.y + 7.0, 300.0, 44.0)
  }
}

// The top of the cake, or of the bare stand once the cake has been cut up.
pub fn Layout.stand(self) -> Area {
  match @shape {
    :wide if @has_cake() => Area(600.0, 536.0, 450.0, 256.0)
    :wide => Area(600.0, 552.0, 420.0, 200.0)
    :tall if @has_cake() => Area(200.0, 378.0, 356.0, 296.0)
    :short if @has_cake() => Area(180.0, 308.0, 328.0, 236.0)
    :sideways if @has_cake() => Area(672.0, 98.0, 310.0, 184.0)
    :sideways => Area(672.0, 115.0, 328.0, 150.0)
    :tall | :short => {
      top = F64(@guests) * @row_height() + 8.0
      bottom = @shape.height - 20.0
      Area(@shape.width / 2.0, (top + bottom) / 2.0, @shape.width - 44.0, min(bottom - top, 170.0))
    }
  }
}

pub fn Layout.has_cake(self) -> Bool { @guests == fewest_guests }

// A point on the oval that fills this area, `slices` eighteenths of the way round from the top.
pub fn Area.rim(self, slices: F64) -> Point {
  even_angle = tau * slices / F64(letter_count)

  // Equal angles would crowd the letters at the oval's two ends. These are the first two terms of
  // the series that gives equal distances.
  stretch = (@width - @height) / (@width + @height)
  angle = even_angle
    - stretch / 2.0 * (2.0 * even_angle).sin()
    + stretch * stretch * 5.0 / 16.0 * (4.0 * even_angle).sin()
  Point { x: @center.x + angle.sin() * @width / 2.0, y: @center.y - angle.cos() * @height / 2.0 }
}

pub fn Area.shrunk(self, margin: F64) -> Area {
  Area { center: @center, width: @width - 2.0 * margin, height: @height - 2.0 * margin }
}

pub fn Layout.tile(self, plates: Plates, tile: Tile) -> Area {
  if tile.place == :stand and @has_cake() {
    size = @shape.iced_size
    center = @stand().shrunk(cake_rim + size / 2.0).rim(F64(tile.id))
    return Area { center, width: size, height: size }
  }

  index = plates.index_of(tile) else panic("the tile isn't on these plates")
  @slot(tile.place, index, plates.on(tile.place).size)
}

// Where one of `count` letters sits on a plate, or on the bare stand.
fn Layout.slot(self, place: Place, index: Int, count: Int) -> Area {
  area = match place {
    :stand => @stand().shrunk(4.0)
    :plate(guest) => @plate(guest)
  }

  room = area.width - 2.0 * plate_rim
  rows = if room / F64(count) >= smallest_tile { 1 } else { 2 }
  columns = count.ceil_div(rows)
  size = min(@shape.tile_size, min(room / F64(columns), area.height / F64(rows)))
  x = area.center.x + (F64(index % columns) - F64(columns - 1) / 2.0) * size
  y = area.center.y + (F64(index / columns) - F64(rows - 1) / 2.0) * size
  Area(x, y, size, size)
}

// Where a letter that's let go of would land.
pub data Landing { place: Place, index: Int }

// It's none over the door, or anywhere else that's away from the guests and the stand. The answer
// doesn't depend on where the held letter is being shown, so it can't flicker.
pub fn Layout.landing(self, plates: Plates, held: Int, pointer: Point) -> Landing? {
  place = try @place_under(pointer)

  // A letter on the cake is drawn on its own slice, so there's nowhere else on it to go.
  if place == :stand and @has_cake() {
    if plates.on(:stand).find_where(tile => tile.id == held) is some(index) {
      return Landing { place, index }
    }
  }

  count = plates.on(place).count(tile => tile.id != held) + 1
  indexes = List.filled_by(count, index => index)
  index = try indexes.min_by(
    index => distance(@slot(place, index, count).center, pointer).round().to_int_clamped(0, 9999)
  )
  Landing { place, index }
}

fn Layout.place_under(self, pointer: Point) -> Place? {
  for guest in 0..@guests {
    if @seat(guest).has(pointer) { return Place.plate(guest) }
  }

  if @stand().shrunk(-30.0).has(pointer) { Place.stand } else { none }
}

fn Area.has(self, point: Point) -> Bool {
  (point.x - @center.x).abs() <= @width / 2.0 and (point.y - @center.y).abs() <= @height / 2.0
}

fn distance(a: Point, b: Point) -> F64 { (a.x - b.x).hypot(a.y - b.y) }
