// Where each letter of a cake is, while a round is being arranged.
import ./cakes { GuestCount }
import ./division { fewest_guests, most_guests, shares_out }

// Letters start on the cake stand, and can be set down there while the player thinks.
pub type Place = stand | plate(guest: Int)

// A tile's id is its position on the uncut cake.
pub data Tile { key id: Int, letter: u8, place: Place }

// The tiles in one place are read from left to right in the order that they have in `tiles`.
pub type Plates {
  pub readonly letters: Text,
  pub readonly guests: GuestCount,
  pub readonly tiles: List<Tile>,
}
  // No letter is ever lost, copied or changed, or left on a plate that isn't there.
  claim every letter: u8 {
    @tiles.count(tile => tile.letter == letter) == @letters.bytes.count_of(letter)
  }
  claim every tile in @tiles { exists(tile.place, @guests) }

  // Each position on the cake has one tile, with the letter that's iced there. A save keeps only
  // ids.
  claim @tiles.size == @letters.size and @tiles.all_distinct(tile => tile.id)
  claim every id in 0..@letters.size { @tiles.any(tile => tile.id == id) }
  claim every tile in @tiles {
    0 <= tile.id < @letters.size and tile.letter == @letters[tile.id]
  }

fn exists(place: Place, guests: Int) -> Bool {
  match place {
    :stand => true
    :plate(guest) => 0 <= guest < guests
  }
}

pub fn Plates.new(letters: Str) -> Plates {
  claim result.letters == letters and result.guests == fewest_guests
  claim every at, tile in result.tiles { tile.id == at and tile.place == :stand }

  var tiles = List<Tile>()
  for id, letter in letters.bytes { tiles.push(Tile { id, letter, place: :stand }) }
  Plates { letters, guests: fewest_guests, tiles }
}

pub fn Plates.with_one_more(take self) -> Plates {
  proved require @guests < most_guests
  claim result.guests == @guests + 1 and result.tiles == @tiles and result.letters == @letters

  Plates { ..self, guests: @guests + 1 }
}

pub fn Plates.on(self, place: Place) -> List<Tile> { @tiles.filter(tile => tile.place == place) }

pub fn Plates.tile(self, id: Int) -> Tile? {
  claim (result is not none) == (0 <= id < @letters.size)
  claim every tile in @tiles { (result == tile) == (tile.id == id) }

  @tiles.first_where(tile => tile.id == id)
}

// How many tiles are to the left of this one.
pub fn Plates.index_of(self, tile: Tile) -> Int? {
  @on(tile.place).find_where(other => other.id == tile.id)
}

pub fn Plates.portion(self, guest: Int) -> Text {
  claim result.bytes == letters_on(@tiles, :plate(guest))

  var portion = ""
  for tile in @tiles {
    if tile.place == :plate(guest) { portion.push(tile.letter) }
  }

  portion
}

spec fn letters_on(tiles: [Tile], place: Place) -> [u8] {
  tiles.filter(tile => tile.place == place).map(tile => tile.letter)
}

pub fn Plates.is_stand_empty(self) -> Bool { @tiles.all(tile => tile.place != :stand) }

pub fn Plates.portions(self) -> List<Text> {
  claim result.size == @guests
  claim every guest, portion in result { portion == @portion(guest) }

  // Once the stand is empty, every letter of the cake is on exactly one plate.
  claim if @is_stand_empty() { shares_out(@letters, result) }

  var portions = List<Text>()
  for guest in 0..@guests {
    invariant every letter: u8 {
      portions.sum(portion => portion.bytes.count_of(letter))
        == plated_copies(@tiles, guest, letter)
    }

    prove every letter: u8 {
      plated_copies(@tiles, guest + 1, letter)
        == plated_copies(@tiles, guest, letter) + letters_on(@tiles, :plate(guest)).count_of(letter)
    } by {
      one_more_plate(@tiles, guest, letter)
    }

    portions.push(@portion(guest))
  }

  portions
}

// How many copies of a letter the first few guests have between them.
spec fn plated_copies(tiles: [Tile], guests: Int, letter: u8) -> Int {
  tiles.count(tile => tile.letter == letter and tile.place != :stand and exists(tile.place, guests))
}

proof fn one_more_plate(tiles: [Tile], guest: Int, letter: u8) {
  require 0 <= guest < most_guests
  claim plated_copies(tiles, guest + 1, letter)
    == plated_copies(tiles, guest, letter) + letters_on(tiles, :plate(guest)).count_of(letter)

  if tiles.size > 0 { one_more_plate(tiles[..tiles.size - 1], guest, letter) }
}

// Puts a tile in a place, with `index` tiles to its left, or last if there aren't that many.
// Nothing happens if there's no such tile or plate.
pub fn Plates.move(edit self, id: Int, place: Place, index: Int) {
  claim @letters == old @letters and @guests == old @guests

  // The other letters stay where they are, and in the same order.
  claim @tiles.filter(tile => tile.id != id) == old @tiles.filter(tile => tile.id != id)
  claim if exists(place, @guests) and old @tiles.any(tile => tile.id == id) {
    any tile in @tiles { tile.id == id and tile.place == place }
  }

  from = @tiles.find_where(tile => tile.id == id) else return
  if not exists(place, @guests) or @is_at(@tiles[from], place, index) { return }
  tile = @tiles.remove(from)
  prove @tiles.filter(other => other.id != id) == old @tiles.filter(other => other.id != id)
  @tiles.insert(position(@tiles, place, index), Tile { ..tile, place })
}

fn Plates.is_at(self, tile: Tile, place: Place, index: Int) -> Bool {
  tile.place == place and @index_of(tile) == min(index, @on(place).size - 1)
}

// Where in `tiles` a new one has to go, to have `index` tiles to its left in its place.
fn position(tiles: [Tile], place: Place, index: Int) -> Int {
  claim 0 <= result <= tiles.size

  var passed = 0
  for at, tile in tiles {
    if tile.place != place { continue }
    if passed >= index { return at }
    passed += 1
  }

  tiles.size
}

pub fn Plates.move_to_end(edit self, id: Int, place: Place) {
  claim @letters == old @letters and @guests == old @guests

  @move(id, place, @tiles.size)
}
