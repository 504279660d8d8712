// Where each letter of a cake is, while a round is being arranged.
import ./cakes { GuestCount }
import ./division { fewest_guests, most_guests, shares_out }

part proofs/plates

// Letters start on the cake stand, and can be set down there while the player thinks.
pub type Place = stand | plate(guest: Int)

// A tile's id is its position on the uncut cake.
pub data Tile { key id: Int, letter: u8, place: Place }

// The tiles in one place are read from left to right in the order that they have in `tiles`.
pub type Plates {
  pub readonly letters: Text,
  pub readonly guests: GuestCount,
  pub readonly tiles: List<Tile>,
}
  // No letter is ever lost, copied or changed, or left on a plate that isn't there.
  claim every letter: u8 {
    @tiles.count(tile => tile.letter == letter) == @letters.bytes.count_of(letter)
  }
  claim every tile in @tiles { exists(tile.place, @guests) }

  // Each position on the cake has one tile, with the letter that's iced there. A save keeps only
  // ids.
  claim @tiles.size == @letters.size and @tiles.all_distinct(tile => tile.id)
  claim every id in 0..@letters.size { @tiles.any(tile => tile.id == id) }
  claim every tile in @tiles {
    0 <= tile.id < @letters.size and tile.letter == @letters[tile.id]
  }

fn exists(place: Place, guests: Int) -> Bool {
  claim result == (place == :stand or any guest in 0..guests { place == :plate(guest) })

  match place {
    :stand => true
    :plate(guest) => 0 <= guest < guests
  }
}

pub fn Plates.new(letters: Str) -> Plates {
  claim result.letters == letters and result.guests == fewest_guests
  claim every at, tile in result.tiles { tile.id == at and tile.place == :stand }

  var tiles = List<Tile>()
  for id, letter in letters.bytes { tiles.push(Tile { id, letter, place: :stand }) }
  Plates { letters, guests: fewest_guests, tiles }
}

pub fn Plates.with_one_more(take self) -> Plates {
  proved require @guests < most_guests
  claim result.guests == @guests + 1 and result.tiles == @tiles and result.letters == @letters

  Plates { ..self, guests: @guests + 1 }
}

pub fn Plates.on(self, place: Place) -> List<Tile> {
  claim result == row(@tiles, place)

  @tiles.filter(tile => tile.place == place)
}

pub fn Plates.tile(self, id: Int) -> Tile? {
  claim (result is not none) == (0 <= id < @letters.size)
  claim every tile in @tiles { (result == tile) == (tile.id == id) }

  @tiles.first_where(tile => tile.id == id)
}

// How many tiles are to the left of this one.
pub fn Plates.index_of(self, tile: Tile) -> Int? {
  @on(tile.place).find_where(other => other.id == tile.id)
}

pub fn Plates.portion(self, guest: Int) -> Text {
  claim result.bytes == letters_on(@tiles, :plate(guest))

  var portion = ""
  for tile in @tiles {
    if tile.place == :plate(guest) { portion.push(tile.letter) }
  }

  portion
}

pub spec fn letters_on(tiles: [Tile], place: Place) -> [u8] {
  row(tiles, place).map(tile => tile.letter)
}

pub fn Plates.is_stand_empty(self) -> Bool {
  claim result == row(@tiles, :stand).is_empty()

  @tiles.all(tile => tile.place != :stand)
}

pub fn Plates.portions(self) -> List<Text> {
  claim result.size == @guests
  claim every guest, portion in result { portion == @portion(guest) }
  claim every guest, portion in result { portion.bytes == letters_on(@tiles, :plate(guest)) }

  // Once the stand is empty, every letter of the cake is on exactly one plate.
  claim if @is_stand_empty() { shares_out(@letters, result) }

  var portions = List<Text>()
  for guest in 0..@guests {
    invariant every letter: u8 {
      portions.sum(portion => portion.bytes.count_of(letter))
        == plated_copies(@tiles, guest, letter)
    }

    prove every letter: u8 {
      plated_copies(@tiles, guest + 1, letter)
        == plated_copies(@tiles, guest, letter) + letters_on(@tiles, :plate(guest)).count_of(letter)
    } by {
      one_more_plate(@tiles, guest, letter)
    }

    portions.push(@portion(guest))
  }

  portions
}

// How many copies of a letter the first few guests have between them.
spec fn plated_copies(tiles: [Tile], guests: Int, letter: u8) -> Int {
  tiles.count(tile => tile.letter == letter and tile.place != :stand and exists(tile.place, guests))
}

proof fn one_more_plate(tiles: [Tile], guest: Int, letter: u8) {
  require 0 <= guest < most_guests
  claim plated_copies(tiles, guest + 1, letter)
    == plated_copies(tiles, guest, letter) + letters_on(tiles, :plate(guest)).count_of(letter)

  if tiles.size > 0 { one_more_plate(tiles[..tiles.size - 1], guest, letter) }
}

// Puts a tile in a place, with `index` tiles to its left, or last if there aren't that many.
// Nothing happens if there's no such tile or plate.
pub fn Plates.move(edit self, id: Int, place: Place, index: Int) {
  claim is_moved(old self, self, id, place, index)

  // The other letters stay where they are, and in the same order.
  claim all_but(@tiles, id) == all_but(old @tiles, id)

  from = @tiles.find_where(tile => tile.id == id) else return
  if not exists(place, @guests) { return }
  if @is_at(@tiles[from], place, index) {
    proof stays_put(@tiles, @tiles[from], index)
    return
  }

  proof taken_out(@tiles, from)
  tile = @tiles.remove(from)
  at = position(@tiles, place, index)
  proof put_back(old @tiles, @tiles, at, Tile { ..tile, place }, index)
  @tiles.insert(at, Tile { ..tile, place })
}

// What a move does, in terms of the rows of letters that the player sees.
pub spec fn is_moved(before: Plates, after: Plates, id: Int, to: Place, index: Int) -> Bool {
  if 0 <= id < before.letters.size and exists(to, before.guests) {
    after.letters == before.letters
      and after.guests == before.guests
      and lands(
        before.tiles,
        after.tiles,
        Tile { id, letter: before.letters[id], place: to },
        index,
      )
  } else {
    identical(after, before)
  }
}

// The tile is in its place with `index` tiles to its left, and every row is otherwise as it was.
pub spec fn lands(before: [Tile], after: [Tile], tile: Tile, index: Int) -> Bool {
  every place: Place {
    others = all_but(row(before, place), tile.id)
    at = max(0, min(index, others.size))
    row(after, place)
      == if place == tile.place { others[..at] + [tile] + others[at..] } else { others }
  }
}

// Everyone has the letters that they had, though they may be other tiles, or in another order.
pub spec fn has_same_letters(one: Plates, other: Plates) -> Bool {
  one.guests == other.guests and every place: Place {
    is_permutation(letters_on(one.tiles, place), letters_on(other.tiles, place))
  }
}

pub spec fn row(tiles: [Tile], place: Place) -> [Tile] { tiles.filter(tile => tile.place == place) }

pub spec fn ids_on(tiles: [Tile], guest: Int) -> [Int] {
  row(tiles, :plate(guest)).map(tile => tile.id)
}

pub spec fn all_but(tiles: [Tile], id: Int) -> [Tile] { tiles.filter(tile => tile.id != id) }

fn Plates.is_at(self, tile: Tile, place: Place, index: Int) -> Bool {
  tile.place == place and @index_of(tile) == min(index, @on(place).size - 1)
}

// Where in `tiles` a new one has to go, to have `index` tiles to its left in its place.
fn position(tiles: [Tile], place: Place, index: Int) -> Int {
  claim 0 <= result <= tiles.size
  claim row(tiles[..result], place).size == max(0, min(index, row(tiles, place).size))

  var passed = 0
  for at, tile in tiles {
    if tile.place != place { continue }
    if passed >= index { return at }
    passed += 1
  }

  tiles.size
}
