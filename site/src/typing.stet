// Which tile a typed letter means, when the cake has several copies of it.
import ./plates { Place, Plates, Tile }

// The stand is tried first, since its letters cost nothing more, and then the fullest plate. It's
// none if the guest already has every copy.
pub fn tile_for(plates: Plates, guest: Int, letter: u8) -> Tile? {
  spec is_elsewhere = any tile in plates.tiles {
    tile.letter == letter and tile.place != :plate(guest)
  }

  claim (result is not none) == is_elsewhere
  claim if result is some(found) {
    plates.tiles.has(found) and found.letter == letter and found.place != :plate(guest)
  }

  // Typing never robs a guest of a letter that's waiting on the stand.
  claim if any tile in plates.tiles { tile.letter == letter and tile.place == :stand } {
    result?.place == :stand
  }

  own_plate = Place.plate(guest)
  copies = plates.tiles.filter(tile => tile.letter == letter and tile.place != own_plate)

  // Going clockwise from the last letter keeps what's left of the icing readable.
  last_id = plates.on(own_plate).last()?.id else -1
  on_stand = copies.filter(tile => tile.place == :stand)
  if on_stand.min_by(tile => (tile.id - last_id - 1).floor_mod(plates.tiles.size)) is some(tile) {
    return tile
  }

  copies.min_by(tile => -plates.on(tile.place).size)
}
