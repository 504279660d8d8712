// The party that's being played, and everything that the player can do to it.
import ./party { Party }
import ./plates { Place, Tile }

pub var party = Party(:birthday)

// The guest whose plate receives a letter that's tapped.
pub var chosen_guest = 0

pub fn choose(guest: Int) { @chosen_guest = guest }

// A tap hands a letter to the chosen guest, or sets it down on the stand if they have it already.
pub fn tap(id: Int) {
  tile = @party.plates.tile(id) else return
  chosen = Place.plate(@chosen_guest)
  @party.move_to_end(id, if tile.place == chosen { :stand } else { chosen })
}

pub fn serve() {
  if not @party.serve() { return }
  @chosen_guest = @party.plates.guests - 1
}
