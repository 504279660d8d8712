// The table, with its plates and letters.
import ./game
import ./guests { name_of }
import ./layout { Layout, Shape }
import ./placed { Placed }
import ./plates { Place, Tile }
import ./scenery { Scenery }

pub view Stage(shape: Shape) {
  live plates = game.party.plates
  live layout = Layout { shape, guests: @plates.guests }

  <div id="stage" class="stage">
    <Scenery layout={@layout} uncut={@plates.on(:stand)}/>
    for guest, portion in @plates.portions() key guest {
      <Placed area={@layout.plate(guest)}>
        <button
          id="plate-{guest}"
          class="plate plain"
          aria-label="{name_of(guest)}'s plate: {if portion.is_empty() { "empty" } else { portion }}"
          aria-pressed={guest == game.chosen_guest}
          on.click={game.choose(guest)}
        ></button>
      </Placed>
    }

    // The tiles never change places in the document, so CSS can slide each one to its new spot.
    for tile in @plates.tiles.sorted_by(tile => tile.id) {
      <Placed area={@layout.tile(@plates, tile)} class="letter">
        <Letter tile={tile}/>
      </Placed>
    }
  </div>
}

view Letter(tile: Tile) {
  <button
    id="tile-{tile.id}"
    class="tile plain"
    aria-label="{Char(tile.letter)}, on {describe(tile.place)}"
    on.click={game.tap(tile.id)}
  >
    "{Char(tile.letter)}"
  </button>
}

fn describe(place: Place) -> Text {
  match place {
    :stand => "the cake stand"
    :plate(guest) => "{name_of(guest)}'s plate"
  }
}
