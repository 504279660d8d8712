// The table, with its plates and letters.
import ./division { fewest_guests }
import ./game
import ./guests { name_of }
import ./layout { Layout, Shape }
import ./placed { Placed }
import ./plates { Place, Tile }
import ./scenery { Scenery }
import ./seat { Seat }

pub view Stage(shape: Shape) {
  live plates = game.party.plates
  live before = game.party.words_before(@plates.guests - fewest_guests)
  live layout = Layout { shape, guests: @plates.guests }

  <div id="stage" class="stage">
    <Scenery layout={@layout} uncut={@plates.on(:stand)}/>
    for guest in 0..@plates.guests {
      <Seat guest={guest} plates={@plates} before={@before} layout={@layout}/>
    }

    // The tiles never change places in the document, so CSS can slide each one to its new spot.
    for tile in @plates.tiles.sorted_by(tile => tile.id) {
      <Placed area={@layout.tile(@plates, tile)} class="letter">
        <Letter tile={tile}/>
      </Placed>
    }
  </div>
}

view Letter(tile: Tile) {
  <button
    id="tile-{tile.id}"
    class="tile plain"
    aria-label="{Char(tile.letter)}, on {describe(tile.place)}"
    on.click={game.tap(tile.id)}
  >
    "{Char(tile.letter)}"
  </button>
}

fn describe(place: Place) -> Text {
  match place {
    :stand => "the cake stand"
    :plate(guest) => "{name_of(guest)}'s plate"
  }
}
