// The table, with its plates and letters.
import ./division { fewest_guests }
import ./doorbell { DingDong }
import ./game
import ./guests { name_of }
import ./hand
import ./layout { Area }
import ./placed { Placed }
import ./plates { Place, Tile }
import ./scenery { Scenery }
import ./seat { Seat }

pub view Stage() {
  live plates = hand.plates
  live before = game.party.words_before(@plates.guests - fewest_guests)
  live layout = hand.layout

  <div id="stage" class="stage">
    <Scenery layout={@layout} uncut={@plates.on(:stand)}/>
    if @plates.is_stand_empty() and not @layout.has_cake() and not game.party.is_over() {
      <Placed area={@layout.stand()}>
        <p class="stand-note">"Set letters down here while you think."</p>
      </Placed>
    }
    for guest in 0..@plates.guests {
      <Seat guest={guest} plates={@plates} before={@before} layout={@layout}/>
    }

    // The tiles never change places in the document, so CSS can slide each one to its new spot.
    for tile in @plates.tiles.sorted_by(tile => tile.id) {
      <Placed area={@layout.tile(@plates, tile)}>
        <Letter tile={tile}/>
      </Placed>
    }
    <DingDong/>
    if hand.held is some(held) and @plates.tile(held.id) is some(tile) {
      size = @layout.shape.tile_size * 1.15
      <Placed
        area={Area { center: held.pointer, width: size, height: size }}
        class="in-hand"
        aria-hidden="true"
      >
        <div class="tile">"{Char(tile.letter)}"</div>
      </Placed>
    }
  </div>
}

view Letter(tile: Tile) {
  <button
    id="tile-{tile.id}"
    class="tile plain"
    tabindex="-1"
    aria-label="{Char(tile.letter)}, on {describe(tile.place)}"
    class.iced={tile.place == :stand and hand.layout.has_cake()}
    class.lifted={hand.held?.id == tile.id}
    on.pointerdown={hand.press(tile.id, event)}
    on.click={game.tap(tile.id)}
  >
    "{Char(tile.letter)}"
  </button>
}

fn describe(place: Place) -> Text {
  match place {
    :stand => "the cake stand"
    :plate(guest) => "{name_of(guest)}'s plate"
  }
}
