import icons { Icon }
import ./bakery { Bakery }
import ./controls { Controls }
import ./game
import ./hand
import ./keyboard
import ./scorecard { Scorecard }
import ./screen
import ./stage { Stage }

type Sheet = bakery

view Page() {
  var sheet: Sheet? = none

  <div
    class="page light shape-{screen.shape.name} cake-{game.party.cake.name}"
    on.keydown={keyboard.press(event)}
    style.--room-width={screen.shape.width}
    style.--room-height={screen.shape.height}
  >
    <header>
      <h1>"One More Guest"</h1>
      <button class="ghost" title="Pick a cake" on.click={@sheet = :bakery}>
        <Icon name={icons.cake}/>{game.party.cake.title}
      </button>
    </header>
    <main>
      <Stage/>
      <Scorecard party={game.party} plates={hand.plates}/>
      <Controls/>
    </main>
    if @sheet == :bakery {
      <Bakery on.close={@sheet = none}/>
    }
  </div>
}
