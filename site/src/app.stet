import ./controls { Controls }
import ./game
import ./hand
import ./keyboard
import ./scorecard { Scorecard }
import ./screen
import ./stage { Stage }

view Page() {
  <div
    class="page light shape-{screen.shape.name} cake-{game.party.cake.name}"
    on.keydown={keyboard.press(event)}
    style.--room-width={screen.shape.width}
    style.--room-height={screen.shape.height}
  >
    <header>
      <h1>"One More Guest"</h1>
    </header>
    <main>
      <Stage/>
      <Scorecard party={game.party} plates={hand.plates}/>
      <Controls/>
    </main>
  </div>
}
