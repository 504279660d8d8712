import ./controls { Controls }
import ./game
import ./layout { Shape }
import ./scorecard { Scorecard }
import ./stage { Stage }

var shape = shape_of_window()

fn shape_of_window() -> Shape {
  (width, height) = Window.size()
  if width < 700 or height > width + 100 { :tall } else { :wide }
}

task follow_window {
  loop {
    await Window.wait_for(["resize"])
    @shape = shape_of_window()
  }
}

view Page() {
  <div
    class="page light shape-{@shape.name} cake-{game.party.cake.name}"
    style.--room-width={@shape.width}
    style.--room-height={@shape.height}
  >
    <header>
      <h1>"One More Guest"</h1>
    </header>
    <main>
      <Stage shape={@shape}/>
      <Scorecard party={game.party} plates={game.party.plates}/>
      <Controls/>
    </main>
  </div>
}
