// The letter that's being dragged. The party doesn't change until it's dropped, so a drag that's
// interrupted leaves nothing to put right.
import browser
import page
import extra/sortable/dragging
import ./game
import ./layout { Landing, Layout, Point }
import ./plates { Plates }
import ./screen

pub data Held { id: Int, pointer: Point }

pub var held: Held? = none

live drag = dragging.drag<Int>(
  on.lift: lift(value),
  on.follow: if @held is some(held) { follow(held.id) },
  on.drop: put_down(),
  on.cancel: @held = none,
)

pub live layout = Layout { shape: screen.shape, guests: game.party.plates.guests }
live landing = find_landing()

// The plates as they'd be if the letter were dropped now, so the guests can react in advance.
pub live plates = preview()

pub fn press(id: Int, event: PointerEvent) {
  if not game.party.is_over() { @drag.begin(id, event.handle, on_handle: true) }
}

pub fn let_go() {
  @drag.stop()
  @held = none
}

fn lift(id: Int) {
  // Otherwise, letting go over the letter's own tile would count as a tap too.
  @drag.capture_in(document.element("div#stage"))
  follow(id)
}

fn follow(id: Int) {
  stage = page.rect("#stage") else return
  scale = screen.shape.width / stage.width
  pointer = Point { x: (@drag.pointer.x - stage.x) * scale, y: (@drag.pointer.y - stage.y) * scale }
  @held = Held { id, pointer }
}

fn put_down() {
  if @held is some(held) and @landing is some(landing) { game.drop(held.id, landing) }
  @held = none
}

fn find_landing() -> Landing? {
  Held { id, pointer } = try @held
  @layout.landing(game.party.plates, id, pointer)
}

fn preview() -> Plates {
  var moved = game.party.plates
  if @held is some(held) and @landing is some(landing) {
    moved.move(held.id, landing.place, landing.index)
  }

  moved
}
