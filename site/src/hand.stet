// The letter that's being dragged. The party doesn't change until it's dropped, so a drag that's
// interrupted leaves nothing to put right.
import browser
import page
import extra/sortable/dragging
import ./game
import ./layout { Landing, Layout, Point }
import ./plates { Plates }
import ./screen

pub data Held { id: Int, pointer: Point }

pub var held: Held? = none

// A mouse may stray 10 pixels and still click. The hundredth allows for the browser's rounding.
const longest_slip = 10.01

// A mouse's press on a letter, for as long as it could be a click. `start` is in the window's
// pixels.
data Click { id: Int, start: dragging.Point }

var click: Click? = none

live drag = dragging.drag<Int>(
  on.lift: lift(value),
  on.follow: if @held is some(held) {
    follow(held.id)
  } else if @click is some(click) {
    lift(click.id)
  },
  on.drop: put_down(),
  on.cancel: @held = none,
)

pub live layout = Layout { shape: screen.shape, guests: game.party.plates.guests }
live landing = find_landing()

// The plates as they'd be if the letter were dropped now, so the guests can react in advance.
pub live plates = preview()

pub fn press(id: Int, event: PointerEvent) {
  if game.party.is_over() or not @drag.begin(id, event.handle, on_handle: true) { return }
  @click = none
  if event.touch or event.pen { return }
  @click = Click { id, start: dragging.Point { x: event.client_x, y: event.client_y } }

  // The tile then gets the click, even if the mouse has slipped off it.
  document.element("#tile-{id}").set_pointer_capture(event.id)
}

pub fn let_go() {
  @drag.stop()
  @held = none
}

fn lift(id: Int) {
  if @click is some(Click { start, .. })
      and (@drag.pointer.x - start.x).hypot(@drag.pointer.y - start.y) <= longest_slip {
    return
  }

  @click = none

  // Otherwise, letting go over the letter's own tile would count as a tap too.
  @drag.capture_in(document.element("div#stage"))
  follow(id)
}

fn follow(id: Int) {
  stage = page.rect("#stage") else return
  scale = screen.shape.width / stage.width
  pointer = Point { x: (@drag.pointer.x - stage.x) * scale, y: (@drag.pointer.y - stage.y) * scale }
  @held = Held { id, pointer }
}

fn put_down() {
  if @held is some(held) and @landing is some(landing) { game.drop(held.id, landing) }
  @held = none
}

fn find_landing() -> Landing? {
  Held { id, pointer } = try @held
  @layout.landing(game.party.plates, id, pointer)
}

fn preview() -> Plates {
  var moved = game.party.plates
  if @held is some(held) and @landing is some(landing) {
    moved.move(held.id, landing.place, landing.index)
  }

  moved
}
