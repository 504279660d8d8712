// The letter that's being dragged. The party doesn't change until it's dropped, so a drag that's
// interrupted leaves nothing to put right.
import browser
import page
import extra/sortable/dragging
import ./game
import ./layout { Landing, Layout, Point }
import ./plates { Plates }
import ./screen

pub data Held { id: Int, pointer: Point }

// A mouse may stray 10 pixels and still click. The hundredth allows for the browser's rounding.
const longest_slip = 10.01

// What has come of the latest press on a letter. It's `down` until it's known to be a drag, and if
// it ends before then, the browser clicks the letter. A mouse's has where it began, in the window's
// pixels.
type Press = up | down(id: Int, mouse_start: dragging.Point?) | dragged(Held)

var latest_press = Press.up
pub live held = if @latest_press is :dragged(letter) { some(letter) } else { none }

live drag = dragging.drag<Int>(
  on.lift: follow_pointer(),
  on.follow: follow_pointer(),
  on.drop: put_down(),
  on.cancel: @latest_press = :up,
)

pub live layout = Layout { shape: screen.shape, guests: game.party.plates.guests }
live landing = find_landing()

// The plates as they'd be if the letter were dropped now, so the guests can react in advance.
pub live plates = preview()

pub fn press(id: Int, event: PointerEvent) {
  if game.party.is_over() or not @drag.begin(id, event.handle, on_handle: true) { return }
  if event.touch or event.pen {
    @latest_press = :down(id, none)
    return
  }

  @latest_press = :down(id, dragging.Point { x: event.client_x, y: event.client_y })

  // The tile then gets the click, even if the mouse has slipped off it.
  document.element("#tile-{id}").set_pointer_capture(event.id)
}

pub fn let_go() {
  @drag.stop()
  @latest_press = :up
}

// `drag` calls this once the pointer has moved a few pixels, which for a mouse may be only a slip.
fn follow_pointer() {
  match @latest_press {
    :down(_, some(start)) if distance_from(start) <= longest_slip => {}
    :down(id, _) => lift(id)
    :dragged(letter) => hold_at_pointer(letter.id)
    :up => {}
  }
}

fn distance_from(start: dragging.Point) -> F64 {
  (@drag.pointer.x - start.x).hypot(@drag.pointer.y - start.y)
}

fn lift(id: Int) {
  // Otherwise, letting go over the letter's own tile would count as a tap too.
  @drag.capture_in(document.element("div#stage"))
  hold_at_pointer(id)
}

fn hold_at_pointer(id: Int) {
  stage = page.rect("#stage") else return
  scale = screen.shape.width / stage.width
  pointer = Point { x: (@drag.pointer.x - stage.x) * scale, y: (@drag.pointer.y - stage.y) * scale }
  @latest_press = :dragged(Held { id, pointer })
}

fn put_down() {
  if @held is some(held) and @landing is some(landing) { game.drop(held.id, landing) }
  @latest_press = :up
}

fn find_landing() -> Landing? {
  Held { id, pointer } = try @held
  @layout.landing(game.party.plates, id, pointer)
}

fn preview() -> Plates {
  var moved = game.party.plates
  if @held is some(held) and @landing is some(landing) {
    moved.move(held.id, landing.place, landing.index)
  }

  moved
}
