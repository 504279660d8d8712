import math { tau }
import random
import test_tabs { BrowserTab, css, open_blank_tab, open_tab, wait }
import ./helpers { bakers_rounds }
import ./player { cut_birthday_cake, open_quietly, portions, serve_rounds, tap_tiles }

with test_tabs

// The plates have CHOCOLATE, STREAMERS and nothing.
fn with_three_guests(tab: BrowserTab) {
  cut_birthday_cake(tab)
  tab.click("Serve")
  wait(3s)
}

// Lifts a tile, and holds it over the left end of a plate.
fn hold_over(tab: BrowserTab, id: Int, guest: Int) {
  tab.hover(css("#tile-{id}"))
  tab.pointer_down()
  tab.point_at(css("#plate-{guest}"), 10.0, 30.0)
}

test "a letter is dragged along its plate, to another plate and to the stand" {
  tab = open_tab("/")
  with_three_guests(tab)
  hold_over(tab, 10, 0)
  tab.pointer_up()
  wait(1s)
  expect portions(tab) == ["lchocoate", "streamers", "empty"]
  expect tab.texts(css(".total b")) == ["0"]

  hold_over(tab, 6, 1)
  tab.pointer_up()
  wait(1s)
  expect portions(tab) == ["lcocoate", "hstreamers", "empty"]

  tab.drag(css("#tile-1"), css(".stand-note"))
  expect portions(tab) == ["lcocoate", "hstreaers", "empty"]
  expect tab.texts(css(".total b")) == ["2"]
  tab.click("Undo")
  expect portions(tab) == ["lcocoate", "hstreamers", "empty"]
}

test "a drag is shown in advance, and Escape or a drop on nothing takes it back" {
  tab = open_tab("/")
  with_three_guests(tab)
  hold_over(tab, 6, 2)
  expect portions(tab) == ["cocolate", "streamers", "h"] and tab.count(css(".in-hand")) == 1
  tab.press("escape")
  tab.pointer_up()
  wait(1s)
  expect portions(tab) == ["chocolate", "streamers", "empty"] and tab.count(css(".in-hand")) == 0

  hold_over(tab, 6, 2)
  tab.hover(css("h1"))
  tab.pointer_up()
  expect portions(tab) == ["chocolate", "streamers", "empty"]
}

test "a letter that's put down where it was isn't tapped as well" {
  tab = open_tab("/")
  with_three_guests(tab)
  tab.point_at(css("#tile-5"), 5.0, 15.0)
  tab.pointer_down()
  tab.point_at(css("#tile-5"), 22.0, 15.0)
  tab.pointer_up()
  expect portions(tab) == ["chocolate", "streamers", "empty"]
}

// Presses the mouse on a tile, `across` of the way from its left side to its right. It then goes
// through these points, which are in pixels from where it began, and lets go.
fn press_and_slip(tab: BrowserTab, id: Int, across: F64, path: [(F64, F64)]) {
  wait(1s)
  (tile, stage) = (tab.bounding_box(css("#tile-{id}")), tab.bounding_box(css("#stage")))
  (x, y) = (tile.x + across * tile.width - stage.x, tile.y + tile.height / 2.0 - stage.y)
  tab.point_at(css("#stage"), x, y)
  tab.pointer_down()
  for (right, down) in path { tab.point_at(css("#stage"), x + right, y + down) }
  tab.pointer_up()
}

test "a click that slips moves a letter off the cake, once" {
  tab = open_tab("/")
  press_and_slip(tab, 6, 0.5, [(each(5.0, 10.0), 0.0)])
  expect portions(tab) == ["h", "empty"]
  tab.click("Undo")
  expect portions(tab) == ["empty", "empty"] and tab.is_disabled("Undo")
}

test "a click that slips hands a letter to the chosen guest, and a longer drag doesn't" {
  tab = open_tab("/")
  with_three_guests(tab)
  press_and_slip(tab, 6, 0.3, [(17.0, 0.0)])
  expect portions(tab) == ["chocolate", "streamers", "empty"]
  press_and_slip(tab, 6, 0.5, [(8.0, 0.0)])
  expect portions(tab) == ["cocolate", "streamers", "h"]
}

fn random_point(edit rng: random.Rng, distance: F64) -> (F64, F64) {
  angle = tau * rng.float()
  (distance * angle.cos(), distance * angle.sin())
}

// The H is on the cake, on the stand, on another guest's plate, or on the chosen one.
test "any press that stays within 10 pixels is one click, even off its letter, and no other is" {
  set_time_limit(240s)
  place = each(0..4)
  var rng = random.new(place)
  tab = open_quietly()
  tab.set_reduced_motion(true)
  if place > 0 { serve_rounds(tab, ["chocolate streamers"]) }
  if place == 1 { tap_tiles(tab, [6, 6]) }
  if place == 3 { tap_tiles(tab, [6]) }
  before = portions(tab)
  wait(1s)
  tap_tiles(tab, [6])
  clicked = portions(tab)
  tab.press("ctrl+z")
  for across in [0.03, 0.5, 0.97] {
    outward = if across < 0.5 { -2.0 } else { 2.0 }
    wandering: List<(F64, F64)> = [
      random_point(edit rng, 10.0),
      random_point(edit rng, 10.0 * rng.float()),
    ]
    for path in [[(outward, 0.0)], wandering, wandering.reversed()] {
      press_and_slip(tab, 6, across, path)
      expect portions(tab) == clicked
      tab.press("ctrl+z")
      expect portions(tab) == before
    }
  }

  // This one is a drag, though it ends where it began.
  press_and_slip(tab, 6, 0.5, [random_point(edit rng, 10.5), (0.0, 0.0)])
  expect portions(tab) == before
}

test "keys don't move other letters while one is held" {
  tab = open_tab("/")
  with_three_guests(tab)
  hold_over(tab, 6, 2)
  tab.press("m")
  tab.pointer_up()
  expect portions(tab) == ["cocolate", "streamers", "h"]
  tab.press("m")
  expect portions(tab) == ["cocolate", "streaers", "hm"]
}

test "a letter can't be picked up once the party is over" {
  set_time_limit(120s)
  tab = open_tab("/")
  serve_rounds(tab, bakers_rounds)
  wait(3s)
  tab.press("escape")
  hold_over(tab, 6, 0)
  expect portions(tab) == ["lot", "stem", "core", "rash", "ace"] and tab.count(css(".in-hand")) == 0
}

test "a finger taps and drags on a phone" {
  tab = open_blank_tab()
  tab.add_touch_screen()
  tab.resize(390, 780)
  tab.visit("/")
  tab.tap(css("#tile-5"))
  wait(1s)
  tab.finger_down(css("#tile-0"), 15.0, 15.0)
  tab.finger_move(css("#plate-0"), 20.0, 20.0)
  tab.finger_up()
  expect portions(tab) == ["ac", "empty"]
  expect not tab.overflows_horizontally(css("html"))
}

test "letters that were lined up on the stand are still in line after a reload" {
  set_time_limit(120s)
  tab = open_tab("/")
  with_three_guests(tab)

  // The M, A and E of STREAMERS are tiles 1, 0 and 2.
  tab.click(css("#plate-1"))
  tap_tiles(tab, [1, 0, 2])
  tab.reload()
  wait(3s)
  expect [0, 1, 2].sorted_by(id => tab.bounding_box(css("#tile-{id}")).x.to_int_clamped(0, 9999))
    == [1, 0, 2]
}

test "a letter that's lifted off the uncut cake and put back leaves nothing to undo" {
  tab = open_tab("/")
  tab.drag(css("#tile-1"), css("#tile-8"))
  expect portions(tab) == ["empty", "empty"] and tab.is_disabled("Undo")
}
