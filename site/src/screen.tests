import test_tabs { BoundingBox, BrowserTab, css, open_blank_tab, wait }
import ./helpers { cake_of, known_party, the_twelve }
import ./player {
  bakery_button, clock_at, finish, open_parties, pick, portions, serve_rounds, spell,
}

with test_tabs

// Opens the birthday party just as the last of these guests has come.
fn open_on_phone(width: Int, height: Int, guests: Int) -> BrowserTab {
  tab = open_blank_tab()
  tab.add_touch_screen()
  tab.set_reduced_motion(true)
  tab.resize(width, height)
  open_parties([known_party(:classic(:birthday), rounds: guests - 2)], tab: tab)
}

fn is_within(box: BoundingBox, width: Int, height: Int) -> Bool {
  0.0 <= box.x <= F64(width) - box.width and 0.0 <= box.y <= F64(height) - box.height
}

test "the letters on the stand can be seen on a small phone, either way up" {
  (width, height) = each((360, 640), (844, 390))
  tab = open_on_phone(width, height, 5)
  tab.press("right")
  tab.press("delete")
  wait(2s)
  controls = tab.bounding_box(css(".controls"))
  letters = tab.bounding_boxes(css(`.tile[aria-label$="stand"]`))
  expect letters.size == 6
  for letter in letters {
    expect is_within(letter, width, height) and not letter.overlaps(controls)
  }
}

const notes = ".remark, .place-card, .wish, .ding-dong"

fn expect_all_in_view(tab: BrowserTab, width: Int, height: Int) {
  letters = tab.bounding_boxes(css(".tile"))
  buttons = tab.bounding_boxes(css(".controls button"))
  plates = tab.bounding_boxes(css(".plate"))
  written = tab.bounding_boxes(css(notes))
  faces = tab.bounding_boxes(css(".portrait"))
  panels = tab.bounding_boxes(css("header, .controls, .scorecard"))
  expect letters.size == 18 and buttons.size == 4
  for box in letters + buttons + plates + written + faces { expect is_within(box, width, height) }
  for box in letters + plates + tab.bounding_boxes(css(".seat > *")) {
    expect not panels.any(panel => panel.overlaps(box))
  }

  for at, note in written {
    expect note.height >= 14.0
    expect not (written[..at] + letters + buttons + plates + faces).any(box => box.overlaps(note))
  }

  // Only a plate of more than nine may have smaller letters.
  small = letters.filter(letter => min(letter.width, letter.height) < 24.0)
  for letter in small {
    plate = plates.first_where(plate => plate.overlaps(letter))
    expect plate is some(crowded) and letters.count(other => crowded.overlaps(other)) > 9
  }
}

// The step fails if anything else is at the point.
fn touch_every_letter(tab: BrowserTab) {
  for id, box in tab.bounding_boxes(css(".tile")) {
    tab.point_at(css("#tile-{id}"), box.width / 2.0, box.height / 2.0)
  }

  tab.hover(css("h1"))
}

test "a small phone shows everything, with any number of letters on the stand or on a plate" {
  set_time_limit(120s)
  (width, height) = each((360, 640), (844, 390))
  guests = each(2..6)
  tab = open_on_phone(width, height, guests)
  tab.press("?")
  tab.press("?")
  expect_all_in_view(tab, width, height)
  touch_every_letter(tab)

  // The letters go to the stand one at a time, and from there to the last guest.
  for guest, portion in portions(tab) {
    tab.focus(css("#plate-{guest}"))
    if portion == "empty" { continue }
    for _ in portion.bytes {
      tab.press("backspace")
      expect_all_in_view(tab, width, height)
    }
  }

  touch_every_letter(tab)
  for letter in "chocolatestreamers".chars {
    tab.press("{letter}")
    expect_all_in_view(tab, width, height)
  }

  expect portions(tab).last() == "chocolatestreamers"
  touch_every_letter(tab)
}

test "on a small phone, neither the doorbell nor the longest words cover anything" {
  set_time_limit(120s)
  (width, height) = each((360, 640), (844, 390))
  tab = open_on_phone(width, height, 2)
  pick(tab, :classic(:safari))
  for _ in 0..3 { tab.press("?") }
  expect tab.texts(css(".wish")).join(" ").lower_ascii() == "rhinoceros anteater"
  expect_all_in_view(tab, width, height)
  serve_rounds(tab, ["orchestration ranee"])
  expect tab.is_visible("Ding dong!")
  expect_all_in_view(tab, width, height)

  // Bruno is left with the longest remark beside the longest loss.
  for _ in 0..4 { tab.press("?") }
  spell(tab, "tac ranee orhestrion")
  expect tab.texts(css("#seat-0 :is(.remark-arguing, .loss)"))
    == ["Rearrange these and it's a word!", "10 lost"]
  expect_all_in_view(tab, width, height)
}

test "on a small phone, a day's cake shows everything, even with its longest word"
    with Clock = clock_at("2027-09-14T09:00:00Z") {
  set_time_limit(120s)
  (width, height) = each((360, 640), (844, 390))
  tab = open_on_phone(width, height, 2)
  pick(tab, cake_of("2027-09-14"))
  expect_all_in_view(tab, width, height)
  serve_rounds(tab, ["concatenations rial"])
  for _ in 0..4 { tab.press("?") }
  spell(tab, "tac rial oncenatison")
  expect tab.texts(css("#seat-0 .loss")) == ["11 lost"]
  expect_all_in_view(tab, width, height)
}

test "the longest date, the calendar and the streak fit on a phone"
    with Clock = clock_at("2027-09-30T09:00:00Z") {
  set_time_limit(120s)
  tab = open_on_phone(360, 640, 2)
  pick(tab, cake_of("2027-09-30"))
  finish(tab, cake_of("2027-09-30"))
  tab.press("escape")
  wait(24h)
  for (width, height) in [(360, 640), (844, 390), (390, 844), (510, 800)] {
    tab.resize(width, height)
    expect not tab.overflows_horizontally(css(".page > header"))
    for box in tab.bounding_boxes(css(".page > header button, .mark")) {
      expect is_within(box, width, 56)
    }

    wait(1s)
    tab.tap("Results")
    expect not tab.overflows_horizontally(css("dialog"))
    wait(1s)
    tab.tap("Next cake")
    wait(1s)
    tab.tap("Previous month")
    expect not tab.overflows_horizontally(css("dialog, .day, dialog footer button"))
    expect tab.bounding_boxes(css(".day")).all(day => min(day.width, day.height) >= 36.0)
    tab.tap(css("#day-2027-09-30"))
    expect tab.count(css("dialog")) == 0 and tab.texts(bakery_button) == ["September 30, 2027"]
  }
}

fn expect_footer_in_view(tab: BrowserTab, width: Int, height: Int) {
  sheet = tab.bounding_box(css("dialog"))
  buttons = tab.bounding_boxes(css("dialog footer button"))
  expect buttons.size == 2
  for button in buttons {
    expect is_within(button, width, height)
    expect sheet.y <= button.y and button.y + button.height <= sheet.y + sheet.height
  }
}

fn is_above_footer(tab: BrowserTab, target: Str) -> Bool {
  box = tab.bounding_box(target)
  tab.bounding_box(css("dialog")).y <= box.y
    and box.y + box.height <= tab.bounding_box(css("dialog footer")).y
}

test "the bakery's two buttons stay in view, and each of the twelve can be scrolled to and picked" {
  set_time_limit(120s)
  (width, height) = each((1280, 800), (360, 640), (844, 390))
  tab = open_on_phone(width, height, 2)
  tab.click(bakery_button)
  expect tab.texts(css("dialog footer button"))
    == ["Start the Birthday cake over", "Back to the party"]
  for cake in the_twelve {
    shelf = css("#pick-{cake.name()}")
    expect_footer_in_view(tab, width, height)
    (box, footer) = (tab.bounding_box(shelf), tab.bounding_box(css("dialog footer")))
    tab.scroll_by(css("dialog"), 0.0, box.y + box.height + 2.0 - footer.y)
    wait(1s)
    expect_footer_in_view(tab, width, height)
    expect is_above_footer(tab, shelf)
    tab.click(shelf)
    expect tab.texts(bakery_button) == [cake.title()]
    wait(1s)
    tab.click(bakery_button)
  }
}

test "the bakery's buttons never cover the cake that has the focus, even with the longest date"
    with Clock = clock_at("2027-09-30T09:00:00Z") {
  set_time_limit(120s)
  (width, height) = each((1280, 800), (360, 640), (844, 390))
  tab = open_on_phone(width, height, 2)
  pick(tab, cake_of("2027-09-30"))
  wait(1s)
  tab.click(bakery_button)
  tab.focus(css("#day-2027-09-30"))
  for cake in the_twelve {
    shelf = css("#pick-{cake.name()}")
    tab.press("tab")
    expect tab.is_focused(shelf) and is_above_footer(tab, shelf)
    expect_footer_in_view(tab, width, height)
  }
}

test "the bakery opens at its top on a small phone, even in a month of six weeks"
    with Clock = clock_at("2027-05-31T09:00:00Z") {
  (width, height) = each((360, 640), (844, 390))
  tab = open_on_phone(width, height, 2)
  tab.click(bakery_button)
  wait(1s)
  expect is_above_footer(tab, css("dialog h2")) and is_above_footer(tab, css("#pick-2027-05-31"))
}
