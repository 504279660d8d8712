// The steps and questions that the page tests share.
import clock { FakeClock }
import json
import test_tabs { BrowserTab, css, open_blank_tab, wait }
import time
import ./cakes { Cake }
import ./helpers { cake_of, known_rounds }
import ./party { Party }
import ./stored { days_key, muted_key, parties_key, saves_of }

// Where the tests' tabs find the page.
pub const site = "https://page.test/"

// With the doorbell off, a test can serve rounds without needing Chromium, which is much slower.
pub fn quiet_blank_tab(zone: Str = "UTC", browser: Str = "tab") -> BrowserTab {
  tab = open_blank_tab(browser: browser)
  tab.set_time_zone(zone)
  tab.store(:local, muted_key, "true")
  tab
}

pub fn open_quietly(zone: Str = "UTC", browser: Str = "tab", address: Str = "/") -> BrowserTab {
  tab = quiet_blank_tab(zone: zone, browser: browser)
  tab.visit(address)
  tab
}

// Opens the page in a browser that has this save, and these counted days, already. Pass a blank
// `tab` if it has to be set up first.
pub fn open_saved(save: Str, days: Str? = none, tab: BrowserTab? = none) -> BrowserTab {
  opened = tab else open_blank_tab()
  opened.store(:local, parties_key, save)
  opened.store(:local, days_key, days)
  opened.visit("/")
  opened
}

pub fn open_parties(parties: [Party], tab: BrowserTab? = none) -> BrowserTab {
  open_saved(json.encode(saves_of(parties)), tab: tab)
}

// The letters on each plate, as a screen reader would give them.
pub fn portions(tab: BrowserTab) -> List<Text> {
  List.filled_by(tab.count(css(".plate")), guest => {
    label = tab.attribute(css("#plate-{guest}"), "aria-label") else panic("a plate has no label")
    label.cut_last(' ').1 else ""
  })
}

pub fn tap_tiles(tab: BrowserTab, ids: [Int]) {
  for id in ids { tab.click(css("#tile-{id}")) }
}

// The birthday cake is iced AMERSCHOCOLATESTRE, and its tiles are numbered from 0.
pub fn cut_birthday_cake(tab: BrowserTab) {
  tab.click(css("#plate-0"))
  tap_tiles(tab, [5, 6, 7, 8, 9, 10, 11, 12, 13])
  tab.click(css("#plate-1"))
  tap_tiles(tab, [14, 15, 16, 17, 0, 1, 2, 3, 4])
}

pub fn type_letters(tab: BrowserTab, letters: Str) {
  for letter in letters.chars { tab.press("{letter}") }
}

// Clears every plate and types a word on each, as in "locate streams chore".
pub fn spell(tab: BrowserTab, portions: Str) {
  for _ in 0..tab.count(css(".plate")) {
    tab.press("delete")
    tab.press("right")
  }

  tab.focus(css("#plate-0"))
  for word in portions.words() {
    type_letters(tab, word)
    tab.press("right")
  }
}

pub fn serve_rounds(tab: BrowserTab, rounds: [Str]) {
  for portions in rounds {
    spell(tab, portions)
    tab.press("enter")
  }
}

pub const bakery_button = css(`[data-tip="Pick a cake"]`)

pub fn on_table(tab: BrowserTab) -> Text { tab.texts(bakery_button).join("") }

pub fn pick(tab: BrowserTab, cake: Cake) {
  tab.click(bakery_button)
  tab.click(css("#pick-{cake.name()}"))
}

// This stops at the question, if one is asked.
pub fn start_birthday_over(tab: BrowserTab) {
  tab.click("Birthday")
  tab.click("Start the Birthday cake over")
}

pub fn question(tab: BrowserTab) -> List<Text> { tab.texts(css("dialog.confirm :is(h2, p)")) }

// The letters round the cake, clockwise from the top.
pub fn icing(tab: BrowserTab) -> Text { tab.texts(css(".tile")).join("").lower_ascii() }

// A test that doesn't provide this begins on March 1, 2027, just after 09:00 UTC.
pub fn clock_at(moment: Str) -> FakeClock {
  FakeClock { ms: (time.parse(moment) else panic("that isn't a moment")).ms() }
}

// Serves the baker's divisions for this many guests, and for each number up to `to`.
pub fn serve_known(tab: BrowserTab, cake: Cake, from: Int, to: Int) {
  serve_rounds(tab, known_rounds(cake)[from - 2..to - 1])
}

// Plays the rest of the cake that's on the table, and waits for its results.
pub fn finish(tab: BrowserTab, cake: Cake, from: Int = 2) {
  serve_known(tab, cake, from, 5)
  wait(1s)
}

// Opens a day's cake, and gets its last round ready to serve.
pub fn nearly_finish(tab: BrowserTab, date: Str) {
  cake = cake_of(date)
  pick(tab, cake)
  serve_known(tab, cake, 2, 4)
  spell(tab, known_rounds(cake)[3])
}

pub fn serve_last_round(tab: BrowserTab) {
  tab.click("Serve")
  wait(1s)
  tab.press("escape")
}

pub fn is_marked(tab: BrowserTab) -> Bool { tab.count(css(".mark")) > 0 }

pub fn day_label(tab: BrowserTab, date: Str) -> Text { tab.name_of(css("#day-{date}")) }

pub fn pick_day(tab: BrowserTab, date: Str) {
  tab.click(bakery_button)
  tab.click(css("#day-{date}"))
}

pub fn streak(tab: BrowserTab) -> Text { tab.texts(css(".streak")).join("") }

// Looks in the bakery, from the table or the results, and goes back to the table.
pub fn in_bakery(tab: BrowserTab, look: fn() -> Text) -> Text {
  wait(1s)
  if tab.count(css("dialog")) > 0 { tab.press("escape") }
  tab.click(bakery_button)
  seen = look()
  tab.press("escape")
  seen
}

pub fn bakery_streak(tab: BrowserTab) -> Text { in_bakery(tab, () => streak(tab)) }
