import test_tabs { BrowserTab, css, open_tab, wait }
import ./helpers { perfect_party }
import ./player {
  cut_birthday_cake, icing, open_parties, open_quietly, pick, portions, serve_rounds, spell,
  tap_tiles,
}

with test_tabs

test "the cake loses a slice for each letter that's tapped, and gets it back" {
  tab = open_tab("/")
  expect icing(tab) == "amerschocolatestre"
  expect portions(tab) == ["empty", "empty"] and tab.count(css(".slice")) == 18
  tap_tiles(tab, [5, 0, 12])
  expect portions(tab) == ["cat", "empty"] and tab.count(css(".slice")) == 15
  tap_tiles(tab, [5])
  expect portions(tab) == ["at", "empty"] and tab.count(css(".slice")) == 16
}

test "serving two words brings a third guest, whose plate takes the next taps" {
  tab = open_tab("/")
  expect tab.is_disabled("Serve")
  cut_birthday_cake(tab)
  tab.double_click("Serve")
  expect portions(tab) == ["chocolate", "streamers", "empty"] and tab.is_disabled("Serve")
  tap_tiles(tab, [5, 6, 7, 3, 2])
  expect portions(tab) == ["colate", "streams", "chore"]
}

test "the page shows who lost what, and what it costs" {
  tab = open_tab("/")
  cut_birthday_cake(tab)
  tab.click("Serve")
  tap_tiles(tab, [5, 6, 7, 3, 2])
  expect tab.texts(css(".place-card"))
    == ["Bruno had chocolate 3 lost", "Fern had streamers 2 lost", "Hazel"]
  expect tab.texts(css("del")) == ["h", "c", "o", "e", "r"]
  expect tab.count(css("#seat-0 .drop")) == 3 and tab.count(css("#seat-1 .drop")) == 2
  expect tab.count(css(".has-word")) == 2 and tab.count(css("#plate-0.has-word")) == 0
  expect tab.texts(css(".scorecard b")) == ["0", "5", "·", "·", "5"]
  expect tab.texts(css("li small")) == ["baker 0", "baker 5", "baker 4", "baker 3", "baker 12"]
  expect tab.is_visible("Bruno doesn't have a word yet. Rearranging a plate is free.")
}

test "uneven portions start an argument, which can be served at a price" {
  tab = open_tab("/")
  cut_birthday_cake(tab)
  tab.click("Serve")
  tap_tiles(tab, [16, 0, 3, 17])
  expect portions(tab) == ["chocolate", "stmes", "rare"]
  expect tab.count(css(".portrait.arguing")) == 2
  expect tab.is_visible("4 letters taken, plus 5 for the argument over portions.")

  // Fern's M goes to the stand and comes back after the E, and then so does her last S.
  tab.click(css("#plate-1"))
  tap_tiles(tab, [1, 1, 4])
  expect tab.is_visible("Every letter needs a plate, and the cake stand still has 1.")
    and tab.is_disabled("Serve")
  tap_tiles(tab, [4])
  expect tab.is_visible("Everyone has a word. Serving now costs 9 grumbles, counting the argument.")
  tab.click("Serve")
  expect portions(tab) == ["chocolate", "stems", "rare", "empty"]
  expect tab.texts(css(".scorecard b")) == ["0", "9", "0", "·", "9"]
}

test "two guests may have the same word" {
  tab = open_quietly()
  pick(tab, :classic(:safari))
  serve_rounds(tab, ["rhinoceros anteater"])
  spell(tab, "riches ornate ornate")
  expect tab.texts(css("#seat-0 .loss")) == ["4 lost"]
  expect tab.texts(css("#seat-1 .loss")) == ["3 lost"]
  tab.click("Serve")
  expect tab.texts(css(".scorecard b")) == ["0", "7", "0", "·", "7"]
  tab.reload()
  expect portions(tab) == ["riches", "ornate", "ornate", "empty"]
}

test "Reset goes back to the doorbell, and Undo goes back past it" {
  tab = open_tab("/")
  expect tab.is_disabled("Undo")
  cut_birthday_cake(tab)
  tab.click("Serve")
  tap_tiles(tab, [5, 0])
  tab.click("Reset")
  expect tab.is_disabled("Reset")
  expect portions(tab) == ["chocolate", "streamers", "empty"]
  tab.click("Undo")
  expect portions(tab) == ["hocolate", "stremers", "ca"]
  for _ in 0..3 { tab.click("Undo") }
  expect portions(tab) == ["chocolate", "streamers"]
  expect tab.attribute(css("#plate-1"), "aria-pressed") == "true"
}

test "the doorbell rings for a new guest, and can be silenced for good" {
  tab = open_tab("/")
  tab.click("Silence the doorbell")
  tab.reload()
  expect tab.is_visible("Turn the doorbell on") and not tab.is_visible("Ding dong!")
  cut_birthday_cake(tab)
  tab.click("Serve")
  expect tab.is_visible("Ding dong!")
  wait(3s)
  expect not tab.is_visible("Ding dong!")
}

test "letters that are typed at the help don't reach the plates" {
  tab = open_tab("/")
  tab.click("How to play")
  expect tab.is_visible("Set down the last letter")
  tab.press("c")
  tab.click("Back to the party")
  tab.press("h")
  expect portions(tab) == ["h", "empty"]
}

test "the help says that spellings are American" {
  tab = open_tab("/")
  tab.click("How to play")
  expect tab.has_text(css("dialog"), "feed five. Spellings are American")
}

test "the page stands up to aimless clicking" {
  set_time_limit(120s)
  tab = open_tab("/")
  cut_birthday_cake(tab)
  tab.click("Serve")
  tab.run_random_steps(80)
  expect tab.count(css("button.tile")) == 18
}

test "the page fits a small phone, even on the cake with the longest name" {
  tab = open_tab("/")
  pick(tab, :classic(:stargazing))
  tab.resize(320, 640)
  wait(2s)
  expect not tab.overflows_horizontally(css("header"))
  expect not tab.overflows_horizontally(css(".controls"))
}

fn shows_its_heading(tab: BrowserTab) -> Bool {
  (sheet, heading) = (tab.bounding_box(css("dialog")), tab.bounding_box(css("dialog h2")))
  sheet.y <= heading.y and heading.y + heading.height <= sheet.y + sheet.height
}

test "the help opens at its rules on a phone that's held sideways" {
  tab = open_tab("/")
  tab.resize(844, 390)
  tab.click("How to play")
  wait(1s)
  expect shows_its_heading(tab)
}

table opener(sheet: Sheet) -> Str {
  :bakery  => "Birthday"
  :help    => "How to play"
  :results => "Results"
}

test "every dialog opens at its top, however small the window is" {
  set_time_limit(120s)
  tab = open_parties([perfect_party()])
  wait(1s)
  for (width, height) in [(1366, 620), (844, 390), (320, 480)] {
    tab.resize(width, height)
    for sheet in Sheet.all {
      tab.press("escape")
      tab.click(opener(sheet))
      wait(1s)
      expect (sheet, width, shows_its_heading(tab)) == (sheet, width, true)
    }
  }
}
