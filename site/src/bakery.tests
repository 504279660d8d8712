import test_tabs { BrowserTab, css, open_tab, wait }
import ./helpers { bakers_rounds, hinted, known_party, rowdy_rounds }
import ./player {
  open_parties, pick, portions, question, serve_rounds, start_birthday_over, type_letters,
}
import ./stored { stored_text }

with test_tabs

test "picking the cake that's already out leaves its hint and its Undo alone" {
  tab = open_tab("/")
  type_letters(tab, "ch")
  tab.click("Hint")
  pick(tab, :classic(:birthday))
  expect tab.count(css(".wish")) == 2
  tab.click("Undo")
  expect portions(tab) == ["c", "empty"]
}

test "starting over brings back the whole cake, and keeps the best score" {
  set_time_limit(120s)
  tab = open_tab("/")
  serve_rounds(tab, rowdy_rounds)
  tab.reload()
  start_birthday_over(tab)
  expect portions(tab) == ["empty", "empty"] and tab.count(css(".slice")) == 18
  tab.click("Birthday")
  expect tab.texts(css("#pick-birthday small")) == ["Best 18, baker 12"]
  expect tab.count(css("#pick-birthday .won")) == 1 and tab.count(css(".shelf .won")) == 1
}

test "one click doesn't wipe out the rounds that have been served" {
  set_time_limit(120s)
  tab = open_tab("/")
  serve_rounds(tab, bakers_rounds[..2])
  start_birthday_over(tab)
  tab.reload()
  expect portions(tab) == ["locate", "streams", "chore", "empty"]
}

// Opens the bakery on a party that has served the baker's first two rounds, and has had a hint.
fn open_with_two_rounds() -> BrowserTab {
  tab = open_parties([hinted(known_party(:classic(:birthday), rounds: 2))])
  tab.click("Birthday")
  tab
}

test "declining to start over leaves the party, its hint, its Undo and its save alone" {
  set_time_limit(120s)
  tab = open_tab("/")
  serve_rounds(tab, bakers_rounds[..2])
  tab.click("Hint")
  saved = stored_text(tab)
  tab.click("Birthday")
  for is_escaping in [false, true] {
    tab.click("Start the Birthday cake over")
    expect question(tab)
      == ["Start the Birthday cake over?", "You'll lose the 2 rounds that you've served."]
    if is_escaping { tab.press("escape") } else { tab.click("Keep playing") }
    expect question(tab).is_empty() and stored_text(tab) == saved
  }

  tab.click("Back to the party")
  expect portions(tab) == ["locate", "streams", "chore", "empty"]
  expect tab.texts(css(".total b")) == ["5"] and tab.count(css(".wish")) == 4
  tab.click("Undo")
  expect portions(tab) == ["locate", "streams", "chore"]
}

test "a double click or a second Enter doesn't agree to start over" {
  set_time_limit(120s)
  tab = open_with_two_rounds()
  saved = stored_text(tab)

  // In a low window, the question opens close to the pointer.
  for (width, height) in [(1280, 800), (360, 640), (844, 390), (360, 200)] {
    tab.resize(width, height)
    tab.double_click("Start the Birthday cake over")
    expect tab.is_focused("Keep playing")
    wait(1s)
    tab.press("escape")
  }

  tab.focus("Start the Birthday cake over")
  for _ in 0..4 { tab.press("enter") }
  expect stored_text(tab) == saved
}

test "agreeing to start over makes a new party, which can win the cherry for no hints" {
  set_time_limit(120s)
  tab = open_with_two_rounds()
  tab.click("Start the Birthday cake over")
  tab.click("Start over")
  expect tab.count(css("dialog")) == 0 and portions(tab) == ["empty", "empty"]
  tab.reload()
  expect portions(tab) == ["empty", "empty"] and tab.count(css(".iced")) == 18
  serve_rounds(tab, bakers_rounds)
  wait(1s)
  expect tab.count(css(".results .won")) == 3

  // A finished party needs no question.
  tab.click("Try again")
  expect tab.count(css("dialog")) == 0 and portions(tab) == ["empty", "empty"]
  tab.click("Birthday")
  expect tab.texts(css("#pick-birthday small")) == ["Best 12, baker 12"]
}

test "a party with nothing served starts over without a question" {
  tab = open_tab("/")
  type_letters(tab, "choc")
  start_birthday_over(tab)
  expect tab.count(css("dialog")) == 0 and portions(tab) == ["empty", "empty"]
}
