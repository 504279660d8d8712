import test_tabs { css, open_tab }
import ./player { portions, serve_rounds, type_letters }

with test_tabs

test "a party survives a reload and a visit to another cake" {
  tab = open_tab("/")
  serve_rounds(tab, ["chocolate streamers"])
  type_letters(tab, "ha")
  tab.reload()
  expect portions(tab) == ["cocolate", "stremers", "ha"]

  tab.click("Birthday")
  expect tab.texts(css("#pick-birthday small")) == ["1 round served"]
  tab.click(css("#pick-winter"))
  expect tab.texts(css(".tile")).join("").lower_ascii() == "lacehibernatefirep"
  expect tab.is_disabled("Undo")
  tab.reload()
  tab.click("Winter")
  tab.click(css("#pick-birthday"))
  expect portions(tab) == ["cocolate", "stremers", "ha"]
  expect tab.texts(css(".total b")) == ["2"]
}

test "picking the cake that's already out leaves its hint and its Undo alone" {
  tab = open_tab("/")
  type_letters(tab, "ch")
  tab.click("Hint")
  tab.click("Birthday")
  tab.click(css("#pick-birthday"))
  expect tab.count(css(".wish")) == 2
  tab.click("Undo")
  expect portions(tab) == ["c", "empty"]
}

test "starting over brings back the whole cake, and keeps the best score" {
  set_time_limit(120s)
  tab = open_tab("/")
  serve_rounds(tab, [
    "chocolate streamers",
    "chocolate stems rare",
    "locate stem core rash",
    "lot stem core rash ace",
  ])
  tab.reload()
  tab.click("Birthday")
  tab.click("Start the Birthday cake over")
  expect portions(tab) == ["empty", "empty"] and tab.count(css(".slice")) == 18
  tab.click("Birthday")
  expect tab.texts(css("#pick-birthday small")) == ["Best 18, baker 12"]
  expect tab.count(css("#pick-birthday .won")) == 1 and tab.count(css(".shelf .won")) == 1
}

test "two tabs with different cakes keep each other's parties" {
  first = open_tab("/")
  second = open_tab("/")
  second.click("Birthday")
  second.click(css("#pick-winter"))
  for (one, other) in [("c", "f"), ("h", "i")] {
    first.press(one)
    second.press(other)
  }

  first.reload()
  expect portions(first) == ["fi", "empty"]
  first.click("Winter")
  first.click(css("#pick-birthday"))
  expect portions(first) == ["ch", "empty"]
}

test "a save that can't be read gives a fresh cake" {
  tab = open_tab("/")
  tab.store(:local, "one-more-guest", "crumbs")
  tab.reload()
  type_letters(tab, "cat")
  expect portions(tab) == ["cat", "empty"]
}

test "a tab that was left open doesn't wipe out the rounds that were served in another" {
  set_time_limit(120s)
  forgotten = open_tab("/")
  tab = open_tab("/")
  serve_rounds(tab, ["chocolate streamers", "locate streams chore"])
  forgotten.press("ctrl+z")
  tab.reload()
  expect portions(tab) == ["locate", "streams", "chore", "empty"]
}

test "a tab keeps its party, its hint and its Undo while another plays a different cake" {
  first = open_tab("/")
  second = open_tab("/")
  type_letters(first, "ch")
  first.click("Hint")
  second.click("Birthday")
  second.click(css("#pick-winter"))
  second.press("f")
  expect first.count(css(".wish")) == 2
  first.click("Undo")
  expect portions(first) == ["c", "empty"]
}

test "a hint costs its cherry in every tab, and goes from them all when one starts over" {
  first = open_tab("/")
  second = open_tab("/")
  first.click("Hint")
  second.press("c")
  expect second.stored(:local, "one-more-guest")?.contains(`"had_hint":true`) == true
  first.click("Hint")
  expect first.count(css(".wish")) == 2
  second.click("Birthday")
  second.click("Start the Birthday cake over")
  expect first.count(css(".wish")) == 0 and portions(first) == ["empty", "empty"]
}

test "moves that couldn't be saved aren't given up for an older save" {
  first = open_tab("/")
  second = open_tab("/")
  first.press("c")
  first.set_storage_full(true)
  first.press("h")
  first.set_storage_full(false)
  second.click("Birthday")
  second.click(css("#pick-winter"))
  expect portions(first) == ["ch", "empty"]
}

test "one click doesn't wipe out the rounds that have been served" {
  set_time_limit(120s)
  tab = open_tab("/")
  serve_rounds(tab, ["chocolate streamers", "locate streams chore"])
  tab.click("Birthday")
  tab.click("Start the Birthday cake over")
  tab.reload()
  expect portions(tab) == ["locate", "streams", "chore", "empty"]
}
