// What a reload brings back. tabs.tests and full_storage.tests have the rest.
import test_tabs { css, open_tab }
import ./helpers { cake_of }
import ./player {
  bakery_streak, day_label, finish, icing, in_bakery, is_marked, on_table, open_quietly, pick,
  portions, serve_rounds, type_letters,
}
import ./stored { days_key, parties_key }

with test_tabs

test "a party survives a reload and a visit to another cake" {
  tab = open_tab("/")
  serve_rounds(tab, ["chocolate streamers"])
  type_letters(tab, "ha")
  tab.reload()
  expect portions(tab) == ["cocolate", "stremers", "ha"]

  tab.click("Birthday")
  expect tab.texts(css("#pick-birthday small")) == ["1 round served"]
  tab.click(css("#pick-winter"))
  expect icing(tab) == "lacehibernatefirep"
  expect tab.is_disabled("Undo")
  tab.reload()
  expect on_table(tab) == "Winter"
  pick(tab, :classic(:birthday))
  expect portions(tab) == ["cocolate", "stremers", "ha"]
  expect tab.texts(css(".total b")) == ["2"]
}

test "a save that can't be read gives a fresh cake" {
  tab = open_tab("/")
  tab.store(:local, parties_key, "crumbs")
  tab.reload()
  type_letters(tab, "cat")
  expect portions(tab) == ["cat", "empty"]
}

test "counted days that can't be read leave the party alone, and the next day counts" {
  tab = open_quietly()
  serve_rounds(tab, ["chocolate streamers"])
  tab.store(:local, days_key, "crumbs")
  tab.reload()
  expect portions(tab) == ["chocolate", "streamers", "empty"]
  expect bakery_streak(tab) == "Streak 0 Longest 0"
  pick(tab, cake_of("2027-03-01"))
  finish(tab, cake_of("2027-03-01"))
  tab.reload()
  expect bakery_streak(tab) == "Streak 1 Longest 1"
}

test "parties and bests that can't be read leave the counted days alone" {
  tab = open_quietly()
  pick(tab, cake_of("2027-03-01"))
  finish(tab, cake_of("2027-03-01"))
  tab.store(:local, parties_key, "crumbs")
  tab.reload()
  expect tab.is_visible("Birthday") and portions(tab) == ["empty", "empty"] and is_marked(tab)
  expect bakery_streak(tab) == "Streak 1 Longest 1"
  expect in_bakery(tab, () => day_label(tab, "2027-03-01"))
    == "March 1, 2027, counted toward a streak"
}
