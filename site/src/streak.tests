import test_tabs { BrowserTab, css, wait }
import time
import ./helpers { cake_of }
import ./player {
  bakery_button, bakery_streak, clock_at, day_label, finish, icing, in_bakery, is_marked,
  nearly_finish, open_quietly, pick, pick_day, portions, question, serve_known, serve_rounds, site,
  streak,
}

with test_tabs

const march_1 = cake_of("2027-03-01")
const march_2 = cake_of("2027-03-02")

// These are the baker's ways, but dearer, since the first two guests have each other's words.
const dearer_march_1: List<Text> = [
  "gooseberry waitress",
  "stairs brewery goose",
  "stair berry goose sew",
  "its berry goes sew oar",
]

const dearer_march_2: List<Text> = [
  "principal architect",
  "tactic praline chirp",
  "attic liner chirp cap",
  "act liner rich cap pit",
]

fn status(tab: BrowserTab, date: Str) -> Text { in_bakery(tab, () => day_label(tab, date)) }

fn wait_until(moment: Str) {
  wait((time.parse(moment) else panic("that isn't a moment")) - Clock.now())
}

test "a streak grows day by day, ends after a missed day, and isn't mended by catching up" {
  set_time_limit(120s)
  tab = open_quietly()
  expect bakery_streak(tab) == "Streak 0 Longest 0"
  for day in 1..=3 {
    cake = cake_of("2027-03-0{day}")
    pick(tab, cake)
    if day == 2 {
      tab.click("Hint")
      serve_rounds(tab, dearer_march_2)
      wait(1s)
      expect tab.texts(css(".missed")).has("As good as the baker")
    } else {
      finish(tab, cake)
    }

    expect streak(tab) == "Streak {day} Longest {day}" and not is_marked(tab)
    tab.press("escape")
    wait(24h)
  }

  expect is_marked(tab) and bakery_streak(tab) == "Streak 3 Longest 3"
  wait(24h)
  expect bakery_streak(tab) == "Streak 0 Longest 3"
  pick_day(tab, "2027-03-04")
  finish(tab, cake_of("2027-03-04"))
  expect streak(tab) == "Streak 0 Longest 3"
  expect status(tab, "2027-03-04") == "March 4, 2027, finished with 3 of 3 cherries"
  pick(tab, cake_of("2027-03-05"))
  finish(tab, cake_of("2027-03-05"))
  expect streak(tab) == "Streak 1 Longest 3"
  tab.click("Next cake")
  expect tab.texts(css(".day.counted")) == ["1", "2", "3", "5"]
  expect day_label(tab, "2027-03-05")
    == "March 5, 2027, finished with 3 of 3 cherries, counted toward a streak"
}

test "midnight leaves the party alone, though its day can no longer count"
    with Clock = clock_at("2027-03-01T23:58:00Z") {
  tab = open_quietly()
  pick(tab, march_1)
  serve_known(tab, march_1, 2, 3)
  tab.press("s")
  tab.click("Hint")
  (plates, cards) = (portions(tab), tab.texts(css(".wish")))
  wait_until("2027-03-02T00:01:00Z")
  expect cards.size == 4 and (portions(tab), tab.texts(css(".wish"))) == (plates, cards)
  tab.click("Undo")
  expect portions(tab) == ["stairs", "brewery", "goose", "empty"]

  tab.click(bakery_button)
  expect tab.texts(css(".shelf b"))[0] == "March 2, 2027"
  expect day_label(tab, "2027-03-01") == "March 1, 2027, begun"
  tab.click("Start the March 1, 2027 cake over")
  expect question(tab)
    == ["Start the March 1, 2027 cake over?", "You'll lose the 2 rounds that you've served."]
  tab.click("Keep playing")
  tab.click("Back to the party")

  finish(tab, march_1, from: 4)
  expect tab.texts(css(".date")) == ["The cake for March 1, 2027"]
  expect tab.texts(css(".missed")) == ["No hints"] and streak(tab) == "Streak 0 Longest 0"
  tab.click("Copy result")
  expect tab.copied()
    == "One More Guest: March 1, 2027 cake 🎂🍒🍒\n0 + 6 + 3 + 3 = 12 grumbles (baker 12)\n{site}?cake=2027-03-01"
  tab.click("Next cake")
  expect tab.is_visible("Today's cake") and tab.count(css("dialog")) == 1
}

// The page only looks at the clock now and then, and hasn't yet when the later of these is served.
test "it's the very moment of serving that decides" with Clock = clock_at("2027-03-01T23:50:17Z") {
  (moment, days) = each(("2027-03-01T23:59:58Z", 1), ("2027-03-02T00:00:01Z", 0))
  tab = open_quietly()
  nearly_finish(tab, "2027-03-01")
  wait_until(moment)
  tab.click("Serve")
  expect bakery_streak(tab) == "Streak {days} Longest {days}"
}

test "Undo, starting over, a reload and finishing again all leave a day counted once" {
  tab = open_quietly()
  pick(tab, march_1)
  finish(tab, march_1)
  expect bakery_streak(tab) == "Streak 1 Longest 1"
  tab.click("Undo")
  expect bakery_streak(tab) == "Streak 1 Longest 1"
  tab.click(bakery_button)
  tab.click("Start the March 1, 2027 cake over")
  tab.click("Start over")
  expect bakery_streak(tab) == "Streak 1 Longest 1"
  tab.reload()
  expect bakery_streak(tab) == "Streak 1 Longest 1"
  serve_rounds(tab, dearer_march_1)
  wait(1s)
  expect tab.texts(css(".missed")).has("As good as the baker")
  expect bakery_streak(tab) == "Streak 1 Longest 1"
  expect in_bakery(tab, () => tab.texts(css(".today small")).join("")) == "Best 12, baker 12"
}

test "a cake that's finished a day early doesn't count, even when it's open on its day"
    with Clock = clock_at("2027-03-01T20:00:00Z") {
  tokyo = open_quietly(zone: "Asia/Tokyo")
  pick_day(tokyo, "2027-03-01")
  expect icing(tokyo) == march_1.letters()
  pick(tokyo, march_2)
  serve_known(tokyo, march_2, 2, 2)
  tokyo.close()

  tab = open_quietly(zone: "America/Los_Angeles")
  expect portions(tab) == ["architect", "principal", "empty"]
  expect in_bakery(tab, () => tab.texts(css(".shelf b"))[0]) == "March 1, 2027"
  finish(tab, march_2, from: 3)
  expect streak(tab) == "Streak 0 Longest 0"
  expect status(tab, "2027-03-02") == "March 2, 2027, finished with 3 of 3 cherries"
  wait(24h)
  pick(tab, :classic(:winter))
  pick(tab, march_2)
  expect bakery_streak(tab) == "Streak 0 Longest 0"
}

test "the help explains the streak" {
  tab = open_quietly()
  tab.click("How to play")
  expect tab.has_text(css("dialog"), "Your streak is how many days in a row have counted")
}
