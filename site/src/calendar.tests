import test_tabs { BrowserTab, css }
import ./helpers { cake_of }
import ./player {
  bakery_button, clock_at, day_label, finish, icing, open_quietly, pick, pick_day, portions,
  serve_known,
}

with test_tabs

fn heading(tab: BrowserTab) -> List<Text> { tab.texts(css(".calendar h3")) }

test "on March 1, the sixty days from January 1 can be opened, and no others" {
  tab = open_quietly()
  tab.click(bakery_button)
  expect tab.is_disabled(css("#day-2027-03-02"))
  expect tab.attribute("Next month", "aria-disabled") == "true"
  for (month, days, open) in [("March", 31, 1), ("February", 28, 28), ("January", 31, 31)] {
    if month != "March" { tab.click("Previous month") }
    expect heading(tab) == ["{month} 2027"]
    expect tab.count(css(".day")) == days and tab.count(css(".day:not([disabled])")) == open
  }

  expect tab.attribute("Previous month", "aria-disabled") == "true"
  tab.click("January 1, 2027")
  expect tab.texts(bakery_button) == ["January 1, 2027"] and icing(tab) == "agussimmeringaspar"
}

test "a leap year's February has 29 days" with Clock = clock_at("2028-03-01T09:00:00Z") {
  tab = open_quietly()
  tab.click(bakery_button)
  tab.click("Previous month")
  expect tab.count(css(".day")) == 29

  // That's a Tuesday.
  expect tab.attribute("February 29, 2028", "style")?.contains("grid-column: 3") == true
}

test "the calendar shows which days are begun, and which are finished with how many cherries"
    with Clock = clock_at("2027-03-09T09:00:00Z") {
  tab = open_quietly()
  pick_day(tab, "2027-03-01")
  tab.press("w")
  pick_day(tab, "2027-03-02")
  pick_day(tab, "2027-03-03")
  tab.click("Hint")
  finish(tab, cake_of("2027-03-03"))
  tab.click("Try again")
  tab.click(bakery_button)
  expect day_label(tab, "2027-03-01") == "March 1, 2027, begun"
  expect day_label(tab, "2027-03-02") == "March 2, 2027"
  expect day_label(tab, "2027-03-03") == "March 3, 2027, finished with 2 of 3 cherries"
  expect tab.count(css("#day-2027-03-03 .won")) == 2 and tab.count(css(".day .cherries")) == 1
  expect tab.count(css(".day > svg")) == 1 and tab.count(css("#day-2027-03-01 > svg")) == 1
}

test "the calendar works by keyboard" {
  tab = open_quietly()
  tab.press_in(bakery_button, "enter")
  tab.press("tab")
  for _ in 0..3 { tab.press("enter") }
  expect heading(tab) == ["January 2027"] and tab.is_focused("Previous month")
  tab.press("tab")
  for _ in 0..3 { tab.press("enter") }
  expect heading(tab) == ["March 2027"] and tab.is_focused("Next month")
  tab.press("tab")
  tab.press("enter")
  tab.press("w")
  expect tab.texts(bakery_button) == ["March 1, 2027"] and portions(tab) == ["w", "empty"]
}

test "before 2027 there's no calendar" with Clock = clock_at("2026-12-31T12:00:00Z") {
  tab = open_quietly()
  tab.click(bakery_button)
  expect tab.count(css(".calendar")) == 0
}

test "a day that was begun further east can be opened, even in the next month or year" {
  (now, date, turns) =
    each(("2027-03-31T20:00:00Z", "2027-04-01", 1), ("2026-12-31T20:00:00Z", "2027-01-01", 0))
  with Clock = clock_at(now) {
    tokyo = open_quietly(zone: "Asia/Tokyo")
    pick(tokyo, cake_of(date))
    serve_known(tokyo, cake_of(date), 2, 2)
    pick(tokyo, :classic(:winter))
    tokyo.close()
    tab = open_quietly(zone: "America/Los_Angeles")
    tab.click(bakery_button)
    for _ in 0..turns { tab.click("Next month") }
    expect tab.count(css(".day:not([disabled])")) == 1
    tab.click(css("#day-{date}"))
    expect portions(tab) == cake_of(date).known_division(2) + ["empty"]
  }
}
