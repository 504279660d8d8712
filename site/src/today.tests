import test_tabs { BrowserTab, css, wait }
import ./helpers { cake_of }
import ./player {
  bakery_button, clock_at, finish, icing, is_marked, open_quietly, pick, portions, serve_known,
}

with test_tabs

const march_1 = cake_of("2027-03-01")

fn first_offer(tab: BrowserTab) -> Text { tab.texts(css(".shelf b"))[0] }

test "a first visit opens Birthday, and the bakery offers today's cake first" {
  tab = open_quietly()
  expect tab.texts(bakery_button) == ["Birthday"] and icing(tab) == "amerschocolatestre"
  tab.click(bakery_button)
  expect first_offer(tab) == "March 1, 2027"
  tab.press("enter")
  tab.reload()
  expect tab.texts(bakery_button) == ["March 1, 2027"]
}

test "a day's cake is the same in every browser" {
  tab = open_quietly(browser: each("tab", "phone"))
  pick(tab, march_1)
  expect icing(tab) == "oseberrywaitressgo" and tab.texts(css(".total small")) == ["baker 12"]
}

test "the bakery's button is marked, for a screen reader too, until today's cake is finished" {
  tab = open_quietly()
  expect is_marked(tab) and tab.attribute(bakery_button, "aria-describedby") == "cake-waiting"
  expect tab.texts(css("#cake-waiting")) == ["Today's cake is waiting."]
  finish(tab, :classic(:birthday))
  tab.press("escape")
  pick(tab, march_1)
  serve_known(tab, march_1, 2, 4)
  expect is_marked(tab)
  finish(tab, march_1, from: 5)
  expect not is_marked(tab) and tab.count(css("#cake-waiting")) == 0
  tab.click("Try again")
  expect not is_marked(tab)
}

test "before 2027 there are only the twelve" with Clock = clock_at("2026-12-31T12:00:00Z") {
  tab = open_quietly()
  expect not is_marked(tab)
  tab.click(bakery_button)
  expect tab.count(css(".shelf")) == 12 and first_offer(tab) == "Birthday"
  tab.press("escape")
  finish(tab, :classic(:birthday))
  expect tab.is_visible("A perfect host!")
}

test "an open page shows the new day's mark and cake within a minute"
    with Clock = clock_at("2027-03-01T23:58:00Z") {
  tab = open_quietly()
  pick(tab, march_1)
  finish(tab, march_1)
  tab.click("Next cake")
  expect first_offer(tab) == "March 1, 2027" and not is_marked(tab)
  wait(time.date(Clock.now()).start_of_day() + 24h + 59s - Clock.now())
  expect first_offer(tab) == "March 2, 2027" and is_marked(tab)
  expect tab.texts(bakery_button) == ["March 1, 2027"] and portions(tab).size == 5
}

test "today is the date on the device" with Clock = clock_at("2027-03-01T20:00:00Z") {
  (zone, title) = each(("America/Los_Angeles", "March 1, 2027"), ("Asia/Tokyo", "March 2, 2027"))
  tab = open_quietly(zone: zone)
  tab.click(bakery_button)
  expect first_offer(tab) == title
}
