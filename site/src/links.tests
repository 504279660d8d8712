import json
import test_tabs { css, open_blank_tab, open_tab, wait }
import ./helpers { cake_of, hinted, known_party, party_after, perfect_party }
import ./player {
  bakery_button, bakery_streak, clock_at, finish, icing, on_table, open_quietly, open_saved, pick,
  portions, serve_rounds, streak,
}
import ./saves { Saves }
import ./stored { counted_text, days_key, older_winter, stored_saves, stored_text }

with test_tabs

const notice = "That cake isn't in the bakery."

test "a link opens a day's cake on a first visit, and finishing it starts a streak" {
  tab = open_quietly(address: "/?cake=2027-03-01")
  expect on_table(tab) == "March 1, 2027" and portions(tab) == ["empty", "empty"]
  expect icing(tab) == "oseberrywaitressgo" and not tab.is_visible(notice)
  finish(tab, cake_of("2027-03-01"))
  expect streak(tab) == "Streak 1 Longest 1"
}

test "a link finds the visitor's own party and hint, and leaves their other party alone" {
  tab = open_quietly()
  tab.click(bakery_button)
  tab.click("Previous month")
  tab.click("February 14, 2027")
  tab.click("Hint")
  serve_rounds(tab, ["earthworm armadillo", "mortar admiral whole"])
  pick(tab, :classic(:birthday))
  serve_rounds(tab, ["chocolate streamers"])

  tab.visit("/?cake=2027-02-14")
  expect tab.count(css("dialog")) == 0 and tab.texts(css(".total b")) == ["5"]
  expect portions(tab) == ["mortar", "admiral", "whole", "empty"]
  serve_rounds(tab, ["armor drama whole lit", "arm drama hole lit row"])
  wait(1s)
  expect tab.texts(css(".score b")) == ["11 grumbles"] and tab.texts(css(".missed")) == ["No hints"]
  expect streak(tab) == "Streak 0 Longest 0"
  tab.press("escape")
  pick(tab, :classic(:birthday))
  expect portions(tab) == ["chocolate", "streamers", "empty"]
}

test "the cake goes from the address, so a reload opens the one that was last open" {
  tab = open_tab("/?cake=seaside")
  expect tab.address() == "/"
  tab.reload()
  expect on_table(tab) == "Seaside"
  pick(tab, :classic(:garden))
  tab.reload()
  expect on_table(tab) == "Garden"
}

test "a link adds no step for the Back button" {
  tab = open_tab("/?before")
  tab.visit("/?cake={each("seaside", "wintr")}")
  tab.back()
  expect tab.address() == "/?before"
  tab.forward()
  expect tab.address() == "/" and not tab.is_visible(notice)
}

test "whatever else is in the address is ignored, and stays there" {
  (address, left) = each(
    ("/?from=chat&cake=winter#top", "/?from=chat#top"),
    ("/?cake=winter&text=50%+off%E0&&flag", "/?text=50%+off%E0&&flag"),
    ("/?cupcake=circus&cake=winter&next=cake=circus", "/?cupcake=circus&next=cake=circus"),
    ("/?cake=winter&cake=circus&c%61ke=garden", "/"),
    ("/?cake=winter#?cake=circus", "/#?cake=circus"),
    ("/index.html?cake=winter", "/index.html"),
  )
  tab = open_tab(address)
  expect on_table(tab) == "Winter" and tab.address() == left and not tab.is_visible(notice)
}

test "an address that names no cake is no link" {
  address = each("/?from=chat", "/?cupcake=winter", "/#cake=winter")
  tab = open_tab(address)
  expect on_table(tab) == "Birthday" and tab.address() == address and not tab.is_visible(notice)
}

test "a link that can't be followed opens what would have opened, with a notice" {
  name = each("wintr", "Winter", "2027-02-30", "2027-2-14", "2026-12-31", "", "2027-03-02", "%FF")
  tab = open_tab("/?cake={name}")
  expect on_table(tab) == "Birthday" and tab.is_visible(notice)
  pick(tab, :classic(:circus))
  saved = stored_text(tab)
  tab.visit("/?cake={name}")
  expect on_table(tab) == "Circus" and tab.is_visible(notice) and tab.address() == "/"
  expect stored_text(tab) == saved
  tab.reload()
  expect on_table(tab) == "Circus" and not tab.is_visible(notice)
}

test "in a tab that's opened in the background, the notice waits to be seen" {
  tab = open_blank_tab()
  tab.hide()
  tab.visit("/?cake=wintr")
  wait(1m)
  expect tab.address() == "/"
  tab.show()
  expect tab.is_visible(notice)
}

test "a link opens a later day only if it's been begun, or was last open"
    with Clock = clock_at("2027-03-01T20:00:00Z") {
  link = "/?cake=2027-03-02"
  tokyo = open_quietly(zone: "Asia/Tokyo", address: link)
  tab = open_quietly(zone: "America/Los_Angeles", address: link)
  expect on_table(tab) == "March 2, 2027" and not tab.is_visible(notice)

  // Only looking at a day doesn't begin it.
  pick(tab, :classic(:winter))
  tab.visit(link)
  expect on_table(tab) == "Winter" and tab.is_visible(notice)

  tokyo.press("p")
  pick(tab, :classic(:circus))
  tab.visit(link)
  expect on_table(tab) == "March 2, 2027" and portions(tab) == ["p", "empty"]
}

test "a link in a second tab leaves the first as it was" {
  first = open_tab("/")
  first.press("c")
  second = open_tab("/?cake=winter")
  second.press("f")
  expect on_table(first) == "Birthday" and portions(first) == ["c", "empty"]
  pick(first, :classic(:winter))
  expect portions(first) == ["f", "empty"]
}

test "a link to the cake that another tab is playing leaves that tab its hint and its Undo" {
  first = open_tab("/?cake=winter")
  first.press("f")
  first.click("Hint")
  pick(open_tab("/"), :classic(:circus))
  expect portions(open_tab("/?cake=winter")) == ["f", "empty"]
  expect first.count(css(".wish")) == 2
  first.click("Undo")
  expect portions(first) == ["empty", "empty"]
}

test "no link changes a saved party, hint, best or counted day" {
  var before = json.decode<Saves>(older_winter)
  before.remember(hinted(perfect_party()))
  before.remember(hinted(party_after(cake_of("2027-02-14"), ["earthworm armadillo"])))

  // Today's cake was finished early, so it hasn't counted.
  before.remember(known_party(cake_of("2027-03-01")))
  days = counted_text("2027-02-27")
  tab = open_saved(json.encode(before), days: days)
  for name in ["winter", "birthday", "2027-02-14", "2027-03-01", "2027-03-01", "garden", "wintr"] {
    tab.visit("/?cake={name}")
    wait(1s)
    after = stored_saves(tab)
    expect after.progress == before.progress and after.bests == before.bests
    expect tab.stored(:local, days_key) == days
    expect after.last_open().name() == name or name == "wintr"
  }

  expect bakery_streak(tab) == "Streak 0 Longest 1"
}

test "a link opens while the storage is full, and the next save loses nothing" {
  first = open_tab("/")
  first.press("c")
  second = open_blank_tab()
  second.set_storage_full(true)
  second.visit("/?cake=winter")
  expect on_table(second) == "Winter" and second.address() == "/"
  second.set_storage_full(false)
  first.press("backspace")
  first.press("h")
  second.press("f")
  second.reload()
  expect portions(second) == ["f", "empty"]
  pick(second, :classic(:birthday))
  expect portions(second) == ["h", "empty"]
}
