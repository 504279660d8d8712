import test_tabs { BrowserTab, css, open_tab, wait }
import ./helpers { cakes_from, party_after }
import ./player { portions, serve_rounds }

with test_tabs

fn finish_rowdy_party(tab: BrowserTab) {
  serve_rounds(tab, [
    "chocolate streamers",
    "chocolate stems rare",
    "locate stem core rash",
    "lot stem core rash ace",
  ])
  wait(1s)
}

expect [-1, 0, 1, 5, 6].map(verdict) == [
  "You beat the baker!",
  "A perfect host!",
  "A lovely party!",
  "A lovely party!",
  "Well, everyone got cake.",
]

test "the results read back the words, the costs and the letters that moved" {
  set_time_limit(120s)
  tab = open_tab("/")
  finish_rowdy_party(tab)
  expect tab.texts(css(".score")) == ["Five guests fed, with 18 grumbles. The baker had 12."]
  expect tab.is_visible("Well, everyone got cake.")
  expect tab.texts(css(".missed")) == ["No arguments", "As good as the baker"]
  expect tab.texts(css(".cost")) == ["+0", "+9", "+6", "+3"]
  expect tab.texts(css(".word text")).join("").lower_ascii()
    == "chocolatestreamers" + "chocolatestemsrare" + "locatestemcorerash" + "lotstemcorerashace"
  expect tab.texts(css(".moved text")).join("").lower_ascii() == "rare" + "co" + "rash" + "ace"
  expect tab.count(css(".thread")) == 4 + 6 + 3

  // The first thread takes the R of STREAMERS, the twelfth letter, to the start of RARE.
  expect tab.attribute(css(".round:nth-child(2) .thread:first-child"), "d")
    == "M 367 -46 C 367 -16 458 -30 458 0"

  tab.click("Copy result")
  expect tab.copied()
    == "One More Guest: Birthday cake 🎂🍒\n0 + 9 + 6 + 3 = 18 grumbles (baker 12)"
}

test "a hint costs its cherry, even after an undo and a reload, until the cake is started over" {
  set_time_limit(120s)
  rounds = [
    "chocolate streamers",
    "locate streams chore",
    "locate stem core rash",
    "lot stem core rash ace",
  ]
  tab = open_tab("/")
  tab.press("c")
  tab.click("Hint")
  tab.click("Undo")
  tab.reload()
  serve_rounds(tab, rounds)
  wait(1s)
  expect tab.is_visible("A perfect host!") and tab.texts(css(".missed")) == ["No hints"]

  tab.click("Try again")
  serve_rounds(tab, rounds)
  wait(1s)
  expect tab.count(css(".missed")) == 0 and tab.count(css(".won")) == 3
  tab.click("Next cake")
  expect tab.is_visible("Seaside") and portions(tab) == ["empty", "empty"]
}

test "a finished party stays put, and its last round can be taken back" {
  set_time_limit(120s)
  tab = open_tab("/")
  finish_rowdy_party(tab)
  tab.press("escape")
  tab.click(css("#tile-5"))
  tab.press("delete")
  expect portions(tab) == ["lot", "stem", "core", "rash", "ace"] and tab.is_disabled("Hint")
  expect tab.texts(css(".scorecard b")) == ["0", "9", "6", "3", "18"]
  expect tab.texts(css(".place-card"))[0] == "Bruno had locate 3 lost"
  tab.click("Results")
  expect tab.is_visible("Next cake")
  tab.press("escape")
  tab.click("Undo")
  wait(2s)
  expect not tab.is_visible("Next cake") and not tab.is_disabled("Serve")
}

test "a day's copied result names its date, and has none of its words in it" {
  for cake in cakes_from("2027-01-01", 366) {
    rounds = [2, 3, 4, 5].map(guests => cake.known_division(guests).join(" "))
    copied = summary(party_after(cake, rounds), false)
    expect copied.contains(cake.title())
    expect rounds.join(" ").words().list().filter(word => copied.lower_ascii().contains(word)) == []
  }
}
