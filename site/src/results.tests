import test_tabs { BrowserTab, css, open_tab, wait }
import ./cakes { Cake }
import ./helpers { bakers_rounds, cake_of, cakes_from, known_party, rowdy_rounds, the_twelve }
import ./player { finish, open_quietly, pick, portions, serve_rounds, site }

with test_tabs

fn finish_rowdy_party(tab: BrowserTab) {
  serve_rounds(tab, rowdy_rounds)
  wait(1s)
}

expect [-1, 0, 1, 5, 6].map(verdict) == [
  "You beat the baker!",
  "A perfect host!",
  "A lovely party!",
  "A lovely party!",
  "Well, everyone got cake.",
]

test "the results read back the words, the costs and the letters that moved" {
  set_time_limit(120s)
  tab = open_tab("/")
  finish_rowdy_party(tab)
  expect tab.texts(css(".score")) == ["Five guests fed, with 18 grumbles. The baker had 12."]
  expect tab.is_visible("Well, everyone got cake.")
  expect tab.texts(css(".missed")) == ["No arguments", "As good as the baker"]
  expect tab.texts(css(".cost")) == ["+0", "+9", "+6", "+3"]
  expect tab.texts(css(".word text")).join("").lower_ascii()
    == "chocolatestreamers" + "chocolatestemsrare" + "locatestemcorerash" + "lotstemcorerashace"
  expect tab.texts(css(".moved text")).join("").lower_ascii() == "rare" + "co" + "rash" + "ace"
  expect tab.count(css(".thread")) == 4 + 6 + 3

  // The first thread takes the R of STREAMERS, the twelfth letter, to the start of RARE.
  expect tab.attribute(css(".round:nth-child(2) .thread:first-child"), "d")
    == "M 367 -46 C 367 -16 458 -30 458 0"

  tab.click("Copy result")
  expect tab.copied()
    == "One More Guest: Birthday cake 🎂🍒\n0 + 9 + 6 + 3 = 18 grumbles (baker 12)\n{site}?cake=birthday"
}

test "a hint costs its cherry, even after an undo and a reload, until the cake is started over" {
  set_time_limit(120s)
  tab = open_tab("/")
  tab.press("c")
  tab.click("Hint")
  tab.click("Undo")
  tab.reload()
  serve_rounds(tab, bakers_rounds)
  wait(1s)
  expect tab.is_visible("A perfect host!") and tab.texts(css(".missed")) == ["No hints"]

  tab.click("Try again")
  serve_rounds(tab, bakers_rounds)
  wait(1s)
  expect tab.count(css(".missed")) == 0 and tab.count(css(".won")) == 3
  tab.click("Next cake")
  expect tab.is_visible("Seaside") and portions(tab) == ["empty", "empty"]
}

test "a finished party stays put, and its last round can be taken back" {
  set_time_limit(120s)
  tab = open_tab("/")
  finish_rowdy_party(tab)
  tab.press("escape")
  tab.click(css("#tile-5"))
  tab.press("delete")
  expect portions(tab) == ["lot", "stem", "core", "rash", "ace"] and tab.is_disabled("Hint")
  expect tab.texts(css(".scorecard b")) == ["0", "9", "6", "3", "18"]
  expect tab.texts(css(".place-card"))[0] == "Bruno had locate 3 lost"
  tab.click("Results")
  expect tab.is_visible("Next cake")
  tab.press("escape")
  tab.click("Undo")
  wait(2s)
  expect not tab.is_visible("Next cake") and not tab.is_disabled("Serve")
}

test "a day's copied result ends with a link, which opens that day in another browser" {
  tab = open_quietly()
  pick(tab, cake_of("2027-03-01"))
  finish(tab, cake_of("2027-03-01"))
  tab.click("Copy result")
  lines = (tab.copied() else "").lines().map(line => Text(line))
  expect lines == [
    "One More Guest: March 1, 2027 cake 🎂🍒🍒🍒",
    "0 + 6 + 3 + 3 = 12 grumbles (baker 12)",
    "{site}?cake=2027-03-01",
  ]

  friend = open_tab(lines[2].replace(site, "/"), browser: "phone")
  expect friend.is_visible("March 1, 2027") and portions(friend) == ["empty", "empty"]
}

// test/folder.mjs does the same in a folder.
test "the link has the page's path, and nothing else from the sender's address" {
  path = each("", "index.html")
  tab = open_quietly(address: "/{path}?from=chat&cake=winter#top")
  finish(tab, :classic(:winter))
  tab.click("Copy result")
  expect tab.copied() == """
    One More Guest: Winter cake 🎂🍒🍒🍒
    0 + 5 + 4 + 3 = 12 grumbles (baker 12)
    {site}{path}?cake=winter
    """
}

// Which of the baker's words are anywhere in the copied result, even inside a longer word.
fn words_in_copy(cake: Cake) -> List<Text> {
  copied = summary(known_party(cake), "/")
  expect copied.contains(cake.title()) and copied.ends_with("\n/?cake={cake.name()}")
  [2, 3, 4, 5]
    .flat_map(guests => cake.known_division(guests))
    .filter(word => copied.lower_ascii().contains(word))
}

test "a day's copied result names its date, and has none of its words in it" {
  for cake in cakes_from("2027-01-01", 366) { expect words_in_copy(cake) == [] }
}

// Circus's ORE happens to be inside "One More Guest", and Concert's CON inside its own name.
test "the twelve's copied results have none of their words, except inside those two names" {
  expect the_twelve.flat_map(words_in_copy) == ["ore", "con"]
}

test "beating the baker with a hint, and then matching without one, keeps the best of each" {
  set_time_limit(120s)
  tab = open_quietly()
  tab.click("Hint")
  serve_rounds(tab, [
    "chocolate streamers",
    "cahoot masters creel",
    "achoo terms creel sat",
    "oho term creel sat sac",
  ])
  wait(1s)
  expect tab.is_visible("You beat the baker!") and tab.texts(css(".missed")) == ["No hints"]
  tab.click("Copy result")
  expect (tab.copied() else "").lines()[1] == "0 + 5 + 3 + 3 = 11 grumbles (baker 12)"

  tab.click("Try again")
  finish(tab, :classic(:birthday))
  expect tab.texts(css(".score b")) == ["12 grumbles"]
  tab.reload()
  tab.click("Birthday")
  expect tab.texts(css("#pick-birthday small")) == ["Best 11, baker 12"]
  expect tab.count(css("#pick-birthday .won")) == 3
}

test "the cake after the last of the twelve is the first, as it was left" {
  tab = open_quietly()
  serve_rounds(tab, ["chocolate streamers"])
  pick(tab, :classic(:wedding))
  finish(tab, :classic(:wedding))
  tab.click("Next cake")
  wait(1s)
  expect tab.is_visible("Birthday") and portions(tab) == ["chocolate", "streamers", "empty"]
  expect tab.count(css("dialog")) == 0 and tab.is_disabled("Undo")
}
