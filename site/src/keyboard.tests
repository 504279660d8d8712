import test_tabs { css, open_tab, wait }
import ./helpers { bakers_rounds }
import ./player { open_quietly, portions, serve_rounds, type_letters }

with test_tabs

test "typing spells a word, and ignores letters that the cake doesn't have" {
  tab = open_tab("/")
  type_letters(tab, "choqcollate1")
  expect portions(tab) == ["chocolate", "empty"]
  expect tab.is_visible("That's one! Now tap Fern's plate, and spell the other word.")
  tab.press("enter")
  tab.press("left")
  tab.press("shift+s")
  tab.press("ctrl+t")
  expect portions(tab) == ["chocolate", "s"]
  tab.press("backspace")
  tab.press("backspace")
  expect portions(tab) == ["chocolate", "empty"]
  tab.press("ctrl+z")
  expect portions(tab) == ["chocolate", "s"]
}

test "the newcomer's word can be typed straight off the other plates" {
  tab = open_tab("/")
  serve_rounds(tab, ["chocolate streamers"])
  type_letters(tab, "harm")
  expect portions(tab) == ["cocolate", "steers", "harm"]
  expect tab.is_focused(css("#plate-2"))
}

test "the README's keys play Birthday to the end, at the costs that it gives" {
  tab = open_quietly()
  rounds = [
    ("chocolate right streamers", 0),
    ("right delete locate right delete streams right chore", 5),
    ("left left delete stem right delete core right rash", 4),
    ("right delete lot left ace", 3),
  ]
  for round, (steps, cost) in rounds {
    for step in steps.words() {
      if step is "left" | "right" | "delete" { tab.press(step) } else { type_letters(tab, step) }
    }

    expect portions(tab).join(" ") == bakers_rounds[round]
    tab.press("enter")
    expect tab.texts(css(".scorecard b"))[round] == "{cost}"
  }

  wait(1s)
  expect tab.texts(css(".score b")) == ["12 grumbles"] and tab.is_visible("A perfect host!")
  expect tab.count(css(".results .won")) == 3
}

test "Enter on a button presses that button, and doesn't serve" {
  tab = open_tab("/")
  type_letters(tab, "chocolate")
  tab.press("right")
  type_letters(tab, "streamers")
  tab.press_in("Undo", "enter")
  expect portions(tab) == ["chocolate", "streamer"]

  // Typing takes the focus back to the plate.
  tab.press("s")
  tab.press("enter")
  expect portions(tab) == ["chocolate", "streamers", "empty"]
}

test "what Reset does is shown to the keyboard as well as to the mouse" {
  tab = open_tab("/")
  tab.press("c")
  for _ in 0..3 { tab.press("tab") }
  wait(1s)
  expect tab.is_focused("Reset") and tab.is_visible("Put the letters back as this round began")
}

// A `title` shows only under a mouse.
test "at any width, the help lists every key and no button's tip needs a mouse" {
  tab = open_tab("/")
  tab.resize(each(320, 680, 1280), 800)
  tab.press_in("How to play", "enter")
  expect tab.texts(css(".keys dt")) == [
    "Previous plate", "Next plate", "Set down the last letter", "Set down the whole plate", "Serve",
    "Hint", "Undo",
  ]
  expect tab.count(css("button[title]")) == 0
}
