import test_tabs { css, open_tab }
import ./player { type_letters }

test "the player isn't sent looking for a second word that isn't there" with test_tabs {
  tab = open_tab("/")
  tab.click("Birthday")
  tab.click(css("#pick-halloween"))

  // This runs clockwise too, but it takes the S of SCARECROW.
  type_letters(tab, "nightmares")
  expect tab.texts(css(".controls p"))
    == ["That's a word, but the letters that are left don't make one. Try another."]
  tab.press("backspace")
  expect tab.texts(css(".controls p"))
    == ["That's one! Now tap Fern's plate, and spell the other word."]
}
