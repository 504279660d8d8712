import test_tabs { css, open_tab }
import ./player { pick, serve_rounds, spell, type_letters }
import ./stored { stored_text }

with test_tabs

test "hints give each word's shape, and then the words that are still missing" {
  tab = open_tab("/")
  serve_rounds(tab, ["chocolate streamers"])
  tab.click("Hint")
  expect tab.texts(css(".wish")) == ["l•••••", "s••••••", "c••••"]
  expect tab.is_visible("The baker's cards show a way with 5 grumbles. Ask again to see a word.")
  spell(tab, "locate")
  tab.click("Hint")
  expect tab.texts(css(".wish")) == ["l•••••", "streams", "c••••"]
  tab.press("?")
  expect tab.texts(css(".wish")) == ["l•••••", "streams", "chore"] and tab.is_disabled("Hint")

  serve_rounds(tab, ["locate streams chore"])
  expect tab.count(css(".wish")) == 0 and not tab.is_disabled("Hint")
}

test "the first hint goes along with the word that's been started" {
  tab = open_tab("/")
  type_letters(tab, "stream")
  tab.click("Hint")
  expect tab.texts(css(".wish")) == ["s••••••••", "c••••••••"]
}

test "a hint goes away when its round is undone" {
  tab = open_tab("/")
  serve_rounds(tab, ["chocolate streamers"])
  tab.click("Hint")
  tab.click("Undo")
  expect tab.count(css(".wish")) == 0
}

test "a reload clears the hint cards, but not the fact that there was a hint" {
  tab = open_tab("/")
  tab.click("Hint")
  expect tab.count(css(".wish")) == 2
  tab.reload()
  tab.press("c")
  expect tab.count(css(".wish")) == 0
  expect stored_text(tab)?.contains(`"had_hint":true`) == true
}

test "a hint doesn't follow the player to another cake" {
  tab = open_tab("/")
  tab.click("Hint")
  expect tab.count(css(".wish")) == 2
  pick(tab, :classic(:winter))
  expect tab.count(css(".wish")) == 0
}
