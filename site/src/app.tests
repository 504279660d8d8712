import test_tabs { css, open_tab }
import ./player { cut_birthday_cake, portions, tap_tiles }

with test_tabs

test "the cake loses a slice for each letter that's tapped, and gets it back" {
  tab = open_tab("/")
  expect tab.texts(css(".tile")).join("").lower_ascii() == "amerschocolatestre"
  expect portions(tab) == ["empty", "empty"] and tab.count(css(".slice")) == 18
  tap_tiles(tab, [5, 0, 12])
  expect portions(tab) == ["cat", "empty"] and tab.count(css(".slice")) == 15
  tap_tiles(tab, [5])
  expect portions(tab) == ["at", "empty"] and tab.count(css(".slice")) == 16
}

test "serving two words brings a third guest, whose plate takes the next taps" {
  tab = open_tab("/")
  expect tab.is_disabled("Serve")
  cut_birthday_cake(tab)
  tab.double_click("Serve")
  expect portions(tab) == ["chocolate", "streamers", "empty"] and tab.is_disabled("Serve")
  tap_tiles(tab, [5, 6, 7, 3, 2])
  expect portions(tab) == ["colate", "streams", "chore"]
}
