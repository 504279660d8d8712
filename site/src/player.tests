// The steps and questions that the page tests share.
import test_tabs { BrowserTab, css, open_blank_tab }

// Opens the page in a browser that has this save already.
pub fn open_saved(save: Str) -> BrowserTab {
  tab = open_blank_tab()
  tab.store(:local, "one-more-guest", save)
  tab.visit("/")
  tab
}

// The letters on each plate, as a screen reader would give them.
pub fn portions(tab: BrowserTab) -> List<Text> {
  List.filled_by(tab.count(css(".plate")), guest => {
    label = tab.attribute(css("#plate-{guest}"), "aria-label") else panic("a plate has no label")
    label.cut_last(' ').1 else ""
  })
}

pub fn tap_tiles(tab: BrowserTab, ids: [Int]) {
  for id in ids { tab.click(css("#tile-{id}")) }
}

// The birthday cake is iced AMERSCHOCOLATESTRE, and its tiles are numbered from 0.
pub fn cut_birthday_cake(tab: BrowserTab) {
  tab.click(css("#plate-0"))
  tap_tiles(tab, [5, 6, 7, 8, 9, 10, 11, 12, 13])
  tab.click(css("#plate-1"))
  tap_tiles(tab, [14, 15, 16, 17, 0, 1, 2, 3, 4])
}

pub fn type_letters(tab: BrowserTab, letters: Str) {
  for letter in letters.chars { tab.press("{letter}") }
}

// Clears every plate and types a word on each, as in "locate streams chore".
pub fn spell(tab: BrowserTab, portions: Str) {
  for _ in 0..tab.count(css(".plate")) {
    tab.press("delete")
    tab.press("right")
  }

  tab.focus(css("#plate-0"))
  for word in portions.words() {
    type_letters(tab, word)
    tab.press("right")
  }
}

pub fn serve_rounds(tab: BrowserTab, rounds: [Str]) {
  for portions in rounds {
    spell(tab, portions)
    tab.press("enter")
  }
}
