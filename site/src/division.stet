// What it means to divide a cake fairly: a word for each guest, and every letter used once.
import ./words

pub const fewest_guests = 2
pub const most_guests = 5

pub fn is_division(letters: [u8], portions: [Text]) -> Bool {
  claim result
    == ((every portion in portions { words.is_word(portion) }) and shares_out(letters, portions))

  portions.all(portion => words.is_word(portion)) and uses_every_letter(letters, portions)
}

// The portions have just as many copies of each letter as the cake has.
pub spec fn shares_out(letters: [u8], portions: [Text]) -> Bool {
  every letter: u8 {
    portions.sum(portion => portion.bytes.count_of(letter)) == letters.count_of(letter)
  }
}

fn uses_every_letter(letters: [u8], portions: [Text]) -> Bool {
  claim result == shares_out(letters, portions)

  for code in 0..256 {
    if served_copies(portions, u8(code)) != copies(letters, u8(code)) { return false }
  }

  true
}

fn served_copies(portions: [Text], letter: u8) -> Int {
  claim result == portions.sum(portion => portion.bytes.count_of(letter))

  var total = 0
  for portion in portions { total += copies(portion, letter) }
  total
}

pub fn copies(word: [u8], letter: u8) -> Int {
  claim result == word.count_of(letter)

  word.count(other => other == letter)
}

expect is_division("catdog", ["god", "act"])
expect not is_division("catdog", ["dgo", "act"])
expect not is_division("catdog", ["gods", "act"])
expect not is_division("catdogs", ["god", "act"])
expect not is_division("catdog", ["god", "act", ""])
