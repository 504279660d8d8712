// What a round costs. The unit is the grumble, and fewer is better.
import ./division { copies }

// Portions that differ by this many letters start an argument.
pub const argument_gap = 3

// For each letter of `word`, whether `other` has no copy left to match it. Identical letters are
// interchangeable, so it's always a word's last copies that go unmatched.
pub fn unmatched(word: [u8], other: [u8]) -> List<Bool> {
  claim result.size == word.size

  // The letters that are struck out on the page are just as many as are scored.
  claim result.count(is_lost => is_lost) == total_shortfall(word, other, 256)

  // They're the right letters too. Each is marked only if `other` has too few of it, and a letter
  // that's gone altogether is always marked.
  claim every at, letter in word {
    if result[at] { other.count_of(letter) < word.count_of(letter) } else { other.has(letter) }
  }

  var marks = List<Bool>()
  for at, letter in word {
    invariant marks.count(is_lost => is_lost) == total_shortfall(word[..at], other, 256)

    proof one_more_letter(word, at, other, 256)
    marks.push(copies(word[..at], letter) >= copies(other, letter))
  }

  marks
}

// How many letters a guest has lost, who had `before` and now has `after`.
pub fn loss(before: [u8], after: [u8]) -> Int {
  claim result == total_shortfall(before, after, 256)

  var lost = 0
  for at, letter in before {
    // The count so far is the loss of the letters that have been looked at.
    invariant lost == total_shortfall(before[..at], after, 256)

    proof one_more_letter(before, at, after, 256)
    if copies(before[..at], letter) >= copies(after, letter) { lost += 1 }
  }

  lost
}

// How many copies `after` is short of, added up over the first `kinds` kinds of letter.
pub spec fn total_shortfall(before: [u8], after: [u8], kinds: Int) -> Int {
  require 0 <= kinds <= 256
  claim result >= 0
  claim if before.is_empty() { result == 0 }

  if kinds == 0 { return 0 }
  letter = u8(kinds - 1)
  total_shortfall(before, after, kinds - 1)
    + max(0, before.count_of(letter) - after.count_of(letter))
}

proof fn one_more_letter(before: [u8], at: Int, after: [u8], kinds: Int) {
  require 0 <= at < before.size, 0 <= kinds <= 256

  spec letter = before[at]
  spec is_lost = Int(letter) < kinds and before[..at].count_of(letter) >= after.count_of(letter)
  claim total_shortfall(before[..at + 1], after, kinds)
    == total_shortfall(before[..at], after, kinds) + Int(is_lost)

  if kinds > 0 { one_more_letter(before, at, after, kinds - 1) }
}

pub proof fn rearranging_is_free(before: [u8], after: [u8], rearranged: [u8]) {
  require is_permutation(after, rearranged)
  claim loss(before, after) == loss(before, rearranged)
}

// Nobody sulks while they still have all that they were given, and nobody is robbed for free.
pub proof fn sulks_only_when_robbed(before: [u8], after: [u8]) {
  claim (loss(before, after) == 0)
    == every letter: u8 { after.count_of(letter) >= before.count_of(letter) }
}

// The difference between the biggest and the smallest portion.
pub fn gap(portions: [Text]) -> Int {
  claim every a in portions {
    every b in portions { a.size - b.size <= result }
  }

  claim portions.is_empty() or any a in portions {
    any b in portions { a.size - b.size == result }
  }

  sizes = portions.map(portion => Int(portion.size))
  (sizes.max() else 0) - (sizes.min() else 0)
}

// An argument costs a grumble for each letter of the gap.
pub fn argument(portions: [Text]) -> Int {
  claim result == if gap(portions) >= 3 { gap(portions) } else { 0 }

  size = gap(portions)
  if size >= argument_gap { size } else { 0 }
}

// A guest who has only just arrived has nothing to lose, so `after` may be the longer list.
pub fn sulks(before: [Text], after: [Text]) -> Int {
  require before.size <= after.size
  claim result == range_list(0, before.size).sum(guest => loss(before[guest], after[guest]))

  var total = 0
  for guest, portion in before { total += loss(portion, after[guest]) }
  total
}

pub fn grumbles(before: [Text], after: [Text]) -> Int {
  require before.size <= after.size
  claim result == cost(before, after)

  // No round pays anything back, and it's free only if nobody is robbed and the portions are close.
  claim result >= 0
  claim (result == 0)
    == (gap(after) < 3 and every guest, had in before { loss(had, after[guest]) == 0 })

  sulks(before, after) + argument(after)
}

// The rule for a round's cost, as claims state it.
pub spec fn cost(before: [Text], after: [Text]) -> Int {
  require before.size <= after.size

  losses(before, after, before.size) + if gap(after) >= 3 { gap(after) } else { 0 }
}

// What the first few guests have lost. With the rounds swapped, it's what they've gained.
pub spec fn losses(before: [Text], after: [Text], guests: Int) -> Int {
  require 0 <= guests <= min(before.size, after.size)
  claim result >= 0

  range_list(0, guests).sum(guest => lost(before[guest], after[guest]))
}

pub spec fn lost(had: [u8], has: [u8]) -> Int { total_shortfall(had, has, 256) }
