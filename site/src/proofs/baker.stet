part of baker

// For any rival division, the search either tries that rival or skips it
// for a reason which shows that the rival costs no less than the best so far.

spec fn are_choices_for(had: [u8], possible: [Text], choices: [Choice]) -> Bool {
  (every word in possible {
    any choice in choices { choice.word == word }
  })
    and (every choice in choices {
      choice.loss == lost(had, choice.word) and choice.gain == lost(choice.word, had)
    })
    and every later in 0..choices.size {
      every earlier in 0..later { choices[earlier].loss <= choices[later].loss }
    }
}

// Whether the search has still to try `rival`, when it has got as far as `chosen`.
spec fn can_reach(
  before: [Text],
  possible: [Text],
  left: [u8],
  chosen: [Text],
  rival: [Text],
) -> Bool {
  rival.size == before.size + 1
    and chosen.size <= before.size
    and rival[..chosen.size] == chosen
    and shares_out(left, rival[chosen.size..])
    and (every word in rival { possible.has(word) and word.size >= 3 })
    and losses(rival, before, before.size) + 3 <= losses(before, rival, before.size)
}

// A rival's next word passes all four of the search's tests, unless the rival is too costly.
spec fn is_bounded(before: [Text], left: [u8], chosen: [Text], rival: [Text]) -> Bool {
  require chosen.size < before.size < rival.size

  guest = chosen.size
  (had, word) = (before[guest], rival[guest])
  room = cost(before, rival) - scoring.argument(chosen)
  losses(before, chosen, guest) + lost(had, word) <= room
    and losses(chosen, before, guest) + lost(word, had) + 3 <= room
    and word.size <= left.size - (before.size - guest) * 3
    and every letter: u8 { word.bytes.count_of(letter) <= left.count_of(letter) }
}

proof fn all_are_in_reach(
  letters: [u8],
  sorted: [u8],
  before: [Text],
  vocabulary: [Text],
  possible: [Text],
) {
  require is_permutation(sorted, letters)
  require every word in vocabulary {
    possible.has(word)
      or any letter in word.bytes { word.bytes.count_of(letter) > letters.count_of(letter) }
  }

  claim every rival: List<Text> {
    if is_rival(letters, before, vocabulary, rival) {
      can_reach(before, possible, sorted, [], rival)
    }
  } by {
    // The cake can spell each of a rival's words, so none of them was filtered out.
    prove every word in rival { possible.has(word) } by { portion_fits(letters, rival, word) }
    gains_are_losses(letters, before, rival)
  }
}

proof fn pruning_is_safe(before: [Text], possible: [Text], left: [u8], chosen: [Text]) {
  require chosen.size < before.size

  spec guest = chosen.size
  claim every rival: List<Text> {
    if can_reach(before, possible, left, chosen, rival) { is_bounded(before, left, chosen, rival) }
  } by {
    same_losses(before, chosen, rival, guest)
    gap_only_widens(chosen, rival)
    losses_only_grow(before, rival, guest + 1, before.size)
    losses_only_grow(rival, before, guest + 1, before.size)
    portion_fits(left, rival[guest..], rival[guest])
    sizes_add_up(left, rival[guest..], 256)
  }
}

// Choosing a rival's next word keeps that rival in reach.
proof fn stays_in_reach(
  before: [Text],
  possible: [Text],
  left: [u8],
  chosen: [Text],
  rest: [u8],
  extended: [Text],
) {
  spec guest = chosen.size

  require guest < before.size, extended.size == guest + 1, extended[..guest] == chosen
  require every letter: u8 {
    rest.count_of(letter) == left.count_of(letter) - extended[guest].bytes.count_of(letter)
  }

  claim losses(before, extended, guest) == losses(before, chosen, guest)
    and losses(extended, before, guest) == losses(chosen, before, guest)
  claim every rival: List<Text> {
    if can_reach(before, possible, left, chosen, rival) and rival[guest] == extended[guest] {
      can_reach(before, possible, rest, extended, rival)
    }
  }
}

proof fn newcomer_gets_the_rest(before: [Text], possible: [Text], left: [u8], chosen: [Text]) {
  require chosen.size == before.size
  claim every rival: List<Text> {
    if can_reach(before, possible, left, chosen, rival) {
      is_permutation(left, rival[chosen.size].bytes)
    }
  }
}

// The newcomer has nothing to lose, so only the length of their word affects the cost.
proof fn any_anagram_will_do(
  before: [Text],
  possible: [Text],
  left: [u8],
  chosen: [Text],
  portions: [Text],
) {
  spec guest = chosen.size

  require guest == before.size, portions.size == guest + 1, portions[..guest] == chosen

  claim losses(before, portions, guest) == losses(before, chosen, guest)
  claim every rival: List<Text> {
    if can_reach(before, possible, left, chosen, rival)
        and portions[guest].size == rival[guest].size {
      cost(before, portions) <= cost(before, rival)
    }
  } by {
    // The two have portions of the same sizes, so they have the same argument.
    gap_only_widens(portions, rival)
  }
}

proof fn same_losses(before: [Text], one: [Text], other: [Text], guests: Int) {
  require 0 <= guests <= min(before.size, min(one.size, other.size)),
    one[..guests] == other[..guests]
  claim losses(before, one, guests) == losses(before, other, guests)
  claim losses(one, before, guests) == losses(other, before, guests)

  if guests > 0 { same_losses(before, one, other, guests - 1) }
}

proof fn losses_only_grow(before: [Text], after: [Text], few: Int, more: Int) {
  require 0 <= few <= more <= min(before.size, after.size)
  claim losses(before, after, few) <= losses(before, after, more)

  if few < more { losses_only_grow(before, after, few, more - 1) }
}

proof fn gap_only_widens(few: [Text], more: [Text]) {
  require few.size <= more.size, every guest, word in few { word.size == more[guest].size }
  claim scoring.argument(few) <= scoring.argument(more)
}

proof fn portion_fits(letters: [u8], portions: [Text], word: Text) {
  require shares_out(letters, portions), portions.has(word)
  claim every letter: u8 { word.bytes.count_of(letter) <= letters.count_of(letter) }
}

// How many of the letters are among the first `kinds` kinds.
spec fn size_up_to(letters: [u8], kinds: Int) -> Int {
  letters.count(letter => Int(letter) < kinds)
}

proof fn one_more_kind(letters: [u8], kind: u8) {
  claim size_up_to(letters, Int(kind) + 1)
    == size_up_to(letters, Int(kind)) + letters.count_of(kind)
}

proof fn sizes_add_up(letters: [u8], portions: [Text], kinds: Int) {
  require shares_out(letters, portions), 0 <= kinds <= 256
  claim portions.sum(word => size_up_to(word, kinds)) == size_up_to(letters, kinds)
  claim if kinds == 256 { portions.sum(word => Int(word.size)) == letters.size }

  if kinds > 0 {
    spec kind = u8(kinds - 1)
    sizes_add_up(letters, portions, kinds - 1)
    one_more_kind(letters, kind)
  }
}

proof fn net_loss(had: [u8], has: [u8], kinds: Int) {
  require 0 <= kinds <= 256
  claim scoring.total_shortfall(had, has, kinds) - scoring.total_shortfall(has, had, kinds)
    == size_up_to(had, kinds) - size_up_to(has, kinds)

  if kinds > 0 {
    net_loss(had, has, kinds - 1)
    one_more_kind(had, u8(kinds - 1))
  }
}

proof fn net_losses(before: [Text], after: [Text], guests: Int) {
  require 0 <= guests <= min(before.size, after.size)
  claim losses(before, after, guests) - losses(after, before, guests)
    == before[..guests].sum(word => Int(word.size)) - after[..guests].sum(word => Int(word.size))

  if guests > 0 {
    net_losses(before, after, guests - 1)
    net_loss(before[guests - 1], after[guests - 1], 256)
  }
}

// Whatever one guest gains another loses, and that includes the whole of the newcomer's word.
proof fn gains_are_losses(letters: [u8], before: [Text], after: [Text]) {
  require shares_out(letters, before), shares_out(letters, after), after.size == before.size + 1
  claim losses(before, after, before.size)
    == losses(after, before, before.size) + after[before.size].size

  net_losses(before, after, before.size)
  sizes_add_up(letters, before, 256)
  sizes_add_up(letters, after, 256)
}
