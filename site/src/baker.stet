// The baker looks for a good division of the next round, starting from whatever was really served.
import ./division { is_division, shares_out }
import ./scoring { cost, losses, lost }
import ./words

part proofs/baker

// `known` is the cake's own division for this many guests. It's kept unless everyday words can do
// better, so a player who has followed the recipe so far stays on it.
pub fn advise(letters: Str, before: [Text], known: [Text]) -> List<Text> {
  require before.size + 1 == known.size
  claim result.size == known.size
  claim result == known or is_division(letters, result)
  claim every word in result { known.has(word) or words.everyday_words.has(word) }
  claim scoring.grumbles(before, result) <= scoring.grumbles(before, known)

  // The pruning never throws away a cheaper division into everyday words.
  claim every rival: List<Text> {
    if is_rival(letters, before, words.everyday_words, rival) {
      cost(before, result) <= cost(before, rival)
    }
  }

  reseated = improve(letters, before, known, known)
  found = improve(letters, before, words.everyday_words, reseated)
  is_sound = found.size == known.size
    and is_division(letters, found)
    and scoring.grumbles(before, found) <= scoring.grumbles(before, known)
  if not is_sound { panic("the baker's search went wrong") }
  found
}

// Another way to share the letters that were shared as `before`, with one more guest.
pub spec fn is_rival(letters: [u8], before: [Text], vocabulary: [Text], rival: [Text]) -> Bool {
  shares_out(letters, before)
    and shares_out(letters, rival)
    and rival.size == before.size + 1
    and every word in rival { vocabulary.has(word) and word.size >= 3 }
}

// `gain` counts the letters of the word that the guest doesn't have yet.
data Choice { word: Text, loss: Int, gain: Int }

type Search {
  // What the guests had, the words that may be offered, and those that the cake can spell.
  before: [Text],
  vocabulary: [Text],
  possible: [Text],
  // The words that each seated guest could have, with the cheapest first.
  choices: List<List<Choice>>,
  // The newcomer gets what's left, so their word is looked up by its sorted letters.
  anagrams: Map<List<u8>, Text>,
  best: List<Text>,
  best_cost: Int,
}
  claim @best.size == @before.size + 1 and @best_cost == cost(@before, @best)
  claim @choices.size == @before.size
  claim every guest, had in @before { are_choices_for(had, @possible, @choices[guest]) }
  claim every word in @possible {
    @anagrams.get(word.bytes.sorted()) is some(other) and other.size == word.size
  }
  claim every choices in @choices {
    every choice in choices { @vocabulary.has(choice.word) }
  }
  claim every _, word in @anagrams { @vocabulary.has(word) }

// The cheapest division into words from `vocabulary`, or `best` if none is cheaper than that.
fn improve(letters: Str, before: [Text], vocabulary: [Text], best: [Text]) -> List<Text> {
  proved require best.size == before.size + 1
  claim result.size == best.size
  claim result == best or every word in result { vocabulary.has(word) }
  claim every rival: List<Text> {
    if is_rival(letters, before, vocabulary, rival) { cost(before, result) <= cost(before, rival) }
  }

  possible = vocabulary.filter(word => without(letters, word) is not none)
  var search = Search {
    before,
    vocabulary,
    possible,
    choices: before.map(had => choices_for(had, possible)),
    anagrams: Map.of(possible, word => (word.bytes.sorted(), word)),
    best,
    best_cost: scoring.grumbles(before, best),
  }

  sorted = letters.bytes.sorted()
  proof all_are_in_reach(letters, sorted, before, vocabulary, possible)

  // A cheap division nearly always exists, and with only a dear one to beat, the search can wander
  // for seconds before it finds it. So it looks for the cheapest first.
  var ceiling = 0
  while ceiling < search.best_cost {
    invariant search.before == before
      and search.vocabulary == vocabulary
      and search.possible == possible
    invariant search.best == best or every word in search.best { vocabulary.has(word) }
    invariant every rival: List<Text> {
      if is_rival(letters, before, vocabulary, rival) {
        min(search.best_cost, ceiling) <= cost(before, rival)
      }
    }

    ceiling += 1
    search.explore(sorted, [], 0, 0, ceiling)
  }

  search.best
}

fn choices_for(had: Str, possible: [Text]) -> List<Choice> {
  claim are_choices_for(had, possible, result)

  possible
    .map(word => Choice { word, loss: scoring.loss(had, word), gain: scoring.loss(word, had) })
    .sorted_by(choice => choice.loss)
}

// Tries each way to go on from `chosen`, which has cost `sulks` and left the sorted letters `left`.
// It passes over any that would cost `ceiling` or more.
fn Search.explore(edit self, left: [u8], chosen: [Text], sulks: Int, gains: Int, ceiling: Int) {
  proved require chosen.size <= @before.size and every word in chosen { @vocabulary.has(word) }
  proved require sulks == losses(@before, chosen, chosen.size)
    and gains == losses(chosen, @before, chosen.size)
  claim identical(self, Search { ..old self, best: @best, best_cost: @best_cost })
    and @best_cost <= old @best_cost
  claim @best == old @best or every word in @best { @vocabulary.has(word) }
  claim every rival: List<Text> {
    if can_reach(@before, @possible, left, chosen, rival) {
      min(@best_cost, ceiling) <= cost(@before, rival)
    }
  }

  guest = chosen.size
  if guest == @choices.size {
    proof newcomer_gets_the_rest(@before, @possible, left, chosen)
    if @anagrams.get(left.sorted()) is some(word) {
      portions = chosen + [word]
      prove every rival: List<Text> {
        if can_reach(@before, @possible, left, chosen, rival) { word.size == rival[guest].size }
      }

      proof any_anagram_will_do(@before, @possible, left, chosen, portions)
      if sulks + scoring.argument(portions) < ceiling { @consider(portions, sulks) }
    }

    return
  }

  // More portions can only widen a gap.
  argument = scoring.argument(chosen)
  most_letters = left.size - (@choices.size - guest) * words.shortest_word
  for at in 0..@choices[guest].size {
    invariant identical(self, Search { ..old self, best: @best, best_cost: @best_cost })
      and @best_cost <= old @best_cost
    invariant @best == old @best or every word in @best { @vocabulary.has(word) }
    invariant every rival: List<Text> {
      if can_reach(@before, @possible, left, chosen, rival) {
        min(@best_cost, ceiling) <= cost(@before, rival)
          or any later in at..@choices[guest].size { @choices[guest][later].word == rival[guest] }
      }
    }

    choice = @choices[guest][at]
    proof pruning_is_safe(@before, @possible, left, chosen)
    to_beat = min(@best_cost, ceiling)
    if argument + sulks + choice.loss >= to_beat { return }

    // Whatever one guest gains another loses, and that includes the whole of the newcomer's word.
    if argument + gains + choice.gain + words.shortest_word >= to_beat { continue }
    if choice.word.size > most_letters { continue }
    rest = without(left, choice.word) else continue
    extended = chosen + [choice.word]
    proof stays_in_reach(@before, @possible, left, chosen, rest, extended)
    @explore(rest, extended, sulks + choice.loss, gains + choice.gain, ceiling)
  }
}

fn Search.consider(edit self, portions: [Text], sulks: Int) {
  proved require portions.size == @before.size + 1
    and sulks == losses(@before, portions, @before.size)
  claim identical(self, Search {
    ..old self,
    best: @best,
    best_cost: min(old @best_cost, cost(@before, portions)),
  })

  claim @best == old @best or @best == portions

  total = sulks + scoring.argument(portions)
  if total >= @best_cost { return }
  @best = portions
  @best_cost = total
}

// It's none if `letters` can't spell the word.
fn without(letters: [u8], word: [u8]) -> List<u8>? {
  claim if result is some(rest) {
    every letter: u8 {
      rest.count_of(letter) == letters.count_of(letter) - word.count_of(letter)
    }
  } else {
    any letter in word { word.count_of(letter) > letters.count_of(letter) }
  }

  var rest: List<u8> = letters
  for at, letter in word {
    invariant every other: u8 {
      rest.count_of(other) == letters.count_of(other) - word[..at].count_of(other)
    }

    _ = rest.remove(try rest.find(letter))
  }

  rest
}
