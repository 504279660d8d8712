// The baker looks for a good division of the next round, starting from whatever was really served.
import ./division { is_division }
import ./scoring
import ./words

// `known` is the cake's own division for this many guests. It's kept unless everyday words can do
// better, so a player who has followed the recipe so far stays on it.
pub fn advise(letters: Str, before: [Text], known: [Text]) -> List<Text> {
  require before.size + 1 == known.size
  claim result.size == known.size
  claim result == known or is_division(letters, result)
  claim scoring.grumbles(before, result) <= scoring.grumbles(before, known)

  reseated = improve(letters, before, known, known)
  found = improve(letters, before, words.everyday_words, reseated)
  is_sound = found.size == known.size
    and is_division(letters, found)
    and scoring.grumbles(before, found) <= scoring.grumbles(before, known)
  if not is_sound { panic("the baker's search went wrong") }
  found
}

// `gain` counts the letters of the word that the guest doesn't have yet.
data Choice { word: Text, loss: Int, gain: Int }

type Search {
  // The words that each seated guest could have, with the cheapest first.
  choices: List<List<Choice>>,
  // The newcomer gets what's left, so their word is looked up by its sorted letters.
  anagrams: Map<List<u8>, Text>,
  best: List<Text>,
  best_cost: Int,
}

// The cheapest division into words from `vocabulary`, or `best` if none is cheaper than that.
fn improve(letters: Str, before: [Text], vocabulary: [Text], best: [Text]) -> List<Text> {
  possible = vocabulary.filter(word => without(letters, word) is not none)
  var search = Search {
    choices: before.map(had => choices_for(had, possible)),
    anagrams: Map.of(possible, word => (word.bytes.sorted(), word)),
    best,
    best_cost: scoring.grumbles(before, best),
  }

  search.explore(letters.bytes.sorted(), [], 0, 0)
  search.best
}

fn choices_for(had: Str, possible: [Text]) -> List<Choice> {
  possible
    .map(word => Choice { word, loss: scoring.loss(had, word), gain: scoring.loss(word, had) })
    .sorted_by(choice => choice.loss)
}

// Tries each way to go on from `chosen`, which has cost `sulks` and left the sorted letters `left`.
fn Search.explore(edit self, left: [u8], chosen: [Text], sulks: Int, gains: Int) {
  guest = chosen.size
  if guest == @choices.size {
    if @anagrams.get(left.sorted()) is some(word) { @consider(chosen + [word], sulks) }
    return
  }

  // More portions can only widen a gap.
  argument = scoring.argument(chosen)
  most_letters = left.size - (@choices.size - guest) * words.shortest_word
  for at in 0..@choices[guest].size {
    choice = @choices[guest][at]
    if argument + sulks + choice.loss >= @best_cost { return }

    // Whatever one guest gains another loses, and that includes the whole of the newcomer's word.
    if argument + gains + choice.gain + words.shortest_word >= @best_cost { continue }
    if choice.word.size > most_letters { continue }
    rest = without(left, choice.word) else continue
    @explore(rest, chosen + [choice.word], sulks + choice.loss, gains + choice.gain)
  }
}

fn Search.consider(edit self, portions: [Text], sulks: Int) {
  cost = sulks + scoring.argument(portions)
  if cost >= @best_cost { return }
  @best = portions
  @best_cost = cost
}

// It's none if `letters` can't spell the word.
fn without(letters: [u8], word: [u8]) -> List<u8>? {
  var rest: List<u8> = letters
  for letter in word { _ = rest.remove(try rest.find(letter)) }
  rest
}
