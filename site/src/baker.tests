import ./cakes { Cake }

fn advice_after(cake: Cake, before: [Text]) -> List<Text> {
  advise(cake.letters(), before, cake.known_division(before.size + 1))
}

test "no everyday words beat the recipe in any one round, so hints that follow it match the baker" {
  for cake in Cake.all {
    for guests in 2..=4 {
      expect advice_after(cake, cake.known_division(guests)) == cake.known_division(guests + 1)
    }
  }
}

// The recipe's words go to whichever guests they suit.
expect advice_after(:birthday, ["streamers", "chocolate"]) == ["streams", "locate", "chore"]

test "a party that has left the recipe gets advice of its own" {
  before: List<Text> = ["chocolate", "stems", "rare"]
  expect scoring.grumbles(before, Cake.birthday.known_division(4)) == 3 + 1 + 2
  expect scoring.grumbles(before, advice_after(:birthday, before)) == 4
}

// Every way to give each of three guests a word, with no pruning.
fn cheapest_of_all(letters: Str, before: [Text], vocabulary: [Text]) -> Int? {
  var costs = List<Int>()
  for a in vocabulary {
    for b in vocabulary {
      for c in vocabulary {
        if "{a}{b}{c}".bytes.sorted() == letters.bytes.sorted() {
          costs.push(scoring.grumbles(before, [a, b, c]))
        }
      }
    }
  }

  costs.min()
}

test "the search finds the cheapest division" {
  split = each(0..=12)
  letters = "startlestone"
  vocabulary: List<Text> = [
    "let", "not", "set", "ten", "toe", "art", "lens", "note", "rest", "salt", "star", "tone",
    "lest", "start", "stone", "tears", "rattle", "settle", "nettle", "rot", "sat",
  ]
  before: List<Text> = [letters[..split], letters[split..]]
  found = improve(letters, before, vocabulary, ["startlestone", "", ""])
  expect cheapest_of_all(letters, before, vocabulary) == scoring.grumbles(before, found)
}
