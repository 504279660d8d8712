import random
import ./cakes { Cake }
import ./helpers { cake_of, all_cakes, plain_cost }

fn advice_after(cake: Cake, before: [Text]) -> List<Text> {
  advise(cake.letters(), before, cake.known_division(before.size + 1))
}

test "no everyday words beat the recipe in any one round, so hints that follow it match the baker" {
  set_time_limit(120s)
  for cake in all_cakes() {
    for guests in 2..=4 {
      expect advice_after(cake, cake.known_division(guests)) == cake.known_division(guests + 1)
    }
  }
}

test "after the first round, a recipe has only everyday words, so a hint never needs a rare one" {
  for cake in all_cakes() {
    for guests in 3..=5 {
      expect cake.known_division(guests).all(word => words.everyday_words.has(word))
    }
  }
}

// The recipe's words go to whichever guests they suit.
expect advice_after(:classic(:birthday), ["streamers", "chocolate"])
  == ["streams", "locate", "chore"]

test "a party that has left the recipe gets advice of its own" {
  before: List<Text> = ["chocolate", "stems", "rare"]
  expect scoring.grumbles(before, Cake.classic(:birthday).known_division(4)) == 3 + 1 + 2
  expect scoring.grumbles(before, advice_after(:classic(:birthday), before)) == 4
}

// Before the search tried the cheapest divisions first, this took it over a second in a browser.
test "a hint is found for a party that's far from its recipe" {
  before: List<Text> = ["near", "this", "wont", "sprogs"]
  expect advice_after(cake_of("2027-12-18"), before) == ["ran", "hits", "gown", "pros", "set"]
}

// Every way to give each of three guests a word, with no pruning.
fn cheapest_of_all(letters: Str, before: [Text], vocabulary: [Text]) -> Int? {
  var costs = List<Int>()
  for a in vocabulary {
    for b in vocabulary {
      for c in vocabulary {
        if "{a}{b}{c}".bytes.sorted() == letters.bytes.sorted() {
          costs.push(scoring.grumbles(before, [a, b, c]))
        }
      }
    }
  }

  costs.min()
}

test "the search finds the cheapest division" {
  split = each(0..=12)
  letters = "startlestone"
  vocabulary: List<Text> = [
    "let", "not", "set", "ten", "toe", "art", "lens", "note", "rest", "salt", "star", "tone",
    "lest", "start", "stone", "tears", "rattle", "settle", "nettle", "rot", "sat",
  ]
  before: List<Text> = [letters[..split], letters[split..]]
  found = improve(letters, before, vocabulary, ["startlestone", "", ""])
  expect cheapest_of_all(letters, before, vocabulary) == scoring.grumbles(before, found)
}

// Every way to make `left` into this many words, in every order, whatever it costs.
fn all_divisions(left: [u8], guests: Int, vocabulary: [Text]) -> List<List<Text>> {
  if guests == 0 {
    return if left.is_empty() { [[]] } else { [] }
  }

  possible = vocabulary.filter(
    word => word.bytes.all(
      letter => word.bytes.count(other => other == letter) <= left.count(other => other == letter)
    )
  )
  var found = List<List<Text>>()
  for word in possible {
    var rest: List<u8> = left
    for letter in word.bytes {
      _ = rest.remove(rest.find(letter) else panic("it was there"))
    }

    for others in all_divisions(rest, guests - 1, possible) { found.push([word] + others) }
  }

  found
}

// Shuffles the letters, and cuts them into made-up words of three letters or more.
fn random_division(edit rng: random.Rng, letters: Str, guests: Int) -> List<Text> {
  var shuffled: List<u8> = letters.bytes
  rng.shuffle(edit shuffled)
  var portions = List.filled(guests, Text())
  for at, letter in shuffled {
    portions[if at < 3 * guests { at % guests } else { rng.below(guests) }].push(letter)
  }

  portions
}

type Guests = Int where 3 <= it <= 5

test "the search agrees with trying everything, for any cake and size of party" (
  cake: Cake,
  guests: Guests,
  seed: u64,
) {
  set_time_limit(120s)
  var rng = random.new(seed)
  letters = cake.letters()
  before = random_division(edit rng, letters, guests - 1)
  var vocabulary = List<Text>()
  for _ in 0..5 {
    vocabulary.append(random_division(edit rng, letters, guests))
  }

  divisions = all_divisions(letters, guests, vocabulary)
  lowest = divisions.map(portions => plain_cost(before, portions)).min()
    else panic("there are five at least")

  // The pruning bites hardest when the division to beat is the second best.
  by_cost = divisions.sorted_by(portions => plain_cost(before, portions))
  runner_up = by_cost.first_where(portions => plain_cost(before, portions) > lowest) else by_cost[0]
  for start in [runner_up, by_cost[by_cost.size - 1]] {
    found = improve(letters, before, vocabulary, start)
    expect divisions.has(found) and plain_cost(before, found) == lowest
  }
}
