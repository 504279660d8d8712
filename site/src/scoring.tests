expect loss("chocolate", "locate") == 3
expect loss("chore", "ochre") == 0

// A letter that's swapped for a different one is still lost, and gaining letters makes up for
// nothing.
expect loss("cat", "carts") == 0
expect loss("cat", "cars") == 1

// It doesn't matter which S was taken, but it matters how many were.
expect loss("asset", "seat") == 1
expect loss("asset", "tea") == 2
expect unmatched("asset", "seat") == [false, false, true, false, false]

expect argument(["erosion", "neater", "chart"]) == 0
expect argument(["rhinoceros", "anteater"]) == 0
expect argument(["stem", "locate", "ace", "rash"]) == 3
expect argument(["ace", "chocolate"]) == 6
expect argument([]) == 0

expect grumbles([], ["chocolate", "streamers"]) == 0
expect grumbles(["chocolate", "streamers"], ["locate", "streams", "chore"]) == 5
expect grumbles(["chocolate", "streamers"], ["chocolate", "stream", "res"]) == 3 + 6

// The same words cost more when they go to the wrong guests.
expect grumbles(["chocolate", "streamers"], ["streams", "locate", "chore"]) == 12

type FewLetters = u8 where 97 <= it <= 100

test "a loss is what's left after crossing off pairs" (
  before: List<FewLetters>,
  after: List<FewLetters>,
) {
  had = before.map(letter => u8(letter))
  has = after.map(letter => u8(letter))
  var left = copy had
  for letter in has {
    if left.find(letter) is some(at) { _ = left.remove(at) }
  }

  expect loss(had, has) == left.size
  expect unmatched(had, has).count(is_lost => is_lost) == left.size
}
