import ./division
import ./helpers { all_cakes, cake_of, cakes_from, fingerprint, the_twelve }

test "every cake has a peaceful division for every size of party" {
  for cake in all_cakes() {
    expect cake.letters().size == letter_count
    for guests in 2..=5 {
      portions = cake.known_division(guests)
      expect portions.size == guests
      expect division.is_division(cake.letters(), portions)
      expect scoring.argument(portions) == 0
    }
  }
}

test "the first two words run clockwise round every cake, and neither begins at the top" {
  for cake in all_cakes() {
    twice_round = cake.letters().repeat(2)
    for word in cake.known_division(2) {
      expect twice_round.contains(word) and not twice_round.starts_with(word)
    }
  }
}

expect Cake.classic(:birthday).letters() == "amerschocolatestre"
expect [2, 3, 4, 5].map(guests => Cake.classic(:birthday).bakers_grumbles(guests)) == [0, 5, 4, 3]
expect the_twelve.map(cake => cake.par()) == [12, 11, 11, 12, 11, 11, 12, 11, 11, 12, 12, 12]
expect Classic.birthday.next() == :seaside and Classic.wedding.next() == :birthday

expect cake_of("2027-03-01").title() == "March 1, 2027"
expect cake_of("2028-02-29").title() == "February 29, 2028"
expect cake_of("2027-12-31").name() == "2027-12-31"

test "every day's cake begins with two words of eight to ten letters, and scores 13 at most" {
  for cake in cakes_from("2027-01-01", daily_recipes.size) {
    expect cake.known_division(2).all(word => 8 <= word.size <= 10) and cake.par() <= 13
  }
}

// Saves and friends' results both rely on this.
test "the days' cakes are iced as they were first published" {
  expect daily_recipes.size == 366
  expect fingerprint(cakes_from("2027-01-01", 366).map(cake => cake.letters()).join(" "))
    == 373_719_332
}

fn collections(cakes: [Cake]) -> Int {
  Set.of(cakes.map(cake => cake.letters().bytes.sorted())).size
}

expect collections(the_twelve + cakes_from("2027-01-01", 365)) == 377

test "no letters return within 365 days, nor a long word within 30" {
  cakes = cakes_from("2027-01-01", 3 * 366)
  var letters_seen = Map<List<u8>, Int>(), words_seen = Map<Text, Int>()
  for day, cake in cakes {
    letters = cake.letters().bytes.sorted()
    if letters_seen.get(letters) is some(before) { expect day - before > 365 }
    expect not the_twelve.any(classic => classic.letters().bytes.sorted() == letters)
    letters_seen[letters] = day
    for word in cake.known_division(2) {
      if words_seen.get(word) is some(before) { expect day - before > 30 }
      words_seen[word] = day
    }
  }
}

test "any date from 2027 has a cake, with a name that reads back as that date" (day: CakeDay) {
  cake = Cake.daily(day)
  expect cake.letters().size == letter_count and Date.parse(cake.name()) == day
}

test "every cake is found by its name" (cake: Cake) { expect Cake.from_name(cake.name()) == cake }

test "no other spelling finds a cake" {
  name = each(
    "",
    "wintr",
    "Winter",
    "winter ",
    "2027-02-30",
    "2027-2-14",
    "2026-12-31",
    "20270214",
    "+027-02-14",
    "2027-02-14T00:00",
    "2027/02/14",
    "02027-02-14",
    "2027-+2-14",
  )
  expect Cake.from_name(name) is none
}
