import ./division

test "every cake has a peaceful division for every size of party" {
  for cake in Cake.all {
    expect cake.letters().size == letter_count
    for guests in 2..=5 {
      portions = cake.known_division(guests)
      expect portions.size == guests
      expect division.is_division(cake.letters(), portions)
      expect scoring.argument(portions) == 0
    }
  }
}

test "the first two words run clockwise round every cake, and neither begins at the top" {
  for cake in Cake.all {
    twice_round = cake.letters().repeat(2)
    for word in cake.known_division(2) {
      expect twice_round.contains(word) and not twice_round.starts_with(word)
    }
  }
}

expect Cake.birthday.letters() == "amerschocolatestre"
expect [2, 3, 4, 5].map(guests => Cake.birthday.bakers_grumbles(guests)) == [0, 5, 4, 3]
expect Cake.all.map(cake => cake.par()) == [12, 11, 11, 12, 11, 11, 12, 11, 11, 12, 12, 12]
expect Cake.birthday.next() == :seaside and Cake.wedding.next() == :birthday
