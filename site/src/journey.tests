import ./helpers { the_twelve }

test "each letter that's lost is traced to the plate that gained it" {
  moves = handovers(["locate", "streams", "chore"], ["locate", "stem", "core", "rash"])
  expect moves.map(
    move => (move.letter, move.from.guest, move.from.index, move.to.guest, move.to.index)
  ) == [('r', 1, 2, 3, 0), ('a', 1, 4, 3, 1), ('s', 1, 6, 3, 2), ('h', 2, 1, 3, 3)]
}

test "there's one handover for each sulk, and it never ends where it began" {
  for cake in the_twelve {
    for guests in 2..=4 {
      before = cake.known_division(guests).reversed()
      after = cake.known_division(guests + 1)
      moves = handovers(before, after)
      expect moves.size == scoring.sulks(before, after)
      expect moves.all(
        move => move.from.guest != move.to.guest
          and after[move.to.guest][move.to.index] == move.letter
      )
    }
  }
}
