import ./cakes { Cake }
import ./party { Party }

// Clears the plates, and spells a word on each, as in "locate streams chore".
pub fn arrange(edit party: Party, portions: Str) {
  for id in 0..party.plates.tiles.size { party.move_to_end(id, :stand) }
  for guest, word in portions.split(' ').list() {
    for letter in word.bytes {
      tile = party.plates.on(:stand).first_where(tile => tile.letter == letter)
        else panic("no such letter")
      party.move_to_end(tile.id, :plate(guest))
    }
  }
}

pub fn party_after(cake: Cake, rounds: [Str]) -> Party {
  var party = Party(cake)
  for portions in rounds {
    arrange(edit party, portions)
    if not party.serve() { panic("a round was refused") }
  }

  party
}

// These rounds of the birthday cake cost 0, 5, 4 and 3, as the baker's do.
pub fn perfect_party() -> Party {
  party_after(:birthday, [
    "chocolate streamers",
    "locate streams chore",
    "locate stem core rash",
    "lot stem core rash ace",
  ])
}
