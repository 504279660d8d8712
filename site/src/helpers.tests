import time { Date }
import ./cakes { Cake, CakeDay, Classic }
import ./party { Party }
import ./plates { Place, Plates }

pub const the_twelve: List<Cake> = Classic.all.map(classic => Cake.classic(classic))

// Reads a date such as "2027-03-01".
pub fn day_of(text: Str) -> CakeDay { Date.parse(text) else panic("that isn't a date") }

pub fn cake_of(date: Str) -> Cake { :daily(day_of(date)) }

// The cakes of this many days in a row.
pub fn cakes_from(date: Str, days: Int) -> List<Cake> {
  List.filled_by(days, later => :daily(Date.from_day_number(day_of(date).day_number() + later)))
}

// The twelve, each of the days' recipes, and two days on which those have come round again.
pub fn all_cakes() -> List<Cake> {
  the_twelve + cakes_from("2027-01-01", 366) + [cake_of("2028-02-29"), cake_of("2040-01-01")]
}

// For plates that belong to no party.
pub fn put_last(edit plates: Plates, id: Int, place: Place) {
  plates.move(id, place, plates.tiles.size)
}

// Clears the plates, and spells a word on each, as in "locate streams chore".
pub fn arrange(edit party: Party, portions: Str) {
  for id in 0..party.plates.tiles.size { party.move_to_end(id, :stand) }
  for guest, word in portions.split(' ').list() {
    for letter in word.bytes {
      tile = party.plates.on(:stand).first_where(tile => tile.letter == letter)
        else panic("no such letter")
      party.move_to_end(tile.id, :plate(guest))
    }
  }
}

pub fn party_after(cake: Cake, rounds: [Str]) -> Party {
  var party = Party(cake)
  for portions in rounds {
    arrange(edit party, portions)
    if not party.serve() { panic("a round was refused") }
  }

  party
}

// The last of these rounds is on the plates, and the others have been served.
pub fn about_to_serve(cake: Cake, rounds: [Str]) -> Party {
  var party = party_after(cake, rounds[..rounds.size - 1])
  arrange(edit party, rounds[rounds.size - 1])
  party
}

// The baker's way through a cake, from two guests to five.
pub fn known_rounds(cake: Cake) -> List<Text> {
  [2, 3, 4, 5].map(guests => cake.known_division(guests).join(" "))
}

// A party that has served this many rounds in the baker's way.
pub fn known_party(cake: Cake, rounds: Int = 4) -> Party {
  party_after(cake, known_rounds(cake)[..rounds])
}

// These rounds of the birthday cake cost 0, 5, 4 and 3, as the baker's do.
pub const bakers_rounds: List<Text> = [
  "chocolate streamers",
  "locate streams chore",
  "locate stem core rash",
  "lot stem core rash ace",
]

// These cost 0, 9, 6 and 3, and have an argument in the second round.
pub const rowdy_rounds: List<Text> = [
  "chocolate streamers",
  "chocolate stems rare",
  "locate stem core rash",
  "lot stem core rash ace",
]

pub fn perfect_party() -> Party { party_after(:classic(:birthday), bakers_rounds) }

pub fn hinted(take party: Party) -> Party {
  party.note_hint()
  party
}

// These two share nothing with scoring.stet, so that a slip there can't hide from the tests.
pub fn plain_sulks(before: [Text], after: [Text]) -> Int {
  var sulks = 0
  for guest, had in before {
    var lost: List<u8> = had.bytes
    for letter in after[guest].bytes {
      if lost.find(letter) is some(at) { _ = lost.remove(at) }
    }

    sulks += lost.size
  }

  sulks
}

pub fn plain_cost(before: [Text], after: [Text]) -> Int {
  sizes = after.map(word => Int(word.size)).sorted()
  gap = sizes[sizes.size - 1] - sizes[0]
  plain_sulks(before, after) + if gap >= 3 { gap } else { 0 }
}

pub fn can_spell(letters: [u8], word: [u8]) -> Bool {
  word.all(letter => word.count(it => it == letter) <= letters.count(it => it == letter))
}

// A number that changes if the text does, for data that's too long to write out in a test.
pub fn fingerprint(text: Str) -> Int {
  var sum = 0
  for byte in text.bytes { sum = (sum * 31 + byte) % 1_000_000_007 }
  sum
}
