import ./helpers { arrange, cake_of, hinted, known_party, party_after, perfect_party, rowdy_rounds }
import ./stored { saves_of }

test "a party comes back as it was left, and each cake has its own" {
  var party = party_after(:classic(:birthday), ["chocolate streamers"])
  arrange(edit party, "locate stream oh")
  saves = saves_of([hinted(party), Party(:classic(:winter))])
  resumed = json.decode<Saves>(json.encode(saves)).resume(:classic(:birthday))
  expect resumed.last_words() == ["chocolate", "streamers"]
  expect resumed.plates.portions() == ["locate", "stream", "oh"]
  expect resumed.had_hint and not saves.resume(:classic(:winter)).had_hint
  expect saves.resume(:classic(:circus)) == Party(:classic(:circus)) and saves.bests.size == 0
}

type Rounds = Int where 0 <= it <= 4
type TileId = Int where 0 <= it < 18
type Move = (TileId, Rounds?, TileId)

// The proof that a party comes back stops short of the JSON.
test "any party comes back through the saved text" (
  cake: Cake,
  rounds: Rounds,
  moves: List<Move>,
  had_hint: Bool,
) {
  var party = known_party(cake, rounds: rounds)
  for (id, guest, index) in moves {
    party.move(id, if guest is some(seat) { :plate(seat) } else { :stand }, index)
  }

  if had_hint { party.note_hint() }
  saves = saves_of([party])
  loaded = json.decode<Saves>(json.encode(saves))
  expect loaded == saves
  resumed = loaded.resume(loaded.last_open())
  expect resumed.served.size == rounds and resumed.grumbles() == party.grumbles()
  expect resumed.plates.on(:stand) == party.plates.on(:stand)
  for guest in 0..5 {
    expect resumed.plates.on(:plate(guest)) == party.plates.on(:plate(guest))
  }
}

test "a saved round that breaks the rules is refused, and so is all that follows it" {
  var saves = saves_of([perfect_party()])

  // The newcomer's word in the second round is CHORE, which this makes EROHC.
  saves.progress["birthday"].served[1][2].reverse()
  resumed = saves.resume(:classic(:birthday))
  expect resumed.served.size == 1 and resumed.plates.portions() == ["locate", "streams", "erohc"]
}

test "only a better party changes a best" {
  rowdy = party_after(:classic(:birthday), rowdy_rounds)
  var saves = saves_of([rowdy])
  expect saves.bests.get("birthday") == Best { grumbles: 18, cherries: 1 }
  saves.remember(hinted(perfect_party()))
  expect saves.bests.get("birthday") == Best { grumbles: 12, cherries: 2 }
  saves.remember(hinted(rowdy))
  expect saves.bests.get("birthday") == Best { grumbles: 12, cherries: 2 }
}

test "a save that's been tampered with still gives a whole cake" (progress: Progress) {
  var saves = Saves {}
  saves.progress["birthday"] = progress
  expect saves.resume(:classic(:birthday)).plates.tiles.map(tile => tile.id).sorted()
    == List.filled_by(18, id => id)
}

test "two dates that share a recipe each have their own party" {
  (first, again) = (cake_of("2027-01-01"), cake_of("2028-01-02"))
  expect first.letters() == again.letters()
  var saves = saves_of([hinted(known_party(first, rounds: 1))])
  expect saves.last_open() == first and saves.resume(first).served.size == 1
  expect saves.resume(again) == Party(again) and not saves.resume(again).had_hint
  saves.remember(Party(:classic(:winter)))
  expect saves.last_open() == :classic(:winter)
}
