import ./helpers { arrange, party_after, perfect_party }

test "a party comes back as it was left, and each cake has its own" {
  var party = party_after(:birthday, ["chocolate streamers"])
  arrange(edit party, "locate stream oh")
  var saves = Saves {}
  saves.remember(party, true)
  saves.remember(Party(:winter), false)
  resumed = json.decode<Saves>(json.encode(saves)).resume(:birthday)
  expect resumed.last_words() == ["chocolate", "streamers"]
  expect resumed.plates.portions() == ["locate", "stream", "oh"]
  expect saves.had_hint(:birthday) and not saves.had_hint(:winter)
  expect saves.resume(:circus) == Party(:circus) and saves.bests.size == 0
}

type Rounds = Int where 0 <= it <= 4
type TileId = Int where 0 <= it < 18
type Move = (TileId, Rounds?, TileId)

// The proof that a party comes back stops short of the JSON.
test "any party comes back through the saved text" (
  cake: Cake,
  rounds: Rounds,
  moves: List<Move>,
  had_hint: Bool,
) {
  var party = Party(cake)
  for round in 0..rounds {
    arrange(edit party, cake.known_division(round + 2).join(" "))
    expect party.serve()
  }

  for (id, guest, index) in moves {
    party.move(id, if guest is some(seat) { :plate(seat) } else { :stand }, index)
  }

  var saves = Saves {}
  saves.remember(party, had_hint)
  loaded = json.decode<Saves>(json.encode(saves))
  expect loaded == saves
  resumed = loaded.resume(loaded.cake)
  expect resumed.served.size == rounds and resumed.grumbles() == party.grumbles()
  expect resumed.plates.on(:stand) == party.plates.on(:stand)
  for guest in 0..5 {
    expect resumed.plates.on(:plate(guest)) == party.plates.on(:plate(guest))
  }
}

test "a saved round that breaks the rules is refused, and so is all that follows it" {
  var saves = Saves {}
  saves.remember(perfect_party(), false)

  // The newcomer's word in the second round is CHORE, which this makes EROHC.
  saves.progress["birthday"].served[1][2].reverse()
  resumed = saves.resume(:birthday)
  expect resumed.served.size == 1 and resumed.plates.portions() == ["locate", "streams", "erohc"]
}

test "only a better party changes a best" {
  // This costs 0, 9, 6 and 3, and has an argument in its second round.
  rowdy = party_after(:birthday, [
    "chocolate streamers",
    "chocolate stems rare",
    "locate stem core rash",
    "lot stem core rash ace",
  ])
  var saves = Saves {}
  saves.remember(rowdy, false)
  expect saves.bests.get("birthday") == Best { grumbles: 18, cherries: 1 }
  saves.remember(perfect_party(), true)
  expect saves.bests.get("birthday") == Best { grumbles: 12, cherries: 2 }
  saves.remember(rowdy, true)
  expect saves.bests.get("birthday") == Best { grumbles: 12, cherries: 2 }
}

test "a save from the first release still opens" {
  text = `{"cake":"birthday","progress":{"birthday":{"served":[[[5,6,7,8,9,10,11,12,13],[14,15,16,17,0,1,2,3,4]]],"plates":[[10,7,8,11,12,13],[14,15,16,17,0,1,4],[5,6]],"had_hint":true}},"bests":{"winter":{"grumbles":14,"cherries":2}}}`
  saves = json.decode<Saves>(text)
  resumed = saves.resume(saves.cake)
  expect resumed.last_words() == ["chocolate", "streamers"]
  expect resumed.plates.portions() == ["locate", "streams", "ch"]
  expect saves.had_hint(:birthday)
  expect saves.bests.get("winter") == Best { grumbles: 14, cherries: 2 }
  expect resumed.plates.on(:stand).map(tile => tile.id) == [2, 3, 9]
  expect json.encode(saves) == text.replace(`"had_hint"`, `"stand":[],"had_hint"`)
}

test "a save that's been tampered with still gives a whole cake" (progress: Progress) {
  var saves = Saves {}
  saves.progress["birthday"] = progress
  expect saves.resume(:birthday).plates.tiles.map(tile => tile.id).sorted()
    == List.filled_by(18, id => id)
}
