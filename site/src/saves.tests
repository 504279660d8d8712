import ./helpers { arrange, party_after, perfect_party }

test "a party comes back as it was left, and each cake has its own" {
  var party = party_after(:birthday, ["chocolate streamers"])
  arrange(edit party, "locate stream oh")
  var saves = Saves {}
  saves.remember(party, true)
  saves.remember(Party(:winter), false)
  resumed = json.decode<Saves>(json.encode(saves)).resume(:birthday)
  expect resumed.last_words() == ["chocolate", "streamers"]
  expect resumed.plates.portions() == ["locate", "stream", "oh"]
  expect saves.had_hint(:birthday) and not saves.had_hint(:winter)
  expect saves.resume(:circus) == Party(:circus) and saves.bests.size == 0
}

test "only a better party changes a best" {
  // This costs 0, 9, 6 and 3, and has an argument in its second round.
  rowdy = party_after(:birthday, [
    "chocolate streamers",
    "chocolate stems rare",
    "locate stem core rash",
    "lot stem core rash ace",
  ])
  var saves = Saves {}
  saves.remember(rowdy, false)
  expect saves.bests.get("birthday") == Best { grumbles: 18, cherries: 1 }
  saves.remember(perfect_party(), true)
  expect saves.bests.get("birthday") == Best { grumbles: 12, cherries: 2 }
  saves.remember(rowdy, true)
  expect saves.bests.get("birthday") == Best { grumbles: 12, cherries: 2 }
}

test "a save that's been tampered with still gives a whole cake" (progress: Progress) {
  var saves = Saves {}
  saves.progress["birthday"] = progress
  expect saves.resume(:birthday).plates.tiles.map(tile => tile.id).sorted()
    == List.filled_by(18, id => id)
}
