// Saves that earlier releases wrote. Those that served a word since removed are in slurs.tests.
import json { Json }
import test_tabs { css }
import ./cakes { Classic }
import ./helpers { cake_of, known_party }
import ./player { bakery_streak, in_bakery, open_saved, portions }
import ./saves { Best, Progress, Saves }
import ./stored { saves_of }

test "a save from the first release still opens" {
  text = `{"cake":"birthday","progress":{"birthday":{"served":[[[5,6,7,8,9,10,11,12,13],[14,15,16,17,0,1,2,3,4]]],"plates":[[10,7,8,11,12,13],[14,15,16,17,0,1,4],[5,6]],"had_hint":true}},"bests":{"winter":{"grumbles":14,"cherries":2}}}`
  saves = json.decode<Saves>(text)
  resumed = saves.resume(saves.last_open())
  expect resumed.last_words() == ["chocolate", "streamers"]
  expect resumed.plates.portions() == ["locate", "streams", "ch"]
  expect resumed.had_hint
  expect saves.bests.get("winter") == Best { grumbles: 14, cherries: 2 }
  expect resumed.plates.on(:stand).map(tile => tile.id) == [2, 3, 9]
  expect json.encode(saves) == text.replace(`"had_hint"`, `"stand":[],"had_hint"`)
}

test "a save from before the days opens with its party, its best and no streak" with test_tabs {
  tab = open_saved(
    `{"cake":"birthday","progress":{"birthday":{"served":[[[5,6,7,8,9,10,11,12,13],[14,15,16,17,0,1,2,3,4]],[[10,7,8,11,12,13],[14,15,16,17,0,1,4],[5,6,9,3,2]]],"plates":[[10,7,8,11,12,13],[14,15,16,17,0,1,4],[5,6,9,3,2],[]],"stand":[],"had_hint":false}},"bests":{"winter":{"grumbles":12,"cherries":3}}}`
  )
  expect portions(tab) == ["locate", "streams", "chore", "empty"]
  expect tab.texts(css(".total b")) == ["5"] and bakery_streak(tab) == "Streak 0 Longest 0"
  expect in_bakery(tab, () => tab.texts(css("#pick-winter small")).join("")) == "Best 12, baker 12"
  tab.focus(css("#plate-1"))
  tab.press("delete")
  expect tab.texts(css("#seat-1 .remark")) == ["I was going to eat that."]
  expect tab.texts(css("#seat-3 .remark")) == ["I was just hopping by!"]
}

// What the release before the days reads and writes, in a tab that's still open.
data OlderSaves { cake: Classic, progress: Map<Text, Progress>, bests: Map<Text, Best> }
OlderSaves is Json

test "a tab with the older release keeps the days' parties" {
  cake = cake_of("2027-03-01")
  saves = saves_of([known_party(cake, rounds: 1)])
  resaved = json.encode(json.decode<OlderSaves>(json.encode(saves)))
  expect json.decode<Saves>(resaved).resume(cake).served.size == 1
}
