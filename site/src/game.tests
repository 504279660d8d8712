// What becomes of the saves when the browser's storage fills up.
import json
import random
import test_tabs { BrowserTab, css, open_tab, wait }
import ./helpers { the_twelve, arrange, party_after }
import ./player { open_saved, pick, portions, serve_rounds, type_letters }

with test_tabs

const notice = "Your changes couldn't be saved on this device."

test "a tab saves again once the storage has room, though another tab has saved meanwhile" {
  first = open_tab("/")
  second = open_tab("/")
  first.press("c")
  first.set_storage_full(true)
  first.press("h")
  expect first.is_visible(notice)
  first.set_storage_full(false)
  pick(second, :classic(:winter))
  second.press("f")
  type_letters(first, "oc")
  expect not first.is_visible(notice)
  first.reload()
  expect portions(first) == ["choc", "empty"]
  pick(first, :classic(:winter))
  expect portions(first) == ["f", "empty"]
}

test "a tab saves again after the storage has been cleared to make room" {
  tab = open_tab("/")
  tab.press("c")
  tab.set_storage_full(true)
  tab.click("Hint")
  tab.store(:local, save_key, none)
  tab.set_storage_full(false)
  tab.press("h")
  tab.reload()
  expect portions(tab) == ["ch", "empty"]
}

test "a tab that missed another's save still keeps it" {
  tab = open_tab("/")
  tab.set_storage_full(true)
  tab.press("c")
  tab.set_storage_full(false)
  var theirs = Saves()
  theirs.remember(party_after(:classic(:winter), ["fireplace hibernate"]), false)
  tab.store(:local, save_key, json.encode(theirs), is_heard: false)
  tab.press("h")
  tab.reload()
  expect portions(tab) == ["ch", "empty"]
  pick(tab, :classic(:winter))
  expect portions(tab) == ["fireplace", "hibernate", "empty"]
}

test "a best that was set while the storage was full is saved with the next move" {
  set_time_limit(120s)
  var nearly = party_after(:classic(:birthday), [
    "chocolate streamers",
    "locate streams chore",
    "locate stem core rash",
  ])
  arrange(edit nearly, "lot stem core rash ace")
  var start = Saves()
  start.remember(nearly, false)
  first = open_saved(json.encode(start))
  second = open_tab("/")
  first.set_storage_full(true)
  first.click("Serve")
  wait(1s)
  first.click("Try again")
  first.set_storage_full(false)
  pick(second, :classic(:winter))
  first.press("c")
  second.click("Winter")
  expect second.texts(css("#pick-birthday small")) == ["Best 12, baker 12"]
}

test "a round that couldn't be saved isn't lost to a tab that starts over without having seen it" {
  set_time_limit(120s)
  first = open_tab("/")
  second = open_tab("/")
  first.press("c")
  first.set_storage_full(true)
  serve_rounds(first, ["chocolate streamers"])
  first.set_storage_full(false)
  second.click("Birthday")
  second.click("Start the Birthday cake over")
  for tab in [first, second] { expect portions(tab) == ["chocolate", "streamers", "empty"] }
}

test "a tab whose save failed follows one that has served more of the same cake" {
  tab = open_tab("/")
  tab.set_storage_full(true)
  tab.press("c")
  tab.set_storage_full(false)
  var theirs = Saves()
  theirs.remember(party_after(:classic(:birthday), ["chocolate streamers"]), false)
  tab.store(:local, save_key, json.encode(theirs))
  expect portions(tab) == ["chocolate", "streamers", "empty"]
  tab.click("Birthday")
  tab.click("Start the Birthday cake over")
  expect tab.is_visible("You'll lose the 1 round that you've served.")
}

// A tab that's frozen, or in the back and forward cache, isn't told of another's saves.
fn serve_unheard(tab: BrowserTab, rounds: [Str]) {
  var theirs = Saves()
  theirs.remember(party_after(:classic(:birthday), rounds), false)
  tab.store(:local, save_key, json.encode(theirs), is_heard: false)
}

test "starting over asks about rounds that this tab was never told of" {
  tab = open_tab("/")
  tab.set_storage_full(each(false, true))
  tab.press("c")
  tab.set_storage_full(false)
  tab.click("Birthday")
  serve_unheard(tab, ["chocolate streamers"])
  tab.click("Start the Birthday cake over")
  expect tab.is_visible("You'll lose the 1 round that you've served.")
  serve_unheard(tab, ["chocolate streamers", "locate streams chore"])
  tab.click("Start over")
  expect tab.is_visible("You'll lose the 2 rounds that you've served.")
}

type Step = add_letter | change_cake | fill_or_free_storage

// How many letters Bruno has, on each of the first four cakes.
fn saved_counts(tab: BrowserTab) -> List<Int> {
  stored = json.decode<Saves>(tab.stored(:local, save_key) else "")
  List.filled_by(4, cake => stored.resume(the_twelve[cake]).plates.portion(0).size)
}

// The first tab plays cakes 0 and 2, and the second 1 and 3.
test "whenever the storage has room, a move saves all of its tab's parties and loses no others" {
  set_time_limit(120s)
  var rng = random.new(each(0..8))
  tabs = [open_tab("/"), open_tab("/")]
  pick(tabs[1], the_twelve[1])
  var open_cakes = [0, 1], played = [0; 4], is_full = false
  for _ in 0..50 {
    before = saved_counts(tabs[0])
    busy = rng.below(2)
    match Step.all[rng.below(Step.all.size)] {
      :fill_or_free_storage => {
        is_full = not is_full
        for tab in tabs { tab.set_storage_full(is_full) }
        continue
      }
      :change_cake => {
        open_cakes[busy] = (open_cakes[busy] + 2) % 4
        pick(tabs[busy], the_twelve[open_cakes[busy]])
      }
      :add_letter => {
        cake = open_cakes[busy]
        letter = the_twelve[cake].letters().bytes.get(played[cake]) else continue
        tabs[busy].press("{Char(letter)}")
        played[cake] += 1
      }
    }

    for cake, saved in saved_counts(tabs[0]) {
      expect before[cake] <= saved <= played[cake]
      if cake % 2 == busy and not is_full { expect saved == played[cake] }
    }

    for at, tab in tabs {
      expect tab.count(css(`.tile[aria-label$="plate"]`)) == played[open_cakes[at]]
    }
  }
}
