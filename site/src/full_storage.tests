// What becomes of the parties, the bests and the counted days when the storage fills up.
import random
import test_tabs { BrowserTab, css, open_tab, wait }
import ./helpers { about_to_serve, bakers_rounds, party_after, the_twelve }
import ./player {
  bakery_streak, in_bakery, nearly_finish, open_parties, open_quietly, pick, portions,
  serve_last_round, serve_rounds, start_birthday_over, type_letters,
}
import ./stored { parties_key, save_elsewhere, save_unheard, saves_of, stored_saves }

with test_tabs

const notice = "Your changes couldn't be saved on this device."

test "a tab saves again once the storage has room, though another tab has saved meanwhile" {
  first = open_tab("/")
  second = open_tab("/")
  first.press("c")
  first.set_storage_full(true)
  first.press("h")
  expect first.is_visible(notice)
  first.set_storage_full(false)
  pick(second, :classic(:winter))
  second.press("f")
  type_letters(first, "oc")
  expect not first.is_visible(notice)
  first.reload()
  expect portions(first) == ["choc", "empty"]
  pick(first, :classic(:winter))
  expect portions(first) == ["f", "empty"]
}

test "a tab saves again after the storage has been cleared to make room" {
  tab = open_tab("/")
  tab.press("c")
  tab.set_storage_full(true)
  tab.click("Hint")
  tab.store(:local, parties_key, none)
  tab.set_storage_full(false)
  tab.press("h")
  tab.reload()
  expect portions(tab) == ["ch", "empty"]
}

test "rounds, a hint and another cake's moves all wait for the storage to have room" {
  tab = open_quietly()
  tab.set_storage_full(true)
  serve_rounds(tab, bakers_rounds[..2])
  tab.click("Hint")
  tab.click("Undo")
  pick(tab, :classic(:winter))
  type_letters(tab, "fire")
  pick(tab, :classic(:birthday))
  expect portions(tab) == ["locate", "streams", "chore"]
  tab.set_storage_full(false)
  tab.click("Serve")
  tab.reload()
  expect portions(tab) == ["locate", "streams", "chore", "empty"]
  saved = stored_saves(tab).progress["birthday"]
  expect saved.served.size == 2 and saved.had_hint
  pick(tab, :classic(:winter))
  expect portions(tab) == ["fire", "empty"]
}

test "a best that was set while the storage was full is saved with the next move" {
  set_time_limit(120s)
  first = open_parties([about_to_serve(:classic(:birthday), bakers_rounds)])
  second = open_tab("/")
  first.set_storage_full(true)
  first.click("Serve")
  wait(1s)
  first.click("Try again")
  first.set_storage_full(false)
  pick(second, :classic(:winter))
  first.press("c")
  second.click("Winter")
  expect second.texts(css("#pick-birthday small")) == ["Best 12, baker 12"]
}

test "moves that couldn't be saved aren't given up for an older save" {
  first = open_tab("/")
  second = open_tab("/")
  first.press("c")
  first.set_storage_full(true)
  first.press("h")
  first.set_storage_full(false)
  pick(second, :classic(:winter))
  expect portions(first) == ["ch", "empty"]
}

test "a tab that missed another's save still keeps it" {
  tab = open_tab("/")
  tab.set_storage_full(true)
  tab.press("c")
  tab.set_storage_full(false)
  save_unheard(tab, party_after(:classic(:winter), ["fireplace hibernate"]))
  tab.press("h")
  tab.reload()
  expect portions(tab) == ["ch", "empty"]
  pick(tab, :classic(:winter))
  expect portions(tab) == ["fireplace", "hibernate", "empty"]
}

test "a round that couldn't be saved isn't lost to a tab that starts over without having seen it" {
  set_time_limit(120s)
  first = open_tab("/")
  second = open_tab("/")
  first.press("c")
  first.set_storage_full(true)
  serve_rounds(first, ["chocolate streamers"])
  first.set_storage_full(false)
  start_birthday_over(second)
  for tab in [first, second] { expect portions(tab) == ["chocolate", "streamers", "empty"] }
}

test "a tab whose save failed follows one that has served more of the same cake" {
  tab = open_tab("/")
  tab.set_storage_full(true)
  tab.press("c")
  tab.set_storage_full(false)
  theirs = saves_of([party_after(:classic(:birthday), ["chocolate streamers"])])
  save_elsewhere(tab, theirs, is_heard: true)
  expect portions(tab) == ["chocolate", "streamers", "empty"]
  start_birthday_over(tab)
  expect tab.is_visible("You'll lose the 1 round that you've served.")
}

type Step = add_letter | change_cake | fill_or_free_storage

// How many letters Bruno has, on each of the first four cakes.
fn saved_counts(tab: BrowserTab) -> List<Int> {
  stored = stored_saves(tab)
  List.filled_by(4, cake => stored.resume(the_twelve[cake]).plates.portion(0).size)
}

// The first tab plays cakes 0 and 2, and the second 1 and 3.
test "whenever the storage has room, a move saves all of its tab's parties and loses no others" {
  set_time_limit(120s)
  var rng = random.new(each(0..8))
  tabs = [open_tab("/"), open_tab("/")]
  pick(tabs[1], the_twelve[1])
  var open_cakes = [0, 1], played = [0; 4], is_full = false
  for _ in 0..50 {
    before = saved_counts(tabs[0])
    busy = rng.below(2)
    match Step.all[rng.below(Step.all.size)] {
      :fill_or_free_storage => {
        is_full = not is_full
        for tab in tabs { tab.set_storage_full(is_full) }
        continue
      }
      :change_cake => {
        open_cakes[busy] = (open_cakes[busy] + 2) % 4
        pick(tabs[busy], the_twelve[open_cakes[busy]])
      }
      :add_letter => {
        cake = open_cakes[busy]
        letter = the_twelve[cake].letters().bytes.get(played[cake]) else continue
        tabs[busy].press("{Char(letter)}")
        played[cake] += 1
      }
    }

    for cake, saved in saved_counts(tabs[0]) {
      expect before[cake] <= saved <= played[cake]
      if cake % 2 == busy and not is_full { expect saved == played[cake] }
    }

    for at, tab in tabs {
      expect tab.count(css(`.tile[aria-label$="plate"]`)) == played[open_cakes[at]]
    }
  }
}

test "a day that counted while the storage was full is saved with everything else" {
  first = open_quietly()
  second = open_tab("/")
  nearly_finish(first, "2027-03-01")
  first.set_storage_full(true)
  serve_last_round(first)
  expect first.is_visible(notice) and bakery_streak(first) == "Streak 1 Longest 1"
  first.set_storage_full(false)
  pick(second, :classic(:winter))
  second.press("f")
  pick(first, :classic(:birthday))
  first.press("c")
  expect not first.is_visible(notice) and bakery_streak(second) == "Streak 1 Longest 1"
  first.reload()
  expect bakery_streak(first) == "Streak 1 Longest 1" and portions(first) == ["c", "empty"]
  expect in_bakery(first, () => first.texts(css(".today small")).join("")) == "Best 12, baker 12"
  pick(first, :classic(:winter))
  expect portions(first) == ["f", "empty"]
}

test "a day that couldn't be saved is kept by the first save after midnight, whichever tab moves" {
  set_time_limit(120s)
  tabs = [open_quietly(), open_tab("/")]
  nearly_finish(tabs[0], "2027-03-01")
  tabs[0].set_storage_full(true)
  serve_last_round(tabs[0])
  wait(24h)
  tabs[0].set_storage_full(false)
  pick(tabs[each(0, 1)], :classic(:winter))
  tabs[0].reload()
  expect bakery_streak(tabs[0]) == "Streak 1 Longest 1"
}

test "two tabs take turns to finish the days while the storage fills and empties, and none is lost" {
  set_time_limit(480s)
  var rng = random.new(each(0..3))
  tabs = [open_quietly(), open_tab("/")]
  for day in 1..=4 {
    busy = tabs[rng.below(2)]
    nearly_finish(busy, "2027-03-0{day}")
    is_full = rng.below(3) > 0
    for tab in tabs { tab.set_storage_full(is_full) }
    serve_last_round(busy)
    wait(24h)
  }

  for tab in tabs { tab.set_storage_full(false) }
  for tab in tabs { pick(tab, :classic(:winter)) }
  for tab in tabs {
    tab.reload()
    expect bakery_streak(tab) == "Streak 4 Longest 4"
  }
}
