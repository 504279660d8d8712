// What becomes of the saves and the counted days when tabs share the storage, or it fills up.
import json
import random
import test_tabs { BrowserTab, css, open_tab, wait }
import ./helpers {
  about_to_serve, bakers_rounds, cake_of, hinted, known_party, party_after, the_twelve,
}
import ./player {
  bakery_streak, day_label, finish, in_bakery, is_marked, nearly_finish, open_parties, open_quietly,
  open_saved, pick, portions, quiet_blank_tab, serve_rounds, start_birthday_over, type_letters,
}
import ./saves { Saves }
import ./stored {
  counted_text, days_key, parties_key, save_elsewhere, save_unheard, saves_of, serve_unheard,
  stored_saves, stored_text,
}

with test_tabs

const notice = "Your changes couldn't be saved on this device."

test "a tab saves again once the storage has room, though another tab has saved meanwhile" {
  first = open_tab("/")
  second = open_tab("/")
  first.press("c")
  first.set_storage_full(true)
  first.press("h")
  expect first.is_visible(notice)
  first.set_storage_full(false)
  pick(second, :classic(:winter))
  second.press("f")
  type_letters(first, "oc")
  expect not first.is_visible(notice)
  first.reload()
  expect portions(first) == ["choc", "empty"]
  pick(first, :classic(:winter))
  expect portions(first) == ["f", "empty"]
}

test "a tab saves again after the storage has been cleared to make room" {
  tab = open_tab("/")
  tab.press("c")
  tab.set_storage_full(true)
  tab.click("Hint")
  tab.store(:local, parties_key, none)
  tab.set_storage_full(false)
  tab.press("h")
  tab.reload()
  expect portions(tab) == ["ch", "empty"]
}

test "a tab that missed another's save still keeps it" {
  tab = open_tab("/")
  tab.set_storage_full(true)
  tab.press("c")
  tab.set_storage_full(false)
  save_unheard(tab, party_after(:classic(:winter), ["fireplace hibernate"]))
  tab.press("h")
  tab.reload()
  expect portions(tab) == ["ch", "empty"]
  pick(tab, :classic(:winter))
  expect portions(tab) == ["fireplace", "hibernate", "empty"]
}

test "a best that was set while the storage was full is saved with the next move" {
  set_time_limit(120s)
  first = open_parties([about_to_serve(:classic(:birthday), bakers_rounds)])
  second = open_tab("/")
  first.set_storage_full(true)
  first.click("Serve")
  wait(1s)
  first.click("Try again")
  first.set_storage_full(false)
  pick(second, :classic(:winter))
  first.press("c")
  second.click("Winter")
  expect second.texts(css("#pick-birthday small")) == ["Best 12, baker 12"]
}

test "a round that couldn't be saved isn't lost to a tab that starts over without having seen it" {
  set_time_limit(120s)
  first = open_tab("/")
  second = open_tab("/")
  first.press("c")
  first.set_storage_full(true)
  serve_rounds(first, ["chocolate streamers"])
  first.set_storage_full(false)
  start_birthday_over(second)
  for tab in [first, second] { expect portions(tab) == ["chocolate", "streamers", "empty"] }
}

test "a tab whose save failed follows one that has served more of the same cake" {
  tab = open_tab("/")
  tab.set_storage_full(true)
  tab.press("c")
  tab.set_storage_full(false)
  theirs = saves_of([party_after(:classic(:birthday), ["chocolate streamers"])])
  save_elsewhere(tab, theirs, is_heard: true)
  expect portions(tab) == ["chocolate", "streamers", "empty"]
  start_birthday_over(tab)
  expect tab.is_visible("You'll lose the 1 round that you've served.")
}

test "starting over asks about rounds that this tab was never told of" {
  tab = open_tab("/")
  tab.set_storage_full(each(false, true))
  tab.press("c")
  tab.set_storage_full(false)
  tab.click("Birthday")
  serve_unheard(tab, ["chocolate streamers"])
  tab.click("Start the Birthday cake over")
  expect tab.is_visible("You'll lose the 1 round that you've served.")
  serve_unheard(tab, bakers_rounds[..2])
  tab.click("Start over")
  expect tab.is_visible("You'll lose the 2 rounds that you've served.")
}

test "a tab that hasn't heard of two rounds keeps them, whether it types, asks or picks a cake" {
  (tab, other) = (open_tab("/"), open_tab("/"))
  serve_unheard(tab, bakers_rounds[..2])
  match each("type", "hint", "pick") {
    "type" => tab.press("m")
    "hint" => tab.click("Hint")
    else => for cake in [Cake.classic(:winter), :classic(:birthday)] { pick(tab, cake) }
  }

  expect portions(tab) == ["locate", "streams", "chore", "empty"]
  for reloaded in [tab, other] {
    reloaded.reload()
    expect portions(reloaded) == ["locate", "streams", "chore", "empty"]
  }
}

type Control = letter | tile | backspace | delete | reset | undo | hint | serve | pick | start_over

fn use_control(tab: BrowserTab, control: Control) {
  match control {
    :letter => tab.press("m")
    :tile => tab.fire_event(css("#tile-3"), "click")
    :backspace | :delete => tab.press(control.name)
    :reset => tab.click("Reset")
    :undo => tab.press("ctrl+z")
    :hint => tab.click("Hint")
    :serve => tab.click("Serve")
    :pick => for cake in [Cake.classic(:winter), :classic(:birthday)] { pick(tab, cake) }
    :start_over => {
      start_birthday_over(tab)
      if tab.count(css("dialog.confirm")) > 0 { tab.click("Keep playing") }
    }
  }
}

// Birthday's last round is ready to serve, and Winter has had one.
fn shared_start() -> Saves {
  saves_of([
    known_party(:classic(:winter), rounds: 1),
    about_to_serve(:classic(:birthday), bakers_rounds),
  ])
}

type News = moved | hinted | finished | began_again

// Another tab serves a round of Winter, and then does something to Birthday.
fn after_news(news: News) -> Saves {
  var theirs = shared_start()
  theirs.remember(known_party(:classic(:winter), rounds: 2))
  var birthday = theirs.resume(:classic(:birthday))
  if news == :began_again { birthday = Party(birthday.cake) }
  if news is :moved | :began_again { birthday.move_to_end(0, :plate(0)) }
  if news == :finished { birthday.serve() }
  if news is :hinted | :finished { birthday.note_hint() }
  theirs.remember(birthday)
  theirs
}

// It has a move to undo. If the storage was full for that move, its slot has failed.
fn open_with_undo(was_full: Bool) -> BrowserTab {
  tab = open_saved(json.encode(shared_start()), tab: quiet_blank_tab())
  tab.set_storage_full(was_full)
  tab.press("backspace")
  tab.press("e")
  tab.set_storage_full(false)
  tab
}

test "whatever a tab does while it's behind, the other's parties, hints and bests stay as saved" {
  set_time_limit(120s)
  control = Control.all[each(0..Control.all.size)]
  theirs = after_news(News.all[each(0..News.all.size)])
  tab = open_with_undo(each(false, true))
  save_elsewhere(tab, theirs, is_heard: false)
  use_control(tab, control)
  stored = stored_saves(tab)
  expect stored.progress == theirs.progress and stored.bests == theirs.bests
  expect portions(tab).map(word => word.replace("empty", ""))
    == theirs.resume(:classic(:birthday)).plates.portions()
}

test "a tab that's behind on another cake alone does just what it would have done" {
  set_time_limit(120s)
  control = Control.all[each(0..Control.all.size)]
  was_full = each(false, true)
  var theirs = shared_start()
  theirs.remember(hinted(Party(:classic(:winter))))
  var outcomes = List<Saves>()
  for is_heard in [true, false] {
    tab = open_with_undo(was_full)
    save_elsewhere(tab, theirs, is_heard: is_heard)
    use_control(tab, control)
    outcomes.push(stored_saves(tab))
    tab.close()
  }

  expect outcomes[1] == outcomes[0] and outcomes[1].progress["winter"] == theirs.progress["winter"]
}

test "agreeing to start over doesn't cover a party that another tab has begun since, unheard" {
  tab = open_with_undo(false)
  start_birthday_over(tab)
  theirs = after_news(:began_again)
  save_elsewhere(tab, theirs, is_heard: false)
  tab.click("Start over")
  expect stored_saves(tab) == theirs and portions(tab) == ["a", "empty"]
}

type Step = add_letter | change_cake | fill_or_free_storage

// How many letters Bruno has, on each of the first four cakes.
fn saved_counts(tab: BrowserTab) -> List<Int> {
  stored = stored_saves(tab)
  List.filled_by(4, cake => stored.resume(the_twelve[cake]).plates.portion(0).size)
}

// The first tab plays cakes 0 and 2, and the second 1 and 3.
test "whenever the storage has room, a move saves all of its tab's parties and loses no others" {
  set_time_limit(120s)
  var rng = random.new(each(0..8))
  tabs = [open_tab("/"), open_tab("/")]
  pick(tabs[1], the_twelve[1])
  var open_cakes = [0, 1], played = [0; 4], is_full = false
  for _ in 0..50 {
    before = saved_counts(tabs[0])
    busy = rng.below(2)
    match Step.all[rng.below(Step.all.size)] {
      :fill_or_free_storage => {
        is_full = not is_full
        for tab in tabs { tab.set_storage_full(is_full) }
        continue
      }
      :change_cake => {
        open_cakes[busy] = (open_cakes[busy] + 2) % 4
        pick(tabs[busy], the_twelve[open_cakes[busy]])
      }
      :add_letter => {
        cake = open_cakes[busy]
        letter = the_twelve[cake].letters().bytes.get(played[cake]) else continue
        tabs[busy].press("{Char(letter)}")
        played[cake] += 1
      }
    }

    for cake, saved in saved_counts(tabs[0]) {
      expect before[cake] <= saved <= played[cake]
      if cake % 2 == busy and not is_full { expect saved == played[cake] }
    }

    for at, tab in tabs {
      expect tab.count(css(`.tile[aria-label$="plate"]`)) == played[open_cakes[at]]
    }
  }
}

fn serve_last_round(tab: BrowserTab) {
  tab.click("Serve")
  wait(1s)
  tab.press("escape")
}

test "a last round that's served too late, and dropped, doesn't count its day" {
  tab = open_quietly()
  nearly_finish(tab, "2027-03-01")
  save_unheard(tab, hinted(Party(cake_of("2027-03-01"))))
  tab.click("Serve")
  expect portions(tab) == ["empty", "empty"] and bakery_streak(tab) == "Streak 0 Longest 0"
}

test "a day that counted while the storage was full is saved with everything else" {
  first = open_quietly()
  second = open_tab("/")
  nearly_finish(first, "2027-03-01")
  first.set_storage_full(true)
  serve_last_round(first)
  expect first.is_visible(notice) and bakery_streak(first) == "Streak 1 Longest 1"
  first.set_storage_full(false)
  pick(second, :classic(:winter))
  second.press("f")
  pick(first, :classic(:birthday))
  first.press("c")
  expect not first.is_visible(notice) and bakery_streak(second) == "Streak 1 Longest 1"
  first.reload()
  expect bakery_streak(first) == "Streak 1 Longest 1" and portions(first) == ["c", "empty"]
  expect in_bakery(first, () => first.texts(css(".today small")).join("")) == "Best 12, baker 12"
  pick(first, :classic(:winter))
  expect portions(first) == ["f", "empty"]
}

test "a day that couldn't be saved is kept by the first save after midnight, whichever tab moves" {
  set_time_limit(120s)
  tabs = [open_quietly(), open_tab("/")]
  nearly_finish(tabs[0], "2027-03-01")
  tabs[0].set_storage_full(true)
  serve_last_round(tabs[0])
  wait(24h)
  tabs[0].set_storage_full(false)
  pick(tabs[each(0, 1)], :classic(:winter))
  tabs[0].reload()
  expect bakery_streak(tabs[0]) == "Streak 1 Longest 1"
}

test "a tab that wasn't told of a counted day keeps it when it counts another" {
  tab = open_quietly()
  nearly_finish(tab, "2027-03-01")
  tab.store(:local, days_key, counted_text("2027-02-28"), is_heard: false)
  tab.set_storage_full(each(false, true))
  serve_last_round(tab)
  tab.set_storage_full(false)
  pick(tab, :classic(:winter))
  tab.reload()
  expect bakery_streak(tab) == "Streak 2 Longest 2"
}

test "no tab takes a day back, even one that saves what it had before the day was finished" {
  (first, second) = (open_quietly(), open_tab("/"))
  nearly_finish(first, "2027-03-01")
  earlier = stored_text(first)
  pick(second, cake_of("2027-03-01"))
  serve_last_round(first)
  second.press("escape")
  second.click("March 1, 2027")
  second.click("Start the March 1, 2027 cake over")
  second.store(:local, parties_key, earlier)
  for tab in [first, second] {
    expect bakery_streak(tab) == "Streak 1 Longest 1"
    tab.reload()
    expect bakery_streak(tab) == "Streak 1 Longest 1"
  }
}

test "two tabs take turns to finish the days while the storage fills and empties, and none is lost" {
  set_time_limit(480s)
  var rng = random.new(each(0..3))
  tabs = [open_quietly(), open_tab("/")]
  for day in 1..=4 {
    busy = tabs[rng.below(2)]
    nearly_finish(busy, "2027-03-0{day}")
    is_full = rng.below(3) > 0
    for tab in tabs { tab.set_storage_full(is_full) }
    serve_last_round(busy)
    wait(24h)
  }

  for tab in tabs { tab.set_storage_full(false) }
  for tab in tabs { pick(tab, :classic(:winter)) }
  for tab in tabs {
    tab.reload()
    expect bakery_streak(tab) == "Streak 4 Longest 4"
  }
}

test "counted days that can't be read leave the party alone, and the next day counts" {
  tab = open_quietly()
  serve_rounds(tab, ["chocolate streamers"])
  tab.store(:local, days_key, "crumbs")
  tab.reload()
  expect portions(tab) == ["chocolate", "streamers", "empty"]
  expect bakery_streak(tab) == "Streak 0 Longest 0"
  pick(tab, cake_of("2027-03-01"))
  finish(tab, cake_of("2027-03-01"))
  tab.reload()
  expect bakery_streak(tab) == "Streak 1 Longest 1"
}

test "parties and bests that can't be read leave the counted days alone" {
  tab = open_quietly()
  pick(tab, cake_of("2027-03-01"))
  finish(tab, cake_of("2027-03-01"))
  tab.store(:local, parties_key, "crumbs")
  tab.reload()
  expect tab.is_visible("Birthday") and portions(tab) == ["empty", "empty"] and is_marked(tab)
  expect bakery_streak(tab) == "Streak 1 Longest 1"
  expect in_bakery(tab, () => day_label(tab, "2027-03-01"))
    == "March 1, 2027, counted toward a streak"
}

test "a drag in a tab that's behind is dropped, and the next move is saved" {
  tab = open_tab("/")
  serve_unheard(tab, bakers_rounds[..2])
  tab.drag(css("#tile-6"), css("#plate-1"))
  expect portions(tab) == ["locate", "streams", "chore", "empty"]
  expect tab.count(css(".in-hand")) == 0 and tab.is_disabled("Undo")
  tab.press("m")
  expect portions(tab) == ["locate", "streas", "chore", "m"]
  tab.reload()
  expect portions(tab) == ["locate", "streas", "chore", "m"]
}

test "rounds, a hint and another cake's moves all wait for the storage to have room" {
  tab = open_quietly()
  tab.set_storage_full(true)
  serve_rounds(tab, bakers_rounds[..2])
  tab.click("Hint")
  tab.click("Undo")
  pick(tab, :classic(:winter))
  type_letters(tab, "fire")
  pick(tab, :classic(:birthday))
  expect portions(tab) == ["locate", "streams", "chore"]
  tab.set_storage_full(false)
  tab.click("Serve")
  tab.reload()
  expect portions(tab) == ["locate", "streams", "chore", "empty"]
  saved = stored_saves(tab).progress["birthday"]
  expect saved.served.size == 2 and saved.had_hint
  pick(tab, :classic(:winter))
  expect portions(tab) == ["fire", "empty"]
}

test "silencing the doorbell in one tab silences it in the other" {
  (first, second) = (open_tab("/"), open_tab("/"))
  first.click("Silence the doorbell")
  expect second.is_visible("Turn the doorbell on")
}

test "a tab in the background follows each of another's moves, even one that's taken back" {
  (hidden, other) = (open_tab("/"), open_tab("/"))
  hidden.press("c")
  hidden.hide()
  other.press("h")
  other.press("ctrl+z")
  hidden.show()
  expect portions(hidden) == ["c", "empty"] and hidden.is_disabled("Undo")
}
