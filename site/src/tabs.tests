// What tabs that share the storage do with each other's saves, whether or not they hear of them.
import json
import test_tabs { BrowserTab, css, open_tab }
import ./cakes { Cake }
import ./helpers { about_to_serve, bakers_rounds, cake_of, hinted, known_party }
import ./party { Party }
import ./player {
  bakery_streak, nearly_finish, on_table, open_parties, open_quietly, open_saved, pick, portions,
  question, quiet_blank_tab, serve_last_round, serve_rounds, start_birthday_over, type_letters,
}
import ./saves { Saves }
import ./stored {
  counted_text, days_key, parties_key, save_elsewhere, save_unheard, saves_of, serve_unheard,
  stored_saves, stored_text,
}

with test_tabs

test "two tabs with different cakes keep each other's parties" {
  first = open_tab("/")
  second = open_tab("/")
  pick(second, :classic(:winter))
  for (one, other) in [("c", "f"), ("h", "i")] {
    first.press(one)
    second.press(other)
  }

  first.reload()
  expect on_table(first) == "Winter" and portions(first) == ["fi", "empty"]
  pick(first, :classic(:birthday))
  expect portions(first) == ["ch", "empty"]
}

test "a tab keeps its party, its hint and its Undo while another plays a different cake" {
  first = open_tab("/")
  second = open_tab("/")
  type_letters(first, "ch")
  first.click("Hint")
  pick(second, :classic(:winter))
  second.press("f")
  expect first.count(css(".wish")) == 2
  first.click("Undo")
  expect portions(first) == ["c", "empty"]
}

test "a tab that was left open doesn't wipe out the rounds that were served in another" {
  set_time_limit(120s)
  forgotten = open_tab("/")
  tab = open_tab("/")
  serve_rounds(tab, bakers_rounds[..2])
  forgotten.press("ctrl+z")
  tab.reload()
  expect portions(tab) == ["locate", "streams", "chore", "empty"]
}

test "a hint costs its cherry in every tab, and goes from them all when one starts over" {
  first = open_tab("/")
  second = open_tab("/")
  first.click("Hint")
  second.press("c")
  expect stored_text(second)?.contains(`"had_hint":true`) == true
  first.click("Hint")
  expect first.count(css(".wish")) == 2
  start_birthday_over(second)
  expect first.count(css(".wish")) == 0 and portions(first) == ["empty", "empty"]
}

test "a tab in the background follows each of another's moves, even one that's taken back" {
  (hidden, other) = (open_tab("/"), open_tab("/"))
  hidden.press("c")
  hidden.hide()
  other.press("h")
  other.press("ctrl+z")
  hidden.show()
  expect portions(hidden) == ["c", "empty"] and hidden.is_disabled("Undo")
}

test "silencing the doorbell in one tab silences it in the other" {
  (first, second) = (open_tab("/"), open_tab("/"))
  first.click("Silence the doorbell")
  expect second.is_visible("Turn the doorbell on")
}

test "a tab that hasn't heard of two rounds keeps them, whether it types, asks or picks a cake" {
  (tab, other) = (open_tab("/"), open_tab("/"))
  serve_unheard(tab, bakers_rounds[..2])
  match each("type", "hint", "pick") {
    "type" => tab.press("m")
    "hint" => tab.click("Hint")
    else => for cake in [Cake.classic(:winter), :classic(:birthday)] { pick(tab, cake) }
  }

  expect portions(tab) == ["locate", "streams", "chore", "empty"]
  for reloaded in [tab, other] {
    reloaded.reload()
    expect portions(reloaded) == ["locate", "streams", "chore", "empty"]
  }
}

test "a drag in a tab that's behind is dropped, and the next move is saved" {
  tab = open_tab("/")
  serve_unheard(tab, bakers_rounds[..2])
  tab.drag(css("#tile-6"), css("#plate-1"))
  expect portions(tab) == ["locate", "streams", "chore", "empty"]
  expect tab.count(css(".in-hand")) == 0 and tab.is_disabled("Undo")
  tab.press("m")
  expect portions(tab) == ["locate", "streas", "chore", "m"]
  tab.reload()
  expect portions(tab) == ["locate", "streas", "chore", "m"]
}

type Control = letter | tile | backspace | delete | reset | undo | hint | serve | pick | start_over

fn use_control(tab: BrowserTab, control: Control) {
  match control {
    :letter => tab.press("m")
    :tile => tab.fire_event(css("#tile-3"), "click")
    :backspace | :delete => tab.press(control.name)
    :reset => tab.click("Reset")
    :undo => tab.press("ctrl+z")
    :hint => tab.click("Hint")
    :serve => tab.click("Serve")
    :pick => for cake in [Cake.classic(:winter), :classic(:birthday)] { pick(tab, cake) }
    :start_over => {
      start_birthday_over(tab)
      if tab.count(css("dialog.confirm")) > 0 { tab.click("Keep playing") }
    }
  }
}

// Birthday's last round is ready to serve, and Winter has had one.
fn shared_start() -> Saves {
  saves_of([
    known_party(:classic(:winter), rounds: 1),
    about_to_serve(:classic(:birthday), bakers_rounds),
  ])
}

type News = moved | hinted | finished | began_again

// Another tab serves a round of Winter, and then does something to Birthday.
fn after_news(news: News) -> Saves {
  var theirs = shared_start()
  theirs.remember(known_party(:classic(:winter), rounds: 2))
  var birthday = theirs.resume(:classic(:birthday))
  if news == :began_again { birthday = Party(birthday.cake) }
  if news is :moved | :began_again { birthday.move_to_end(0, :plate(0)) }
  if news == :finished { birthday.serve() }
  if news is :hinted | :finished { birthday.note_hint() }
  theirs.remember(birthday)
  theirs
}

// It has a move to undo. If the storage was full for that move, its slot has failed.
fn open_with_undo(was_full: Bool) -> BrowserTab {
  tab = open_saved(json.encode(shared_start()), tab: quiet_blank_tab())
  tab.set_storage_full(was_full)
  tab.press("backspace")
  tab.press("e")
  tab.set_storage_full(false)
  tab
}

test "whatever a tab does while it's behind, the other's parties, hints and bests stay as saved" {
  set_time_limit(120s)
  control = Control.all[each(0..Control.all.size)]
  theirs = after_news(News.all[each(0..News.all.size)])
  tab = open_with_undo(each(false, true))
  save_elsewhere(tab, theirs, is_heard: false)
  use_control(tab, control)
  stored = stored_saves(tab)
  expect stored.progress == theirs.progress and stored.bests == theirs.bests
  expect portions(tab).map(word => word.replace("empty", ""))
    == theirs.resume(:classic(:birthday)).plates.portions()
}

test "a tab that's behind on another cake alone does just what it would have done" {
  set_time_limit(120s)
  control = Control.all[each(0..Control.all.size)]
  was_full = each(false, true)
  var theirs = shared_start()
  theirs.remember(hinted(Party(:classic(:winter))))
  var outcomes = List<Saves>()
  for is_heard in [true, false] {
    tab = open_with_undo(was_full)
    save_elsewhere(tab, theirs, is_heard: is_heard)
    use_control(tab, control)
    outcomes.push(stored_saves(tab))
    tab.close()
  }

  expect outcomes[1] == outcomes[0] and outcomes[1].progress["winter"] == theirs.progress["winter"]
}

test "agreeing to lose two rounds doesn't cover a third that another tab has served since" {
  set_time_limit(120s)
  tab = open_parties([hinted(known_party(:classic(:birthday), rounds: 2))])
  start_birthday_over(tab)
  other = open_tab("/")
  serve_rounds(other, ["locate stem core rash"])
  tab.click("Start over")
  expect question(tab).last() == "You'll lose the 3 rounds that you've served."
  tab.click("Keep playing")
  other.reload()
  expect portions(other) == ["locate", "stem", "core", "rash", "empty"]
}

test "starting over asks about rounds that this tab was never told of" {
  tab = open_tab("/")
  tab.set_storage_full(each(false, true))
  tab.press("c")
  tab.set_storage_full(false)
  tab.click("Birthday")
  serve_unheard(tab, ["chocolate streamers"])
  tab.click("Start the Birthday cake over")
  expect tab.is_visible("You'll lose the 1 round that you've served.")
  serve_unheard(tab, bakers_rounds[..2])
  tab.click("Start over")
  expect tab.is_visible("You'll lose the 2 rounds that you've served.")
}

test "agreeing to start over doesn't cover a party that another tab has begun since, unheard" {
  tab = open_with_undo(false)
  start_birthday_over(tab)
  theirs = after_news(:began_again)
  save_elsewhere(tab, theirs, is_heard: false)
  tab.click("Start over")
  expect stored_saves(tab) == theirs and portions(tab) == ["a", "empty"]
}

test "a last round that's served too late, and dropped, doesn't count its day" {
  tab = open_quietly()
  nearly_finish(tab, "2027-03-01")
  save_unheard(tab, hinted(Party(cake_of("2027-03-01"))))
  tab.click("Serve")
  expect portions(tab) == ["empty", "empty"] and bakery_streak(tab) == "Streak 0 Longest 0"
}

test "a tab that wasn't told of a counted day keeps it when it counts another" {
  tab = open_quietly()
  nearly_finish(tab, "2027-03-01")
  tab.store(:local, days_key, counted_text("2027-02-28"), is_heard: false)
  tab.set_storage_full(each(false, true))
  serve_last_round(tab)
  tab.set_storage_full(false)
  pick(tab, :classic(:winter))
  tab.reload()
  expect bakery_streak(tab) == "Streak 2 Longest 2"
}

test "no tab takes a day back, even one that saves what it had before the day was finished" {
  (first, second) = (open_quietly(), open_tab("/"))
  nearly_finish(first, "2027-03-01")
  earlier = stored_text(first)
  pick(second, cake_of("2027-03-01"))
  serve_last_round(first)
  second.press("escape")
  second.click("March 1, 2027")
  second.click("Start the March 1, 2027 cake over")
  second.store(:local, parties_key, earlier)
  for tab in [first, second] {
    expect bakery_streak(tab) == "Streak 1 Longest 1"
    tab.reload()
    expect bakery_streak(tab) == "Streak 1 Longest 1"
  }
}
