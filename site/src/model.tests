// The page is played beside a plain model of the rules, which keeps a list of tiles for each plate.
import random
import test_tabs { BrowserTab, css, open_tab }
import ./helpers { about_to_serve, plain_cost, plain_sulks, rowdy_rounds }
import ./player { on_table, open_parties, pick, portions, start_birthday_over }
import ./stored { saves_of, stored_saves }
import ./words

with test_tabs

const icing = "amerschocolatestre"

type Step =
  | tap(id: Int)
  | choose(guest: Int)
  | backspace
  | clear
  | reset
  | undo
  | serve
  | hint
  | reload
  | look_away
  | start_over(Answer)

// What the player says, if they're asked.
type Answer = agree | decline | escape

data Table { served: List<List<List<Int>>>, plates: List<List<Int>> }
data Model { now: Table, earlier: List<Table> = [], chosen: Int = 0, had_hint: Bool = false }

fn spelled(plates: [List<Int>]) -> List<Text> {
  plates.map(ids => ids.map(id => Text(icing[id..id + 1])).join(""))
}

fn Table.is_over(self) -> Bool { @served.size == 4 }

fn Table.can_serve(self) -> Bool {
  not @is_over() and spelled(@plates).join("").size == 18 and spelled(@plates).all(words.is_word)
}

fn Table.start_of_round(self) -> List<List<Int>> {
  last = @served.last() else return [[], []]
  if @is_over() { last } else { last + [[]] }
}

// What each round cost, then what this one has cost so far, and last the total.
fn Table.scorecard(self) -> List<Text> {
  var costs = List<Int>(), before = List<Text>()
  for plates in @served {
    costs.push(plain_cost(before, spelled(plates)))
    before = spelled(plates)
  }

  // An argument waits until all the letters are out, and everyone has enough for a word.
  now = spelled(@plates)
  is_shared_out = now.join("").size == 18 and now.all(word => word.size >= 3)
  if not @is_over() {
    costs.push(if is_shared_out { plain_cost(before, now) } else { plain_sulks(before, now) })
  }

  List.filled_by(4, round => if costs.get(round) is some(cost) { "{cost}" } else { "·" })
    + ["{costs.sum()}"]
}

fn Model.choose_newcomer(edit self) {
  @chosen = if @now.served.is_empty() { 0 } else { @now.plates.size - 1 }
}

fn Model.play(edit self, step: Step) {
  var next = copy @now
  match step {
    :tap(id) => {
      had_it = next.plates[@chosen].has(id)
      for edit ids in next.plates { ids.retain(other => other != id) }
      if not had_it { next.plates[@chosen].push(id) }
    }
    :choose(guest) => @chosen = guest % next.plates.size
    :backspace => _ = next.plates[@chosen].pop()
    :clear => next.plates[@chosen].clear()
    :reset => if spelled(next.plates) != spelled(next.start_of_round()) {
      next.plates = next.start_of_round()
    }
    :serve => if next.can_serve() {
      next.served.push(next.plates)
      next.plates = next.start_of_round()
      if not next.is_over() { @chosen = next.plates.size - 1 }
    }
    :hint => if not next.is_over() { @had_hint = true }
    :undo => {
      @now = @earlier.pop() else return
      @chosen = min(@chosen, @now.plates.size - 1)
      return
    }
    :reload | :look_away => {
      @earlier.clear()
      @choose_newcomer()
    }
    :start_over(answer) => {
      if answer == :agree or @now.served.is_empty() or @now.is_over() {
        self = Model { now: Table { served: [], plates: [[], []] } }
      }

      return
    }
  }

  if next == @now or @now.is_over() { return }
  @earlier.push(replace(edit @now, next))
}

fn play(tab: BrowserTab, step: Step) {
  match step {
    :tap(id) => tab.click(css("#tile-{id}"))
    :choose(guest) => tab.focus(css("#plate-{guest % tab.count(css(".plate"))}"))
    :backspace => tab.press("backspace")
    :clear => tab.press("delete")
    :reset => if not tab.is_disabled("Reset") { tab.click("Reset") }
    :undo => tab.press("ctrl+z")
    :serve => if tab.is_visible("Serve") and not tab.is_disabled("Serve") { tab.click("Serve") }
    :hint => tab.press("?")
    :reload => tab.reload()
    :look_away => {
      pick(tab, :classic(:winter))
      expect on_table(tab) == "Winter"
      pick(tab, :classic(:birthday))
    }
    :start_over(answer) => {
      start_birthday_over(tab)
      if tab.count(css("dialog.confirm")) == 0 { return }
      match answer {
        :agree => tab.click("Start over")
        :decline => tab.click("Keep playing")
        :escape => tab.press("escape")
      }

      if answer != :agree { tab.click("Back to the party") }
    }
  }
}

// Opens a party in which this round is ready to be served. Its second round has an argument.
fn open_at(round: Int) -> (BrowserTab, Model) {
  party = about_to_serve(:classic(:birthday), rowdy_rounds[..round + 1])
  tab = open_parties([party])
  progress = saves_of([party]).progress["birthday"]
  var model = Model { now: Table { served: progress.served, plates: progress.plates } }
  model.choose_newcomer()
  (tab, model)
}

fn expect_agreement(tab: BrowserTab, model: Model) {
  table = model.now
  expect portions(tab)
    == spelled(table.plates).map(word => if word.is_empty() { Text("empty") } else { copy word })
  expect tab.texts(css(".scorecard b")) == table.scorecard()
  expect tab.attribute(css("#plate-{model.chosen}"), "aria-pressed") == "true"
  expect tab.is_disabled("Undo") == model.earlier.is_empty()
  expect table.is_over() or tab.is_disabled("Serve") != table.can_serve()

  // Every step is saved at once.
  saved = stored_saves(tab).progress["birthday"]
  expect Table { served: saved.served, plates: saved.plates } == table
  expect saved.had_hint == model.had_hint
}

fn play_both(round: Int, steps: [Step]) {
  var (tab, model) = open_at(round)
  for step in steps {
    play(tab, step)
    model.play(step)
    expect_agreement(tab, model)
  }
}

fn random_step(edit rng: random.Rng) -> Step {
  match rng.below(20) {
    0..=5 => :tap(rng.below(18))
    6..=7 => :choose(rng.below(5))
    8 => :backspace
    9 => :clear
    10 => :reset
    11..=14 => :undo
    15..=16 => :serve
    17 => :hint
    18 => :reload
    else => :look_away
  }
}

// These run in Chromium, where the usual two hundred generated sessions would take minutes.
test "the page agrees with a plain model, through aimless play in each round" {
  set_time_limit(120s)
  round = each(0..4)
  var rng = random.new(round)
  play_both(round, List.filled_by(60, _ => random_step(edit rng)))
}

test "the page agrees with a plain model, when a round is served, taken back and served again" {
  set_time_limit(120s)
  play_both(each(0..4), [
    :backspace, :serve, :undo, :serve, :tap(3), :undo, :undo, :undo, :serve, :hint, :look_away,
    :tap(3), :reset, :reload,
  ])
}

test "the page agrees with a plain model, however the player answers on starting over" {
  set_time_limit(120s)
  play_both(each(0..4), [
    :hint, :serve, :tap(3), :start_over(:decline), :undo, :start_over(:escape), :undo,
    :start_over(:decline), :start_over(:agree), :undo, :reload,
  ])
}

// A cake has one party, however many tabs show it. Each tab has its own Undo and chosen plate,
// which start afresh when the other tab changes the party, and only then.
test "two tabs play one party between them, whichever of them takes each step" {
  set_time_limit(120s)
  round = each(0..3)
  var rng = random.new(10 + round)
  (first, start) = open_at(round)
  tabs = [first, open_tab("/")]
  var models = [start, start]
  for step in [Step.serve] + List.filled_by(30, _ => random_step(edit rng)) {
    busy = rng.below(2)
    play(tabs[busy], step)
    models[busy].play(step)
    Model { now, had_hint, .. } = copy models[busy]
    edit idle = models[1 - busy]
    if (idle.now, idle.had_hint) != (now, had_hint) {
      idle = Model { now, had_hint }
      idle.choose_newcomer()
    }

    for at, tab in tabs { expect_agreement(tab, models[at]) }
  }
}
