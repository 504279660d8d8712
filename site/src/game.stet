// The party that's being played, and everything that the player can do to it. autosave.stet keeps
// it in the browser.
import extra/undo
import widgets/dialog
import ./autosave
import ./cakes { Cake }
import ./doorbell
import ./hints { Hint }
import ./layout { Landing }
import ./party { Party }
import ./plates { Place }
import ./today
import ./typing

pub var party = autosave.saves.resume(autosave.saves.last_open())
pub var history = undo.History<Party>.new()

pub live can_reset = at_start_of_round().plates.portions() != @party.plates.portions()

// The guest whose plate receives a letter that's tapped.
pub var chosen_guest = first_choice(@party)

var latest_hint: Hint? = none
pub live hint = if @latest_hint?.before == @party.last_words() { @latest_hint } else { none }

pub live has_more_hints = not @party.is_over()
  and (@hint is none or @hint?.next_secret(@party.plates.portions()) is not none)

tested claim 0 <= @chosen_guest < @party.plates.guests

// Nobody sees a hint without losing its cherry, or sees one that's for another number of guests.
tested claim if @hint is some(shown) {
  @party.had_hint and shown.wishes.size == @party.plates.guests
}

task follow_other_tabs {
  restart on autosave.outside_changes

  show_saved_party()
}

// Every change to the party begins here. Returns true if another tab has changed it without this
// one hearing, and then whatever was meant for the old party has to be dropped.
fn catch_up() -> Bool {
  autosave.catch_up()
  show_saved_party()
}

// Returns false if it's on the table already.
fn show_saved_party() -> ignorable Bool {
  if not autosave.saves.party_differs_from(@party) { return false }
  show(autosave.saves.resume(@party.cake))
  true
}

fn first_choice(party: Party) -> Int {
  if party.served.is_empty() { 0 } else { party.plates.guests - 1 }
}

pub fn open(cake: Cake) {
  _ = catch_up()
  if cake != @party.cake { begin(autosave.saves.resume(cake)) }
}

// This is for a page that has just loaded, and has nothing unsaved. Unlike `open`, it doesn't save
// the party that it resumes, which may have fewer rounds than the save if a word has been removed.
pub fn open_linked(cake: Cake) {
  if cake == @party.cake { return }
  autosave.set_last_open(cake)
  show(autosave.saves.resume(cake))
}

// Returns false if the player would rather keep their rounds, or the press comes too late.
pub fn start_over() -> ignorable Bool {
  if try_to_discard(0) { return true }
  loop {
    // With no rounds to ask about, nothing would tell the player that the party has changed.
    rounds = @party.rounds_at_stake()
    if rounds == 0 or not await agrees_to_lose(rounds) { return false }
    if try_to_discard(rounds) { return true }
  }
}

// Agreeing doesn't cover a party that the player hasn't seen, or a round that's been served since.
fn try_to_discard(agreed: Int) -> Bool {
  if catch_up() or @party.rounds_at_stake() > agreed { return false }
  discard_party(agreed)
  true
}

fn agrees_to_lose(rounds: Int) -> Bool {
  await dialog.confirm(
    "Start the {@party.cake.title()} cake over?",
    detail: "You'll lose the {rounds.with_noun("round", "rounds")} that you've served.",
    accept: "Start over",
    decline: "Keep playing",
    is_destructive: true,
  )
}

// `agreed` is how many served rounds the player is willing to lose.
fn discard_party(agreed: Int) {
  proved require @party.rounds_at_stake() <= agreed

  begin(Party(@party.cake))
}

fn begin(take next: Party) {
  show(next)
  autosave.save(@party)
}

fn show(take next: Party) {
  @party = next
  @chosen_guest = first_choice(@party)
  @latest_hint = none
  @history.clear()
}

// Makes a change that can be undone. Returns false if it's no change, or comes too late.
fn change(make_change: fn(edit Party)) -> ignorable Bool {
  var changed = @party
  make_change(edit changed)
  if changed == @party or catch_up() { return false }
  @history.record(@party)
  @party = changed
  autosave.save(@party)
  true
}

pub fn choose(guest: Int) { @chosen_guest = guest }

// A tap hands a letter to the chosen guest, or sets it down on the stand if they have it already.
pub fn tap(id: Int) {
  tile = @party.plates.tile(id) else return
  chosen = Place.plate(@chosen_guest)
  change(it => it.move_to_end(id, if tile.place == chosen { :stand } else { chosen }))
}

pub fn drop(id: Int, landing: Landing) { change(it => it.move(id, landing.place, landing.index)) }

pub fn type_letter(letter: u8) {
  tile = typing.tile_for(@party.plates, @chosen_guest, letter) else return
  change(it => it.move_to_end(tile.id, :plate(@chosen_guest)))
}

pub fn remove_last_letter() {
  tile = @party.plates.on(:plate(@chosen_guest)).last() else return
  change(it => it.move_to_end(tile.id, :stand))
}

pub fn clear_plate() {
  tiles = @party.plates.on(:plate(@chosen_guest))
  change(it => for tile in tiles { it.move_to_end(tile.id, :stand) })
}

pub fn reset_round() { change(it => it.reset_round()) }

fn at_start_of_round() -> Party {
  var reset = @party
  reset.reset_round()
  reset
}

// This can take back a whole round, and send its new guest outside again, but never a hint.
pub fn undo_move() {
  if catch_up() { return }
  had_hint = @party.had_hint
  @history.undo(edit @party)
  if had_hint { @party.note_hint() }
  @chosen_guest = min(@chosen_guest, @party.plates.guests - 1)
  autosave.save(@party)
}

pub fn serve() {
  if not change(it => it.serve()) { return }
  today.refresh()
  autosave.count_day(@party, today.date)
  if @party.is_over() { return }
  @chosen_guest = first_choice(@party)
  doorbell.ring()
}

pub fn ask_for_hint() {
  if not @has_more_hints or catch_up() { return }
  if @hint is none {
    @latest_hint = Hint(@party)
  } else if edit @latest_hint is some(hint) {
    hint.reveal_next(@party.plates.portions())
  }

  @party.note_hint()
  autosave.save(@party)
}
