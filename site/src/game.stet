// The party that's being played, and everything that the player can do to it.
import json
import storage
import extra/undo
import widgets/dialog
import ./cakes { Cake }
import ./counted { CountedDays }
import ./doorbell
import ./hints { Hint }
import ./layout { Landing }
import ./party { Party }
import ./plates { Place }
import ./saves { Saves }
import ./today
import ./typing

const save_key = "one-more-guest"

live slot = storage.slot(save_key, Saves(), on.outside_change: follow_other_tab())
pub live saves = @slot.value

// The days have a key of their own, since a tab that still has the release from before them drops
// the fields that it doesn't know whenever it saves.
const counted_key = "{save_key}-counted"

live counted_slot = storage.slot(counted_key, CountedDays())
pub live counted = @counted_slot.value

// After a failed save a slot stops hearing other tabs, so this listens to both keys in its place.
live other_tabs = storage.watch(
  save_key,
  on.outside_change: if @slot.has_failed or @counted_slot.has_failed { _ = catch_up() },
)

// What the storage held when a save last failed.
var stored_at_failure = Saves()

pub var party = @saves.resume(@saves.last_open())
pub var history = undo.History<Party>.new()

pub live can_reset = at_start_of_round().plates.portions() != @party.plates.portions()

// The guest whose plate receives a letter that's tapped.
pub var chosen_guest = first_choice(@party)

var latest_hint: Hint? = none
pub live hint = if @latest_hint?.before == @party.last_words() { @latest_hint } else { none }

pub live has_more_hints = not @party.is_over()
  and (@hint is none or @hint?.next_secret(@party.plates.portions()) is not none)

tested claim 0 <= @chosen_guest < @party.plates.guests

// Nobody sees a hint without losing its cherry, or sees one that's for another number of guests.
tested claim if @hint is some(shown) {
  @party.had_hint and shown.wishes.size == @party.plates.guests
}

fn first_choice(party: Party) -> Int {
  if party.served.is_empty() { 0 } else { party.plates.guests - 1 }
}

// This replaces whatever is saved for the cake, so `catch_up` has to come first.
fn save() {
  current = copy @party
  @slot.change(it => it.remember(current))
  if @slot.has_failed { @stored_at_failure = read_storage() }
}

// A slot that has failed refuses every `change` once another tab has saved, so as not to erase
// that. It has to be `set` to a value that has both tabs' work.
fn retry_failed_save() {
  stored = read_storage()
  var merged = copy @saves
  merged.merge(stored, @stored_at_failure)
  @stored_at_failure = stored
  @slot.set(merged)
}

fn read_storage() -> Saves {
  text = Storage.get(:local, save_key) else return Saves()
  json.try_decode<Saves>(text) else Saves()
}

// Whatever this tab has missed, the days that are stored already are kept.
fn save_counted(take days: CountedDays) {
  if Storage.get(:local, counted_key) is some(text)
      and json.try_decode<CountedDays>(text) is some(stored) {
    days.merge(stored)
  }

  @counted_slot.set(days)
}

fn catch_up_on_counted() {
  if @counted_slot.has_failed { save_counted(@counted) } else { @counted_slot.read_again() }
}

pub fn open(cake: Cake) {
  _ = catch_up()
  if cake != @party.cake { begin(@saves.resume(cake)) }
}

// This is for a page that has just loaded, and has nothing unsaved. Unlike `open`, it doesn't save
// the party that it resumes, which may have fewer rounds than the save if a word has been removed.
pub fn open_linked(cake: Cake) {
  if cake == @party.cake { return }
  @slot.change(it => it.set_last_open(cake))
  if @slot.has_failed { @stored_at_failure = read_storage() }
  show(@saves.resume(cake))
}

// Returns false if the player would rather keep their rounds, or the press comes too late.
pub fn start_over() -> ignorable Bool {
  var was_behind = catch_up()
  loop {
    rounds = @party.rounds_at_stake()

    // The player hasn't seen this party, and no question would tell them of it.
    if was_behind and rounds == 0 { return false }
    if rounds > 0 and not await agrees_to_lose(rounds) { return false }

    // Another tab may have served a round while the question was up.
    was_behind = catch_up()
    if was_behind or @party.rounds_at_stake() > rounds { continue }
    discard_party(rounds)
    return true
  }
}

fn agrees_to_lose(rounds: Int) -> Bool {
  await dialog.confirm(
    "Start the {@party.cake.title()} cake over?",
    detail: "You'll lose the {rounds.with_noun("round", "rounds")} that you've served.",
    accept: "Start over",
    decline: "Keep playing",
    is_destructive: true,
  )
}

// `agreed` is how many served rounds the player is willing to lose.
fn discard_party(agreed: Int) {
  proved require @party.rounds_at_stake() <= agreed

  begin(Party(@party.cake))
}

// Takes in whatever other tabs have saved, which a tab that has just woken may not have heard of.
// Returns true if that changed the party, and then whatever was meant for the old one is dropped.
fn catch_up() -> Bool {
  shown = copy @party
  catch_up_on_counted()
  if @slot.has_failed {
    retry_failed_save()
    follow_other_tab()
  } else {
    @slot.read_again()
  }

  @party != shown
}

// Otherwise this tab's next save would wipe out what was played in the other.
fn follow_other_tab() {
  if not @saves.has_another(@party) { return }
  show(@saves.resume(@party.cake))
}

fn begin(take next: Party) {
  show(next)
  save()
}

fn show(take next: Party) {
  @party = next
  @chosen_guest = first_choice(@party)
  @latest_hint = none
  @history.clear()
}

// Makes a change that can be undone. Returns false if it's no change, or comes too late.
fn change_to(take changed: Party) -> ignorable Bool {
  if changed == @party or catch_up() { return false }
  @history.record(@party)
  @party = changed
  save()
  true
}

pub fn choose(guest: Int) { @chosen_guest = guest }

// A tap hands a letter to the chosen guest, or sets it down on the stand if they have it already.
pub fn tap(id: Int) {
  tile = @party.plates.tile(id) else return
  chosen = Place.plate(@chosen_guest)
  move_to_end(id, if tile.place == chosen { :stand } else { chosen })
}

fn move_to_end(id: Int, place: Place) {
  drop(id, Landing { place, index: @party.plates.tiles.size })
}

pub fn drop(id: Int, landing: Landing) {
  var changed = @party
  changed.move(id, landing.place, landing.index)
  change_to(changed)
}

pub fn type_letter(letter: u8) {
  tile = typing.tile_for(@party.plates, @chosen_guest, letter) else return
  move_to_end(tile.id, :plate(@chosen_guest))
}

pub fn remove_last_letter() {
  tile = @party.plates.on(:plate(@chosen_guest)).last() else return
  move_to_end(tile.id, :stand)
}

pub fn clear_plate() {
  var changed = @party
  for tile in @party.plates.on(:plate(@chosen_guest)) { changed.move_to_end(tile.id, :stand) }
  change_to(changed)
}

pub fn reset_round() { change_to(at_start_of_round()) }

fn at_start_of_round() -> Party {
  var reset = @party
  reset.reset_round()
  reset
}

// This can take back a whole round, and send its new guest outside again, but never a hint.
pub fn undo_move() {
  if catch_up() { return }
  had_hint = @party.had_hint
  @history.undo(edit @party)
  if had_hint { @party.note_hint() }
  @chosen_guest = min(@chosen_guest, @party.plates.guests - 1)
  save()
}

pub fn serve() {
  var changed = @party
  if not changed.serve() or not change_to(changed) { return }
  count_day(@party)
  if @party.is_over() { return }
  @chosen_guest = first_choice(@party)
  doorbell.ring()
}

fn count_day(just_served: Party) {
  today.refresh()
  var days = @counted
  days.note_round(just_served, today.date)
  if days != @counted { save_counted(days) }
}

pub fn ask_for_hint() {
  if not @has_more_hints or catch_up() { return }
  if @hint is none {
    @latest_hint = Hint(@party)
  } else if edit @latest_hint is some(hint) {
    hint.reveal_next(@party.plates.portions())
  }

  @party.note_hint()
  save()
}
