// Keeps the saves and the counted days in the browser's storage, which other tabs share and which
// can fill up.
//
// A move makes two calls. `catch_up` takes in what other tabs have saved, and then `save` writes
// the party. If that write fails, the tab still has the party in `saves`. Its next `catch_up`
// merges those with whatever is stored by then, and tries to write the result.
import json { Json }
import storage
import time { Date }
import ./cakes { Cake }
import ./counted { CountedDays }
import ./party { Party }
import ./saves { Saves }

const saves_key = "one-more-guest"

// The days have a key of their own, since a tab that still has the release from before them drops
// the fields that it doesn't know whenever it saves.
const counted_key = "{saves_key}-counted"

// Goes up whenever `saves` may have taken in another tab's work.
pub var outside_changes = 0

live saves_slot = storage.slot(saves_key, Saves(), on.outside_change: @outside_changes += 1)
live counted_slot = storage.slot(counted_key, CountedDays())

pub live saves = @saves_slot.value
pub live counted = @counted_slot.value

// What the storage held when a write of the saves last failed.
var stored_at_failure = Saves()

// After a failed write a slot stops hearing other tabs, so this listens to both keys in its place.
live other_tabs = storage.watch(
  saves_key,
  on.outside_change: if @saves_slot.has_failed or @counted_slot.has_failed { catch_up() },
)

// Takes in whatever other tabs have saved, which a tab that has just woken may not have heard of,
// and writes whatever this one couldn't.
pub fn catch_up() {
  if @counted_slot.has_failed { write_counted(@counted) } else { @counted_slot.read_again() }
  if @saves_slot.has_failed { retry_saves() } else { @saves_slot.read_again() }
}

// This replaces whatever is saved for the party's cake, so `catch_up` has to come first.
pub fn save(party: Party) { change_saves(it => it.remember(party)) }

pub fn set_last_open(cake: Cake) { change_saves(it => it.set_last_open(cake)) }

fn change_saves(make_change: pure fn(edit Saves)) {
  @saves_slot.change(make_change)
  if @saves_slot.has_failed { @stored_at_failure = read_stored(saves_key, Saves()) }
}

// A slot that has failed refuses every `change` once another tab has saved, so as not to erase
// that. It has to be `set` to a value that has both tabs' work.
fn retry_saves() {
  stored = read_stored(saves_key, Saves())
  var merged = copy @saves
  merged.merge(stored, @stored_at_failure)
  @stored_at_failure = stored
  @saves_slot.set(merged)
  @outside_changes += 1
}

pub fn count_day(just_served: Party, today: Date) {
  var days = @counted
  days.note_round(just_served, today)
  if days != @counted { write_counted(days) }
}

// Whatever this tab has missed, the days that are stored already are kept.
fn write_counted(take days: CountedDays) {
  days.merge(read_stored(counted_key, CountedDays()))
  @counted_slot.set(days)
}

// What's in the storage now, whatever a slot has heard. It's `empty` if that can't be read.
fn read_stored<T: Json + Owned>(key: Str, take empty: T) -> T {
  text = Storage.get(:local, key) else return empty
  json.try_decode<T>(text) else empty
}
