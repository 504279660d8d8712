// What the tests put in the browser's storage, and read back from it.
import json
import test_tabs { BrowserTab }
import ./helpers { day_of, party_after }
import ./party { Party }
import ./saves { Saves }

// The keys and the old texts are spelled here, and not taken from the page, so that a change to a
// key or a format fails the tests.
pub const parties_key = "one-more-guest"
pub const days_key = "one-more-guest-counted"
pub const muted_key = "one-more-guest-muted"

// This served FIREPLACE HIBERNATE, and then PALEFACE BRINE THEIR, which is now refused.
pub const older_winter_field = `"progress":{"winter":{"served":[[[13,5,8,3,17,0,1,2,7],[4,14,6,12,15,9,10,11,16]],[[17,1,0,3,13,10,2,7],[6,8,5,9,12],[11,4,16,14,15]]],"plates":[[17,1,0,3],[6,8,5,9,12],[11,4,16,14,15],[13,10]],"stand":[2,7],"had_hint":false}}`
pub const older_winter = "\{{older_winter_field}}"

// The text that's stored when just this day has counted.
pub fn counted_text(date: Str) -> Text { "\{\"numbers\":[{day_of(date).day_number()}]}" }

// The last party's cake is the one that was last open.
pub fn saves_of(parties: [Party]) -> Saves {
  var saves = Saves()
  for party in parties { saves.remember(party) }
  saves
}

pub fn stored_text(tab: BrowserTab) -> Text? { tab.stored(:local, parties_key) }

pub fn stored_saves(tab: BrowserTab) -> Saves { json.decode<Saves>(stored_text(tab) else "") }

// Does what another tab's save would. A tab that's frozen, or in the back and forward cache, isn't
// told of one.
pub fn save_elsewhere(tab: BrowserTab, saves: Saves, is_heard: Bool) {
  tab.store(:local, parties_key, json.encode(saves), is_heard: is_heard)
}

pub fn save_unheard(tab: BrowserTab, party: Party) {
  save_elsewhere(tab, saves_of([party]), is_heard: false)
}

pub fn serve_unheard(tab: BrowserTab, rounds: [Str]) {
  save_unheard(tab, party_after(:classic(:birthday), rounds))
}
