// Links to a cake, whose addresses end as in `?cake=winter`.
import browser
import url
import widgets/toasts
import ./autosave
import ./cakes { Cake }
import ./game
import ./saves
import ./today

const parameter = "cake"

// Where the page is served from, with none of the rest of its address.
pub fn site_address() -> Text { "{window.location.origin}{window.location.pathname}" }

pub fn link_to(cake: Cake, site: Str) -> Text { "{site}?{parameter}={cake.name()}" }

// Opens the cake that the page's address names, if it names one.
pub fn follow() {
  // No party, hint, best or counted day is written.
  claim never uses saves.Saves.remember
  claim never uses saves.Saves.merge
  claim never uses autosave.write_counted

  name = take_name_from_address() else return
  if autosave.saves.linked_cake(name, today.date) is some(cake) { return game.open_linked(cake) }

  // In a tab that was opened in the background, the notice would be gone before anyone looked.
  while not Window.is_visible() { await Window.wait_for(["visibilitychange"]) }
  toasts.show("That cake isn't in the bakery.", kind: :warning)
}

// The address keeps its other parameters as they were written, and its place in the history.
fn take_name_from_address() -> Text? {
  address = URL(document.url)
  query = try address.search.strip_prefix("?")
  name = try url.find_param(query, parameter)
  others = query.split('&').list().filter(pair => url.find_param(pair, parameter) is none)
  address.search = others.join("&")
  window.history.replace_state(window.history.state, "", address)
  name
}
