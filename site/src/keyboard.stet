// The whole game can be played by typing.
import page
import widgets/shortcuts { Command }
import ./game
import ./hand

pub type Action = previous_plate | next_plate | remove_letter | clear_plate | serve | hint | undo

// The claims in app.stet can't be proved through `press` if this is a constant.
pub live commands: List<Command<Action>> = [
  Command { id: :previous_plate, label: "Previous plate", keys: "left" },
  Command { id: :next_plate, label: "Next plate", keys: "right" },
  Command { id: :remove_letter, label: "Set down the last letter", keys: "backspace" },
  Command { id: :clear_plate, label: "Set down the whole plate", keys: "delete" },
  Command { id: :serve, label: "Serve", keys: "enter" },
  Command { id: :hint, label: "Hint", keys: "?" },
  Command { id: :undo, label: "Undo", keys: "mod+z" },
]

var listener = shortcuts.Listener()

pub fn press(event: KeyEvent) {
  // While a letter is being dragged, the only key that does anything is the one that cancels.
  if hand.held is not none {
    if event.key == "Escape" { hand.let_go() }
    return
  }

  // Enter belongs to a button that has the focus, unless that's just a plate or a letter.
  if event.key == "Enter" and page.exists("button:focus:not(.plate):not(.tile)") { return }

  if @listener.press(event, @commands) is some(action) {
    run(action)
  } else if typed_letter(event) is some(letter) {
    event.prevent_default()
    game.type_letter(letter)
  } else {
    return
  }

  // A button that was clicked earlier would otherwise keep the focus, and take the next Enter.
  Window.focus("plate-{game.chosen_guest}")
}

fn typed_letter(event: KeyEvent) -> u8? {
  if event.ctrl or event.meta or event.alt or event.key.size != 1 { return none }
  letter = event.key.lower_ascii()[0]
  if letter is 'a'..='z' { letter } else { none }
}

fn run(action: Action) {
  guests = game.party.plates.guests
  match action {
    :previous_plate => game.choose((game.chosen_guest + guests - 1) % guests)
    :next_plate => game.choose((game.chosen_guest + 1) % guests)
    :remove_letter => game.remove_last_letter()
    :clear_plate => game.clear_plate()
    :serve => game.serve()
    :hint => game.ask_for_hint()
    :undo => game.undo_move()
  }
}
