// What to do next, and the buttons to do it with.
import icons { Icon }
import ./game
import ./guests { name_of }
import ./party { Party }
import ./plates { Plates }
import ./scoring
import ./words

pub view Controls(on.results) {
  <section class="controls" aria-label="Controls">
    <p role="status">{advice(game.party)}</p>
    <div class="buttons">
      <button disabled={not game.history.can_undo()} on.click={game.undo_move()}>
        <Icon name={icons.undo_2}/>"Undo"
      </button>
      <button
        data-tip="Put the letters back as this round began"
        disabled={not game.can_reset}
        on.click={game.reset_round()}
      >
        <Icon name={icons.rotate_ccw}/>"Reset"
      </button>
      <button disabled={not game.has_more_hints} on.click={game.ask_for_hint()}>
        <Icon name={icons.lightbulb}/>"Hint"
      </button>
      if game.party.is_over() {
        <button class="primary" on.click={on.results()}>"Results"</button>
      } else {
        <button class="primary" disabled={not game.party.can_serve()} on.click={game.serve()}>
          <Icon name={icons.concierge_bell}/>
          "Serve"
        </button>
      }
    </div>
  </section>
}

fn advice(party: Party) -> Text {
  plates = party.plates
  portions = plates.portions()
  newcomer = plates.guests - 1
  if party.is_over() {
    return "Everyone is fed, and there isn't a letter left over."
  }

  if party.can_serve() { return serving_advice(party) }
  if game.hint is some(hint) and not party.served.is_empty() {
    more = if game.has_more_hints { " Ask again to see a word." } else { "" }
    return "The baker's cards show a way with {hint.grumbles} grumbles.{more}"
  }

  if party.served.is_empty() and not plates.is_stand_empty() {
    return opening_advice(plates, game.chosen_guest)
  }

  if plates.is_stand_empty() and portions[newcomer].is_empty() {
    return "{name_of(newcomer)} needs a word too. Take as few letters from the others as you can."
  }

  left = plates.on(:stand).size
  if left > 0 {
    return "Every letter needs a plate, and the cake stand still has {left}."
  }

  unhappy = portions.find_where(portion => not words.is_word(portion))
    else panic("the round could have been served")
  "{name_of(unhappy)} doesn't have a word yet. Rearranging a plate is free."
}

fn serving_advice(party: Party) -> Text {
  portions = party.plates.portions()
  cost = party.price_of_serving()
  if cost == 0 { return "Everyone has a word. Serve when you're ready!" }
  reason = if scoring.argument(portions) > 0 { ", counting the argument" } else { "" }
  "Everyone has a word. Serving now costs {cost} grumbles{reason}."
}

fn opening_advice(plates: Plates, chosen: Int) -> Text {
  portions = plates.portions()
  other = 1 - chosen
  if portions[chosen].size >= 8 and words.is_word(portions[chosen]) and portions[other].is_empty() {
    if not words.has_anagram(plates.on(:stand).map(tile => tile.letter)) {
      return "That's a word, but the letters that are left don't make one. Try another."
    }

    return "That's one! Now tap {name_of(other)}'s plate, and spell the other word."
  }

  "Two long words run clockwise round the cake. Tap or drag letters to spell one for {name_of(chosen)}."
}
