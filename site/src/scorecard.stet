// The grumbles in each round, beside the baker's.
import ./cakes { Cake }
import ./division { fewest_guests }
import ./party { Party, round_count }
import ./plates { Plates }
import ./reactions
import ./scoring

// `plates` is the round that's being arranged, which is counted as it stands.
pub view Scorecard(party: Party, plates: Plates) {
  live sulks = scoring.sulks(party.last_words(), plates.portions())
  live argument = reactions.argument_brewing(plates)
  live pending = if party.is_over() { 0 } else { @sulks + @argument }

  <section class="scorecard" aria-label="Score">
    <h2>"Grumbles " <small>"fewer is better"</small></h2>
    <ol>
      for round in 0..round_count {
        guests = fewest_guests + round
        <li aria-current={if round == party.served.size { some("step") } else { none }}>
          <span>"{guests} guests"</span>
          <b>
            if round < party.served.size {
              "{party.grumbles_in(round)}"
            } else if round == party.served.size {
              "{@pending}"
            } else {
              "·"
            }
          </b>
          <small>"baker {party.cake.bakers_grumbles(guests)}"</small>
        </li>
      }
      <li class="total">
        <span>"In all"</span>
        <b>"{party.grumbles() + @pending}"</b>
        <small>"baker {party.cake.par()}"</small>
      </li>
    </ol>
    if not party.is_over() {
      <p class="tally" class.has-argument={@argument > 0}>
        {describe(party.served.is_empty(), @sulks, @argument)}
      </p>
    }
  </section>
}

fn describe(is_first_round: Bool, sulks: Int, argument: Int) -> Text {
  taken = sulks.with_noun("letter", "letters")
  if argument > 0 {
    return "{taken} taken, plus {argument} for the argument over portions."
  }

  if is_first_round {
    return "More guests are coming. Each letter that you take back will cost a grumble."
  }

  "{taken} taken this round. Keep the portions within two letters of each other."
}
