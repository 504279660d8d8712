// How the party went.
import icons { Icon }
import widgets/dialog
import widgets/toasts
import ./chart { Chart }
import ./cherries { Cherry }
import ./game
import ./guests { Guest }
import ./links
import ./party { Party, round_count }
import ./portrait { Portrait }
import ./streak { Streak }

pub view Results(on.close, on.bakery) {
  live party = game.party

  fn go_to_next_cake() {
    :classic(classic) = @party.cake else return on.bakery()
    on.close()
    game.open(:classic(classic.next()))
  }

  <dialog.Dialog class="roomy results" aria-label="How the party went" on.close={on.close()}>
    <div class="lineup">
      for guest in Guest.all {
        <Portrait guest={guest} mood={:happy} loss={0}/>
      }
    </div>
    <h2 tabindex="-1" autofocus>{verdict(@party.grumbles() - @party.cake.par())}</h2>
    if @party.cake is :daily(_) {
      <p class="date">"The cake for {@party.cake.title()}"</p>
    }
    <p class="score">
      "Five guests fed, with "
      <b>"{@party.grumbles()} grumbles"</b>
      ". The baker had {@party.cake.par()}."
    </p>
    <ul>
      for cherry in Cherry.all {
        is_won = cherry.is_won(@party)
        <li class.missed={not is_won}>
          <span
            class="cherry"
            class.won={is_won}
            role="img"
            aria-label={if is_won { "Won" } else { "Missed" }}
          >
            <Icon name={icons.cherry}/>
          </span>
          {cherry.title}
        </li>
      }
    </ul>
    if @party.cake is :daily(_) { <Streak/> }
    <Chart party={@party}/>
    <footer>
      <button on.click={copy_result()}><Icon name={icons.share_2}/>"Copy result"</button>
      <button
        on.click={
          on.close()
          await game.start_over()
        }
      >
        "Try again"
      </button>
      <button class="primary" on.click={go_to_next_cake()}>"Next cake"</button>
    </footer>
  </dialog.Dialog>
}

fn verdict(over_par: Int) -> Text {
  if over_par < 0 { return "You beat the baker!" }
  if over_par == 0 { return "A perfect host!" }
  if over_par <= 5 { "A lovely party!" } else { "Well, everyone got cake." }
}

action copy_result() {
  skip if running

  if await Clipboard.write(summary(game.party, links.site_address())) {
    toasts.show("Copied, with no spoilers.", kind: :success)
  } else {
    toasts.show("This browser wouldn't copy it.", kind: :error)
  }
}

fn summary(party: Party, site: Str) -> Text {
  rounds = List.filled_by(round_count, round => "{party.grumbles_in(round)}").join(" + ")
  prizes = "🍒".repeat(cherries.count_won(party))
  """
    One More Guest: {party.cake.title()} cake 🎂{prizes}
    {rounds} = {party.grumbles()} grumbles (baker {party.cake.par()})
    {links.link_to(party.cake, site)}
    """
}
