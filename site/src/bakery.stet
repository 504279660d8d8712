// The shop window, where the player picks a cake.
import icons { Icon }
import widgets/dialog
import ./autosave
import ./cakes { Cake, Classic }
import ./calendar { Calendar }
import ./game
import ./prizes { Cherries }
import ./streak { Streak }
import ./today

pub view BakeryButton(on.open) {
  live is_marked = today.day is some(day) and not autosave.saves.bests.has(Cake.daily(day).name())

  <button
    class="ghost bakery-button"
    class.dated={game.party.cake is :daily(_)}
    aria-describedby={if @is_marked { some("cake-waiting") } else { none }}
    data-tip="Pick a cake"
    on.click={on.open()}
  >
    <Icon name={icons.cake}/>
    <span>{game.party.cake.title()}</span>
    if @is_marked { <span class="mark"></span> }
  </button>
  if @is_marked {
    <span id="cake-waiting" class="sr-only">"Today's cake is waiting."</span>
  }
}

pub view Bakery(on.close) {
  fn pick(cake: Cake) {
    game.open(cake)
    on.close()
  }

  <dialog.Dialog class="roomy bakery" aria-label="The bakery" on.close={on.close()}>
    <h2>"Pick a cake"</h2>
    if autosave.saves.last_day_to_open(today.date) is some(last_day) {
      <div class="daily">
        if today.day is some(day) {
          <section class="today">
            <h3>"Today's cake"</h3>
            <Shelf cake={:daily(day)} on.pick={pick(:daily(day))}/>
            <Streak/>
          </section>
        }
        <Calendar last_day={last_day} on.pick={pick(value)}/>
      </div>
      <h3>"The twelve"</h3>
    }
    <p class="muted">
      "The later ones tend to be harder to divide. Each party waits where you left it."
    </p>
    <div class="shelves">
      for classic in Classic.all {
        <Shelf cake={:classic(classic)} on.pick={pick(:classic(classic))}/>
      }
    </div>
    <footer>
      <button on.click={if await game.start_over() { await on.close() }}>
        "Start the {game.party.cake.title()} cake over"
      </button>
      <button class="primary" on.click={on.close()}>"Back to the party"</button>
    </footer>
  </dialog.Dialog>
}

view Shelf(cake: Cake, on.pick) {
  live best = autosave.saves.bests.get(cake.name())
  live rounds = autosave.saves.resume(cake).served.size

  <button
    id="pick-{cake.name()}"
    class="shelf plain cake-{cake.colors().name}"
    aria-current={cake == game.party.cake}
    on.click={on.pick()}
  >
    <svg viewBox="0 0 80 56" aria-hidden="true">
      <ellipse fill="white" cx="40" cy="42" rx="39" ry="13"/>
      <path fill="#f3cf8e" d="M 9 20 v 20 a 31 11 0 0 0 62 0 v -20 Z"/>
      <path class="filling" d="M 9 32 a 31 11 0 0 0 62 0"/>
      <path class="icing" d="M 9 20 a 31 11 0 0 1 62 0 v 4 a 31 11 0 0 1 -62 0 Z"/>
      <ellipse class="piping" cx="40" cy="20" rx="25" ry="7.5"/>
    </svg>
    <b>{cake.title()}</b>
    <Cherries won={@best?.cherries else 0}/>
    <small>
      if @best is some(best) {
        "Best {best.grumbles}, baker {cake.par()}"
      } else if @rounds > 0 {
        "{@rounds.with_noun("round", "rounds")} served"
      } else {
        "Baker {cake.par()}"
      }
    </small>
  </button>
}
