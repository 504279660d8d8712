import icons { Icon }
import site
import widgets/dialog
import widgets/toasts
import widgets/tooltips
import ./autosave
import ./bakery { Bakery, BakeryButton }
import ./controls { Controls }
import ./counted
import ./doorbell { MuteButton }
import ./game
import ./hand
import ./help { Help }
import ./keyboard
import ./links
import ./results { Results }
import ./saves
import ./scorecard { Scorecard }
import ./screen
import ./stage { Stage }
import ./today

// The page can be served from any folder.
const config = site.Config { base: "./" }

// Whichever control starts a cake over, no round is lost unless the player has said yes.
claim before game.discard_party(agreed) {
  agreed == 0 or (dialog.confirm returned true and game.agrees_to_lose(agreed) returned true)
}

claim never uses game.begin except [game.open, game.discard_party]

// No party is saved by a tab that hasn't just looked at what the others have saved.
claim before autosave.save(_) { game.catch_up returned _ }
claim never uses saves.Saves.remember except [autosave.save]

// Only serving a round can make a day count, and never opening or saving a finished party.
claim never uses counted.CountedDays.note_round except [game.serve]

type Sheet = bakery | help | results

view Page() {
  var sheet: Sheet? = none

  fn open_bakery() {
    today.refresh()
    @sheet = :bakery
  }

  task follow_link { await links.follow() }

  // The last guest gets a moment to enjoy their word first.
  task show_results {
    run while game.party.is_over()
    restart on game.party.cake

    await sleep(700ms)
    if @sheet is none { @sheet = :results }
  }

  <div
    class="page light shape-{screen.shape.name} cake-{game.party.cake.colors().name}"
    class.in-rows={screen.shape != :wide}
    on.keydown={keyboard.press(event)}
    style.--room-width={screen.shape.width}
    style.--room-height={screen.shape.height}
  >
    <header>
      <h1>"One More Guest"</h1>
      <p class="tagline">"One cake, eighteen letters, and a doorbell that keeps ringing."</p>
      <BakeryButton on.open={open_bakery()}/>
      <MuteButton/>
      <button
        class="ghost icon"
        aria-label="How to play"
        data-tip="How to play"
        on.click={@sheet = :help}
      >
        <Icon name={icons.circle_help}/>
      </button>
    </header>
    <main>
      <Stage/>
      <Scorecard party={game.party} plates={hand.plates}/>
      <Controls on.results={@sheet = :results}/>
    </main>
    if @sheet == :bakery {
      <Bakery on.close={@sheet = none}/>
    }
    if @sheet == :help {
      <Help on.close={@sheet = none}/>
    }
    if @sheet == :results and game.party.is_over() {
      <Results on.close={@sheet = none} on.bakery={open_bakery()}/>
    }
    <dialog.ConfirmDialog/>
    <toasts.ToastList/>
    <tooltips.Tooltips/>
  </div>
}
