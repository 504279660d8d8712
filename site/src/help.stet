// The rules, as a player needs them.
import widgets/dialog
import widgets/shortcuts
import ./keyboard

pub view Help(on.close) {
  <dialog.Dialog class="roomy" aria-label="How to play" on.close={on.close()}>
    <h2 tabindex="-1" autofocus>"How to play"</h2>
    <p>
      "Share the cake's eighteen letters so that every guest has a word of three letters or more. "
      "Each time you serve, the doorbell rings, until the same letters have to feed five. "
      "Spellings are American, so it's THEATER and CENTER."
    </p>
    <ul>
      <li>
        <b>"Each letter taken from a guest is a grumble. "</b>
        "Rearranging a plate is free, and one E is as good as another."
      </li>
      <li>
        <b>"A gap of three letters or more starts an argument. "</b>
        "It costs a grumble for each letter between the biggest portion and the smallest."
      </li>
      <li>
        <b>"Try to match the baker, "</b>
        "who knows a way through every cake. A finished party wins a cherry for that, one for no arguments and one for no hints."
      </li>
    </ul>
    <h3>"The cake of the day"</h3>
    <p>
      "The bakery has a new cake every day, and it's the same for everyone. "
      "Serve its last round before midnight and the day counts, whatever your score or hints. "
      "Your streak is how many days in a row have counted, up to today, or yesterday if today hasn't yet. "
      "An earlier day from the calendar still wins cherries, but it can't mend a streak."
    </p>
    <h3>"Moving letters"</h3>
    <p>
      "Drag a letter anywhere on any plate. Or pick a plate, and tap or type letters to add them to it. "
      "Tapping a letter that's on that plate already sets it down on the cake stand."
    </p>
    <shortcuts.Sheet class="keys" commands={keyboard.commands}/>
    <footer>
      <button class="primary" on.click={on.close()}>"Back to the party"</button>
    </footer>
  </dialog.Dialog>
}
