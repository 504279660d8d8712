// The streak, as the bakery and the results show it.
import icons { Icon }
import ./autosave
import ./today

pub view Streak() {
  <p class="streak">
    <span><Icon name={icons.flame}/>"Streak " <b>"{autosave.counted.streak(today.date)}"</b></span>
    " "
    <span>"Longest " <b>"{autosave.counted.longest_run()}"</b></span>
  </p>
}
