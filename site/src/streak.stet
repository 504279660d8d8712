// The streak, as the bakery and the results show it.
import icons { Icon }
import ./game
import ./today

pub view Streak() {
  <p class="streak">
    <span><Icon name={icons.flame}/>"Streak " <b>"{game.counted.streak(today.date)}"</b></span>
    " "
    <span>"Longest " <b>"{game.counted.longest_run()}"</b></span>
  </p>
}
