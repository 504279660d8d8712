// A cake's cherries, in a row.
import icons { Icon }
import ./cherries { Cherry }

pub view Cherries(won: Int) {
  <span class="cherries" role="img" aria-label="{won} of {Cherry.all.size} cherries">
    for cherry in 0..Cherry.all.size {
      <span class="cherry" class.won={cherry < won}><Icon name={icons.cherry}/></span>
    }
  </span>
}
