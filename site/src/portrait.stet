// A guest, from the shoulders up. They all share one face, which is drawn round the origin.
import ./guests { Guest }
import ./reactions { Mood }

table mouth(mood: Mood) -> Literal {
  :hopeful => "M -8 23 Q 0 30 8 23"
  :puzzled => "M -9 27 q 4.5 -5 9 -1 t 9 -2"
  :happy   => "M -12 21 Q 0 42 12 21 Q 0 24 -12 21 Z"
  :sulking => "M -9 30 Q 0 20 9 30"
  :arguing => "M -11 34 Q -10 21 0 21 Q 10 21 11 34 Q 0 31 -11 34 Z"
}

table brows(mood: Mood) -> Literal {
  :hopeful => "M -27 -19 q 7 -5 14 -2 M 27 -19 q -7 -5 -14 -2"
  :puzzled => "M -27 -15 h 14 M 27 -22 q -7 -8 -14 -2"
  :happy   => "M -27 -18 q 7 -6 14 -3 M 27 -18 q -7 -6 -14 -3"
  :sulking => "M -29 -12 l 15 -7 M 29 -12 l -15 -7"
  :arguing => "M -29 -20 l 17 9 M 29 -20 l -17 9"
}

pub view Portrait(guest: Guest, mood: Mood, loss: Int) {
  <svg class="portrait {guest.name} {mood.name}" viewBox="-80 -95 160 175" aria-hidden="true">
    <path class="shirt" d="M -56 80 Q -56 36 0 36 Q 56 36 56 80 Z"/>
    <path class="bow" d="M 0 58 l -16 -9 v 18 Z M 0 58 l 16 -9 v 18 Z"/>
    <g class="head">
      for side in [-1, 1] {
        <g transform="scale({side} 1)"><Ear guest={guest}/></g>
      }
      <ellipse class="fur" rx={if guest == :frog { 57 } else { 52 }} ry="46"/>
      <Muzzle guest={guest}/>
      <Face mood={mood} eye_height={if guest == :frog { -36 } else { 0 }}/>
      if guest != :rabbit {
        <path class="hat" d="M -13 -43 L 2 -78 L 15 -42 Q 1 -37 -13 -43 Z"/>
        <circle class="bobble" cx="2" cy="-79" r="5"/>
      }
    </g>
    if mood == :arguing {
      <path
        class="fury"
        transform="translate(70 -56)"
        d="M -12 -4 q 8 0 8 -8 M 4 -12 q 0 8 8 8 M 12 4 q -8 0 -8 8 M -4 12 q 0 -8 -8 -8"
      />
    }
    if loss > 0 {
      <Cloud drops={loss}/>
    }
  </svg>
}

view Ear(guest: Guest) {
  match guest {
    :bear => {
      <circle class="fur" cx="39" cy="-36" r="18"/>
      <circle class="pale" cx="40" cy="-37" r="9"/>
    }
    :fox => {
      <path class="fur" d="M 14 -40 L 49 -72 L 50 -12 Z"/>
      <path class="dark" d="M 29 -40 L 45 -57 L 45 -28 Z"/>
    }
    :rabbit => {
      <ellipse class="fur" cx="15" cy="-62" rx="13" ry="33" transform="rotate(9)"/>
      <ellipse class="pink" cx="15" cy="-64" rx="6" ry="22" transform="rotate(9)"/>
    }
    :frog => <circle class="fur" cx="26" cy="-39" r="21"/>
    :cat => {
      <path class="fur" d="M 16 -42 L 47 -60 L 50 -12 Z"/>
      <path class="pink" d="M 29 -40 L 43 -50 L 44 -29 Z"/>
    }
  }
}

view Muzzle(guest: Guest) {
  match guest {
    :bear => {
      <ellipse class="pale" cy="21" rx="24" ry="20"/>
      <ellipse class="dark" cy="11" rx="8" ry="5.5"/>
    }
    :fox => {
      <path class="pale" d="M -52 4 Q -20 -2 0 16 Q 20 -2 52 4 A 52 46 0 0 1 -52 4 Z"/>
      <ellipse class="dark" cy="13" rx="6.5" ry="4.5"/>
    }
    :frog => {
      <path class="pale" d="M -54 15 Q 0 6 54 15 A 57 46 0 0 1 -54 15 Z"/>
      <circle fill="white" cx="-25" cy="-39" r="12"/>
      <circle fill="white" cx="25" cy="-39" r="12"/>
      <path class="line" d="M -5 0 v 1 M 5 0 v 1"/>
    }
    :rabbit | :cat => {
      <ellipse class="pale" cy="23" rx="21" ry="17"/>
      <path class="pink" d="M -6 10 H 6 L 0 17 Z"/>
      <path class="whiskers" d="M 34 16 l 27 -5 M 34 23 l 26 4 M -34 16 l -27 -5 M -34 23 l -26 4"/>
    }
  }
}

view Face(mood: Mood, eye_height: Int) {
  <g transform="translate(0 {eye_height}) scale({if eye_height == 0 { 1.0 } else { 1.25 }} 1)">
    for x in [-20, 20] {
      if mood == :happy {
        <path class="line" d="M {x - 6} -2 q 6 -9 12 0"/>
      } else {
        <circle class="dark" cx={x} cy="-4" r="5.5"/>
        <circle fill="white" cx={x + 2} cy="-6" r="1.8"/>
      }
    }
    <path class="line" d={brows(mood)}/>
  </g>
  <ellipse class="blush" cx="-35" cy="11" rx="8" ry="5"/>
  <ellipse class="blush" cx="35" cy="11" rx="8" ry="5"/>
  <path class="line mouth" d={mouth(mood)}/>
}

// A sulking guest gets a cloud, which lets fall a drop for each letter that they've lost.
view Cloud(drops: Int) {
  <g class="cloud" transform="translate(-78 -62)">
    <path d="M -20 10 a 11 11 0 0 1 1 -22 a 16 16 0 0 1 30 -4 a 13 13 0 0 1 9 26 Z"/>
    for drop in 0..drops {
      <path
        class="drop"
        d="M {-18 + drop % 4 * 11} {16 + drop / 4 * 13 + drop % 2 * 3} l -2 6"
        style.animation-delay="{drop * -270}ms"
      />
    }
  </g>
}
