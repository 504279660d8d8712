// One guest's part of the room: who they are, what they say, their plate, and what they had before.
import ./game
import ./guests { Guest, name_of }
import ./layout { Layout }
import ./placed { Placed }
import ./plates { Plates }
import ./portrait { Portrait }
import ./reactions
import ./scoring

pub view Seat(guest: Int, plates: Plates, before: [Text], layout: Layout) {
  live portion = plates.portion(guest)
  live reaction = reactions.react(before, plates, guest)

  <Placed
    area={layout.seat(guest)}
    id="seat-{guest}"
    role="presentation"
    on.click={game.choose(guest)}
  >
    <div class="seat">
      <div class="guest">
        <Portrait guest={Guest.all[guest]} mood={@reaction.mood} loss={@reaction.loss}/>
      </div>
      <p class="remark remark-{@reaction.mood.name}">{@reaction.remark}</p>
      if game.hint is some(hint) {
        <p class="wish" title="The baker's hint for {name_of(guest)}">
          {hint.wishes[guest].clue()}
        </p>
      }
      <p class="place-card">
        <b>{name_of(guest)}</b>
        if before.get(guest) is some(word) {
          " had "
          <OldWord word={word} portion={@portion}/>
        }
        if @reaction.loss > 0 {
          " "
          <span class="loss">"{@reaction.loss} lost"</span>
        }
      </p>
    </div>
  </Placed>
  <Placed area={layout.plate(guest)}>
    <button
      id="plate-{guest}"
      class="plate plain"
      class.has-word={@reaction.is_word}
      aria-label="{name_of(guest)}'s plate: {if @portion.is_empty() { "empty" } else { @portion }}"
      aria-pressed={guest == game.chosen_guest}
      on.click={game.choose(guest)}
      on.focus={game.choose(guest)}
    ></button>
  </Placed>
}

// Last round's word, with the letters that have been taken struck out.
view OldWord(word: Str, portion: Str) {
  <span class="old-word">
    for at, is_lost in scoring.unmatched(word, portion) key at {
      if is_lost { <del>"{Char(word[at])}"</del> } else { "{Char(word[at])}" }
    }
  </span>
}
