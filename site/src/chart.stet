// A picture of a whole party: a row of words for each round, and a thread for each letter that
// moved.
import ./guests { Guest }
import ./journey { Handover, Spot }
import ./party { Party }

const letter_width = 28
const word_gap = 14
const row_height = 78
const middle = 290

pub view Chart(party: Party) {
  live rounds = List.filled_by(party.served.size, round => party.words_served(round))

  <svg
    class="chart"
    viewBox="0 0 630 272"
    role="img"
    aria-label={@rounds.map(words => words.join(", ")).join("; then ")}
  >
    for round, words in @rounds key round {
      moves = if round == 0 {
        List<Handover>()
      } else {
        journey.handovers(@rounds[round - 1], words)
      }
      <g class="round" transform="translate(0 {round * row_height + 2})">
        for at, move in moves key at {
          <path
            class="thread {Guest.all[move.from.guest].name}"
            d={thread(@rounds[round - 1], words, move)}
          />
        }
        for guest in 0..words.size {
          <Word words={words} guest={guest} moves={moves}/>
        }
        <text class="cost" x="626" y="23">"+{party.grumbles_in(round)}"</text>
      </g>
    }
  </svg>
}

// A letter has the color of the guest who had it in the round before.
view Word(words: [Text], guest: Int, moves: [Handover]) {
  <g class="word">
    for index, letter in words[guest].bytes key index {
      spot = Spot { guest, index }
      giver = moves.first_where(move => move.to == spot)?.from.guest else guest
      <g
        class="letter {Guest.all[giver].name}"
        class.moved={giver != guest}
        transform="translate({center(words, spot)} 0)"
      >
        <rect x="-13" width="26" height="32" rx="7"/>
        <text y="22.5">"{Char(letter)}"</text>
      </g>
    }
  </g>
}

fn center(words: [Text], spot: Spot) -> Int {
  width = words.sum(word => word.size) * letter_width + (words.size - 1) * word_gap
  letters_before = words[..spot.guest].sum(word => word.size) + spot.index
  middle - width / 2 + letters_before * letter_width + spot.guest * word_gap + letter_width / 2
}

fn thread(before: [Text], after: [Text], move: Handover) -> Text {
  (from, to) = (center(before, move.from), center(after, move.to))
  "M {from} -46 C {from} -16 {to} -30 {to} 0"
}
