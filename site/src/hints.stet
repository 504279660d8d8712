// The baker's advice for one round, given away a little at a time.
import ./baker
import ./division { fewest_guests, is_division }
import ./party { Party }
import ./scoring
import ./words

// A wish first shows only its length and its first letter.
pub data Wish { word: Text, is_revealed: Bool = false }

// `before` is what the guests had when the advice was given. It's no use after any other round.
pub type Hint {
  pub readonly before: List<Text>,
  pub readonly wishes: List<Wish>,
  pub readonly grumbles: Int,
}
  // Giving the advice away doesn't change it, or its price.
  claim every method {
    @words() == old @words() and @grumbles == old @grumbles and @before == old @before
  }

pub fn Hint.new(party: Party) -> Hint {
  require not party.is_over()
  spec had = party.last_words()
  spec advice = result.words()
  claim result.before == had and result.wishes.all(wish => not wish.is_revealed)

  // The price that's quoted is that of the words that are shown.
  claim result.grumbles == scoring.grumbles(had, advice)

  // Whatever was served, it offers only everyday words and the baker's own.
  claim every word in advice {
    words.everyday_words.has(word) or party.cake.known_division(party.plates.guests).has(word)
  }

  // After the first round, they're a real division, and no everyday words would cost less.
  claim if not party.served.is_empty() {
    advice == party.cake.known_division(party.plates.guests)
      or (advice.size == party.plates.guests and is_division(party.plates.letters, advice))
  }

  claim every rival: List<Text> {
    if not party.served.is_empty()
        and baker.is_rival(party.plates.letters, had, words.everyday_words, rival) {
      result.grumbles <= scoring.cost(had, rival)
    }
  }

  before = party.last_words()
  plan = if before.is_empty() {
    opening(party)
  } else {
    baker.advise(party.plates.letters, before, party.cake.known_division(party.plates.guests))
  }

  wishes = plan.map(word => Wish { word })
  prove wishes.map(wish => wish.word) == plan
  Hint { before, wishes, grumbles: scoring.grumbles(before, plan) }
}

fn Hint.words(self) -> List<Text> { @wishes.map(wish => wish.word) }

// Either guest can have either of the first two words, so go along with what's been started.
fn opening(party: Party) -> List<Text> {
  started = party.plates.portions()
  known = party.cake.known_division(fewest_guests)
  swapped = known.reversed()
  if scoring.sulks(started, swapped) < scoring.sulks(started, known) { swapped } else { known }
}

// The first guest whose wish is still a secret, and isn't already on their plate.
pub fn Hint.next_secret(self, portions: [Text]) -> Int? {
  for guest, wish in @wishes {
    if not wish.is_revealed and wish.word != portions[guest] { return guest }
  }

  none
}

pub fn Hint.reveal_next(edit self, portions: [Text]) {
  if @next_secret(portions) is some(guest) { @wishes[guest].is_revealed = true }
}

pub fn Wish.clue(self) -> Text {
  if @is_revealed { @word } else { "{@word[..1]}{"•".repeat(@word.size - 1)}" }
}
