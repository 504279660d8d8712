// One game: a cake that's served to two guests, and then to three, four and five.
import ./cakes { Cake }
import ./division { fewest_guests, is_division, most_guests }
import ./plates { Place, Plates, is_moved }
import ./scoring
import ./words

part proofs/party

pub const round_count = most_guests - fewest_guests + 1

pub type Party {
  pub readonly cake: Cake,
  pub readonly served: List<Plates>,
  pub readonly plates: Plates,
  pub readonly had_hint: Bool,
}
  // One more guest comes for each round, and it's always the same cake.
  claim @served.size <= round_count and @plates.letters == @cake.letters()
  claim @plates.guests == min(fewest_guests + @served.size, most_guests)
  claim every round, plates in @served {
    plates.guests == fewest_guests + round
      and plates.letters == @plates.letters
      and is_ready(plates)
  }

  // Once the party is over, the plates stay as they were served.
  claim if @served.size == round_count { @is_at_start_of_round() }

  // Nothing changes a party's cake, or a round that has been served.
  claim every method { @cake == old @cake and (old @served).is_prefix_of(@served) }

pub fn Party.new(cake: Cake) -> Party {
  claim result.cake == cake and result.served.is_empty() and result.is_at_start_of_round()
  claim not result.had_hint

  Party { cake, served: [], plates: Plates(cake.letters()), had_hint: false }
}

// A party begins with an uncut cake, and each later round with the plates that were last served.
pub spec fn Party.is_at_start_of_round(self) -> Bool {
  if @served.last() is some(last) {
    @plates.tiles == last.tiles
  } else {
    every at, tile in @plates.tiles { tile.id == at and tile.place == :stand }
  }
}

fn is_ready(plates: Plates) -> Bool {
  plates.is_stand_empty() and plates.portions().all(portion => words.is_word(portion))
}

pub fn Party.is_over(self) -> Bool { @served.size == round_count }

// The rounds that starting over would lose. A finished party has already counted toward its best.
pub fn Party.rounds_at_stake(self) -> Int {
  claim result == if @served.size < round_count { @served.size } else { 0 }

  if @is_over() { 0 } else { @served.size }
}

pub fn Party.can_serve(self) -> Bool { not @is_over() and is_ready(@plates) }

// Serves the round if it's ready, and lets the next guest in.
pub fn Party.serve(edit self) -> ignorable Bool {
  claim result
    == (old @served.size < round_count
      and old @plates.is_stand_empty()
      and every portion in old @plates.portions() { words.is_word(portion) })
  claim if result { @served == old @served + [old @plates] } else { identical(self, old self) }

  // A round costs just what the player was told that it would.
  claim if result { @grumbles_in(@served.size - 1) == old @price_of_serving() }

  // The doorbell itself takes nothing from anyone.
  claim @plates.tiles == old @plates.tiles and @had_hint == old @had_hint

  if not @can_serve() { return false }
  @served.push(@plates)
  if @plates.guests < most_guests { @plates = @plates.with_one_more() }
  true
}

// The words that were served in a round, counting from 0.
pub fn Party.words_served(self, round: Int) -> List<Text> {
  require 0 <= round < @served.size
  claim result.size == fewest_guests + round and is_division(@plates.letters, result)

  @served[round].portions()
}

// What the guests had as a round began.
pub fn Party.words_before(self, round: Int) -> List<Text> {
  require 0 <= round <= @served.size
  claim if round == 0 { result.is_empty() } else { result == @served[round - 1].portions() }

  if round == 0 { [] } else { @words_served(round - 1) }
}

pub fn Party.last_words(self) -> List<Text> {
  claim if @served.last() is some(last) { result == last.portions() } else { result.is_empty() }

  @words_before(@served.size)
}

pub fn Party.move(edit self, id: Int, place: Place, index: Int) {
  claim @served == old @served and @had_hint == old @had_hint
  claim if @served.size == round_count {
    identical(self, old self)
  } else {
    is_moved(old @plates, @plates, id, place, index)
  }

  if not @is_over() { @plates.move(id, place, index) }
}

pub fn Party.move_to_end(edit self, id: Int, place: Place) {
  claim @served == old @served and @had_hint == old @had_hint
  claim if @served.size == round_count {
    identical(self, old self)
  } else {
    is_moved(old @plates, @plates, id, place, @plates.tiles.size)
  }

  @move(id, place, @plates.tiles.size)
}

// Puts every letter back where it was when this round began.
pub fn Party.reset_round(edit self) {
  claim @served == old @served and @had_hint == old @had_hint and @is_at_start_of_round()

  if @is_over() { return }
  @plates = if @served.last() is some(last) {
    last.with_one_more()
  } else {
    Plates(@plates.letters)
  }
}

pub fn Party.note_hint(edit self) {
  claim identical(self, Party { ..old self, had_hint: true })

  @had_hint = true
}

// A round is scored against the one just before it. In the first, nobody has anything to lose.
spec fn cost_after(earlier: [Plates], plates: Plates) -> Int {
  if earlier.last() is some(last) {
    scoring.grumbles(last.portions(), plates.portions())
  } else {
    scoring.argument(plates.portions())
  }
}

// What this round would cost, if it were served as it stands.
pub fn Party.price_of_serving(self) -> Int {
  claim result == cost_after(@served, @plates)

  scoring.grumbles(@last_words(), @plates.portions())
}

pub fn Party.grumbles_in(self, round: Int) -> Int {
  require 0 <= round < @served.size
  claim result == cost_after(@served[..round], @served[round])

  scoring.grumbles(@words_before(round), @words_served(round))
}

// The score for the rounds that have been served.
pub fn Party.grumbles(self) -> Int {
  claim result == range_list(0, @served.size).sum(round => @grumbles_in(round))

  var total = 0
  for round in 0..@served.size { total += @grumbles_in(round) }
  total
}

pub fn Party.had_argument(self) -> Bool {
  claim result == any plates in @served { scoring.gap(plates.portions()) >= 3 }

  @served.any(plates => scoring.argument(plates.portions()) > 0)
}

// A claim can't make a move, so these two make the player's moves and claim that the rule held.
pub fn sliding_along_a_plate_is_free(party: Party, id: Int, index: Int) -> Bool {
  claim result

  tile = party.plates.tile(id) else return true
  var after = party
  after.move(id, tile.place, index)
  proof if not party.is_over() {
    plates.slide_keeps_letters(party.plates, after.plates, tile, index)
  }

  costs_the_same(party, after)
}

pub fn swapping_identical_letters_is_free(
  party: Party,
  ids: (Int, Int),
  indexes: (Int, Int),
) -> Bool {
  claim result

  first = party.plates.tile(ids.0) else return true
  second = party.plates.tile(ids.1) else return true
  if first.letter != second.letter { return true }
  var after = party
  after.move(first.id, second.place, indexes.0)
  spec halfway = after.plates
  after.move(second.id, first.place, indexes.1)
  proof if not party.is_over() {
    plates.swap_keeps_letters(
      party.plates, halfway, after.plates, first, second, indexes.0, indexes.1,
    )
  }

  costs_the_same(party, after)
}

// However the tiles were moved, the price depends only on which letters each guest has.
fn costs_the_same(one: Party, other: Party) -> Bool {
  proved require identical(one.served, other.served),
    plates.has_same_letters(one.plates, other.plates)
  claim result

  proof same_letters_same_grumbles(one.last_words(), one.plates.portions(), other.plates.portions())
  one.price_of_serving() == other.price_of_serving()
}
