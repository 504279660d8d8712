// How each guest feels about their plate, and what they say about it.
import ./guests { Guest, name_of }
import ./plates { Plates }
import ./scoring
import ./words

pub type Mood = hopeful | puzzled | happy | sulking | arguing

pub data Reaction { mood: Mood, remark: Text, loss: Int, is_word: Bool }

// `before` has the last round's words, so it has none for a guest who has only just come.
pub fn react(before: [Text], plates: Plates, guest: Int) -> Reaction {
  spec has = plates.portion(guest)
  claim result.loss == if 0 <= guest < before.size { scoring.lost(before[guest], has) } else { 0 }
  claim result.is_word == words.is_word(has)

  // Nobody sulks without a loss, or looks happy with one.
  claim if result.mood == :sulking { result.loss > 0 }
  claim if result.mood == :happy { result.loss == 0 and result.is_word }

  // A guest who has lost a letter sulks, unless they're arguing, and nobody argues over a small
  // gap.
  claim if result.loss > 0 { result.mood == :sulking or result.mood == :arguing }
  claim if result.mood == :arguing { scoring.gap(plates.portions()) >= 3 }

  // Nobody who has been robbed of everything talks as if they'd just come in.
  claim if result.mood == :sulking and has.is_empty() { result.remark == Guest.all[guest].grumble }

  portion = plates.portion(guest)
  loss = if before.get(guest) is some(word) { scoring.loss(word, portion) } else { 0 }
  is_word = words.is_word(portion)
  taunt = if argument_brewing(plates) > 0 { taunt_of(plates.portions(), guest) } else { none }
  mood = mood_of(taunt is not none, loss > 0, is_word, portion.size < words.shortest_word)
  remark = if portion.is_empty() and loss > 0 {
    Guest.all[guest].grumble
  } else if not is_word {
    complaint(portion, Guest.all[guest], plates.is_stand_empty())
  } else if taunt is some(line) {
    line
  } else if loss > 0 {
    Guest.all[guest].grumble
  } else {
    Guest.all[guest].thanks
  }

  Reaction { mood, remark, loss, is_word }
}

table mood_of(is_arguing: Bool, is_robbed: Bool, has_word: Bool, has_little: Bool) -> Mood {
  true | _    | _    | _    => :arguing
  _    | true | _    | _    => :sulking
  _    | _    | true | _    => :happy
  _    | _    | _    | true => :hopeful
  _    | _    | _    | _    => :puzzled
}

// What the argument would cost. Nobody starts one while the plates are still being filled.
pub fn argument_brewing(plates: Plates) -> Int {
  spec is_filled = plates.is_stand_empty()
    and every portion in plates.portions() { portion.size >= 3 }
  claim result == if is_filled { scoring.argument(plates.portions()) } else { 0 }

  portions = plates.portions()
  is_shared_out =
    plates.is_stand_empty() and portions.all(portion => portion.size >= words.shortest_word)
  if is_shared_out { scoring.argument(portions) } else { 0 }
}

// Only those with the biggest and the smallest portions take part in an argument.
fn taunt_of(portions: [Text], guest: Int) -> Text? {
  size = portions[guest].size
  biggest = try portions.find_where(portion => portions.all(other => other.size <= portion.size))
  if size == portions[biggest].size { return "Eyes on your own plate!" }
  if portions.any(other => other.size < size) { return none }
  "Why does {name_of(biggest)} get {portions[biggest].size - size} more?"
}

fn complaint(portion: Str, guest: Guest, is_stand_empty: Bool) -> Text {
  if portion.is_empty() { return guest.greeting }
  if portion.size < words.shortest_word { return "Three letters at least, please." }
  if words.has_everyday_anagram(portion) { return "Rearrange these and it's a word!" }
  if is_stand_empty { "That's not a word I know." } else { "Go on…" }
}
