import ./helpers { arrange, party_after }

fn reactions_to(portions: Str) -> List<Reaction> {
  var party = party_after(:classic(:birthday), ["chocolate streamers"])
  arrange(edit party, portions)
  List.filled_by(3, guest => react(party.last_words(), party.plates, guest))
}

fn moods(portions: Str) -> List<Mood> { reactions_to(portions).map(reaction => reaction.mood) }

fn remarks(portions: Str) -> List<Text> { reactions_to(portions).map(reaction => reaction.remark) }

expect moods("chocolate streamers") == [:happy, :happy, :hopeful]
expect moods("locate streams chore") == [:sulking, :sulking, :happy]
expect reactions_to("locate streams chore").map(reaction => reaction.loss) == [3, 2, 0]

// Fern has all her letters in another order, so she's puzzled but she doesn't sulk.
expect moods("chocolate sstreamer") == [:happy, :puzzled, :hopeful]

// An argument waits until everyone has enough letters for a word.
expect moods("chocolate streams re") == [:happy, :sulking, :hopeful]
expect moods("chocolate stems rare") == [:arguing, :sulking, :arguing]

expect remarks("chocolate stems rare")
  == ["Eyes on your own plate!", "I was going to eat that.", "Why does Bruno get 5 more?"]

expect remarks("colate streamsc hore")[..2]
  == ["Rearrange these and it's a word!", "That's not a word I know."]

expect remarks("chocl st")
  == ["Go on…", "Three letters at least, please.", "Am I late? Is there cake?"]

// Fern has been robbed of every letter, and Hazel hasn't had any yet.
expect moods("chocolate") == [:happy, :sulking, :hopeful]
expect remarks("chocolate")[1..] == ["I was going to eat that.", "Am I late? Is there cake?"]
