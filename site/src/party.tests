import ./cherries
import ./helpers {
  all_cakes, arrange, known_party, known_rounds, party_after, perfect_party, rowdy_rounds,
  the_twelve,
}

test "a round isn't served with a letter left over, a non-word or an empty plate" {
  var party = Party(:classic(:birthday))
  expect not party.serve()
  arrange(edit party, "chocolate streamer")
  expect not party.serve()
  arrange(edit party, "chocolates streamre")
  expect not party.serve()
  arrange(edit party, "chocolates streamer")
  expect party.serve()
  expect party.plates.portions() == ["chocolates", "streamer", ""]
  expect not party.serve()
}

test "the score adds up each round's sulks and arguments" {
  party = party_after(:classic(:birthday), rowdy_rounds[..3])

  // RARE is four letters from STREAMERS, and five fewer than CHOCOLATE. Then CHOCOLATE loses three
  // letters, STEMS loses an S, and RARE loses an A and an R.
  expect [0, 1, 2].map(round => party.grumbles_in(round)) == [0, 4 + 5, 3 + 1 + 2]
  expect party.grumbles() == 15 and party.had_argument()
}

test "nothing moves once the fifth guest is served" {
  var party = perfect_party()
  expect party.is_over() and party.grumbles() == 12 and not party.had_argument()
  party.move_to_end(0, :stand)
  party.reset_round()
  expect not party.serve() and party == perfect_party()
}

test "a reset goes back to the start of the round" {
  var party = Party(:classic(:birthday))
  arrange(edit party, "cat mess")
  party.reset_round()
  expect party == Party(:classic(:birthday))

  party = party_after(:classic(:birthday), ["chocolate streamers"])
  arrange(edit party, "cat mess hot")
  party.reset_round()
  expect party == party_after(:classic(:birthday), ["chocolate streamers"])
}

test "every cake can be played to the end in the baker's way, for the baker's score" {
  set_time_limit(120s)
  for cake in all_cakes() {
    party = known_party(cake)
    expect party.is_over() and party.grumbles() == cake.par()
    expect cherries.count_won(party) == 3
  }
}

test "swapping two Es is free, and swapping an E for an A costs each guest a letter" {
  // The E of CHOCOLATE is tile 2. STREAMERS has an E in tile 13 and an A in tile 11.
  start = party_after(:classic(:birthday), ["chocolate streamers"])
  for (id, sulks) in [(13, 0), (11, 2)] {
    var party = copy start
    party.move(2, :plate(1), 0)
    expect party.price_of_serving() == 1 + 10
    party.move(id, :plate(0), 0)

    // The newcomer's plate is empty, so there's a gap of nine as well.
    expect party.price_of_serving() == sulks + 9
  }
}

test "RAMEN, CARB and SHORN can be served" {
  circus = party_after(:classic(:circus), ["trampoline acrobats", "ramen acrobat pilots"])
  expect circus.grumbles_in(1) == 6
  expect party_after(:classic(:circus), ["trampoline acrobats", "pralines tomato carb"]).served.size
    == 2
  expect party_after(:classic(:seaside), [
    "sandcastle seashore",
    "ceased atlases shorn",
  ]).served.size == 2
}

table beats_the_baker(cake: Cake) -> Str? {
  :classic(:birthday)  => "cahoot masters creel, achoo terms creel sat, oho term creel sat sac"
  :classic(:garden)    => "flower errands genus, lower darns genus ref, low sand genus ref err"
  :classic(:concert)   => "coarse concord truth, cores croon truth cad, rec croon hurt cad sot"
  :classic(:winter)    => "plaice earthen brief, place neath brief ire, ape then brief ire lac"
  :classic(:halloween) => "hating scarcer mower, night racer mower sac, gin racer worm sac the"
  :classic(:wedding)   => "theater gamier swear, teeth gamer swear air, tee gram swear air the"
  else                 => none
}

test "the baker can be beaten on each of the six cakes where the score to match is 12" {
  for cake in the_twelve.filter(cake => cake.par() == 12) {
    later = beats_the_baker(cake) else panic("no way is known")
    rounds = "{known_rounds(cake)[0]}, {later}"
    party = party_after(cake, rounds.split_text(", ").list())
    expect party.is_over() and party.grumbles() == 11
  }
}
