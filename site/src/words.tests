import test_tabs
import ./helpers { all_cakes, can_spell, fingerprint, the_twelve }
import ./player { open_quietly, portions, serve_rounds, spell }

expect is_word("chocolate") and is_word("ace") and is_word("gnu")
expect not is_word("") and not is_word("at") and not is_word("choco") and not is_word("ace act")

expect has_everyday_anagram("eacolt")
expect not has_everyday_anagram("eacol")

// "Gnu" is accepted, but it's "gun" that makes these letters worth a nudge.
expect has_everyday_anagram("ngu")
expect is_word("nth") and not has_everyday_anagram("htn")
expect ["shorn", "carb", "ramen"].all(word => is_word(word) and not everyday_words.has(word))

expect is_word("theater") and is_word("center") and not is_word("theatre") and not is_word("centre")

expect ["cake", "milk", "jam", "guest", "happy"].all(word => everyday_words.has(word))

// The owner decides each change to the words that the twelve can spell.
test "the twelve accept and suggest just the words that the owner has settled on" {
  cakes = the_twelve.map(cake => cake.letters())
  var accepted = List<Text>()
  for word in all_words {
    if cakes.any(letters => can_spell(letters, word)) { accepted.push(word) }
  }

  suggested = everyday_words.filter(word => cakes.any(letters => can_spell(letters, word)))
  expect (accepted.size, fingerprint(accepted.sorted().join(" "))) == (13_729, 600_020_412)
  expect (suggested.size, fingerprint(suggested.join(" "))) == (4836, 828_948_580)
}

test "DONUT and RACCOONS can be served on Concert, though its hint costs less" with test_tabs {
  (round, price) = each(
    ("creator donut scorch", "6 grumbles"),
    ("torch raccoons trued", "10 grumbles, counting the argument"),
  )
  tab = open_quietly(address: "/?cake=concert")
  serve_rounds(tab, ["orchestra conductor"])
  tab.click("Hint")
  expect tab.is_visible("The baker's cards show a way with 5 grumbles. Ask again to see a word.")
  spell(tab, round)
  expect tab.is_visible("Everyone has a word. Serving now costs {price}.")
  tab.click("Serve")
  expect portions(tab).join(" ") == "{round} empty"
}

// These don't come from the dictionary. They're of the kinds that it's likeliest to lack: newer
// words, foods, and second spellings.
const ordinary_nouns = """
  adapter adviser advisor app avatar axe bagel barbecue barista blog blogger burrito catalog
  cellphone cupcake dialog donut doughnut download email emoji emoticon espresso gamer hashtag hoodie
  inbox laptop latte meme mocha muffin mustache nacho omelet panini podcast raccoon router selfie
  smartphone smoothie spreadsheet taco tortilla tweet ukulele upload username vegan webcam website
  wiki yogurt
  """

const ordinary_without_plurals = """
  chai edamame falafel feta gelato gray guacamole hummus kale kimchi matcha miso offline okay online
  pesto quinoa ramen salsa sushi tahini tofu wasabi
  """

// The owner picks the words to add, and hasn't ruled on these.
const known_gaps = "dialogs falafel kimchi matcha mochas panini paninis quinoa tahini"

test "an ordinary word and its plural are listed if any cake can spell them, but for known gaps" {
  var ordinary = list_words(ordinary_without_plurals)
  for noun in ordinary_nouns.words() {
    ordinary += [Text(noun), if noun.ends_with("x") { "{noun}es" } else { "{noun}s" }]
  }

  cakes = all_cakes().map(cake => cake.letters())
  missing =
    ordinary.filter(word => not is_word(word) and cakes.any(letters => can_spell(letters, word)))
  expect missing.sorted() == list_words(known_gaps)
}

test "names, abbreviations and Roman numerals aren't listed" {
  for word in "america avg bldg dept govt london mph obj pkg qty september susan viii xiv".words() {
    expect (word, is_word(word)) == (word, false)
  }
}

test "every word is three or more small letters" {
  for word in all_words {
    expect word.size >= shortest_word and word.bytes.all(letter => letter is 'a'..='z')
  }
}

const coarse = """
  anal anus barf boob breast bum butt clitoral crappy damn douche fart labia penis pissers poop
  scrotum testicle tosser vagina
  """

test "a word that's merely coarse or anatomical is accepted, and no hint offers it" {
  for word in coarse.words() { expect is_word(word) and not everyday_words.has(word) }
}

test "the baker's own words, which a hint may offer too, are listed and aren't coarse" {
  for cake in all_cakes() {
    for guests in 2..=5 {
      for word in cake.known_division(guests) {
        expect is_word(word) and not coarse.words().list().has(word)
      }
    }
  }
}

// The owner has decided that the list stays as it is, though it leaves these out.
expect ["ass", "crap", "porn"].all(word => not is_word(word))
