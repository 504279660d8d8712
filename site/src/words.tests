import ./helpers { the_twelve, can_spell, fingerprint }

expect is_word("chocolate") and is_word("ace") and is_word("gnu")
expect not is_word("") and not is_word("at") and not is_word("choco") and not is_word("ace act")

expect has_everyday_anagram("eacolt")
expect not has_everyday_anagram("eacol")

// "Gnu" is accepted, but it's "gun" that makes these letters worth a nudge.
expect has_everyday_anagram("ngu")
expect is_word("nth") and not has_everyday_anagram("htn")
expect ["shorn", "carb", "ramen"].all(word => is_word(word) and not everyday_words.has(word))

expect is_word("theater") and is_word("center") and not is_word("theatre") and not is_word("centre")

expect ["cake", "milk", "jam", "guest", "happy"].all(word => everyday_words.has(word))

test "the twelve accept and suggest just the words that they did before there was a cake of the day" {
  cakes = the_twelve.map(cake => cake.letters())
  var accepted = List<Text>()
  for word in all_words {
    if cakes.any(letters => can_spell(letters, word)) { accepted.push(word) }
  }

  suggested = everyday_words.filter(word => cakes.any(letters => can_spell(letters, word)))
  expect (accepted.size, fingerprint(accepted.sorted().join(" "))) == (13_724, 860_002_880)
  expect (suggested.size, fingerprint(suggested.join(" "))) == (4836, 828_948_580)
}

test "names, abbreviations and Roman numerals aren't listed" {
  for word in "america avg bldg dept govt london mph obj pkg qty september susan viii xiv".words() {
    expect (word, is_word(word)) == (word, false)
  }
}

test "every word is three or more small letters" {
  for word in all_words {
    expect word.size >= shortest_word and word.bytes.all(letter => letter is 'a'..='z')
  }
}

// These mainly demean people for their race, sexuality, disability or beliefs. Some aren't on any
// cake yet, and are here for when a new cake brings more of the dictionary with it.
const slurs = """
  abo beaner blackamoor chinaman chink commie conchie coolie coon cretin dago darkie dyke fag
  faggot fagot gimp golliwog gook gringo gyp gypster gypsy harelip homo honky injun jap kike kraut
  lesbo mick midget mongol mongoloid moron mulatto negress negro negroid nigga nigger octoroon
  orientals paki paleface papist pickaninny pinko polack ponce poof poofter quadroon raghead
  redneck redskin retard sambo shemale sissy slut sodomite spastic spaz spic squaw towelhead
  tranny wetback whitey wog wop yid
  """

// These only look like forms of them.
const innocents = "honked honking japes spice spiced spices spicing spicy spicier spiciest"

test "no slur is listed, in any of its forms" {
  var listed = List<Text>()
  for slur in slurs.words() {
    stem = slur.strip_suffix("e") else (slur.strip_suffix("y") else slur)
    forms = [Text(slur), "{slur}s"]
      + ["ed", "es", "ic", "ies", "ier", "iest", "ing", "ous", "y"].map(ending => "{stem}{ending}")
    listed += forms.filter(form => is_word(form) and not innocents.words().list().has(form))
  }

  expect listed == []
}

const coarse = """
  anal anus barf boob breast bum butt clitoral crappy damn douche fart labia penis pissers poop
  scrotum testicle tosser vagina
  """

test "a word that's merely coarse or anatomical is accepted, and no hint offers it" {
  for word in coarse.words() { expect is_word(word) and not everyday_words.has(word) }
}

// The owner has decided that the list stays as it is, though it leaves these out.
expect ["ass", "crap", "porn"].all(word => not is_word(word))
