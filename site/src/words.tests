expect is_word("chocolate") and is_word("ace") and is_word("gnu")
expect not is_word("") and not is_word("at") and not is_word("choco") and not is_word("ace act")

expect has_everyday_anagram("eacolt")
expect not has_everyday_anagram("eacol")

// "Gnu" is accepted, but it's "gun" that makes these letters worth a nudge.
expect has_everyday_anagram("ngu")
expect is_word("nth") and not has_everyday_anagram("htn")
expect ["shorn", "carb", "ramen"].all(word => is_word(word) and not everyday_words.has(word))

expect is_word("theater") and is_word("center") and not is_word("theatre") and not is_word("centre")

test "every word is three or more small letters" {
  for word in all_words {
    expect word.size >= shortest_word and word.bytes.all(letter => letter is 'a'..='z')
  }
}

// These mainly demean people for their race, sexuality, disability or beliefs. Most aren't on any
// cake yet, and are here for when a new cake brings more of the dictionary with it.
const slurs = """
  abo beaner chinaman chink conchie coolie coon cretin dago darkie dyke fag faggot gook gringo gyp
  harelip homo honky injun jap kike kraut lesbo mongoloid moron mulatto negress nigger orientals
  paki paleface papist pickaninny polack ponce poof raghead redskin retard sambo shemale sissy
  spastic spaz spic squaw towelhead tranny wetback wog wop yid
  """

// These only look like forms of them.
const innocents = "spice spices spicy spicier spiciest"

test "no slur is listed, in any of its forms" {
  var listed = List<Text>()
  for slur in slurs.words() {
    stem = slur.strip_suffix("e") else (slur.strip_suffix("y") else slur)
    forms = [Text(slur), "{slur}s"]
      + ["ed", "es", "ic", "ies", "ier", "iest", "ing", "ous", "y"].map(ending => "{stem}{ending}")
    listed += forms.filter(form => is_word(form) and not innocents.words().list().has(form))
  }

  expect listed == []
}

test "a word that's merely coarse or anatomical is accepted, and no hint offers it" {
  for word in "anal anus barf breast clitoral douche fart labia penis pissers testicle tosser".words() {
    expect is_word(word) and not everyday_words.has(word)
  }
}
