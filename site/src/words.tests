expect is_word("chocolate") and is_word("ace") and is_word("gnu")
expect not is_word("") and not is_word("at") and not is_word("choco") and not is_word("ace act")

expect has_everyday_anagram("eacolt")
expect not has_everyday_anagram("eacol")

// "Gnu" is accepted, but it's "gun" that makes these letters worth a nudge.
expect has_everyday_anagram("ngu")
expect is_word("nth") and not has_everyday_anagram("htn")

test "every word is three or more small letters" {
  for word in all_words {
    expect word.size >= shortest_word and word.bytes.all(letter => letter is 'a'..='z')
  }
}
