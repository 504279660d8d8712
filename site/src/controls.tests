import test_tabs { css, open_tab }
import ./helpers { arrange, cakes_from, can_spell, the_twelve }
import ./player { pick, type_letters }

test "the player isn't sent looking for a second word that isn't there" with test_tabs {
  tab = open_tab("/")
  pick(tab, :classic(:halloween))

  // This runs clockwise too, but it takes the S of SCARECROW.
  type_letters(tab, "nightmares")
  expect tab.texts(css(".controls p"))
    == ["That's a word, but the letters that are left don't make one. Try another."]
  tab.press("backspace")
  expect tab.texts(css(".controls p"))
    == ["That's one! Now tap Fern's plate, and spell the other word."]
}

const everyday_text: Str = embed "words/everyday.txt"
const rarer_text: Str = embed "words/rarer.txt"

test "a long first word is called one of the two just when the round can be finished from it" {
  set_time_limit(120s)
  cake = each(the_twelve + cakes_from("2027-03-01", 6))
  letters = cake.letters()
  text = "{everyday_text} {rarer_text}"
  listed = text.words().list().filter(word => can_spell(letters, word))
  whole_cake = letters.bytes.sorted()
  for at, word in listed.filter(word => word.size >= 8) {
    can_finish = listed.any(
      other => word.size + other.size == 18 and "{word}{other}".bytes.sorted() == whole_cake
    )
    guest = at % 2
    var party = Party(cake)
    arrange(edit party, if guest == 0 { "{word} " } else { " {word}" })
    expect (word, opening_advice(party.plates, guest).starts_with("That's one!"))
      == (word, can_finish)
  }
}
