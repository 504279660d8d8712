// The built-in word list. To keep the page small, it has only the words that some cake can spell.

pub const shortest_word = 3

const everyday_text: Str = embed "words/everyday.txt"
const rarer_text: Str = embed "words/rarer.txt"

// Guests accept the rarer words too, but nobody is ever nudged toward one.
pub const everyday_words: List<Text> = list_words(everyday_text)
const all_words: Set<Text> = Set.of(everyday_words + list_words(rarer_text))

fn list_words(text: Str) -> List<Text> {
  var words = List<Text>()
  for word in text.words() { words.push(word) }
  words
}

pub fn is_word(letters: Str) -> Bool { all_words.has(letters) }

pub fn has_anagram(letters: [u8]) -> Bool { all_words.any(word => is_anagram(word, letters)) }

pub fn has_everyday_anagram(letters: Str) -> Bool {
  everyday_words.any(word => is_anagram(word, letters))
}

// This runs on thousands of words at every move, so most are ruled out before they're sorted.
fn is_anagram(word: [u8], letters: [u8]) -> Bool {
  word.size == letters.size
    and word.all(letter => letters.has(letter))
    and word.sorted() == letters.sorted()
}
