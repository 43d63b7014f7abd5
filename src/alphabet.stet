// The project's alphabet, in which several characters may form one letter, and the order that it
// puts words in.
import unicode
import server/store

pub const max_letters = 200
pub const max_letter_bytes = 32

// The letters are in order, and each is folded.
pub type Alphabet { pub readonly letters: List<Text> }
  claim @letters.size <= max_letters
  claim every letter in @letters { letter.size > 0 }

pub Alphabet is store.Row

// The position of a letter that's empty, too long, or the same as an earlier one.
pub data BadLetter { at: Int }

pub fn Alphabet.new(written: [Text]) -> Alphabet {
  require written.size <= max_letters
  claim if succeeds {
    result.letters.size == written.size
      and every at, text in written { result.letters[at] == fold(text) }
  }

  var letters = List<Text>()
  for at, text in written {
    letter = fold(text)
    if not (1 <= letter.size <= max_letter_bytes) or letters.has(letter) { fail BadLetter { at } }
    letters.push(letter)
  }

  Alphabet { letters }
}

// A new project starts with this one.
pub fn southern_quechua() -> Alphabet {
  Alphabet {
    letters: [
      "a", "ch", "chh", "ch'", "h", "i", "k", "kh", "k'", "l", "ll", "m", "n", "ñ",
      "p", "ph", "p'", "q", "qh", "q'", "r", "s", "sh", "t", "th", "t'", "u", "w", "y",
    ],
  }
}

// Removes the differences that come from a keyboard and not from the word: characters that nobody
// can see, whether an accent is a character of its own, and the kind of apostrophe or space.
pub fn normalize(word: Str) -> Text { unicode.nfc(as_read(word)) }

// Removes its case too, for sorting and searching.
pub fn fold(word: Str) -> Text {
  plain = as_read(word)
  if plain.is_ascii() { return plain.lower_ascii() }

  // Folding the case turns a capital Ꞌ into the apostrophe ꞌ.
  unicode.nfc(unicode.fold_simple(unicode.nfd(plain))).replace("ꞌ", "'")
}

// Whether it has nothing but invisible characters and spaces.
pub fn looks_blank(word: Str) -> Bool { unicode.trim(as_read(word)).is_empty() }

// Returns none for a character that's read as itself.
fn substitute_for(char: Char) -> Str? {
  match char {
    '’' | 'ʼ' | 'ꞌ' | '´' | '`' | '‘' | 'ʻ' => "'"
    '\u{1fef}' | '\u{1ffd}' => "'"  // Unicode defines these as the same as ` and ´.
    '\u{ad}' | '\u{200b}' | '\u{200c}' | '\u{200d}' | '\u{2060}' | '\u{feff}' => ""
    '\u{a0}' => " "
    else => none
  }
}

// This comes before accents are composed, since an invisible character can stand before one.
fn as_read(word: Str) -> Text {
  if word.is_ascii() { return word.replace("`", "'") }  // This is quicker, for most words.
  var done = "", start = 0
  for (at, char) in unicode.char_indices(word) {
    substitute = substitute_for(char) else continue
    done.add(word[start..at])
    done.add(substitute)
    start = at + char.utf8_size()
  }

  done + word[start..]
}

// The position of the longest of `letters` that `text` starts with.
spec fn longest_match(letters: [Text], text: [u8]) -> Int? {
  claim (result is none) == every letter in letters { not text.starts_with(letter.bytes) }
  claim if result is some(found) {
    0 <= found < letters.size
      and text.starts_with(letters[found].bytes)
      and every letter in letters {
        if text.starts_with(letter.bytes) { letter.size <= letters[found].size }
      }
  }

  last = letters.last() else return none
  earlier = longest_match(letters[..letters.size - 1], text)
  if not text.starts_with(last.bytes) { return earlier }
  if earlier is some(found) and letters[found].size >= last.size {
    earlier
  } else {
    letters.size - 1
  }
}

fn Alphabet.first_letter(self, text: [u8]) -> Int? {
  claim result == longest_match(@letters, text)

  var longest: Int? = none
  for at, letter in @letters {
    invariant longest == longest_match(@letters[..at], text)

    if not text.starts_with(letter.bytes) { continue }
    if longest is some(found) and @letters[found].size >= letter.size { continue }
    longest = at
  }

  longest
}

// One item of a sort key. It's small because an edition holds the keys of all its entries at once.
pub type Rank = i16

// The key that a text should have. Each letter is one item, which is its position in the alphabet.
// A space comes before every letter. Anything else comes after them all, in Unicode's order.
spec fn ranks(letters: [Text], text: [u8]) -> [Int] {
  byte = text.first() else return []
  if longest_match(letters, text) is some(found) and letters[found].size > 0 {
    return [found] + ranks(letters, text[letters[found].size..])
  }

  [if byte == ' ' { -1 } else { max_letters + byte }] + ranks(letters, text[1..])
}

pub spec fn Alphabet.key_of(self, word: Text) -> [Int] { ranks(@letters, fold(word).bytes) }

// Words are in alphabetical order when their keys are in ascending order.
pub fn Alphabet.sort_key(self, word: Str) -> List<Rank> {
  claim result == ranks(@letters, fold(word).bytes)

  folded = fold(word)
  var key = List<Rank>(), rest = folded.bytes
  key.reserve(folded.size)
  while not rest.is_empty() {
    invariant key + ranks(@letters, rest) == ranks(@letters, folded.bytes)

    if @first_letter(rest) is some(found) {
      key.push(Rank(found))
      rest = rest[@letters[found].size..]
    } else {
      key.push(if rest[0] == ' ' { -1 } else { max_letters + Rank(rest[0]) })
      rest = rest[1..]
    }
  }

  key
}

// `at` is a word's position in the list that was sorted.
pub data Ranked { at: Int, key: List<Rank> }

// Puts words in alphabetical order. Those that are spelled alike stay in the order they came in.
pub fn Alphabet.sort(self, words: [Text]) -> List<Ranked> {
  claim result.size == words.size
  claim every at in 0..words.size {
    any word in result { word.at == at }
  }

  claim every word in result {
    0 <= word.at < words.size and word.key == ranks(@letters, fold(words[word.at]).bytes)
  }

  claim every i in 1..result.size { result[i - 1].key <= result[i].key }
  claim keeps_ties_in_order(result)

  sorted_by_key(List.filled_by(words.size, at => Ranked { at, key: @sort_key(words[at]) }))
}

// Homograph numbers rely on this.
pub spec fn keeps_ties_in_order(sorted: [Ranked]) -> Bool {
  every j in 0..sorted.size {
    every i in 0..j {
      if sorted[i].key == sorted[j].key { sorted[i].at < sorted[j].at }
    }
  }
}

fn sorted_by_key(take ranked: List<Ranked>) -> List<Ranked> {
  proved require every at, word in ranked { word.at == at }
  claim is_permutation(result, old ranked)
  claim every i in 1..result.size { result[i - 1].key <= result[i].key }
  claim keeps_ties_in_order(result)

  ranked.sort_by(word => word.key[..])
  ranked
}
