fn sorted(alphabet: Alphabet, words: [Text]) -> List<Text> {
  alphabet.sort(words).map(word => words[word.at])
}

fn expect_order(alphabet: Alphabet, words: [Text]) {
  expect sorted(alphabet, words.reversed()) == words
}

test "the longest matching letter counts as one" {
  quechua = southern_quechua()
  expect_order(quechua, ["chaki", "chuqllu", "chhalla", "ch'aki", "hatun"])
  expect_order(quechua, ["lawa", "luqt'u", "llama", "nuna", "ñawi", "pacha"])
  expect_order(quechua, ["aku", "akha", "ak'a", "alqu", "allin"])
  expect quechua.sort_key("chhalla").size == 4
}

test "the longest letter wins wherever it is in the alphabet, and there's no going back" {
  expect Alphabet(["chh", "ch", "c", "h"]).sort_key("chhchch") == [0, 1, 1]
  expect Alphabet(["a", "ab", "bc", "c"]).sort_key("abc") == [1, 3]
}

test "case, composed accents and the kind of apostrophe make no difference" {
  quechua = southern_quechua()
  typed = each("CH'AÑA", "ch’an\u{303}a", "Chʼaña", "chꞌaña", "CHꞋAN\u{303}A")
  expect quechua.sort_key(typed) == quechua.sort_key("ch'aña")
  expect Alphabet(["Q’", "N\u{303}"]).letters == ["q'", "ñ"]
}

test "a dotted capital I and a final sigma are no exceptions" {
  (a, b) = each(("İnti", "I\u{307}nti"), ("ΟΣ", "ος"))
  expect southern_quechua().sort_key(a) == southern_quechua().sort_key(b)
}

test "every character folds as its separate accents and its capital do" {
  for code in 0..0x30000 {
    char = Char.of(u32(code)) else continue
    folded = fold("{char}")
    expect fold(unicode.nfd("{char}")) == folded

    // Only Turkish and Azerbaijani pair I with the dotless ı.
    if char != 'ı' { expect fold("{unicode.upper_char(char)}") == folded }
  }
}

// As README.md lists them.
table Apostrophe | char: Char {
  straight       | '\u{27}'
  grave          | '\u{60}'
  acute          | '\u{b4}'
  turned_comma   | '\u{2bb}'
  modifier       | '\u{2bc}'
  opening_quote  | '\u{2018}'
  closing_quote  | '\u{2019}'
  saltillo       | '\u{a78c}'
}

// Sorting and homographs go by the key, searches and letters by `fold`, and repeats by `normalize`.
fn expect_filed_alike(a: Str, b: Str) {
  expect southern_quechua().sort_key(a) == southern_quechua().sort_key(b)
  expect fold(a) == fold(b) and normalize(a) == normalize(b)
}

test "no choice of apostrophes changes where a word is filed" (
  parts: [(Text, Apostrophe)],
  end: Text,
) {
  typed = parts.map(((text, apostrophe)) => "{text}{apostrophe.char}").join("")
  straight = parts.map(((text, _)) => "{text}'").join("")
  expect_filed_alike(typed + end, straight + end)
}

// As README.md lists them.
table Invisible    | char: Char {
  soft_hyphen      | '\u{ad}'
  zero_width_space | '\u{200b}'
  non_joiner       | '\u{200c}'
  joiner           | '\u{200d}'
  word_joiner      | '\u{2060}'
  byte_order_mark  | '\u{feff}'
}

test "no invisible character changes where a word is filed" (
  parts: [(Text, Invisible)],
  end: Text,
) {
  pasted = parts.map(((text, invisible)) => "{text}{invisible.char}").join("")
  expect_filed_alike(pasted + end, parts.map(((text, _)) => text).join("") + end)
}

test "an invisible character doesn't part a letter, an accent from its letter, or two accents" {
  (start, end) = each(("ch", "´aki"), ("N", "\u{303}awi"), ("α\u{345}", "\u{301}"))
  expect_filed_alike("{start}{each(Invisible.all).char}{end}", start + end)
}

test "a no-break space is filed as a space" (words: [Text]) {
  expect_filed_alike(words.join("\u{a0}"), words.join(" "))
}

test "invisible characters and spaces look blank, unless there's something among them" (
  invisibles: [Invisible],
) {
  blank = invisibles.map(invisible => "{invisible.char}").join(each("", " ", "\u{a0}", "\u{3000}"))
  expect looks_blank(blank) and not looks_blank(blank + each("a", "´", "-") + blank)
}

test "just the listed characters are read as something else" {
  for code in 0..0x110000 {
    char = Char.of(u32(code)) else continue
    var expected = unicode.nfc("{char}")
    if Apostrophe.all.any(apostrophe => expected == "{apostrophe.char}") { expected = "'" }
    if Invisible.all.any(invisible => char == invisible.char) { expected = "" }
    if char == '\u{a0}' { expected = " " }
    expect normalize("{char}") == expected
  }
}

test "a space comes before the letters, and other characters after them" {
  expect_order(southern_quechua(), ["", "a", "a y", "aa", "ay", "a-a", "ab", "aé", "a中"])
  expect_order(Alphabet([]), ["a", "b", "ch", "d"])
}

test "words that are spelled alike keep their order" {
  expect sorted(southern_quechua(), ["inti", "Inti", "a", "INTI"]) == ["a", "inti", "Inti", "INTI"]
}

test "an empty, overlong or repeated letter is refused" {
  expect Alphabet(["a", each("", "A", "x".repeat(33))]) fails BadLetter { at: 1 }
}

test "the first alphabet is one that an editor could have set" {
  expect Alphabet(southern_quechua().letters) == southern_quechua()
}

test "two words have the same key only if they fold alike" (a: Text, b: Text) {
  quechua = southern_quechua()
  expect (quechua.sort_key(a) == quechua.sort_key(b)) == (fold(a) == fold(b))
}
