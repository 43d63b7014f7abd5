// The text that people send, and the limits on it. Sizes are in bytes.
import unicode
import ./alphabet { looks_blank }

pub type RegionCode = Text where is_region_code(it), "must be 1 to 32 of a-z, 0-9 and -"

// A headword, a spelling or a name.
pub type Word = Text
  where is_word(it), "must be one line of 1 to 200 bytes, with no space around it"

// A new headword. One that's already saved is just a Word, and may look blank.
pub type VisibleWord = Word where not looks_blank(it), "must have a character that can be seen"

// A gloss, an example sentence or its translation.
pub type Prose = Text
  where it.size <= 2_000 and not unicode.trim(it).is_empty(), "must have 1 to 2,000 bytes of text"

const region_code_bytes = ascii_set("abcdefghijklmnopqrstuvwxyz0123456789-")

fn is_region_code(text: Str) -> Bool {
  1 <= text.size <= 32 and text.bytes.all(byte => region_code_bytes.has(byte))
}

fn is_word(text: Str) -> Bool {
  1 <= text.size <= 200
    and unicode.trim(text) == text
    and not text.chars.any(char => char.is_unsafe_to_print() or char is '\n' | '\t')
}
