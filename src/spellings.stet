// How words are written. Whatever a client types is brought to one form here, so that "Ng’ombe" and
// "ng'ombe" are the same spelling.
import unicode
import ./rejection { Rejection }

const max_spelling_bytes = 48
const max_syllables = 8
const max_sound_bytes = 8

pub type Spelling = Text where 1 <= it.size <= max_spelling_bytes
pub type Syllables = List<Text> where 1 <= it.size <= max_syllables

// One side of a substitution. It's empty if the other side is a sound that may be dropped.
pub type Sound = Text where it.size <= max_sound_bytes

// Keyboards type ’, ‘, ʼ, ʻ or ` in place of '.
pub fn plain_apostrophes(text: Str) -> Text {
  claim min(text.size, 1) <= result.size <= text.size

  var plain = ""
  for c in text.chars {
    match c {
      '\u{2019}' | '\u{2018}' | '\u{2bc}' | '\u{2bb}' | '`' => plain.push('\'')
      else => plain.push_char(c)
    }
  }

  plain
}

// Digits count as letters, since "ma3" is a common way to write "matatu".
fn read_letters(typed: Str) -> Text {
  letters = plain_apostrophes(unicode.name_key(typed))
  if not letters.char_list().all(c => unicode.is_letter(c) or c.is_digit() or c == '\'') {
    fail Rejection(:invalid, "a spelling can only have letters, digits and apostrophes")
  }

  letters
}

// Ignores any syllable breaks.
pub fn read_spelling(typed: Str) -> Spelling {
  Spelling.of(read_letters(typed.replace("-", "")))
    else fail Rejection(:invalid, "a spelling has 1 to {max_spelling_bytes} bytes")
}

// Reads a spelling with hyphens between its syllables, such as "ma-ta-tu".
pub fn read_syllables(typed: Str) -> Syllables {
  parts = split_at_breaks(unicode.trim(typed)).map(part => read_letters(part))
  if parts.any(part => part.is_empty()) or parts.join("") != read_spelling(typed) {
    fail Rejection(:invalid, "a syllable break has to come between two letters")
  }

  Syllables.of(parts) else fail Rejection(:invalid, "a spelling has 1 to {max_syllables} syllables")
}

// With no hyphen, a known spelling keeps its breaks. So a word is made one syllable by ending it
// with its only hyphen, as in "doo-". Like any other, that hyphen can't follow white space.
fn split_at_breaks(word: Str) -> List<Str> {
  parts = word.split('-').list()
  [syllable, ""] = parts else return parts
  if syllable.char_list().last() is some(last) and not last.is_space() { [syllable] } else { parts }
}

pub fn read_sound(typed: Str) -> Sound {
  Sound.of(read_letters(typed))
    else fail Rejection(:invalid, "a sound has at most {max_sound_bytes} bytes")
}
