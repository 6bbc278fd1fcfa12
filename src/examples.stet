// An example is one time that someone was heard using a word.
import json { Json }
import unicode
import server/store
import ./rejection { Rejection }
import ./spellings { plain_apostrophes, Spelling }

// Clients choose the ids. A label has just one way to be written, so that one speaker can't be
// counted as both "Otis" and "otis".
pub type Label = Text where is_label(it), "must be 1 to 64 of a-z, 0-9, '.', '_' and '-'"

pub type MeaningId = Label
pub type ExampleId = Label
pub type Speaker = Label

fn is_label(text: Str) -> Bool {
  1 <= text.size <= 64 and text.bytes.all(c => c is 'a'..='z' | '0'..='9' | '.' | '_' | '-')
}

pub type Prose = Text where 1 <= it.size <= 1_000
pub type Neighborhood = Text where 1 <= it.size <= 64
pub type Year = Int where 1000 <= it <= 9999

// A text or a gloss in a request. One that's already saved may be blank.
pub type NewProse = Prose
  where it.char_list().any(c => not c.is_space() and not is_control(c)),
    "can't be only white space and control characters"

fn is_control(c: Char) -> Bool { unicode.category(c) is :control }

// Who the speaker lets read an example: anyone, or only researchers and editors.
pub type Consent = public | research

pub Consent is Json

// What was heard. Once it's recorded, only its neighborhood and year can be corrected.
pub data Usage {
  spelling: Spelling,
  text: Prose,
  speaker: Speaker,
  neighborhood: Neighborhood,
  year: Year,
}

pub Usage is store.Row {
  version = 2

  fn upgrade(take old: UsageV1) -> Usage {
    Usage {
      spelling: plain_apostrophes(old.spelling),
      text: old.text,
      speaker: old.speaker,
      neighborhood: plain_place(old.neighborhood),
      year: old.year,
    }
  }
}

// Its spelling and neighborhood may have other apostrophes and spaces.
data UsageV1 {
  spelling: Spelling,
  text: Prose,
  speaker: Speaker,
  neighborhood: Neighborhood,
  year: Year,
}

pub UsageV1 is store.Row

pub data Example { meaning: MeaningId, consent: Consent, usage: Usage }

// A part that's none stays as it was.
pub data Correction { neighborhood: Neighborhood? = none, year: Year? = none }

// Makes the apostrophes plain, and each run of white space one space.
fn plain_place(text: Str) -> Text {
  claim min(text.size, 1) <= result.size <= text.size

  var plain = ""
  for c in plain_apostrophes(text).chars {
    if not c.is_space() { plain.push_char(c) } else if not plain.ends_with(" ") { plain.push(' ') }
  }

  plain
}

pub fn read_new_neighborhood(typed: Str) -> Neighborhood {
  place = read_neighborhood(typed)  // This turns tabs and line breaks into spaces.
  if place.has_controls() {
    fail Rejection(:invalid, "a neighborhood can't have a control character")
  }

  place
}

// This allows control characters, so that a filter can find any that are already saved.
pub fn read_neighborhood(typed: Str) -> Neighborhood {
  Neighborhood.of(plain_place(unicode.name_key(typed)))
    else fail Rejection(:invalid, "a neighborhood has 1 to 64 bytes")
}
