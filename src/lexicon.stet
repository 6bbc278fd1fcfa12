// The spellings that researchers have heard.
import server/store
import ./rejection { Rejection }
import ./spellings { Spelling, Syllables }

pub data Form { syllables: Syllables }

pub type Lexicon { forms: store.Table<Spelling, Form> = store.Table() }

pub Lexicon is store.Tables

pub fn Lexicon.new() -> Lexicon { Lexicon {} }

pub fn Lexicon.form(self, spelling: Spelling) -> Form {
  @forms.get(spelling) else fail Rejection(:missing, "there's no spelling {spelling}")
}

// Adds a spelling such as "ma-ta-tu", or corrects the syllable breaks of one that's known.
pub fn Lexicon.add_spelling(edit self, typed: Str) {
  @forms.put(spellings.read_spelling(typed), Form { syllables: spellings.read_syllables(typed) })
}
