// The spellings that researchers have heard, and the sounds that can stand for each other.
import server/store
import ./rejection { Rejection }
import ./spellings { plain_apostrophes, Sound, Spelling, Syllables }
import ./swaps

const max_substitutions = 1_000

// The lower a substitution's cost, the more alike its sounds are.
pub type Cost = Int where 1 <= it <= 100
pub data Substitution { from: Sound, to: Sound, cost: Cost }

// Spellings that share a headword are variants of one word.
pub data Form { syllables: Syllables, headword: Spelling }

// A form is listed under every arrangement of its syllables, so a search needn't try any.
data FormIndexes { arrangement: store.Index<Text>, headword: store.Index<Spelling> }

FormIndexes is store.Indexes<Spelling, Form> {
  fn add_keys(edit self, _spelling: Spelling, form: Form) {
    claim every key: Spelling {
      @headword.has(key) == ((old @headword).has(key) or key == form.headword)
    }

    for spelled, _ in swaps.arrangements(form.syllables) { @arrangement.add(spelled) }
    @headword.add(form.headword)
  }
}

pub type Lexicon {
  forms: store.Table<Spelling, Form, store.InMemory, FormIndexes> = store.Table(),
  substitutions: store.Table<(Sound, Sound), Cost> = store.Table(),  // by `sound_pair`
}

pub Lexicon is store.Tables

pub fn Lexicon.new() -> Lexicon { Lexicon {} }

// ## Spellings

pub fn Lexicon.form(self, spelling: Spelling) -> Form {
  @forms.get(spelling) else fail Rejection(:missing, "there's no spelling {spelling}")
}

pub spec fn Lexicon.stored_form(self, spelling: Spelling) -> Form? { @forms.row(spelling) }

spec fn Lexicon.breaks(self, spelling: Spelling) -> Syllables? { @forms.row(spelling)?.syllables }

// Adds a spelling such as "ma-ta-tu". If it's known, any hyphens replace its syllable breaks.
pub fn Lexicon.add_spelling(edit self, typed: Str) {
  claim every known: Spelling {
    if (old self).breaks(known) is some(was) and @breaks(known) != some(was) {
      typed.has('-') and spellings.read_spelling(typed) returns sent and sent == known
    }
  }

  spelling = spellings.read_spelling(typed)
  if @forms.has(spelling) and not typed.has('-') { return }
  headword = @forms.get(spelling)?.headword else spelling
  @forms.put(spelling, Form { syllables: spellings.read_syllables(typed), headword })
}

// Returns the forms whose syllables can be arranged to spell `letters`.
pub fn Lexicon.arranged_as(self, letters: Str) -> List<(Spelling, Form)> {
  @forms.all_with_key(it => it.arrangement, letters).to_list()
}

// Returns whether any arrangement of any form begins this way.
pub fn Lexicon.has_prefix(self, prefix: Str) -> Bool {
  var rows = @forms.all_by(it => it.arrangement).with_prefix(prefix)
  rows.next() is not none
}

// ## Words

// Returns all the spellings of this one's word, in alphabetical order.
pub fn Lexicon.variants(self, spelling: Spelling) -> List<Spelling> {
  claim if succeeds { result.has(spelling) }

  @forms.all_with_key(it => it.headword, @form(spelling).headword).keys()
}

// Every spelling but these has the form that it had before.
pub spec fn Lexicon.differs_only_in(self, before: Lexicon, members: [Spelling]) -> Bool {
  every other: Spelling {
    members.has(other) or @stored_form(other) == before.stored_form(other)
  }
}

spec fn Lexicon.has_same_breaks(self, before: Lexicon) -> Bool {
  every spelling: Spelling { @breaks(spelling) == before.breaks(spelling) }
}

// Joins two words, which take the headword of `into`.
pub fn Lexicon.group(edit self, spelling: Spelling, into: Spelling) {
  claim if succeeds { @differs_only_in(old self, (old self).variants(spelling)) }
  claim @has_same_breaks(old self)

  @set_headword(@variants(spelling), @form(into).headword)
}

// Makes a spelling a word of its own.
pub fn Lexicon.ungroup(edit self, spelling: Spelling) {
  claim if succeeds { @differs_only_in(old self, (old self).variants(spelling)) }
  claim @has_same_breaks(old self)

  others = @variants(spelling).filter(other => other != spelling)
  if @form(spelling).headword == spelling and others.first() is some(successor) {
    @set_headword(others, successor)
  }

  @set_headword([spelling], spelling)
}

fn Lexicon.set_headword(edit self, members: [Spelling], headword: Spelling) {
  claim @differs_only_in(old self, members)
  claim @has_same_breaks(old self)

  for member in members { @forms.put(member, Form { ..@form(member), headword }) }
}

// ## Substitutions

// A substitution works both ways, so its key has the two sounds in alphabetical order.
fn sound_pair(first: Str, second: Str) -> (Sound, Sound) {
  a = spellings.read_sound(first)
  b = spellings.read_sound(second)
  if a == b {
    fail Rejection(:invalid, "a substitution needs two different sounds")
  }

  in_order(a, b)
}

fn in_order(a: Sound, b: Sound) -> (Sound, Sound) {
  if a < b { (a, b) } else { (b, a) }
}

pub fn Lexicon.set_substitution(edit self, first: Str, second: Str, cost: Cost) {
  pair = sound_pair(first, second)
  if @substitutions.size() >= max_substitutions and not @substitutions.has(pair) {
    fail Rejection(:limit, "there can be at most {max_substitutions} substitutions")
  }

  @substitutions.put(pair, cost)
}

pub fn Lexicon.remove_substitution(edit self, first: Str, second: Str) {
  pair = sound_pair(first, second)
  if not @substitutions.has(pair) { fail Rejection(:missing, "there's no such substitution") }
  @substitutions.remove(pair)
}

// Returns each substitution twice, once for each direction.
pub fn Lexicon.all_substitutions(self) -> List<Substitution> {
  var both_ways = List<Substitution>()
  for ((a, b), cost) in @substitutions.all().to_list() {
    both_ways.push(Substitution { from: a, to: b, cost })
    both_ways.push(Substitution { from: b, to: a, cost })
  }

  both_ways
}

// ## Older data

// A key that was saved with another apostrophe than '.
pub type OlderKey = spelling(Spelling) | sounds(Sound, Sound)

pub fn Lexicon.older_keys(self) -> List<OlderKey> {
  var keys = List<OlderKey>()
  for row in @forms.all() {
    if not is_plain(row.key()) { keys.push(:spelling(row.key())) }
  }

  for (a, b) in @substitutions.all().keys() {
    if not is_plain(a + b) { keys.push(:sounds(a, b)) }
  }

  keys
}

fn is_plain(text: Str) -> Bool { plain_apostrophes(text) == text }

// Moves a row to its plain key. A spelling that's already there keeps its syllable breaks.
pub fn Lexicon.convert(edit self, key: OlderKey) {
  match key {
    :spelling(older) => @convert_spelling(older)
    :sounds(a, b) => @convert_substitution((a, b))
  }
}

fn Lexicon.convert_spelling(edit self, older: Spelling) {
  form = @form(older)
  spelling: Spelling = plain_apostrophes(older)
  @forms.remove(older)
  if not @forms.has(spelling) {
    syllables = form.syllables.map(part => plain_apostrophes(part))
    @forms.insert(spelling, Form { ..form, syllables })
  }

  heads = [form.headword, @form(spelling).headword]
  headword: Spelling = min(plain_apostrophes(heads[0]), plain_apostrophes(heads[1]))
  for head in heads.filter(head => head != headword) {
    @set_headword(@forms.all_with_key(it => it.headword, head).keys(), headword)
  }
}

fn Lexicon.convert_substitution(edit self, older: (Sound, Sound)) {
  cost = @substitutions.get(older) else panic("older_keys found it")
  @substitutions.remove(older)
  pair = in_order(plain_apostrophes(older.0), plain_apostrophes(older.1))
  if pair.0 != pair.1 {
    @substitutions.put(pair, min(cost, @substitutions.get(pair) else cost))
  }
}
