// A plain model of the dictionary, written from README.md and NOTES.md. It calls none of the
// server's code. session.tests compares the two.
import ./access { Role }
import ./evidence { Quote }
import ./examples { Consent, Year }
import ./protocol { ExamplePage, MeaningPage, Reply }
import ./rejection { Code }
import ./views { Ranked }

// With so few of each, the steps often meet.
pub type Word = bao | mbao | mbau
pub type Sense = coin | fare | note | wood
pub type Person = kevo | otis | shiku
pub type Place = dandora | kibera
pub type Tape = t0 | t1 | t2 | t3 | t4 | t5 | t6 | t7 | t8 | t9

pub table Season | year: Year {
  early          | 2019
  middle         | 2020
  late           | 2021
}

pub data Heard { sense: Sense, person: Person, consent: Consent, place: Place, season: Season }

// ## What's saved

pub data Entry { word: Word, gloss: Text }

pub data Book {
  senses: Map<Sense, Entry> = Map(),
  heard: Map<Tape, Heard> = Map(),
  withdrawn: Set<Tape> = Set(),
}

pub fn Book.define(edit self, sense: Sense, entry: Entry) {
  if @senses.has(sense) { fail Code.exists }
  @senses[sense] = entry
}

pub fn Book.record(edit self, tape: Tape, row: Heard) {
  if @withdrawn.has(tape) { fail Code.withdrawn }
  if @heard.has(tape) { fail Code.exists }
  if not @senses.has(row.sense) { fail Code.missing }
  @heard[tape] = row
}

pub fn Book.set_consent(edit self, tape: Tape, consent: Consent) {
  if @withdrawn.has(tape) { fail Code.withdrawn }
  edit row = @heard.get(tape) else fail Code.missing
  row.consent = consent
}

pub fn Book.withdraw(edit self, tape: Tape) {
  if @heard.swap_remove(tape) is none and not @withdrawn.has(tape) { fail Code.missing }
  @withdrawn.add(tape)
}

pub fn Book.withdraw_speaker(edit self, person: Person) {
  tapes = @tapes_where(row => row.person == person)
  if tapes.is_empty() { fail Code.missing }
  for tape in tapes { @withdraw(tape) }
}

// The tapes are in order of id.
pub fn Book.tapes_where(self, is_wanted: fn(Heard) -> Bool) -> List<Tape> {
  Tape.all.filter(tape => @heard.get(tape) is some(row) and is_wanted(row))
}

// ## Reading

pub type Narrowing = at(Place) | since(Season) | until(Season) | only(Consent)

// At most two, since a filter with all four parts would seldom find anything.
pub type Sieve = List<Narrowing> where it.size <= 2

pub data Sifter {
  place: Place? = none,
  since: Season? = none,
  until: Season? = none,
  only: Consent? = none,
}

pub fn Sifter.new(sieve: Sieve) -> Sifter {
  var sifter = Sifter {}
  for narrowing in sieve {
    match narrowing {
      :at(place) => sifter.place = place
      :since(season) => sifter.since = season
      :until(season) => sifter.until = season
      :only(consent) => sifter.only = consent
    }
  }

  sifter
}

fn Sifter.check(self) {
  if (@since else :early).year > (@until else :late).year { fail Code.invalid }
}

fn Sifter.passes(self, row: Heard, role: Role) -> Bool {
  if role is :reader and row.consent is :research { return false }
  (@place else row.place) == row.place
    and (@only else row.consent) == row.consent
    and (@since else :early).year <= row.season.year <= (@until else :late).year
}

type Item = meaning(Sense, Entry, List<Tape>) | example(Tape)

// `items` is the part of the view that hasn't been shown.
pub type View { role: Role, sifter: Sifter, min_speakers: Int?, items: List<Item> }

fn Book.voices(self, tapes: [Tape]) -> Int {
  Person.all.count(person => tapes.any(tape => @heard.get(tape)?.person == some(person)))
}

pub fn Book.meanings(self, role: Role, word: Word?, sifter: Sifter, min_speakers: Int) -> View {
  sifter.check()
  var ranked = List<(Int, Item)>()
  for sense in Sense.all {
    entry = @senses.get(sense) else continue
    if word is some(wanted) and entry.word != wanted { continue }
    tapes = @tapes_where(row => row.sense == sense and sifter.passes(row, role))
    if @voices(tapes) >= min_speakers {
      ranked.push((@voices(tapes), :meaning(sense, entry, tapes)))
    }
  }

  View { role, sifter, min_speakers, items: ranked.sorted_by(pair => -pair.0).map(pair => pair.1) }
}

pub fn Book.examples(self, role: Role, sense: Sense, sifter: Sifter) -> View {
  sifter.check()
  if not @senses.has(sense) { fail Code.missing }
  tapes = @tapes_where(row => row.sense == sense and sifter.passes(row, role))
  View { role, sifter, min_speakers: none, items: tapes.map(tape => Item.example(tape)) }
}

fn View.quote(self, now: Book, tape: Tape) -> Quote? {
  row = try now.heard.get(tape)
  if not @sifter.passes(row, @role) { return none }
  Quote {
    id: tape.name,
    spelling: "mbao",
    text: "words of {tape.name}",
    speaker: if @role is :reader { none } else { row.person.name },
    neighborhood: row.place.name,
    year: row.season.year,
    consent: row.consent,
  }
}

fn View.ranked(self, now: Book, item: Item) -> Ranked? {
  :meaning(sense, entry, tapes) = item else return none
  left = tapes.filter(tape => @quote(now, tape) is not none)
  if now.voices(left) < (try @min_speakers) { return none }
  Ranked {
    id: sense.name,
    spelling: entry.word.name,
    gloss: entry.gloss,
    speakers: now.voices(left),
    examples: left.size,
    quotes: left.first_items(3).filter_map(tape => @quote(now, tape)),
  }
}

// Returns the next page, which has this cursor unless it's the last.
pub fn View.turn(edit self, now: Book, limit: Size, id: Int) -> Reply {
  var meanings = List<Ranked>(), quotes = List<Quote>()
  while @items.first() is some(item) {
    ranked = @ranked(now, item)
    quote = if item is :example(tape) { @quote(now, tape) } else { none }
    if meanings.size + quotes.size == limit and (ranked is not none or quote is not none) { break }
    if ranked is some(shown) { meanings.push(shown) }
    if quote is some(shown) { quotes.push(shown) }
    @items.remove(0)
  }

  cursor: Int? = if @is_finished() { none } else { id }
  if @min_speakers is none { return :examples(ExamplePage { examples: quotes, cursor }) }
  :meanings(MeaningPage { meanings, cursor })
}

pub fn View.is_finished(self) -> Bool { @items.is_empty() }
