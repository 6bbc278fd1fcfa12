// A plain model of the dictionary, written from README.md and NOTES.md. It calls none of the
// server's code. session.tests compares the two.
import ./access { Role }
import ./evidence { Quote }
import ./examples { Consent, Year }
import ./protocol { ExamplePage, MeaningPage, Reply, SpeakerPage }
import ./rejection { Code }
import ./views { Counted, Ranked }

// With so few of each, the steps often meet.
pub type Sense = coin | fare | note | wood
pub type Speaker = amani | kevo | otis | shiku
pub type Tape = t0 | t1 | t2 | t3 | t4 | t5 | t6 | t7 | t8 | t9

pub table Word | spelling: Str {
  bao          | "bao"
  mbao         | "mbao"
  ngombe       | "ng'ombe"
}

pub table Place | neighborhood: Str {
  langata       | "lang'ata"
  south_b       | "south b"
}

pub table Season | year: Year {
  early          | 2019
  middle         | 2020
  late           | 2021
}

pub data Heard { sense: Sense, speaker: Speaker, consent: Consent, place: Place, season: Season }

// ## What's saved

pub data Entry { word: Word, gloss: Text }

pub data Book {
  headwords: [Word; 3] = [:bao, :mbao, :ngombe],  // by `Int(word)`
  senses: Map<Sense, Entry> = Map(),
  heard: Map<Tape, Heard> = Map(),
  withdrawn: Set<Tape> = Set(),
  people: List<List<Speaker>> = [],  // the codes of each one who's known, in order
  forgotten: List<Speaker> = [],     // once for each time
  commits: List<List<Topic>> = [],   // what each one edited
}

pub fn Book.variants(self, word: Word) -> List<Word> {
  Word.all.filter(other => @headwords[Int(other)] == @headwords[Int(word)])
}

pub fn Book.define(edit self, sense: Sense, entry: Entry) {
  if @senses.has(sense) { fail Code.exists }
  @senses[sense] = entry
}

pub fn Book.record(edit self, tape: Tape, row: Heard) {
  if @withdrawn.has(tape) { fail Code.withdrawn }
  if @heard.has(tape) { fail Code.exists }
  if not @senses.has(row.sense) { fail Code.missing }
  @heard[tape] = row
  if @codes_with(row.speaker).is_empty() { @people.push([row.speaker]) }
}

pub fn Book.correct(edit self, tape: Tape, place: Place?, season: Season?) {
  if place is none and season is none { fail Code.invalid }
  if @withdrawn.has(tape) { fail Code.withdrawn }
  edit row = @heard.get(tape) else fail Code.missing
  row.place = place else row.place
  row.season = season else row.season
}

pub fn Book.set_consent(edit self, tape: Tape, consent: Consent) {
  if @withdrawn.has(tape) { fail Code.withdrawn }
  edit row = @heard.get(tape) else fail Code.missing
  row.consent = consent
}

pub fn Book.withdraw(edit self, tape: Tape) {
  if @heard.swap_remove(tape) is none and not @withdrawn.has(tape) { fail Code.missing }
  @withdrawn.add(tape)
  @forget_the_unheard()
}

pub fn Book.withdraw_speaker(edit self, speaker: Speaker) {
  for tape in @tapes_by(@person(speaker)) { @withdraw(tape) }
}

pub fn Book.restrict_speaker(edit self, speaker: Speaker) {
  for tape in @tapes_by(@person(speaker)) { @set_consent(tape, :research) }
}

// This is empty if the code isn't known.
pub fn Book.codes_with(self, speaker: Speaker) -> List<Speaker> {
  Speaker.all.filter(other => @people.any(codes => codes.has(speaker) and codes.has(other)))
}

fn Book.person(self, speaker: Speaker) -> List<Speaker> {
  if @codes_with(speaker).is_empty() { fail Code.missing }
  @codes_with(speaker)
}

fn Book.tapes_by(self, codes: [Speaker]) -> List<Tape> {
  @tapes_where(row => codes.has(row.speaker))
}

fn Book.forget_the_unheard(edit self) {
  unheard = @people.filter(codes => @tapes_by(codes).is_empty())
  @people.retain(codes => not unheard.has(codes))
  for codes in unheard { @forgotten.extend(codes) }
}

// A code that's forgotten and then recorded again begins another life.
pub data Life { speaker: Speaker, times_forgotten: Int }

pub fn Book.life(self, speaker: Speaker) -> Life {
  Life { speaker, times_forgotten: @forgotten.count(other => other == speaker) }
}

// The tapes are in order of id.
pub fn Book.tapes_where(self, is_wanted: fn(Heard) -> Bool) -> List<Tape> {
  Tape.all.filter(tape => @heard.get(tape) is some(row) and is_wanted(row))
}

// ## Editing

pub type Change =
  | group(Word, Word)
  | ungroup(Word)
  | split(Sense, Sense, List<Tape>)
  | merge(Sense, Sense)
  | reassign(Sense, Sense, List<Tape>)
  | reword(Sense, Text)
  | link(Speaker, Speaker)
  | unlink(Speaker)

pub fn Change.speakers(self) -> List<Speaker> {
  match self {
    :link(a, b) => [a, b]
    :unlink(speaker) => [speaker]
    else => []
  }
}

pub type Topic = word(Word) | sense(Sense) | speaker(Life)

fn Book.topics(self, change: Change) -> List<Topic> {
  match change {
    :group(word, into) => (@variants(word) + @variants(into)).map(one => Topic.word(one))
    :ungroup(word) => @variants(word).map(one => Topic.word(one))
    :split(from, into, _) | :merge(from, into) | :reassign(from, into, _) => [
      :sense(from),
      :sense(into),
    ]
    :reword(sense, _) => [:sense(sense)]
    :link(_, _) | :unlink(_) => change.speakers()
      .flat_map(named => @codes_with(named))
      .map(code => Topic.speaker(@life(code)))
  }
}

fn Book.entry(self, sense: Sense) -> Entry { @senses.get(sense) else fail Code.missing }

fn Book.apply(edit self, change: Change) {
  match change {
    :group(word, into) => {
      headword = @headwords[Int(into)]
      for member in @variants(word) { @headwords[Int(member)] = headword }
    }
    :ungroup(word) => {
      others = @variants(word).filter(other => other != word)
      if @headwords[Int(word)] == word {
        for other in others { @headwords[Int(other)] = others[0] }
      }

      @headwords[Int(word)] = word
    }
    :split(from, into, tapes) => {
      @define(into, Entry { word: @entry(from).word, gloss: "split" })
      @move(from, into, tapes)
    }
    :merge(from, into) => {
      if not @variants(@entry(from).word).has(@entry(into).word) { fail Code.invalid }
      @move(from, into, @tapes_where(row => row.sense == from))
      _ = @senses.swap_remove(from)
    }
    :reassign(from, into, tapes) => @move(from, into, tapes)
    :reword(sense, gloss) => @senses[sense] = Entry { ..@entry(sense), gloss }
    :link(a, b) => {
      if a == b { fail Code.invalid }
      both = @person(a) + @person(b)
      @people.retain(codes => not both.has(codes[0]))
      @people.push(Speaker.all.filter(code => both.has(code)))
    }
    :unlink(speaker) => {
      others = @person(speaker).filter(code => code != speaker)
      @people.retain(codes => not codes.has(speaker))
      @people.append([[speaker], others])
      @forget_the_unheard()
    }
  }
}

fn Book.move(edit self, from: Sense, into: Sense, tapes: [Tape]) {
  if from == into { fail Code.invalid }
  if not @senses.has(from) or not @senses.has(into) { fail Code.missing }
  kept = tapes.filter(tape => not @withdrawn.has(tape))
  if kept.any(tape => @heard.get(tape)?.sense != some(from)) { fail Code.missing }
  for tape, edit row in @heard {
    if kept.has(tape) { row.sense = into }
  }
}

// An editor's transaction, which began after this many commits.
pub data Draft { commits_before: Size, changes: List<Change> = [], named: List<Life> = [] }

pub fn Draft.names_any(self, codes: [Speaker]) -> Bool {
  @changes.flat_map(change => change.speakers()).any(named => codes.has(named))
}

// Makes the change on top of the draft's earlier ones, and returns what it edits.
pub fn Draft.try_change(self, edit book: Book, change: Change) -> List<Topic> {
  topics = book.topics(change)
  rivals = book.commits[@commits_before..]
  if rivals.any(edited => topics.any(topic => edited.has(topic))) { fail Code.conflict }
  book.apply(change)
  topics
}

// Returns the book as the editor sees it, and what they've edited.
pub fn Draft.on_top_of(self, saved: Book) -> (Book, List<Topic>) {
  if @named.any(life => saved.life(life.speaker) != life) { fail Code.conflict }
  var book = copy saved, topics = List<Topic>()
  for change in @changes {
    topics.append(@try_change(edit book, change) catch _ { fail Code.conflict })
  }

  (book, topics)
}

// ## Reading

pub type Narrowing = at(Place) | since(Season) | until(Season) | only(Consent)

// At most two, since a filter with all four parts would seldom find anything.
pub type Sieve = List<Narrowing> where it.size <= 2

pub data Sifter {
  place: Place? = none,
  since: Season? = none,
  until: Season? = none,
  only: Consent? = none,
}

pub fn Sifter.new(sieve: Sieve) -> Sifter {
  var sifter = Sifter {}
  for narrowing in sieve {
    match narrowing {
      :at(place) => sifter.place = place
      :since(season) => sifter.since = season
      :until(season) => sifter.until = season
      :only(consent) => sifter.only = consent
    }
  }

  sifter
}

pub fn Sifter.check(self) {
  if (@since else :early).year > (@until else :late).year { fail Code.invalid }
}

fn Sifter.allows(self, consent: Consent, role: Role) -> Bool {
  (role is not :reader or consent is :public) and (@only else consent) == consent
}

fn Sifter.passes(self, row: Heard, role: Role) -> Bool {
  @allows(row.consent, role)
    and (@place else row.place) == row.place
    and (@since else :early).year <= row.season.year <= (@until else :late).year
}

type Item =
  | meaning(Sense, Entry, List<Tape>)
  | example(Tape, Sense?)
  | person(List<Speaker>, List<Tape>)

type Kind = meanings(min_speakers: Int) | examples | speakers

// `items` is the part of the view that hasn't been shown, and `people` are those that it saw.
pub type View {
  role: Role,
  sifter: Sifter,
  kind: Kind,
  people: List<List<Speaker>>,
  items: List<Item>,
}

fn Book.voices(self, tapes: [Tape], people: [List<Speaker>]) -> Int {
  people.count(codes => @tapes_by(codes).any(tape => tapes.has(tape)))
}

pub fn Book.meanings(self, role: Role, word: Word?, sifter: Sifter, min_speakers: Int) -> View {
  var ranked = List<(Int, Item)>()
  for sense in Sense.all {
    entry = @senses.get(sense) else continue
    if word is some(wanted) and not @variants(wanted).has(entry.word) { continue }
    tapes = @tapes_where(row => row.sense == sense and sifter.passes(row, role))
    voices = @voices(tapes, @people)
    if voices >= min_speakers { ranked.push((voices, :meaning(sense, entry, tapes))) }
  }

  items = ranked.sorted_by(pair => -pair.0).map(pair => pair.1)
  View { role, sifter, kind: :meanings(min_speakers), people: @people, items }
}

pub fn Book.examples(self, role: Role, sense: Sense, sifter: Sifter) -> View {
  if not @senses.has(sense) { fail Code.missing }
  tapes = @tapes_where(row => row.sense == sense and sifter.passes(row, role))
  View {
    role,
    sifter,
    kind: :examples,
    people: @people,
    items: tapes.map(tape => Item.example(tape, none)),
  }
}

pub fn Book.speakers(self, role: Role, only: Speaker?, sifter: Sifter) -> View {
  wanted: List<List<Speaker>> = if only is some(speaker) { [@person(speaker)] } else { @people }
  items = wanted
    .sorted_by(codes => codes[0].name)
    .map(
      codes => Item.person(
        codes,
        @tapes_where(row => codes.has(row.speaker) and sifter.passes(row, role)),
      )
    )
  View { role, sifter, kind: :speakers, people: @people, items }
}

pub fn Book.speaker_examples(self, role: Role, speaker: Speaker, sifter: Sifter) -> View {
  codes = @person(speaker)
  tapes = @tapes_where(row => codes.has(row.speaker) and sifter.passes(row, role))
  items = tapes.map(tape => Item.example(tape, @heard.get(tape)?.sense))
  View { role, sifter, kind: :examples, people: @people, items }
}

// Only consent takes an example out of an open view. It's quoted with any correction.
fn View.quote(self, now: Book, tape: Tape, sense: Sense? = none) -> Quote? {
  row = try now.heard.get(tape)
  if not @sifter.allows(row.consent, @role) { return none }
  Quote {
    id: tape.name,
    meaning: sense.map(one => copy one.name),
    spelling: "ng'ombe",
    text: "words of {tape.name}",
    speaker: if @role is :reader { none } else { row.speaker.name },
    neighborhood: row.place.neighborhood,
    year: row.season.year,
    consent: row.consent,
  }
}

fn View.ranked(self, now: Book, item: Item) -> Ranked? {
  :meaning(sense, entry, tapes) = item else return none
  left = tapes.filter(tape => @quote(now, tape) is not none)
  if @kind is :meanings(least) and now.voices(left, @people) < least { return none }
  Ranked {
    id: sense.name,
    spelling: entry.word.spelling,
    gloss: entry.gloss,
    speakers: now.voices(left, @people),
    examples: left.size,
    quotes: left.first_items(3).filter_map(tape => @quote(now, tape)),
  }
}

fn View.counted(self, now: Book, item: Item) -> Counted? {
  :person(codes, tapes) = item else return none
  left = tapes.filter_map(tape => @quote(now, tape))
  if left.is_empty() { return none }
  Counted {
    codes: codes.map(code => copy code.name),
    examples: left.size,
    public: left.count(quote => quote.consent is :public),
  }
}

// Returns the next page, which has this cursor unless it's the last.
pub fn View.turn(edit self, now: Book, limit: Size, id: Int) -> Reply {
  var meanings = List<Ranked>(), quotes = List<Quote>(), speakers = List<Counted>()
  while @items.first() is some(item) {
    ranked = @ranked(now, item)
    quote = if item is :example(tape, sense) { @quote(now, tape, sense) } else { none }
    counted = @counted(now, item)
    is_shown = ranked is not none or quote is not none or counted is not none
    if meanings.size + quotes.size + speakers.size == limit and is_shown { break }
    if ranked is some(shown) { meanings.push(shown) }
    if quote is some(shown) { quotes.push(shown) }
    if counted is some(shown) { speakers.push(shown) }
    @items.remove(0)
  }

  cursor: Int? = if @is_finished() { none } else { id }
  match @kind {
    :meanings(_) => :meanings(MeaningPage { meanings, cursor })
    :examples => :examples(ExamplePage { examples: quotes, cursor })
    :speakers => :speakers(SpeakerPage { speakers, cursor })
  }
}

pub fn View.is_finished(self) -> Bool { @items.is_empty() }
