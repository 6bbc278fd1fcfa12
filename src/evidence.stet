// Which examples count for a reader, and what the reader is shown of them.
import ./access { Role }
import ./corpus { Corpus }
import ./examples { Consent, Example, ExampleId, MeaningId, Neighborhood, Prose, Speaker, Year }
import ./people { Person }
import ./spellings { Spelling }

// A part that's none lets everything through. Both years are included.
pub data Filter {
  neighborhood: Neighborhood? = none,
  from_year: Year? = none,
  to_year: Year? = none,
  consent: Consent? = none,
}

// Who is reading, and what they asked for.
pub data Scope { role: Role, filter: Filter = Filter {} }

// A view chooses its examples by neighborhood and year just once, so that a correction can't make
// it skip one. Its pages only check consent.
pub type PageScope = Scope
  where it.filter.neighborhood is none and it.filter.from_year is none and it.filter.to_year is none

pub fn Scope.for_pages(self) -> PageScope {
  claim result.role == @role and result.filter.consent == @filter.consent

  Scope { role: @role, filter: Filter { consent: @filter.consent } }
}

// No correction changes which of a view's examples its pages show and count.
pub proof fn pages_ignore_corrections(scope: PageScope, before: Corpus, after: Corpus) {
  require corpus.differ_only_by_corrections(before, after)

  claim every id: ExampleId { scope.speaker_of(after, id) == scope.speaker_of(before, id) }
}

table may_read(role: Role, consent: Consent) -> Bool {
  _                      | :public   => true
  :researcher or :editor | :research => true
  :reader                | :research => false
}

spec fn Scope.covers(self, example: Example) -> Bool {
  year = example.usage.year
  (example.consent is :public or @role is not :reader)
    and (@filter.consent is none or @filter.consent == some(example.consent))
    and (@filter.neighborhood is none or @filter.neighborhood == some(example.usage.neighborhood))
    and (@filter.from_year else year) <= year <= (@filter.to_year else year)
}

// This is none if the example is out of scope, or is no longer in the corpus.
pub spec fn Scope.speaker_of(self, source: Corpus, id: ExampleId) -> Speaker? {
  if source.examples.row(id) is some(example) and @covers(example) {
    example.usage.speaker
  } else {
    none
  }
}

fn Scope.admits(self, example: Example) -> Bool {
  claim result == @covers(example)

  if @filter.neighborhood is some(place) and place != example.usage.neighborhood { return false }
  if @filter.from_year is some(first) and example.usage.year < first { return false }
  if @filter.to_year is some(last) and example.usage.year > last { return false }
  if @filter.consent is some(level) and level != example.consent { return false }
  may_read(@role, example.consent)
}

pub fn Scope.example(self, source: Corpus, id: ExampleId) -> Example? {
  example = try source.examples.get(id)
  if @admits(example) { example } else { none }
}

// `ids` has each of the meaning's examples that's in scope, once and in order, and no others.
pub spec fn Scope.is_evidence(self, ids: [ExampleId], source: Corpus, meaning: MeaningId) -> Bool {
  ids.strictly_sorted((a, b) => a < b) and every id: ExampleId {
    ids.has(id) == (source.is_under(id, meaning) and @speaker_of(source, id) is not none)
  }
}

pub fn Scope.evidence_for(self, source: Corpus, meaning: MeaningId) -> List<ExampleId> {
  claim @is_evidence(result, source, meaning)

  source.examples_of(meaning).filter(id => @example(source, id) is not none)
}

// Returns the person's examples that are in scope, under any of their codes, by id.
pub fn Scope.evidence_by(self, source: Corpus, person: Person) -> List<ExampleId> {
  claim every id: ExampleId {
    result.has(id) == (source.said_by(id) == some(person) and @speaker_of(source, id) is not none)
  }

  var ids = source.examples_by(person).filter(id => @example(source, id) is not none)
  ids.sort()
  ids
}

// ## Counting

// An example in a ranking. Examples have the same `voice` if they were one person's when they were
// cited, so a ranking goes by the links that it saw without holding a code.
pub data Citation { id: ExampleId, voice: Int }

// Each voice is the position of that person's first example.
pub spec fn has_voices_of(cited: [Citation], source: Corpus) -> Bool {
  every at in 0..cited.size {
    voice = cited[at].voice
    0 <= voice <= at
      and source.said_by(cited[voice].id) == source.said_by(cited[at].id)
      and every earlier in 0..voice {
        source.said_by(cited[earlier].id) != source.said_by(cited[at].id)
      }
  }
}

// Cites each of the meaning's examples that's in scope.
pub fn Scope.cite(self, source: Corpus, meaning: MeaningId) -> List<Citation> {
  claim @is_evidence(result.map(one => one.id), source, meaning)
  claim has_voices_of(result, source)

  ids = source.examples_of(meaning)
  var voices = Map<Person, Int>(), cited = List<Citation>()
  for done, id in ids {
    invariant cited.map(one => one.id)
      == ids[..done].filter(other => @speaker_of(source, other) is not none)
    invariant has_voices_of(cited, source)
    invariant every one in cited {
      source.said_by(one.id) is some(person) and voices.get(person) == some(one.voice)
    }

    invariant every person, voice in voices {
      0 <= voice < cited.size and source.said_by(cited[voice].id) == some(person)
    }

    example = @example(source, id) else continue
    voice = voices.get_or_insert(source.people.person_of(example.usage.speaker), cited.size)
    cited.push(Citation { id, voice })
  }

  cited
}

pub data Tally { speakers: Int, examples: Int }

// The voice of each example that's in scope.
pub spec fn Scope.heard(self, source: Corpus, cited: [Citation]) -> [Int] {
  cited.filter_map(one => @speaker_of(source, one.id).map(_ => one.voice))
}

// The person whom `opened` has for each example that's in scope in `current`.
spec fn Scope.people_heard(self, opened: Corpus, current: Corpus, cited: [Citation]) -> [Person?] {
  cited.filter(one => @speaker_of(current, one.id) is not none).map(one => opened.said_by(one.id))
}

// Counting voices counts each person once, by the links that there were when they were cited.
pub proof fn voices_are_people(scope: Scope, opened: Corpus, current: Corpus, cited: [Citation]) {
  require has_voices_of(cited, opened)

  claim first_appearances(scope.heard(current, cited))
    == first_appearances(scope.people_heard(opened, current, cited))

  if cited.last() is some(last) {
    earlier = cited[..cited.size - 1]
    voices_are_people(scope, opened, current, earlier)
    heard_before(scope, opened, current, earlier, last)
  }
}

proof fn heard_before(
  scope: Scope,
  opened: Corpus,
  current: Corpus,
  cited: [Citation],
  next: Citation,
) {
  require every one in cited {
    (one.voice == next.voice) == (opened.said_by(one.id) == opened.said_by(next.id))
  }

  claim scope.heard(current, cited).has(next.voice)
    == scope.people_heard(opened, current, cited).has(opened.said_by(next.id))

  if not cited.is_empty() {
    heard_before(scope, opened, current, cited[..cited.size - 1], next)
  }
}

// Counts the examples that are in scope.
pub fn Scope.tally(self, source: Corpus, cited: [Citation]) -> Tally {
  claim result.speakers == first_appearances(@heard(source, cited))
  claim result.examples == @heard(source, cited).size

  voices = cited.filter_map(one => @example(source, one.id).map(_ => one.voice))
  Tally { speakers: count_different(voices), examples: voices.size }
}

pub fn count_different(voices: [Int]) -> Int {
  claim result == first_appearances(voices)

  var seen = Set<Int>()
  for at, voice in voices {
    // The set grows exactly when a voice appears for the first time.
    invariant seen.size == first_appearances(voices[..at])
    invariant every other: Int { seen.has(other) == voices[..at].has(other) }

    seen.add(voice)
  }

  seen.size
}

// A speaker adds one the first time that they're heard, and nothing after that.
pub spec fn first_appearances<T: Exact + Equal>(speakers: [T]) -> Int {
  claim 0 <= result <= speakers.size

  latest = speakers.last() else return 0
  earlier = speakers[..speakers.size - 1]
  first_appearances(earlier) + if earlier.has(latest) { 0 } else { 1 }
}

// ## Quoting

// An example as it's sent to a client.
pub data Quote {
  id: ExampleId,
  meaning: MeaningId? = none,  // only in a list of one person's examples
  spelling: Spelling,
  text: Prose,
  speaker: Speaker?,
  neighborhood: Neighborhood,
  year: Year,
  consent: Consent,
}

// The example is still in the corpus, and the public gets it only with consent, and unattributed.
pub spec fn Quote.is_safe_for(self, role: Role, current: Corpus) -> Bool {
  current.examples.row(@id) is some(example)
    and @text == example.usage.text
    and (role is not :reader or (example.consent is :public and @speaker is none))
}

// Returns none unless the example is in scope.
pub fn Scope.quote(self, source: Corpus, id: ExampleId) -> Quote? {
  claim (result is none) == (@speaker_of(source, id) is none)
  claim if result is some(quote) { quote.id == id and quote.is_safe_for(@role, source) }

  Example { consent, usage, .. } = try @example(source, id)
  Quote {
    id,
    spelling: usage.spelling,
    text: usage.text,
    speaker: if access.includes(@role, :researcher) { usage.speaker } else { none },
    neighborhood: usage.neighborhood,
    year: usage.year,
    consent,
  }
}
