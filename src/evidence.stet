// Which examples count for a reader, and what the reader is shown of them.
import ./access { Role }
import ./corpus { Corpus }
import ./examples { Consent, Example, ExampleId, MeaningId, Neighborhood, Prose, Speaker, Year }
import ./spellings { Spelling }

// A part that's none lets everything through. Both years are included.
pub data Filter {
  neighborhood: Neighborhood? = none,
  from_year: Year? = none,
  to_year: Year? = none,
  consent: Consent? = none,
}

// Who is reading, and what they asked for.
pub data Scope { role: Role, filter: Filter = Filter {} }

table may_read(role: Role, consent: Consent) -> Bool {
  _                      | :public   => true
  :researcher or :editor | :research => true
  :reader                | :research => false
}

fn Scope.admits(self, example: Example) -> Bool {
  if @filter.neighborhood is some(place) and place != example.usage.neighborhood { return false }
  if @filter.from_year is some(first) and example.usage.year < first { return false }
  if @filter.to_year is some(last) and example.usage.year > last { return false }
  if @filter.consent is some(level) and level != example.consent { return false }
  may_read(@role, example.consent)
}

fn Scope.example(self, source: Corpus, id: ExampleId) -> Example? {
  example = try source.examples.get(id)
  if @admits(example) { example } else { none }
}

// Returns the ids of a meaning's examples that are in scope, in order.
pub fn Scope.evidence_for(self, source: Corpus, meaning: MeaningId) -> List<ExampleId> {
  source.examples_of(meaning).filter(id => @example(source, id) is not none)
}

// ## Counting

pub data Tally { speakers: Int, examples: Int }

// Counts those of `ids` that are in scope.
pub fn Scope.tally(self, source: Corpus, ids: [ExampleId]) -> Tally {
  speakers = ids.filter_map(id => @example(source, id).map(example => example.usage.speaker))
  Tally { speakers: count_different(speakers), examples: speakers.size }
}

fn count_different(speakers: [Speaker]) -> Int { Set.of(speakers).size }

// ## Quoting

// An example as it's sent to a client.
pub data Quote {
  id: ExampleId,
  spelling: Spelling,
  text: Prose,
  speaker: Speaker?,
  neighborhood: Neighborhood,
  year: Year,
  consent: Consent,
}

// Returns none unless the example is in scope.
pub fn Scope.quote(self, source: Corpus, id: ExampleId) -> Quote? {
  Example { consent, usage, .. } = try @example(source, id)
  Quote {
    id,
    spelling: usage.spelling,
    text: usage.text,
    speaker: if access.includes(@role, :researcher) { usage.speaker } else { none },
    neighborhood: usage.neighborhood,
    year: usage.year,
    consent,
  }
}
