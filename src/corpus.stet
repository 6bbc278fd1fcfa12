// The meanings, and the examples that are evidence for them. Each example is stored once and names
// its meaning, so it can't be under two. This file has the tables, and each part has one kind of
// work on them.
part corpus/speakers, corpus/fieldwork, corpus/consent, corpus/links, corpus/edits

import system
import server/store
import ./examples { Consent, Correction, Example, ExampleId, MeaningId, Prose, Speaker }
import ./people { People, Person }
import ./privacy { look_alike }
import ./rejection { Rejection }
import ./spellings { Spelling }

pub data Meaning { spelling: Spelling, gloss: Prose }

pub Meaning is store.Row {
  version = 2

  fn upgrade(take old: MeaningV1) -> Meaning {
    Meaning { spelling: spellings.plain_apostrophes(old.spelling), gloss: old.gloss }
  }
}

// Its spelling may have other apostrophes.
data MeaningV1 { spelling: Spelling, gloss: Prose }

pub MeaningV1 is store.Row

pub data MeaningIndexes { spelling: store.Index<Spelling> }

pub MeaningIndexes is store.Indexes<MeaningId, Meaning> {
  fn add_keys(edit self, _id: MeaningId, meaning: Meaning) { @spelling.add(meaning.spelling) }
}

pub data ExampleIndexes { meaning: store.Index<MeaningId>, speaker: store.Index<SpeakerKey> }

pub ExampleIndexes is store.Indexes<ExampleId, Example> {
  fn add_keys(edit self, _id: ExampleId, example: Example) {
    @meaning.add(example.meaning)
    @speaker.add(speaker_key(example.usage.speaker, example.consent))
  }
}

pub type Meanings = store.Table<MeaningId, Meaning, store.InMemory, MeaningIndexes>
pub type Examples = store.Table<ExampleId, Example, store.InMemory, ExampleIndexes>

pub type Corpus {
  pub readonly meanings: Meanings = store.Table(),
  pub readonly examples: Examples = store.Table(),

  // All that's left of a withdrawn example is its id and the time, so that importing the same
  // fieldwork again can't bring it back.
  pub readonly withdrawn: store.Table<ExampleId, Moment> = store.Table(),

  // It has no codes of a person who has no example.
  pub readonly people: People = People.new(),
}

pub Corpus is store.Tables

pub fn Corpus.new() -> Corpus { Corpus {} }

pub fn Corpus.meaning(self, id: MeaningId) -> Meaning {
  @meanings.get(id) else fail Rejection(:missing, "there's no meaning {id}")
}

pub fn Corpus.meanings_of(self, spelling: Spelling) -> List<MeaningId> {
  @meanings.all_with_key(it => it.spelling, spelling).keys()
}

pub fn Corpus.examples_of(self, meaning: MeaningId) -> List<ExampleId> {
  @examples.all_with_key(it => it.meaning, meaning).keys()
}

fn no_such_example(id: ExampleId) -> Rejection { Rejection(:missing, "there's no example {id}") }

fn Corpus.check_not_withdrawn(self, id: ExampleId) {
  if @withdrawn.has(id) { fail Rejection(:withdrawn, "the example {id} was withdrawn") }
}
