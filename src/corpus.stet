// The meanings, and the examples that are evidence for them. Each example is stored once and names
// its meaning, so it can't be under two.
import server/saved_state
import server/store
import ./examples { Example, ExampleId, MeaningId, Prose }
import ./rejection { Rejection }
import ./spellings { Spelling }

pub data Meaning { spelling: Spelling, gloss: Prose }

pub data MeaningIndexes { spelling: store.Index<Spelling> }

pub MeaningIndexes is store.Indexes<MeaningId, Meaning> {
  fn add_keys(edit self, _id: MeaningId, meaning: Meaning) { @spelling.add(meaning.spelling) }
}

pub data ExampleIndexes { meaning: store.Index<MeaningId> }

pub ExampleIndexes is store.Indexes<ExampleId, Example> {
  fn add_keys(edit self, _id: ExampleId, example: Example) { @meaning.add(example.meaning) }
}

pub type Meanings = store.Table<MeaningId, Meaning, store.InMemory, MeaningIndexes>
pub type Examples = store.Table<ExampleId, Example, store.InMemory, ExampleIndexes>

pub type Corpus {
  pub readonly meanings: Meanings = store.Table(),
  pub readonly examples: Examples = store.Table(),
}

pub Corpus is store.Tables

pub fn Corpus.new() -> Corpus { Corpus {} }

// This runs after every change, and nothing is saved if a rule is broken.
pub fn check_rules(before: Corpus, after: Corpus, edit tx: saved_state.Tx) {
  meanings_exist = after.examples.all_new_values(
    before.examples,
    example => example.meaning,
    id => after.meanings.has(id),
  )
  tx.guard_rule("an example is only put under a meaning that exists", meanings_exist)
}

// ## Reading

pub fn Corpus.meaning(self, id: MeaningId) -> Meaning {
  @meanings.get(id) else fail Rejection(:missing, "there's no meaning {id}")
}

pub fn Corpus.meanings_of(self, spelling: Spelling) -> List<MeaningId> {
  @meanings.all_with_key(it => it.spelling, spelling).keys()
}

pub fn Corpus.examples_of(self, meaning: MeaningId) -> List<ExampleId> {
  @examples.all_with_key(it => it.meaning, meaning).keys()
}

// ## Fieldwork

pub fn Corpus.add_meaning(edit self, id: MeaningId, take meaning: Meaning) {
  if @meanings.has(id) { fail Rejection(:exists, "there's already a meaning {id}") }
  @meanings.insert(id, meaning)
}

pub fn Corpus.add_example(edit self, id: ExampleId, take example: Example) {
  if @examples.has(id) { fail Rejection(:exists, "there's already an example {id}") }
  _ = @meaning(example.meaning)
  @examples.insert(id, example)
}
