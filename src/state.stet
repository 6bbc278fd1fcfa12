// The stored data, and the rules that every change to it has to follow.
import cores
import server/saved_state
import server/store
import ./corpus { Corpus, Meaning }
import ./examples { Example, ExampleId, MeaningId }
import ./lexicon { Lexicon }
import ./rejection { Rejection }
import ./spellings { Spelling }

// Something that editors can conflict over, such as "spelling mbao" or "meaning coin".
pub type Subject = Text

pub data State {
  lexicon: Lexicon = Lexicon.new(),
  corpus: Corpus = Corpus.new(),
  commits: Int = 0,

  // The number of the latest commit that edited each subject.
  last_commit: store.Table<Subject, Int> = store.Table(),
}

pub State is store.Tables

pub const database = saved_state.Database<State>.new()

pub State is saved_state.Stored {
  fn rules(before: State, after: State, edit tx: saved_state.Tx) {
    corpus.check_rules(before.corpus, after.corpus, edit tx)
  }
}

pub type Query<T: Any> = pure fn(State) -> T fails Rejection uses nothing

// Runs `query` on the saved state. Other clients are served meanwhile.
pub fn look_up<T: Copy + Owned>(query: Query<T>) -> T {
  saved = database.state()
  cores.compute(() => query(saved)) else fail Rejection(:unavailable, "the server is busy")
}

pub fn State.add_meaning(edit self, id: MeaningId, meaning: Meaning) {
  _ = @lexicon.form(meaning.spelling)
  @corpus.add_meaning(id, meaning)
}

// The example's spelling needn't be its meaning's, since a variant is heard before it's grouped.
pub fn State.add_example(edit self, id: ExampleId, example: Example) {
  _ = @lexicon.form(example.usage.spelling)
  @corpus.add_example(id, example)
}

// Returns the meanings of all of a spelling's variants, or with none, of the whole dictionary.
pub fn State.meanings_of(self, spelling: Spelling?) -> List<MeaningId> {
  wanted = spelling else return @corpus.meanings.all().keys()
  @lexicon.variants(wanted).flat_map(variant => @corpus.meanings_of(variant))
}
