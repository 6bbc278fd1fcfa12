// The stored data, and the rules that every change to it has to follow. saving.stet saves those.
import cores
import server/saved_state
import server/store
import ./corpus { Corpus, Meaning }
import ./examples { Example, ExampleId, MeaningId, Usage }
import ./lexicon { Lexicon }
import ./rejection { Rejection }
import ./spellings { Spelling }

// Something that editors can conflict over, such as "spelling mbao", "meaning coin" or "person 7".
// It's saved for good, so it mustn't hold a speaker code.
pub type Subject = Text

pub data State {
  lexicon: Lexicon = Lexicon.new(),
  corpus: Corpus = Corpus.new(),
  commits: Int = 0,

  // The number of the latest commit that edited each subject.
  last_commit: store.Table<Subject, Int> = store.Table(),
}

pub State is store.Tables

pub const database = saved_state.Database<State>.new()

pub State is saved_state.Stored {
  // This runs after every change, and nothing is saved if a rule is broken.
  fn rules(before: State, after: State, edit tx: saved_state.Tx) {
    meanings_exist = after.corpus.examples.all_new_values(
      before.corpus.examples,
      example => example.meaning,
      id => after.corpus.meanings.has(id),
    )
    kept_meanings_exist =
      tx.keeps_rule("an example is only put under a meaning that exists", meanings_exist)
    proved require kept_meanings_exist

    none_left_behind = after.corpus.meanings.all_changes(
      before.corpus.meanings,
      (id, _, _) => after.corpus.meanings.has(id)
        or after.corpus.examples.count_by(it => it.meaning, id) == 0,
    )
    kept_none_left_behind =
      tx.keeps_rule("a meaning isn't removed while it has examples", none_left_behind)
    proved require kept_none_left_behind

    examples_are_kept = after.corpus.examples.all_changes(
      before.corpus.examples,
      (id, was, now) => match (was, now) {
        (some(earlier), some(later)) => is_kept_or_corrected(earlier, later)
        (some(_), none) => after.corpus.withdrawn.has(id)
        (none, _) => true
      },
    )
    kept_examples_are_kept = tx.keeps_rule(
      "an example is corrected but never rewritten, and only a withdrawal removes it",
      examples_are_kept,
    )
    proved require kept_examples_are_kept

    withdrawals_are_final = after.corpus.withdrawn.all_old_rows(before.corpus.withdrawn, _ => false)
      and after.corpus.examples.all_changes(
        before.corpus.examples,
        (id, was, _) => was is not none or not before.corpus.withdrawn.has(id),
      )
    kept_withdrawals_are_final =
      tx.keeps_rule("a withdrawn example never comes back", withdrawals_are_final)
    proved require kept_withdrawals_are_final
  }
}

// A change that corrects an example's neighborhood or year changes nothing else about it.
fn is_kept_or_corrected(earlier: Example, later: Example) -> Bool {
  corrected = Usage {
    ..earlier.usage,
    neighborhood: later.usage.neighborhood,
    year: later.usage.year,
  }

  later.usage == earlier.usage or later == Example { ..earlier, usage: corrected }
}

pub type Query<T: Any> = pure fn(State) -> T fails Rejection uses nothing

// Runs `query` on the saved state. Other clients are served meanwhile.
pub fn look_up<T: Copy + Owned>(query: Query<T>) -> T {
  saved = database.state()
  cores.compute(() => query(saved)) else fail Rejection(:unavailable, "the server is busy")
}

pub fn State.add_meaning(edit self, id: MeaningId, meaning: Meaning) {
  _ = @lexicon.form(meaning.spelling)
  @corpus.add_meaning(id, meaning)
}

// The example's spelling needn't be its meaning's, since a variant is heard before it's grouped.
pub fn State.add_example(edit self, id: ExampleId, example: Example) {
  _ = @lexicon.form(example.usage.spelling)
  @corpus.add_example(id, example)
}

// Returns the meanings of all of a spelling's variants, or with none, of the whole dictionary.
pub fn State.meanings_of(self, spelling: Spelling?) -> List<MeaningId> {
  wanted = spelling else return @corpus.meanings.all().keys()
  @lexicon.variants(wanted).flat_map(variant => @corpus.meanings_of(variant))
}
