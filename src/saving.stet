// Every change to the stored data is saved here. A call returns once its change is on disk, and if
// the change is refused, none of it is kept.
//
// - `save_work` is for fieldwork and commits, which a full server refuses.
// - `save_correction` is the same, but it alone may change an example's neighborhood or year.
// - `save_consent` is for a change of consent, which a speaker can make even on a full server.
// - `save_for_person` is for a change of consent over all of a person's examples. It calls
//   `save_consent` once if there's room, and otherwise once for each part.
//
// All but `save_correction` reach the store through `save_change`.
import error
import system
import server/config
import server/rules
import server/saved_state
import ./corpus { Corpus, Examples }
import ./examples { Correction, ExampleId, Speaker }
import ./rejection { Rejection }
import ./state { database, State }

// ## One change

pub fn save_work(apply: pure fn(edit State) fails Rejection uses nothing) {
  save_change((state, _) => apply(edit state))
}

pub fn save_correction(id: ExampleId, correction: Correction) {
  database.change(rules.no_caller(), (state, _) => state.corpus.correct_example(id, correction))
}

pub fn save_consent<T: Copy + Owned>(
  apply: pure fn(edit Corpus, Moment) -> T fails Rejection uses nothing,
) -> T {
  save_change((state, tx) => {
    tx.allow_when_full()
    apply(edit state.corpus, tx.now)
  })
}

// The store's rules can't tell which request made a change. So every change but a correction is
// saved by this, which leaves each example's neighborhood and year as they were.
pub fn save_change<T: Copy + Owned>(
  apply: pure fn(edit State, edit saved_state.Tx) -> T fails Rejection uses nothing,
) -> T {
  database.change(rules.no_caller(), (state, tx) => {
    before = copy state.corpus.examples
    outcome = apply(edit state, edit tx)
    require_same_usages(before, state.corpus.examples)
    outcome
  })
}

// This is proved of each change, and costs nothing as it runs. A closure can't state it itself.
fn require_same_usages(before: Examples, after: Examples) {
  proved require every id: ExampleId {
    if before.row(id) is some(was) and after.row(id) is some(now) { now.usage == was.usage }
  }
}

// ## All of a person's examples

// Erasing or restricting an example was measured to take about 2 KB until the change is saved. A
// full server with 64 MB allows a request 900 KB.
const bytes_per_example = 5_000
const examples_when_full = 100

// Changes at most that many of a person's examples, and returns whether it has finished.
pub type Part = pure fn(edit Corpus, Moment, Size) -> Bool fails Rejection uses nothing

// Some parts were saved, and then one failed. A refusal would say that nothing has changed.
pub data Unfinished {}

// A change needs memory for each example that it touches, and a full server ends a connection that
// asks for much. A full disk only takes small changes too. So without room for one change, this
// makes many small ones.
pub fn save_for_person(speaker: Speaker, apply: Part) {
  if has_memory_for_all(speaker) and save_whole(apply) { return }

  // If the first part fails, nothing has been saved before it, so it fails as any change does.
  var is_done = save_part(examples_when_full, apply)
  while not is_done { is_done = save_later_part(apply) }
}

fn has_memory_for_all(speaker: Speaker) -> Bool {
  saved = database.state()
  count = saved.corpus.count_examples_by(saved.corpus.people.person_of(speaker))
  config.has_memory_for_growth(count * bytes_per_example)
}

// Returns false, having saved nothing, if the store has no room for so large a change.
fn save_whole(apply: Part) -> Bool {
  save_part(system.no_limit, apply) catch error.Error(failure) {
    is_lack_of_room = failure.status == 507 and failure.had_no_effect()
    if not is_lack_of_room { fail failure }
    false
  }
}

// Returns whether it has finished. Earlier parts are saved, so its only failure is Unfinished.
fn save_later_part(apply: Part) -> Bool {
  save_part(examples_when_full, apply) catch e {
    match e {
      // Another client has left the code's person with no example.
      Rejection(reason) if reason.code is :missing => true
      Rejection(_) => fail Unfinished {}
      error.Error(failure) => {
        Log.line("can't finish a change of consent: {failure}")
        fail Unfinished {}
      }
    }
  }
}

fn save_part(at_most: Size, apply: Part) -> Bool {
  save_consent((saved, now) => apply(edit saved, now, at_most))
}

// ## Older data

// A long spelling has 20 KB of index keys, and a full server with 64 MB had no room to move 100.
const conversions_per_change = 10

// The store upgrades older meanings and examples as it reads them, but it can't join rows whose
// keys now coincide. Call this before serving anyone. If it's cut short, the next start does the
// rest.
pub fn convert_older_lexicon() {
  keys = database.state().lexicon.older_keys()
  for batch in keys.chunks(conversions_per_change) {
    save_change((state, tx) => {
      tx.allow_when_full()
      for key in batch { state.lexicon.convert(key) }
    })
  }
}
