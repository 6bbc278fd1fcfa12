import ./corpus { Meaning }
import ./samples { corpus_of, example }

fn state_with(typed: [Str]) -> State {
  var saved = State {}
  for spelling in typed { saved.lexicon.add_spelling(spelling) }
  saved
}

fn group(spelling: Str, into: Str) -> Edit { :group(Group { spelling, into }) }

fn transaction_of(saved: State, edits: [Edit]) -> Transaction {
  var transaction = Transaction(saved)
  for next in edits { transaction = transaction.plus(next, saved) }
  transaction
}

fn commit(edit saved: State, edits: [Edit]) { transaction_of(saved, edits).commit(edit saved) }

fn headwords(saved: State) -> Text {
  ["a", "b", "c", "d"].map(spelling => saved.lexicon.form(spelling).headword).join("")
}

test "grouping joins whole words, and a word outlives its headword" {
  var saved = state_with(["a", "b", "c", "d"])
  commit(edit saved, [group("a", "b"), group("a", "c")])
  expect headwords(saved) == "cccd"
  for typed in ["a", "a-"] { saved.lexicon.add_spelling(typed) }
  expect headwords(saved) == "cccd"
  commit(edit saved, [ungroup("c")])
  expect headwords(saved) == "aacd"
  commit(edit saved, [ungroup("b")])
  expect headwords(saved) == "abcd"
}

test "transactions conflict over one word, but not over different ones" {
  var saved = state_with(["a", "b", "c", "d"])
  rival = transaction_of(saved, [group("b", "c")])
  unrelated = transaction_of(saved, [group("c", "d")])
  commit(edit saved, [group("a", "b")])
  expect rival.commit(edit saved) fails Rejection { code: :conflict, .. }
  unrelated.commit(edit saved)
  expect headwords(saved) == "bbdd"
}

fn ungroup(spelling: Str) -> Edit { :ungroup(Ungroup { spelling }) }

test "ungrouping conflicts with any other regrouping of that word, whichever commits first" {
  pair = [ungroup("b"), each(ungroup("a"), ungroup("b"), ungroup("c"), group("d", "c"))]
  first = each(0, 1)
  var saved = state_with(["a", "b", "c", "d"])
  commit(edit saved, [group("b", "a"), group("c", "a")])
  rival = transaction_of(saved, [pair[1 - first]])
  commit(edit saved, [pair[first]])
  expect rival.preview(saved) fails Rejection { code: :conflict, .. }
  expect rival.commit(edit saved) fails Rejection { code: :conflict, .. }
}

// ## Meanings

// The examples e0 and e1 are under "coin", and e2 is under "wood".
fn mbao() -> State {
  var saved = state_with(["mba-o"])
  saved.corpus =
    corpus_of([example("coin", "otis"), example("coin", "kevo"), example("wood", "otis")])
  saved
}

fn split(meaning: MeaningId, into: MeaningId, ids: List<ExampleId>) -> Edit {
  :split(Split { meaning, into, gloss: "new", examples: ids })
}

fn merge(meaning: MeaningId, into: MeaningId) -> Edit { :merge(Merge { meaning, into }) }

fn places(saved: State) -> Text {
  saved.corpus.examples.all().map(row => "{row.key()} {row.value().meaning}").join(", ")
}

test "an example that a split names twice moves once" {
  var saved = mbao()
  commit(edit saved, [split("coin", "note", ["e1", "e1"])])
  expect places(saved) == "e0 coin, e1 note, e2 wood"
  expect saved.corpus.meaning("note") == Meaning { spelling: "mbao", gloss: "new" }
}

test "an edit that makes no sense is refused" {
  cases: List<(Edit, rejection.Code)> = [
    (split("coin", "note", ["e2"]), :missing),
    (split("coin", "note", ["e9"]), :missing),
    (split("coin", "wood", []), :exists),
    (merge("coin", "coin"), :invalid),
    (merge("coin", "hat"), :missing),
  ]
  for (bad, code) in cases {
    _ = transaction_of(mbao(), [bad]) catch e {
      expect e.code == code
      continue
    }

    panic("the edit was accepted")
  }
}

test "the meanings of two words merge only once the words are grouped" {
  var saved = mbao()
  saved.lexicon.add_spelling("mba-u")
  saved.add_meaning("twenty", Meaning { spelling: "mbau", gloss: "20" })
  expect commit(edit saved, [merge("coin", "twenty")]) fails Rejection { code: :invalid, .. }
  commit(edit saved, [group("mbau", "mbao"), merge("coin", "twenty")])
  expect places(saved) == "e0 twenty, e1 twenty, e2 wood"
}

test "a commit keeps what was added meanwhile, and doesn't restore what was withdrawn" {
  var saved = mbao()
  transaction = transaction_of(saved, [split("coin", "note", ["e0", "e1"]), merge("wood", "note")])
  saved.add_example("e3", example("wood", "shiku"))
  saved.corpus.withdraw("e0", Moment.epoch())
  expect places(transaction.preview(saved)) == "e1 note, e2 note, e3 note"
  expect places(saved) == "e1 coin, e2 wood, e3 wood"
  transaction.commit(edit saved)
  expect places(saved) == "e1 note, e2 note, e3 note"
  expect transaction.commit(edit saved) fails Rejection { code: :conflict, .. }
}

test "a new meaning isn't mistaken for an old one that had its id" {
  var saved = mbao()
  late = transaction_of(saved, [:reword(Reword { meaning: "fare", gloss: "bus fare" })])
  commit(edit saved, [merge("fare", "coin")])
  saved.add_meaning("fare", Meaning { spelling: "mbao", gloss: "food" })
  expect late.commit(edit saved) fails Rejection { code: :conflict, .. }
}

fn reassign(meaning: MeaningId, into: MeaningId, ids: List<ExampleId>) -> Edit {
  :reassign(Reassign { meaning, into, examples: ids })
}

test "reassigning conflicts with an edit of either meaning, whichever commits first" {
  other = each(
    reassign("coin", "fare", ["e1"]),
    reassign("fare", "wood", []),
    split("wood", "note", []),
    merge("fare", "coin"),
    :reword(Reword { meaning: "wood", gloss: "a plank" }),
  )
  pair = [reassign("coin", "wood", ["e0"]), other]
  first = each(0, 1)
  var saved = mbao()
  rival = transaction_of(saved, [pair[1 - first]])
  commit(edit saved, [pair[first]])
  expect rival.commit(edit saved) fails Rejection { code: :conflict, .. }
}

test "an edit that someone else has made impossible is a conflict" {
  var saved = mbao()
  saved.lexicon.add_spelling("mba-u")
  saved.add_meaning("twenty", Meaning { spelling: "mbau", gloss: "20" })
  commit(edit saved, [group("mbau", "mbao")])
  merging = transaction_of(saved, [merge("coin", "twenty")])
  splitting = transaction_of(saved, [split("coin", "note", ["e0"])])

  commit(edit saved, [ungroup("mbau")])
  saved.add_meaning("note", Meaning { spelling: "mbao", gloss: "a letter" })
  expect merging.commit(edit saved) fails Rejection { code: :conflict, .. }
  expect splitting.commit(edit saved) fails Rejection { code: :conflict, .. }
}
