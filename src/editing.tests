fn state_with(typed: [Str]) -> State {
  var saved = State {}
  for spelling in typed { saved.lexicon.add_spelling(spelling) }
  saved
}

fn group(spelling: Str, into: Str) -> Edit { :group(Group { spelling, into }) }

fn transaction_of(saved: State, edits: [Edit]) -> Transaction {
  var transaction = Transaction(saved)
  for next in edits { transaction = transaction.plus(next, saved) }
  transaction
}

fn commit(edit saved: State, edits: [Edit]) { transaction_of(saved, edits).commit(edit saved) }

fn headwords(saved: State) -> Text {
  ["a", "b", "c", "d"].map(spelling => saved.lexicon.form(spelling).headword).join("")
}

test "grouping joins whole words, and a word outlives its headword" {
  var saved = state_with(["a", "b", "c", "d"])
  commit(edit saved, [group("a", "b"), group("a", "c")])
  expect headwords(saved) == "cccd"
  saved.lexicon.add_spelling("a")
  expect headwords(saved) == "cccd"
  commit(edit saved, [:ungroup(Ungroup { spelling: "c" })])
  expect headwords(saved) == "aacd"
  commit(edit saved, [:ungroup(Ungroup { spelling: "b" })])
  expect headwords(saved) == "abcd"
}

test "transactions conflict over one word, but not over different ones" {
  var saved = state_with(["a", "b", "c", "d"])
  rival = transaction_of(saved, [group("b", "c")])
  unrelated = transaction_of(saved, [group("c", "d")])
  commit(edit saved, [group("a", "b")])
  expect rival.commit(edit saved) fails Rejection { code: :conflict, .. }
  unrelated.commit(edit saved)
  expect headwords(saved) == "bbdd"
}
