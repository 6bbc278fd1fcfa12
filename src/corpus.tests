import ./samples { corpus_of, example }

test "an example needs a new id, and a meaning that exists" {
  var sample = corpus_of([example("coin", "otis")])
  expect sample.add_example("e0", example("wood", "shiku")) fails Rejection { code: :exists, .. }
  expect sample.add_example("e1", example("hat", "shiku")) fails Rejection { code: :missing, .. }
  expect sample.examples.all().values() == [example("coin", "otis")]
}

// ## The rules, which these tests break on purpose

fn is_allowed(make_edit: fn(edit Corpus) fails Rejection) -> Bool {
  before = corpus_of([example("coin", "otis")])
  var after = copy before, tx = saved_state.fake_tx("", Moment.epoch())
  make_edit(edit after)
  check_rules(before, after, edit tx)
  tx.broken_rule is none
}

test "an example can't be left without a meaning" {
  expect is_allowed(sample => sample.examples.put("e0", example("wood", "otis")))
  expect not is_allowed(sample => sample.examples.put("e0", example("hat", "otis")))
}
