import server/saved_state
import ./samples { corpus_of, example }
import ./state { State }

test "an example needs a new id, and a meaning that exists" {
  var sample = corpus_of([example("coin", "otis")])
  expect sample.add_example("e0", example("wood", "shiku")) fails Rejection { code: :exists, .. }
  expect sample.add_example("e1", example("hat", "shiku")) fails Rejection { code: :missing, .. }
  expect sample.examples.all().values() == [example("coin", "otis")]
}

test "a withdrawal can be repeated, and can't be undone" {
  var sample = corpus_of([example("coin", "otis")])
  for _ in 0..2 { sample.withdraw("e0", Moment.epoch()) }
  expect sample.add_example("e0", example("coin", "otis")) fails Rejection { code: :withdrawn, .. }
  expect sample.set_consent("e0", :public) fails Rejection { code: :withdrawn, .. }
  expect sample.withdraw("e1", Moment.epoch()) fails Rejection { code: :missing, .. }
  expect sample.examples.size() == 0
}

test "a speaker withdraws from every meaning, and takes nobody else's examples" {
  var sample =
    corpus_of([example("coin", "otis"), example("coin", "otis2"), example("wood", "otis")])
  expect sample.withdraw_speaker("otis", Moment.epoch())
  expect sample.examples.all().keys() == ["e1"]
  expect sample.withdraw_speaker("oti", Moment.epoch()) fails Rejection { code: :missing, .. }
}

test "a speaker's examples can be erased a few at a time" {
  var sample = corpus_of(List.filled(4, example("coin", "otis")) + [example("coin", "kevo")])
  expect not sample.withdraw_speaker("otis", Moment.epoch(), at_most: 2)
  expect sample.examples.size() == 3
  expect sample.withdraw_speaker("otis", Moment.epoch(), at_most: 2)
  expect sample.examples.all().keys() == ["e4"]
}

// ## Corrections

test "a correction replaces what it gives, in the example that it names" {
  (correction, place, year) = each(
    (Correction { neighborhood: "dandora" }, "dandora", 2020),
    (Correction { year: 1999 }, "kibera", 1999),
    (Correction { neighborhood: "dandora", year: 1999 }, "dandora", 1999),
  )
  heard = example("coin", "otis", :research)
  var sample = corpus_of([heard, heard])
  for _ in 0..2 { sample.correct_example("e1", correction) }
  expect sample.examples.all().values() == [heard, example("coin", "otis", :research, place, year)]
}

test "a correction can't add an example, or bring one back" {
  var sample = corpus_of([example("coin", "otis")])
  sample.withdraw("e0", Moment.epoch())
  correction = Correction { year: 1999 }
  expect sample.correct_example("e0", correction) fails Rejection { code: :withdrawn, .. }
  expect sample.correct_example("e1", correction) fails Rejection { code: :missing, .. }
  expect sample.examples.size() == 0
}

// ## People

// The codes a, b and c are linked, and d is alone. They have e0 to e3, in that order.
fn linked() -> Corpus {
  var sample = corpus_of(["a", "b", "c", "d"].map(speaker => example("coin", speaker)))
  sample.link("a", "b")
  sample.link("c", "b")
  sample
}

// Returns the codes of each of a, b, c and d's person, or "-" for one that isn't known.
fn owners(sample: Corpus) -> Text {
  ["a", "b", "c", "d"]
    .map(speaker => {
      sample.people.codes_of(sample.person(speaker)).join("") catch _ { "-" }
    })
    .join(" ")
}

test "a link joins whole people, and an unlink leaves the other codes linked" {
  var sample = linked()
  sample.link("a", "c")
  expect owners(sample) == "abc abc abc d"
  for _ in 0..2 { sample.unlink("b") }
  expect owners(sample) == "ac b ac d"
  sample.link("b", "d")
  sample.link("d", "c")
  expect owners(sample) == "abcd abcd abcd abcd"
  expect sample.examples.all().to_list() == linked().examples.all().to_list()
}

test "a link needs two different codes that are known" {
  var sample = linked()
  expect sample.link("a", "a") fails Rejection { code: :invalid, .. }
  expect sample.link("a", "z") fails Rejection { code: :missing, .. }
  expect sample.link("z", "a") fails Rejection { code: :missing, .. }
  expect sample.unlink("z") fails Rejection { code: :missing, .. }
}

test "a person's codes are known until their last example goes" {
  var sample = linked()
  for id in ["e0", "e1"] { sample.withdraw(id, Moment.epoch()) }
  expect owners(sample) == "abc abc abc d"
  sample.withdraw("e2", Moment.epoch())
  expect owners(sample) == "- - - d"
  sample.add_example("e4", example("coin", "a"))
  expect owners(sample) == "a - - d"
}

test "an unlink forgets the side that has no example" {
  (speaker, left) = each(("a", "- bc bc d"), ("c", "- - c d"))
  var sample = linked()
  for id in ["e0", "e1"] { sample.withdraw(id, Moment.epoch()) }
  sample.unlink(speaker)
  expect owners(sample) == left
}

test "a person withdraws by any of their codes, which stays known until the last part" {
  speaker = each("a", "b", "c")
  var sample = linked()
  expect not sample.withdraw_speaker(speaker, Moment.epoch(), at_most: 2)
  expect sample.examples.size() == 2 and owners(sample) == "abc abc abc d"
  expect sample.withdraw_speaker(speaker, Moment.epoch(), at_most: 2)
  expect sample.examples.all().keys() == ["e3"] and owners(sample) == "- - - d"
}

test "each part of a withdrawal goes by the links that there are by then" {
  var sample = linked()
  expect not sample.withdraw_speaker("a", Moment.epoch(), at_most: 1)
  sample.unlink("c")
  sample.link("a", "d")
  expect sample.withdraw_speaker("a", Moment.epoch(), at_most: 2)
  expect sample.examples.all().keys() == ["e2"] and owners(sample) == "- - c -"
}

test "each part of a restriction takes examples that are still public" {
  var sample = linked()
  sample.set_consent("e0", :research)
  expect not sample.restrict_speaker("a", at_most: 1)
  for _ in 0..2 { expect sample.restrict_speaker("a", at_most: 1) }
  expect sample.examples.all().values().map(one => one.consent)
    == [:research, :research, :research, :public]
  expect sample.restrict_speaker("z") fails Rejection { code: :missing, .. }
}

// ## The rules, which these tests break on purpose

fn is_allowed(make_edit: fn(edit Corpus) fails Rejection) -> Bool {
  var before = State { corpus: corpus_of([example("coin", "otis"), example("coin", "shiku")]) }
  before.corpus.withdraw("e1", Moment.epoch())
  var after = copy before, tx = saved_state.fake_tx("", Moment.epoch())
  make_edit(edit after.corpus)
  saved_state.run_rules(before, after, edit tx)
  tx.broken_rule is none
}

test "an example can't be left without a meaning" {
  expect is_allowed(sample => sample.examples.put("e0", example("wood", "otis")))
  expect not is_allowed(sample => sample.examples.put("e0", example("hat", "otis")))
  expect is_allowed(sample => sample.meanings.remove("wood"))
  expect not is_allowed(sample => sample.meanings.remove("coin"))
}

test "an example can't be dropped or rewritten" {
  expect is_allowed(sample => sample.withdraw("e0", Moment.epoch()))
  expect not is_allowed(sample => sample.examples.remove("e0"))
  expect not is_allowed(sample => sample.examples.put("e0", example("coin", "kevo")))
}

test "a change that corrects an example can't change anything else about it" {
  corrected = example("coin", "otis", neighborhood: "dandora", year: 1999)
  expect is_allowed(sample => sample.examples.put("e0", corrected))
  rewrites = [
    Example { ..corrected, meaning: "wood" },
    Example { ..corrected, consent: :research },
    Example { ..corrected, usage: examples.Usage { ..corrected.usage, spelling: "bao" } },
    Example { ..corrected, usage: examples.Usage { ..corrected.usage, text: "Sina mbao" } },
    Example { ..corrected, usage: examples.Usage { ..corrected.usage, speaker: "kevo" } },
  ]
  for rewrite in rewrites {
    expect not is_allowed(sample => sample.examples.put("e0", rewrite))
  }
}

test "a withdrawn example can't be put back" {
  expect not is_allowed(sample => sample.examples.put("e1", example("coin", "shiku")))
  expect not is_allowed(sample => sample.withdrawn.remove("e1"))
}
