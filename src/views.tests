import ./evidence { Filter }
import ./examples { Correction }
import ./samples { corpus_of, example }

const anyone: Scope = Scope { role: :reader }

fn ranking_of(sample: Corpus, scope: Scope = anyone, min_speakers: Size = 1) -> MeaningView {
  MeaningView(sample, ["wood", "fare", "coin"], scope, min_speakers)
}

// Returns each meaning's id, speakers and examples.
fn counts(page: Page<Ranked>) -> Text {
  page.items.map(item => "{item.id} {item.speakers}/{item.examples}").join(", ")
}

fn ranks(sample: Corpus, scope: Scope = anyone, min_speakers: Size = 1) -> Text {
  counts(ranking_of(sample, scope, min_speakers).page(sample, 0, 100))
}

test "two speakers outrank one who said it five times" {
  often = List.filled(5, example("coin", "otis"))
  sample = corpus_of(often + [example("wood", "otis"), example("wood", "shiku")])
  expect ranks(sample) == "wood 2/2, coin 1/5"
  expect ranks(sample, min_speakers: 2) == "wood 2/2"
  expect ranks(sample, min_speakers: 0) == "wood 2/2, coin 1/5, fare 0/0"
  expect ranking_of(sample).page(sample, 0, 9).items.map(item => item.quotes.size) == [2, 3]
}

test "a tie goes by id, and not by who talked more" {
  sample = corpus_of([example("wood", "otis"), example("wood", "otis"), example("coin", "kevo")])
  expect ranks(sample) == "coin 1/1, wood 1/2"
}

test "only the examples that pass every filter count" {
  sample = corpus_of([
    example("coin", "otis", neighborhood: "dandora", year: 2010),
    example("coin", "shiku", year: 2011),
    example("wood", "kevo", year: 2012),
  ])
  cases = [
    (Filter { neighborhood: "dandora" }, "coin 1/1"),
    (Filter { from_year: 2011 }, "coin 1/1, wood 1/1"),
    (Filter { to_year: 2011 }, "coin 2/2"),
    (Filter { neighborhood: "dandora", from_year: 2011 }, ""),
  ]
  for (filter, expected) in cases { expect ranks(sample, Scope { ..anyone, filter }) == expected }
}

test "the public can't count or read an example for research, even by asking for those" {
  sample = corpus_of([example("coin", "otis", :research), example("wood", "shiku")])
  filter = Filter { consent: :research }
  expect ranks(sample) == "wood 1/1"
  expect ranks(sample, Scope { role: :reader, filter }) == ""
  expect ExampleView(sample, "coin", anyone).page(sample, 0, 9).items.is_empty()
  expect ranks(sample, Scope { role: :researcher }) == "coin 1/1, wood 1/1"
  expect ranks(sample, Scope { role: :researcher, filter }) == "coin 1/1"
}

test "a withdrawal lowers the counts in an open ranking, but doesn't reorder it" {
  var sample = corpus_of([
    example("coin", "otis"),
    example("coin", "shiku"),
    example("wood", "kevo"),
    example("wood", "kevo"),
    example("wood", "shiku"),
  ])
  ranking = ranking_of(sample)
  for id in ["e0", "e2"] { sample.withdraw(id, Moment.epoch()) }
  expect counts(ranking.page(sample, 0, 9)) == "coin 1/1, wood 2/2"
  expect ranks(sample) == "wood 2/2, coin 1/1"
}

test "a correction moves no example into or out of an open view, and a withdrawal still does" {
  (filter, correction) = each(
    (Filter { neighborhood: "kibera" }, Correction { neighborhood: "dandora" }),
    (Filter { from_year: 2020 }, Correction { year: 2019 }),
    (Filter { to_year: 2020 }, Correction { year: 2021 }),
  )
  outsider = example("coin", "kevo", :public, "dandora", correction.year else 2020)
  var sample = corpus_of([example("coin", "otis"), example("coin", "shiku"), outsider])
  scope = Scope { ..anyone, filter }
  ranking = ranking_of(sample, scope, min_speakers: 2)
  listing = ExampleView(sample, "coin", scope)

  for id in ["e0", "e1"] { sample.correct_example(id, correction) }
  sample.correct_example("e2", Correction { neighborhood: "kibera", year: 2020 })
  expect counts(ranking.page(sample, 0, 9)) == "coin 2/2"
  expect listing.page(sample, 0, 9).items.map(quote => quote.id) == ["e0", "e1"]
  expect ranks(sample, scope) == "coin 1/1"

  sample.withdraw("e0", Moment.epoch())
  expect counts(ranking.page(sample, 0, 9)) == ""
  expect listing.page(sample, 0, 9).items.map(quote => quote.id) == ["e1"]
}

// One person used "coin" under three codes, and two people used "wood".
fn three_codes() -> Corpus {
  corpus_of(
    ["k1", "d7", "m3"].map(code => example("coin", code))
      + ["k2", "k3"].map(code => example("wood", code))
  )
}

test "a person counts once under all of their codes, even in an example that's added later" {
  var sample = three_codes()
  sample.link("k1", "d7")
  sample.link("d7", "m3")
  sample.add_example("later", example("coin", "m3"))
  expect ranks(sample) == "wood 2/2, coin 1/4"
  expect ranks(sample, min_speakers: 2) == "wood 2/2"
}

test "an open ranking goes by the links that it saw, even once the first example has gone" {
  var sample = three_codes()
  sample.link("k1", "d7")
  sample.link("d7", "m3")
  ranking = ranking_of(sample)
  sample.unlink("d7")
  sample.link("k2", "k3")
  sample.withdraw("e0", Moment.epoch())
  expect counts(ranking.page(sample, 0, 9)) == "wood 2/2, coin 1/2"
  expect ranks(sample) == "coin 2/2, wood 1/2"
}
