// Adding meanings and examples, and correcting an example.
part of corpus

pub fn Corpus.add_meaning(edit self, id: MeaningId, take meaning: Meaning) {
  if @meanings.has(id) { fail Rejection(:exists, "there's already a meaning {id}") }
  @meanings.insert(id, meaning)
}

pub fn Corpus.add_example(edit self, id: ExampleId, take example: Example) {
  claim if succeeds { @examples.row(id) == some(old example) }
  claim @examples.differs_only_at(old @examples, id)
  claim if (old example).consent is :research { look_alike(old self, self) }

  @check_not_withdrawn(id)
  if @examples.has(id) { fail Rejection(:exists, "there's already an example {id}") }
  _ = @meaning(example.meaning)
  if not @knows(example.usage.speaker) { @people.add(example.usage.speaker) }
  @examples.insert(id, example)
}

pub fn Corpus.correct_example(edit self, id: ExampleId, correction: Correction) {
  claim identical(self, Corpus { ..old self, examples: @examples })
  claim @examples.differs_only_at(old @examples, id)
  claim succeeds == ((old @examples).row(id) is not none and (old @withdrawn).row(id) is none)
  claim if fails { identical(@examples.row(id), (old @examples).row(id)) }
  claim if succeeds {
    (old @examples).row(id) is some(was)
      and @examples.row(id) is some(now)
      and now.usage.neighborhood == (correction.neighborhood else was.usage.neighborhood)
      and now.usage.year == (correction.year else was.usage.year)
  }

  claim differ_only_by_corrections(old self, self)
  claim if (old @examples).row(id)?.consent == :research { look_alike(old self, self) }

  @check_not_withdrawn(id)
  was_found = @examples.update(id, example => {
    if correction.neighborhood is some(place) { example.usage.neighborhood = place }
    if correction.year is some(year) { example.usage.year = year }
  })

  if not was_found { fail no_such_example(id) }
}

// The same examples are there, and at most their neighborhoods and years differ.
pub spec fn differ_only_by_corrections(before: Corpus, after: Corpus) -> Bool {
  every id: ExampleId {
    match (before.examples.row(id), after.examples.row(id)) {
      (some(was), some(now)) => now.meaning == was.meaning
        and now.consent == was.consent
        and now.usage.spelling == was.usage.spelling
        and now.usage.text == was.usage.text
        and now.usage.speaker == was.usage.speaker
      (none, none) => true
      else => false
    }
  }
}
