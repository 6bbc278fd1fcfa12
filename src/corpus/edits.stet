// Editors' changes to the meanings, and to which one an example is under.
part of corpus

// The same examples are there, and at most their meanings differ.
pub spec fn has_same_examples(before: Corpus, after: Corpus) -> Bool {
  every id: ExampleId {
    match (before.examples.row(id), after.examples.row(id)) {
      (some(was), some(now)) => was.usage == now.usage and was.consent == now.consent
      (none, none) => true
      else => false
    }
  }
}

// No example is under a meaning that doesn't exist, unless it already was.
pub spec fn strands_no_example(before: Corpus, after: Corpus) -> Bool {
  every id: ExampleId {
    if after.examples.row(id) is some(example) and after.meanings.row(example.meaning) is none {
      before.is_under(id, example.meaning) and before.meanings.row(example.meaning) is none
    }
  }
}

pub spec fn Corpus.is_under(self, id: ExampleId, meaning: MeaningId) -> Bool {
  @examples.row(id) is some(example) and example.meaning == meaning
}

// The meaning is the same in both, and so are the examples that are under it.
pub spec fn keeps_meaning(before: Corpus, after: Corpus, id: MeaningId) -> Bool {
  after.meanings.row(id) == before.meanings.row(id)
    and every example: ExampleId { after.is_under(example, id) == before.is_under(example, id) }
}

spec fn edits_only(before: Corpus, after: Corpus, from: MeaningId, into: MeaningId) -> Bool {
  every id: MeaningId { id == from or id == into or keeps_meaning(before, after, id) }
}

pub fn Corpus.reword(edit self, id: MeaningId, gloss: Prose) {
  @meanings.put(id, Meaning { ..@meaning(id), gloss })
}

// Moves some of a meaning's examples to a new meaning of the same spelling.
pub fn Corpus.split(edit self, from: MeaningId, into: MeaningId, gloss: Prose, ids: [ExampleId]) {
  claim has_same_examples(old self, self)
  claim strands_no_example(old self, self)
  claim if succeeds { edits_only(old self, self, from, into) }
  claim if succeeds {
    @meanings.row(from) is not none and @meanings.row(into) is not none
  }

  claim if succeeds {
    every id: ExampleId {
      if (old @examples).row(id) is some(was) {
        @is_under(id, if ids.has(id) { into } else { was.meaning })
      }
    }
  }

  @add_meaning(into, Meaning { ..@meaning(from), gloss })
  @reassign(from, into, ids)
}

// Moves all of a meaning's examples to another, and removes it.
pub fn Corpus.merge(edit self, from: MeaningId, into: MeaningId) {
  claim has_same_examples(old self, self)
  claim strands_no_example(old self, self)
  claim if succeeds { edits_only(old self, self, from, into) }
  claim if succeeds {
    @meanings.row(from) is none and @meanings.row(into) is not none
  }

  claim if succeeds {
    every id: ExampleId {
      if (old @examples).row(id) is some(was) {
        @is_under(id, if was.meaning == from { into } else { was.meaning })
      }
    }
  }

  @reassign(from, into, @examples_of(from))
  @meanings.remove(from)
}

// Passes over an example that was withdrawn, since that can happen after an editor has chosen it.
pub fn Corpus.reassign(edit self, from: MeaningId, into: MeaningId, ids: [ExampleId]) {
  claim has_same_examples(old self, self)
  claim strands_no_example(old self, self)
  claim if succeeds { edits_only(old self, self, from, into) }
  claim if succeeds {
    @meanings.row(from) is not none and @meanings.row(into) is not none
  }

  claim if succeeds {
    every id: ExampleId {
      if (old @examples).row(id) is some(was) {
        @is_under(id, if ids.has(id) { into } else { was.meaning })
      }
    }
  }

  if from == into {
    fail Rejection(:invalid, "the two meanings have to be different")
  }

  _ = @meaning(from)
  _ = @meaning(into)
  if ids.first_where(id => not @can_leave(id, from)) is some(stray) {
    fail Rejection(:missing, "the meaning {from} has no example {stray}")
  }

  for id in ids {
    _ = @examples.update(id, example => { example.meaning = into })
  }
}

fn Corpus.can_leave(self, id: ExampleId, meaning: MeaningId) -> Bool {
  example = @examples.get(id) else return @withdrawn.has(id)
  example.meaning == meaning
}
