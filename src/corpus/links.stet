// Linking and unlinking codes, and forgetting those of a person who has no example left.
part of corpus

pub fn Corpus.link(edit self, a: Speaker, b: Speaker) {
  claim identical(self, Corpus { ..old self, people: @people })
  claim if succeeds {
    @people.joins(old @people, a, b) and @people.renumbers_only(old @people, a, b)
  }

  if a == b {
    fail Rejection(:invalid, "the two codes have to be different")
  }

  _ = @person(a)
  _ = @person(b)
  @people.link(a, b)
}

pub fn Corpus.unlink(edit self, speaker: Speaker) {
  claim identical(self, Corpus { ..old self, people: @people })
  claim @people.renumbers_only(old @people, speaker, speaker)

  // The code is alone. The others stay linked if they have an example, and are forgotten if not.
  claim if succeeds {
    every other: Speaker {
      if @people.are_linked(other, speaker) { other == speaker }
    }
  }

  claim if succeeds {
    every other: Speaker {
      if (old @people).are_linked(other, speaker) and @people.owner(other) is :numbered(_) {
        @is_heard(@people.owner(other))
      }
    }
  }

  claim every id: ExampleId {
    if @examples.row(id) is some(example) and example.usage.speaker != speaker {
      every other: Speaker {
        if other != speaker {
          @people.are_linked(other, example.usage.speaker)
            == (old @people).are_linked(other, example.usage.speaker)
        }
      }
    }
  }

  others = @person(speaker)
  @people.unlink(speaker)
  @forget_if_unheard(others)
  @forget_if_unheard(@people.person_of(speaker))
}

spec fn Corpus.is_heard(self, person: Person) -> Bool {
  any id: ExampleId { @said_by(id) == some(person) }
}

// The person's codes are all kept if they still have an example, and otherwise none is.
spec fn Corpus.forgets_if_unheard(self, before: Corpus, person: Person) -> Bool {
  if any id: ExampleId {
    before.said_by(id) == some(person) and @examples.row(id) is not none
  } {
    identical(@people, before.people)
  } else {
    @people.forgets(before.people, person)
  }
}

fn Corpus.forget_if_unheard(edit self, person: Person) {
  claim @forgets_if_unheard(old self, person)
  claim every id: ExampleId { @said_by(id) == (old self).said_by(id) }

  if not @has_examples_by(person) { @people.forget(person) }
}
