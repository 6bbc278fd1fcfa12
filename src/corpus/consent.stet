// Changing the consent of one example, or of all of a person's.
part of corpus

pub fn Corpus.set_consent(edit self, id: ExampleId, consent: Consent) {
  claim @examples.differs_only_at(old @examples, id)
  claim if succeeds {
    @examples.row(id) is some(example) and example.consent == consent
  }

  claim if (old @examples).row(id) is not none and (old @withdrawn).row(id) is none { succeeds }

  @check_not_withdrawn(id)
  if not @examples.update(id, example => { example.consent = consent }) { fail no_such_example(id) }
}

spec fn keeps_withdrawals(before: Corpus, after: Corpus) -> Bool {
  every id: ExampleId {
    if before.withdrawn.row(id) is some(time) { after.withdrawn.row(id) == some(time) }
  }
}

// Erases an example. It's safe to repeat.
pub fn Corpus.withdraw(edit self, id: ExampleId, now: Moment) {
  claim if (old @examples).row(id) is not none { succeeds }
  claim @examples.row(id) is none and @examples.differs_only_at(old @examples, id)
  claim if succeeds { @withdrawn.row(id) is not none }
  claim if (old @examples).row(id)?.consent == :research { look_alike(old self, self) }
  claim keeps_withdrawals(old self, self)
  claim if (old self).said_by(id) is some(person) { @forgets_if_unheard(old self, person) }

  example = @examples.get(id) else {
    if not @withdrawn.has(id) { fail no_such_example(id) }
    return
  }

  @erase(id, now)
  @forget_if_unheard(@people.person_of(example.usage.speaker))
}

fn Corpus.erase(edit self, id: ExampleId, now: Moment) {
  @examples.remove(id)
  if not @withdrawn.has(id) { @withdrawn.insert(id, now) }
}

// Erases up to `at_most` of a person's examples, and returns whether that was all of them. Fails
// if the code isn't known, so that a mistyped one doesn't pass for a withdrawal.
pub fn Corpus.withdraw_speaker(
  edit self,
  speaker: Speaker,
  now: Moment,
  at_most: Size = system.no_limit,
) -> Bool {
  spec owner = (old @people).owner(speaker)
  claim every id: ExampleId {
    identical(@examples.row(id), (old @examples).row(id))
      or ((old self).said_by(id) == some(owner) and @is_erased(id))
  }

  claim if fails or result or at_most == system.no_limit {
    every id: ExampleId {
      if (old self).said_by(id) == some(owner) { @is_erased(id) }
    }
  }

  claim keeps_withdrawals(old self, self)
  claim if succeeds { @forgets_if_unheard(old self, owner) }

  person = @person(speaker)
  ids = @examples_by(person, :any_consent, at_most)
  for done, id in ids {
    invariant every other: ExampleId {
      if ids[..done].has(other) {
        @is_erased(other)
      } else {
        identical(@examples.row(other), (old @examples).row(other))
      }
    }

    @erase(id, now)
  }

  is_done = not @has_examples_by(person)
  if is_done { @people.forget(person) }
  is_done
}

// Makes up to `at_most` of a person's public examples `research`, and returns whether that was all
// of them. Fails if the code isn't known.
pub fn Corpus.restrict_speaker(
  edit self,
  speaker: Speaker,
  at_most: Size = system.no_limit,
) -> Bool {
  spec owner = (old @people).owner(speaker)
  claim identical(self, Corpus { ..old self, examples: @examples })
  claim every id: ExampleId {
    identical(@examples.row(id), (old @examples).row(id))
      or ((old self).said_by(id) == some(owner) and @is_restricted(old self, id))
  }

  claim if fails or result or at_most == system.no_limit {
    every id: ExampleId {
      if @said_by(id) == some(owner) { @examples.row(id)?.consent == :research }
    }
  }

  person = @person(speaker)
  ids = @examples_by(person, :only(:public), at_most)
  for done, id in ids {
    invariant every other: ExampleId {
      if ids[..done].has(other) {
        @is_restricted(old self, other)
      } else {
        identical(@examples.row(other), (old @examples).row(other))
      }
    }

    _ = @examples.update(id, example => { example.consent = :research })
  }

  not @has_examples_by(person, :only(:public))
}

// The example is for research, and otherwise as it was.
spec fn Corpus.is_restricted(self, before: Corpus, id: ExampleId) -> Bool {
  before.examples.row(id) is some(was)
    and @examples.row(id) is some(now)
    and now.consent is :research
    and now.meaning == was.meaning
    and now.usage == was.usage
}

spec fn Corpus.is_erased(self, id: ExampleId) -> Bool {
  @examples.row(id) is none and @withdrawn.row(id) is not none
}
