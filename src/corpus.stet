// The meanings, and the examples that are evidence for them. Each example is stored once and names
// its meaning, so it can't be under two.
import system
import server/store
import ./examples { Consent, Correction, Example, ExampleId, MeaningId, Prose, Speaker }
import ./people { People, Person }
import ./privacy { look_alike }
import ./rejection { Rejection }
import ./spellings { Spelling }

pub data Meaning { spelling: Spelling, gloss: Prose }

pub Meaning is store.Row {
  version = 2

  fn upgrade(take old: MeaningV1) -> Meaning {
    Meaning { spelling: spellings.plain_apostrophes(old.spelling), gloss: old.gloss }
  }
}

// Its spelling may have other apostrophes.
data MeaningV1 { spelling: Spelling, gloss: Prose }

pub MeaningV1 is store.Row

pub data MeaningIndexes { spelling: store.Index<Spelling> }

pub MeaningIndexes is store.Indexes<MeaningId, Meaning> {
  fn add_keys(edit self, _id: MeaningId, meaning: Meaning) { @spelling.add(meaning.spelling) }
}

// A code, and whether the example is public, so that each part of a restriction goes straight to
// what's left. Both consents have to give keys of one size, as a full store refuses any growth.
type SpeakerKey = (Speaker, Bool)

fn speaker_key(speaker: Speaker, consent: Consent) -> SpeakerKey { (speaker, consent is :public) }

pub data ExampleIndexes { meaning: store.Index<MeaningId>, speaker: store.Index<SpeakerKey> }

pub ExampleIndexes is store.Indexes<ExampleId, Example> {
  fn add_keys(edit self, _id: ExampleId, example: Example) {
    @meaning.add(example.meaning)
    @speaker.add(speaker_key(example.usage.speaker, example.consent))
  }
}

pub type Meanings = store.Table<MeaningId, Meaning, store.InMemory, MeaningIndexes>
pub type Examples = store.Table<ExampleId, Example, store.InMemory, ExampleIndexes>

pub type Corpus {
  pub readonly meanings: Meanings = store.Table(),
  pub readonly examples: Examples = store.Table(),

  // All that's left of a withdrawn example is its id and the time, so that importing the same
  // fieldwork again can't bring it back.
  pub readonly withdrawn: store.Table<ExampleId, Moment> = store.Table(),

  // It has no codes of a person who has no example.
  pub readonly people: People = People.new(),
}

pub Corpus is store.Tables

pub fn Corpus.new() -> Corpus { Corpus {} }

// ## Reading

pub fn Corpus.meaning(self, id: MeaningId) -> Meaning {
  @meanings.get(id) else fail Rejection(:missing, "there's no meaning {id}")
}

pub fn Corpus.meanings_of(self, spelling: Spelling) -> List<MeaningId> {
  @meanings.all_with_key(it => it.spelling, spelling).keys()
}

pub fn Corpus.examples_of(self, meaning: MeaningId) -> List<ExampleId> {
  @examples.all_with_key(it => it.meaning, meaning).keys()
}

// ## People's examples

// A code is known for as long as its person has an example.
fn Corpus.knows(self, speaker: Speaker) -> Bool {
  person = @people.person_of(speaker)
  person is :numbered(_) or @has_examples_by(person)
}

pub fn Corpus.person(self, speaker: Speaker) -> Person {
  if not @knows(speaker) {
    fail Rejection(:missing, "there's no example from {speaker}")
  }

  @people.person_of(speaker)
}

// Returns each person who has an example.
pub fn Corpus.everyone(self) -> List<Person> {
  var found = Set<Person>()
  for row in @examples.all() {
    found.add(row.read(example => @people.person_of(example.usage.speaker)))
  }

  found.keys()
}

// This is none if there's no such example.
pub spec fn Corpus.said_by(self, id: ExampleId) -> Person? {
  @examples.row(id).map(example => @people.owner(example.usage.speaker))
}

// The example is the person's, and has this consent unless that's none.
spec fn Corpus.is_from(self, id: ExampleId, person: Person, consent: Consent?) -> Bool {
  @examples.row(id) is some(example)
    and @people.owner(example.usage.speaker) == person
    and (consent is none or consent == some(example.consent))
}

// Returns the index's keys for the person's examples that have this consent, or with none, any.
fn Corpus.keys_of(self, person: Person, consent: Consent?) -> List<SpeakerKey> {
  claim every key: SpeakerKey {
    result.has(key)
      == (@people.owner(key.0) == person and consent != if key.1 { :research } else { :public })
  }

  var keys = List<SpeakerKey>()
  codes = @people.codes_of(person)
  for done, speaker in codes {
    invariant every key: SpeakerKey {
      keys.has(key)
        == (codes[..done].has(key.0) and consent != if key.1 { :research } else { :public })
    }

    if consent != :research { keys.push(speaker_key(speaker, :public)) }
    if consent != :public { keys.push(speaker_key(speaker, :research)) }
  }

  keys
}

pub fn Corpus.count_examples_by(self, person: Person) -> Int {
  @keys_of(person, none).sum(key => @examples.count_by(it => it.speaker, key))
}

fn Corpus.has_examples_by(self, person: Person, consent: Consent? = none) -> Bool {
  claim result == any id: ExampleId { @is_from(id, person, consent) }

  keys = @keys_of(person, consent)
  prove every id: ExampleId {
    if @is_from(id, person, consent) and @examples.row(id) is some(example) {
      key = speaker_key(example.usage.speaker, example.consent)
      keys.has(key) and @is_at(id, key)
    }
  }

  keys.any(key => @has_examples_at(key))
}

spec fn Corpus.is_at(self, id: ExampleId, key: SpeakerKey) -> Bool {
  @examples.row(id) is some(example) and speaker_key(example.usage.speaker, example.consent) == key
}

fn Corpus.has_examples_at(self, key: SpeakerKey) -> Bool {
  claim result == any id: ExampleId { @is_at(id, key) }

  @examples.count_by(it => it.speaker, key) > 0
}

pub fn Corpus.examples_by(
  self,
  person: Person,
  consent: Consent? = none,
  at_most: Size = system.no_limit,
) -> List<ExampleId> {
  claim every id in result { @is_from(id, person, consent) }
  claim if at_most == system.no_limit {
    every id: ExampleId {
      if @is_from(id, person, consent) { result.has(id) }
    }
  }

  var ids = List<ExampleId>()
  keys = @keys_of(person, consent)
  for done, key in keys {
    invariant if at_most == system.no_limit {
      every id: ExampleId {
        if @examples.row(id) is some(example)
            and keys[..done].has(speaker_key(example.usage.speaker, example.consent)) {
          ids.has(id)
        }
      }
    }

    ids.append(@examples.all_with_key(it => it.speaker, key).limit(at_most - ids.size).keys())
  }

  ids
}

// ## Fieldwork

pub fn Corpus.add_meaning(edit self, id: MeaningId, take meaning: Meaning) {
  if @meanings.has(id) { fail Rejection(:exists, "there's already a meaning {id}") }
  @meanings.insert(id, meaning)
}

pub fn Corpus.add_example(edit self, id: ExampleId, take example: Example) {
  claim if succeeds { @examples.row(id) == some(old example) }
  claim @examples.differs_only_at(old @examples, id)
  claim if (old example).consent is :research { look_alike(old self, self) }

  @check_not_withdrawn(id)
  if @examples.has(id) { fail Rejection(:exists, "there's already an example {id}") }
  _ = @meaning(example.meaning)
  if not @knows(example.usage.speaker) { @people.add(example.usage.speaker) }
  @examples.insert(id, example)
}

pub fn Corpus.correct_example(edit self, id: ExampleId, correction: Correction) {
  claim identical(self, Corpus { ..old self, examples: @examples })
  claim @examples.differs_only_at(old @examples, id)
  claim succeeds == ((old @examples).row(id) is not none and (old @withdrawn).row(id) is none)
  claim if fails { identical(@examples.row(id), (old @examples).row(id)) }
  claim if succeeds {
    (old @examples).row(id) is some(was)
      and @examples.row(id) is some(now)
      and now.usage.neighborhood == (correction.neighborhood else was.usage.neighborhood)
      and now.usage.year == (correction.year else was.usage.year)
  }

  claim differ_only_by_corrections(old self, self)
  claim if (old @examples).row(id)?.consent == :research { look_alike(old self, self) }

  @check_not_withdrawn(id)
  was_found = @examples.update(id, example => {
    if correction.neighborhood is some(place) { example.usage.neighborhood = place }
    if correction.year is some(year) { example.usage.year = year }
  })

  if not was_found { fail no_such_example(id) }
}

// The same examples are there, and at most their neighborhoods and years differ.
pub spec fn differ_only_by_corrections(before: Corpus, after: Corpus) -> Bool {
  every id: ExampleId {
    match (before.examples.row(id), after.examples.row(id)) {
      (some(was), some(now)) => now.meaning == was.meaning
        and now.consent == was.consent
        and now.usage.spelling == was.usage.spelling
        and now.usage.text == was.usage.text
        and now.usage.speaker == was.usage.speaker
      (none, none) => true
      else => false
    }
  }
}

// ## Consent

fn no_such_example(id: ExampleId) -> Rejection { Rejection(:missing, "there's no example {id}") }

fn Corpus.check_not_withdrawn(self, id: ExampleId) {
  if @withdrawn.has(id) { fail Rejection(:withdrawn, "the example {id} was withdrawn") }
}

pub fn Corpus.set_consent(edit self, id: ExampleId, consent: Consent) {
  claim @examples.differs_only_at(old @examples, id)
  claim if succeeds {
    @examples.row(id) is some(example) and example.consent == consent
  }

  claim if (old @examples).row(id) is not none and (old @withdrawn).row(id) is none { succeeds }

  @check_not_withdrawn(id)
  if not @examples.update(id, example => { example.consent = consent }) { fail no_such_example(id) }
}

spec fn keeps_withdrawals(before: Corpus, after: Corpus) -> Bool {
  every id: ExampleId {
    if before.withdrawn.row(id) is some(time) { after.withdrawn.row(id) == some(time) }
  }
}

// Erases an example. It's safe to repeat.
pub fn Corpus.withdraw(edit self, id: ExampleId, now: Moment) {
  claim if (old @examples).row(id) is not none { succeeds }
  claim @examples.row(id) is none and @examples.differs_only_at(old @examples, id)
  claim if succeeds { @withdrawn.row(id) is not none }
  claim if (old @examples).row(id)?.consent == :research { look_alike(old self, self) }
  claim keeps_withdrawals(old self, self)
  claim if (old self).said_by(id) is some(person) { @forgets_if_unheard(old self, person) }

  example = @examples.get(id) else {
    if not @withdrawn.has(id) { fail no_such_example(id) }
    return
  }

  @erase(id, now)
  @forget_if_unheard(@people.person_of(example.usage.speaker))
}

fn Corpus.erase(edit self, id: ExampleId, now: Moment) {
  @examples.remove(id)
  if not @withdrawn.has(id) { @withdrawn.insert(id, now) }
}

spec fn Corpus.is_heard(self, person: Person) -> Bool {
  any id: ExampleId { @is_from(id, person, none) }
}

// The person's codes are all kept if they still have an example, and otherwise none is.
spec fn Corpus.forgets_if_unheard(self, before: Corpus, person: Person) -> Bool {
  if any id: ExampleId {
    before.is_from(id, person, none) and @examples.row(id) is not none
  } {
    identical(@people, before.people)
  } else {
    @people.forgets(before.people, person)
  }
}

fn Corpus.forget_if_unheard(edit self, person: Person) {
  claim @forgets_if_unheard(old self, person)
  claim every id: ExampleId { @said_by(id) == (old self).said_by(id) }

  if not @has_examples_by(person) { @people.forget(person) }
}

// Erases up to `at_most` of a person's examples, and returns whether that was all of them. Fails
// if the code isn't known, so that a mistyped one doesn't pass for a withdrawal.
pub fn Corpus.withdraw_speaker(
  edit self,
  speaker: Speaker,
  now: Moment,
  at_most: Size = system.no_limit,
) -> Bool {
  claim every id: ExampleId {
    identical(@examples.row(id), (old @examples).row(id))
      or ((old self).is_by(id, speaker) and @is_erased(id))
  }

  claim if fails or result or at_most == system.no_limit {
    every id: ExampleId {
      if (old self).is_by(id, speaker) { @is_erased(id) }
    }
  }

  claim keeps_withdrawals(old self, self)
  claim if succeeds { @forgets_if_unheard(old self, (old @people).owner(speaker)) }

  person = @person(speaker)
  ids = @examples_by(person, none, at_most)
  for done, id in ids {
    invariant every other: ExampleId {
      if ids[..done].has(other) {
        @is_erased(other)
      } else {
        identical(@examples.row(other), (old @examples).row(other))
      }
    }

    @erase(id, now)
  }

  is_done = not @has_examples_by(person)
  if is_done { @people.forget(person) }
  is_done
}

// Makes up to `at_most` of a person's public examples `research`, and returns whether that was all
// of them. Fails if the code isn't known.
pub fn Corpus.restrict_speaker(
  edit self,
  speaker: Speaker,
  at_most: Size = system.no_limit,
) -> Bool {
  claim identical(self, Corpus { ..old self, examples: @examples })
  claim every id: ExampleId {
    identical(@examples.row(id), (old @examples).row(id))
      or ((old self).is_by(id, speaker) and @is_restricted(old self, id))
  }

  claim if fails or result or at_most == system.no_limit {
    every id: ExampleId {
      if @is_by(id, speaker) { @examples.row(id)?.consent == :research }
    }
  }

  person = @person(speaker)
  ids = @examples_by(person, :public, at_most)
  for done, id in ids {
    invariant every other: ExampleId {
      if ids[..done].has(other) {
        @is_restricted(old self, other)
      } else {
        identical(@examples.row(other), (old @examples).row(other))
      }
    }

    _ = @examples.update(id, example => { example.consent = :research })
  }

  not @has_examples_by(person, :public)
}

// The example was recorded under this code, or under one that's linked to it.
spec fn Corpus.is_by(self, id: ExampleId, speaker: Speaker) -> Bool {
  @examples.row(id) is some(example) and @people.are_linked(example.usage.speaker, speaker)
}

// The example is for research, and otherwise as it was.
spec fn Corpus.is_restricted(self, before: Corpus, id: ExampleId) -> Bool {
  before.examples.row(id) is some(was)
    and @examples.row(id) is some(now)
    and now.consent is :research
    and now.meaning == was.meaning
    and now.usage == was.usage
}

spec fn Corpus.is_erased(self, id: ExampleId) -> Bool {
  @examples.row(id) is none and @withdrawn.row(id) is not none
}

// ## Linking

pub fn Corpus.link(edit self, a: Speaker, b: Speaker) {
  claim identical(self, Corpus { ..old self, people: @people })
  claim if succeeds {
    @people.joins(old @people, a, b) and @people.renumbers_only(old @people, a, b)
  }

  if a == b {
    fail Rejection(:invalid, "the two codes have to be different")
  }

  _ = @person(a)
  _ = @person(b)
  @people.link(a, b)
}

pub fn Corpus.unlink(edit self, speaker: Speaker) {
  claim identical(self, Corpus { ..old self, people: @people })
  claim @people.renumbers_only(old @people, speaker, speaker)

  // The code is alone. The others stay linked if they have an example, and are forgotten if not.
  claim if succeeds {
    every other: Speaker {
      if @people.are_linked(other, speaker) { other == speaker }
    }
  }

  claim if succeeds {
    every other: Speaker {
      if (old @people).are_linked(other, speaker) and @people.owner(other) is :numbered(_) {
        @is_heard(@people.owner(other))
      }
    }
  }

  claim every id: ExampleId {
    if @examples.row(id) is some(example) and example.usage.speaker != speaker {
      every other: Speaker {
        if other != speaker {
          @people.are_linked(other, example.usage.speaker)
            == (old @people).are_linked(other, example.usage.speaker)
        }
      }
    }
  }

  others = @person(speaker)
  @people.unlink(speaker)
  @forget_if_unheard(others)
  @forget_if_unheard(@people.person_of(speaker))
}

// ## Editing

// The same examples are there, and at most their meanings differ.
pub spec fn has_same_examples(before: Corpus, after: Corpus) -> Bool {
  every id: ExampleId {
    match (before.examples.row(id), after.examples.row(id)) {
      (some(was), some(now)) => was.usage == now.usage and was.consent == now.consent
      (none, none) => true
      else => false
    }
  }
}

// No example is under a meaning that doesn't exist, unless it already was.
pub spec fn strands_no_example(before: Corpus, after: Corpus) -> Bool {
  every id: ExampleId {
    if after.examples.row(id) is some(example) and after.meanings.row(example.meaning) is none {
      before.is_under(id, example.meaning) and before.meanings.row(example.meaning) is none
    }
  }
}

pub spec fn Corpus.is_under(self, id: ExampleId, meaning: MeaningId) -> Bool {
  @examples.row(id) is some(example) and example.meaning == meaning
}

// The meaning is the same in both, and so are the examples that are under it.
pub spec fn keeps_meaning(before: Corpus, after: Corpus, id: MeaningId) -> Bool {
  after.meanings.row(id) == before.meanings.row(id)
    and every example: ExampleId { after.is_under(example, id) == before.is_under(example, id) }
}

spec fn edits_only(before: Corpus, after: Corpus, from: MeaningId, into: MeaningId) -> Bool {
  every id: MeaningId { id == from or id == into or keeps_meaning(before, after, id) }
}

pub fn Corpus.reword(edit self, id: MeaningId, gloss: Prose) {
  @meanings.put(id, Meaning { ..@meaning(id), gloss })
}

// Moves some of a meaning's examples to a new meaning of the same spelling.
pub fn Corpus.split(edit self, from: MeaningId, into: MeaningId, gloss: Prose, ids: [ExampleId]) {
  claim has_same_examples(old self, self)
  claim strands_no_example(old self, self)
  claim if succeeds { edits_only(old self, self, from, into) }
  claim if succeeds {
    @meanings.row(from) is not none and @meanings.row(into) is not none
  }

  claim if succeeds {
    every id: ExampleId {
      if (old @examples).row(id) is some(was) {
        @is_under(id, if ids.has(id) { into } else { was.meaning })
      }
    }
  }

  @add_meaning(into, Meaning { ..@meaning(from), gloss })
  @reassign(from, into, ids)
}

// Moves all of a meaning's examples to another, and removes it.
pub fn Corpus.merge(edit self, from: MeaningId, into: MeaningId) {
  claim has_same_examples(old self, self)
  claim strands_no_example(old self, self)
  claim if succeeds { edits_only(old self, self, from, into) }
  claim if succeeds {
    @meanings.row(from) is none and @meanings.row(into) is not none
  }

  claim if succeeds {
    every id: ExampleId {
      if (old @examples).row(id) is some(was) {
        @is_under(id, if was.meaning == from { into } else { was.meaning })
      }
    }
  }

  @reassign(from, into, @examples_of(from))
  @meanings.remove(from)
}

// Passes over an example that was withdrawn, since that can happen after an editor has chosen it.
pub fn Corpus.reassign(edit self, from: MeaningId, into: MeaningId, ids: [ExampleId]) {
  claim has_same_examples(old self, self)
  claim strands_no_example(old self, self)
  claim if succeeds { edits_only(old self, self, from, into) }
  claim if succeeds {
    @meanings.row(from) is not none and @meanings.row(into) is not none
  }

  claim if succeeds {
    every id: ExampleId {
      if (old @examples).row(id) is some(was) {
        @is_under(id, if ids.has(id) { into } else { was.meaning })
      }
    }
  }

  if from == into {
    fail Rejection(:invalid, "the two meanings have to be different")
  }

  _ = @meaning(from)
  _ = @meaning(into)
  if ids.first_where(id => not @can_leave(id, from)) is some(stray) {
    fail Rejection(:missing, "the meaning {from} has no example {stray}")
  }

  for id in ids {
    _ = @examples.update(id, example => { example.meaning = into })
  }
}

fn Corpus.can_leave(self, id: ExampleId, meaning: MeaningId) -> Bool {
  example = @examples.get(id) else return @withdrawn.has(id)
  example.meaning == meaning
}
