// Whose each example is, and the index that finds a person's examples.
part of corpus

// A code, and whether the example is public, so that each part of a restriction goes straight to
// what's left. Both consents have to give keys of one size, as a full store refuses any growth.
type SpeakerKey = (Speaker, Bool)

fn speaker_key(speaker: Speaker, consent: Consent) -> SpeakerKey { (speaker, consent is :public) }

// A code is known for as long as its person has an example.
fn Corpus.knows(self, speaker: Speaker) -> Bool {
  person = @people.person_of(speaker)
  person is :numbered(_) or @has_examples_by(person)
}

pub fn Corpus.person(self, speaker: Speaker) -> Person {
  if not @knows(speaker) {
    fail Rejection(:missing, "there's no example from {speaker}")
  }

  @people.person_of(speaker)
}

// Returns each person who has an example.
pub fn Corpus.everyone(self) -> List<Person> {
  var found = Set<Person>()
  for row in @examples.all() {
    found.add(row.read(example => @people.person_of(example.usage.speaker)))
  }

  found.keys()
}

// This is none if there's no such example.
pub spec fn Corpus.said_by(self, id: ExampleId) -> Person? {
  @examples.row(id).map(example => @people.owner(example.usage.speaker))
}

// The example was recorded under this code, or under one that's linked to it.
spec fn Corpus.is_by(self, id: ExampleId, speaker: Speaker) -> Bool {
  @examples.row(id) is some(example) and @people.are_linked(example.usage.speaker, speaker)
}

// The example is the person's, and has this consent unless that's none.
spec fn Corpus.is_from(self, id: ExampleId, person: Person, consent: Consent?) -> Bool {
  @examples.row(id) is some(example)
    and @people.owner(example.usage.speaker) == person
    and (consent is none or consent == some(example.consent))
}

// Returns the index's keys for the person's examples that have this consent, or with none, any.
fn Corpus.keys_of(self, person: Person, consent: Consent?) -> List<SpeakerKey> {
  claim every key: SpeakerKey {
    result.has(key)
      == (@people.owner(key.0) == person and consent != if key.1 { :research } else { :public })
  }

  var keys = List<SpeakerKey>()
  codes = @people.codes_of(person)
  for done, speaker in codes {
    invariant every key: SpeakerKey {
      keys.has(key)
        == (codes[..done].has(key.0) and consent != if key.1 { :research } else { :public })
    }

    if consent != :research { keys.push(speaker_key(speaker, :public)) }
    if consent != :public { keys.push(speaker_key(speaker, :research)) }
  }

  keys
}

pub fn Corpus.count_examples_by(self, person: Person) -> Int {
  @keys_of(person, none).sum(key => @examples.count_by(it => it.speaker, key))
}

fn Corpus.has_examples_by(self, person: Person, consent: Consent? = none) -> Bool {
  claim result == any id: ExampleId { @is_from(id, person, consent) }

  keys = @keys_of(person, consent)
  prove every id: ExampleId {
    if @is_from(id, person, consent) and @examples.row(id) is some(example) {
      key = speaker_key(example.usage.speaker, example.consent)
      keys.has(key) and @is_at(id, key)
    }
  }

  keys.any(key => @has_examples_at(key))
}

spec fn Corpus.is_at(self, id: ExampleId, key: SpeakerKey) -> Bool {
  @examples.row(id) is some(example) and speaker_key(example.usage.speaker, example.consent) == key
}

fn Corpus.has_examples_at(self, key: SpeakerKey) -> Bool {
  claim result == any id: ExampleId { @is_at(id, key) }

  @examples.count_by(it => it.speaker, key) > 0
}

pub fn Corpus.examples_by(
  self,
  person: Person,
  consent: Consent? = none,
  at_most: Size = system.no_limit,
) -> List<ExampleId> {
  claim every id in result { @is_from(id, person, consent) }
  claim if at_most == system.no_limit {
    every id: ExampleId {
      if @is_from(id, person, consent) { result.has(id) }
    }
  }

  var ids = List<ExampleId>()
  keys = @keys_of(person, consent)
  for done, key in keys {
    invariant if at_most == system.no_limit {
      every id: ExampleId {
        if @examples.row(id) is some(example)
            and keys[..done].has(speaker_key(example.usage.speaker, example.consent)) {
          ids.has(id)
        }
      }
    }

    ids.append(@examples.all_with_key(it => it.speaker, key).limit(at_most - ids.size).keys())
  }

  ids
}
