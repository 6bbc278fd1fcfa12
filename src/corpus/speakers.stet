// Whose each example is, and the index that finds a person's examples.
part of corpus

// ## People

// Whose example this is, by the links that there are now. It's none if there's no such example.
pub spec fn Corpus.said_by(self, id: ExampleId) -> Person? {
  @examples.row(id).map(example => @people.owner(example.usage.speaker))
}

// A code is known for as long as its person has an example.
fn Corpus.knows(self, speaker: Speaker) -> Bool {
  person = @people.person_of(speaker)
  person is :numbered(_) or @has_examples_by(person)
}

pub fn Corpus.person(self, speaker: Speaker) -> Person {
  if not @knows(speaker) {
    fail Rejection(:missing, "there's no example from {speaker}")
  }

  @people.person_of(speaker)
}

// Returns each person who has an example.
pub fn Corpus.everyone(self) -> List<Person> {
  var found = Set<Person>()
  for row in @examples.all() {
    found.add(row.read(example => @people.person_of(example.usage.speaker)))
  }

  found.keys()
}

// ## A person's examples

// Which of a person's examples are wanted.
pub type Wanted = any_consent | only(Consent)

spec fn Wanted.covers(self, consent: Consent) -> Bool {
  self is :any_consent or self == :only(consent)
}

spec fn Corpus.is_wanted(self, id: ExampleId, wanted: Wanted) -> Bool {
  @examples.row(id) is some(example) and wanted.covers(example.consent)
}

pub fn Corpus.count_examples_by(self, person: Person) -> Int {
  @keys_of(person, :any_consent).sum(key => @examples.count_by(it => it.speaker, key))
}

fn Corpus.has_examples_by(self, person: Person, wanted: Wanted = :any_consent) -> Bool {
  claim result == any id: ExampleId { @said_by(id) == some(person) and @is_wanted(id, wanted) }

  keys = @keys_of(person, wanted)
  keys.any(key => @has_examples_at(key))
}

pub fn Corpus.examples_by(
  self,
  person: Person,
  wanted: Wanted = :any_consent,
  at_most: Size = system.no_limit,
) -> List<ExampleId> {
  claim every id in result { @said_by(id) == some(person) and @is_wanted(id, wanted) }
  claim if at_most == system.no_limit {
    every id: ExampleId {
      if @said_by(id) == some(person) and @is_wanted(id, wanted) { result.has(id) }
    }
  }

  var ids = List<ExampleId>()
  keys = @keys_of(person, wanted)
  for done, key in keys {
    invariant if at_most == system.no_limit {
      every id: ExampleId {
        if @examples.row(id) is some(example)
            and keys[..done].has(speaker_key(example.usage.speaker, example.consent)) {
          ids.has(id)
        }
      }
    }

    ids.append(@examples.all_with_key(it => it.speaker, key).limit(at_most - ids.size).keys())
  }

  ids
}

// ## The index

// The index has each example under its code and its consent, so that each part of a restriction
// goes straight to what's left. The consent is a Bool here because both have to give keys of one
// size, as a full store refuses any growth. Only `speaker_key` knows which is which.
type SpeakerKey = (Speaker, Bool)

fn speaker_key(speaker: Speaker, consent: Consent) -> SpeakerKey { (speaker, consent is :public) }

// Returns the keys that the person's wanted examples are under.
fn Corpus.keys_of(self, person: Person, wanted: Wanted) -> List<SpeakerKey> {
  claim every speaker: Speaker {
    every consent: Consent {
      result.has(speaker_key(speaker, consent))
        == (@people.owner(speaker) == person and wanted.covers(consent))
    }
  }

  var keys = List<SpeakerKey>()
  codes = @people.codes_of(person)
  for done, code in codes {
    invariant every speaker: Speaker {
      every consent: Consent {
        keys.has(speaker_key(speaker, consent))
          == (codes[..done].has(speaker) and wanted.covers(consent))
      }
    }

    match wanted {
      :any_consent => {
        keys.push(speaker_key(code, :public))
        keys.push(speaker_key(code, :research))
      }
      :only(consent) => keys.push(speaker_key(code, consent))
    }
  }

  keys
}

spec fn Corpus.is_at(self, id: ExampleId, key: SpeakerKey) -> Bool {
  @examples.row(id) is some(example) and speaker_key(example.usage.speaker, example.consent) == key
}

fn Corpus.has_examples_at(self, key: SpeakerKey) -> Bool {
  claim result == any id: ExampleId { @is_at(id, key) }

  @examples.count_by(it => it.speaker, key) > 0
}
