// Editors' private transactions.
//
// A transaction is only a list of edits. Its editor's reads replay them on a copy of the latest
// saved state, and a commit replays them on the real one. As it keeps no examples of its own, it
// can't lose one that was added meanwhile, or bring back one that was withdrawn.
import ./corpus { Corpus, keeps_meaning }
import ./examples { ExampleId, MeaningId, NewProse, Speaker }
import ./people { People, Person }
import ./rejection { Rejection }
import ./spellings { read_spelling, Spelling }
import ./state { State, Subject }

const max_edits = 200

pub type Edit =
  | group(Group)
  | ungroup(Ungroup)
  | split(Split)
  | merge(Merge)
  | reassign(Reassign)
  | reword(Reword)
  | link(Link)
  | unlink(Unlink)

pub data Group { spelling: Text, into: Text }
pub data Ungroup { spelling: Text }
pub data Split { meaning: MeaningId, into: MeaningId, gloss: NewProse, examples: List<ExampleId> }
pub data Merge { meaning: MeaningId, into: MeaningId }
pub data Reassign { meaning: MeaningId, into: MeaningId, examples: List<ExampleId> }
pub data Reword { meaning: MeaningId, gloss: NewProse }
pub data Link { speakers: (Speaker, Speaker) }
pub data Unlink { speaker: Speaker }

// Where the editor asked for an example to go, which is now under `from`.
spec fn Edit.destination(self, id: ExampleId, from: MeaningId) -> MeaningId {
  match self {
    :split(given) if given.examples.has(id) => given.into
    :reassign(given) if given.examples.has(id) => given.into
    :merge(given) if given.meaning == from => given.into
    else => from
  }
}

// The edit links or unlinks a code of this code's person.
spec fn Edit.relinks(self, people: People, speaker: Speaker) -> Bool {
  match self {
    :link(given) =>
      people.are_linked(speaker, given.speakers.0) or people.are_linked(speaker, given.speakers.1)
    :unlink(given) => people.are_linked(speaker, given.speaker)
    else => false
  }
}

// This code's person has the same codes in both.
spec fn keeps_person(before: People, after: People, speaker: Speaker) -> Bool {
  every other: Speaker {
    after.are_linked(speaker, other) == before.are_linked(speaker, other)
  }
}

// Without `opaque` here and on a transaction's, the proofs of `Transaction.replay` get lost.
spec fn Edit.keeps_other_people(self, before: People, after: People) -> Bool {
  opaque
  every speaker: Speaker {
    @relinks(before, speaker) or keeps_person(before, after, speaker)
  }
}

fn Edit.apply(self, edit state: State) {
  claim corpus.has_same_examples(old state.corpus, state.corpus)
  claim corpus.strands_no_example(old state.corpus, state.corpus)
  claim if succeeds and @subjects(old state) returns subjects {
    differ_only_in(old state, state, subjects)
  }

  claim if succeeds {
    every id: ExampleId {
      if (old state).corpus.examples.row(id) is some(was) {
        state.corpus.is_under(id, @destination(id, was.meaning))
      }
    }
  }

  claim if succeeds {
    @keeps_other_people(old state.corpus.people, state.corpus.people)
  }

  match self {
    :group(given) => state.lexicon.group(read_spelling(given.spelling), read_spelling(given.into))
    :ungroup(given) => state.lexicon.ungroup(read_spelling(given.spelling))
    :split(given) => state.corpus.split(given.meaning, given.into, given.gloss, given.examples)
    :merge(given) => {
      if headword_of(state, given.meaning) != headword_of(state, given.into) {
        fail Rejection(:invalid, "those are meanings of different words, so group the words first")
      }

      state.corpus.merge(given.meaning, given.into)
    }
    :reassign(given) => state.corpus.reassign(given.meaning, given.into, given.examples)
    :reword(given) => state.corpus.reword(given.meaning, given.gloss)
    :link(given) => state.corpus.link(given.speakers.0, given.speakers.1)
    :unlink(given) => state.corpus.unlink(given.speaker)
  }
}

fn headword_of(state: State, id: MeaningId) -> Text {
  state.lexicon.form(state.corpus.meaning(id).spelling).headword
}

// Two transactions conflict if their edits share a subject.
fn Edit.subjects(self, state: State) -> List<Subject> {
  match self {
    :group(given) => word_subjects(state, given.spelling) + word_subjects(state, given.into)
    :ungroup(given) => word_subjects(state, given.spelling)
    :split(Split { meaning, into, .. })
      | :merge(Merge { meaning, into })
      | :reassign(Reassign { meaning, into, .. }) => [
        meaning_subject(meaning),
        meaning_subject(into),
      ]
    :reword(given) => [meaning_subject(given.meaning)]
    :link(_) | :unlink(_) => people_subjects(state.corpus.people, @speakers())
  }
}

fn Edit.speakers(self) -> List<Speaker> {
  match self {
    :link(given) => [given.speakers.0, given.speakers.1]
    :unlink(given) => [given.speaker]
    :group(_) | :ungroup(_) | :split(_) | :merge(_) | :reassign(_) | :reword(_) => []
  }
}

// These are the numbers that the codes have now, and the one that the edit may give them.
fn people_subjects(people: People, speakers: [Speaker]) -> List<Subject> {
  var subjects: List<Subject> = [person_subject(people.next_number())]
  for speaker in speakers {
    if people.person_of(speaker) is :numbered(number) { subjects.push(person_subject(number)) }
  }

  subjects
}

fn word_subjects(state: State, typed: Str) -> List<Subject> {
  state.lexicon.variants(read_spelling(typed)).map(spelling => spelling_subject(spelling))
}

fn meaning_subject(id: MeaningId) -> Subject { "meaning {id}" }
fn spelling_subject(spelling: Spelling) -> Subject { "spelling {spelling}" }
fn person_subject(number: Int) -> Subject { "person {number}" }

// A person who has no number yet is no subject, since any commit that names them gives them one.
spec fn is_among(person: Person, subjects: [Subject]) -> Bool {
  :numbered(number) = person else return true
  subjects.has(person_subject(number))
}

// Every meaning, spelling and person is the same in both, apart from these subjects.
spec fn differ_only_in(before: State, after: State, subjects: [Subject]) -> Bool {
  (every id: MeaningId {
    subjects.has(meaning_subject(id)) or keeps_meaning(before.corpus, after.corpus, id)
  })
    and every spelling: Spelling {
      subjects.has(spelling_subject(spelling))
        or after.lexicon.stored_form(spelling) == before.lexicon.stored_form(spelling)
    }
    and every code: Speaker {
      was = before.corpus.people.owner(code)
      now = after.corpus.people.owner(code)
      now == was or (is_among(was, subjects) and is_among(now, subjects))
    }
}

spec fn was_edited_after(state: State, subject: Subject, commits: Int) -> Bool {
  state.last_commit.row(subject) is some(number) and number > commits
}

// Each request copies its transaction, so the copies share their edits.
pub type Transaction {
  commits_before: Int,
  edits: List<Frozen<Edit>> = [],

  // Each code that it links or unlinks, and the arrival that the code had at that edit.
  arrivals: List<(Speaker, Int)> = [],
}

pub fn Transaction.new(saved: State) -> Transaction {
  Transaction { commits_before: saved.commits }
}

// Returns the transaction with one more edit, or fails if that edit can't be made.
pub fn Transaction.plus(self, next: Edit, saved: State) -> Transaction {
  if @edits.size >= max_edits {
    fail Rejection(:limit, "a transaction can have at most {max_edits} edits")
  }

  var draft = @preview(saved)

  // allow(lost-edit): This only tries the edit.
  _ = @make_edit(next, edit draft)
  named = next.speakers().map(speaker => (speaker, saved.corpus.people.arrival(speaker)))
  Transaction { ..self, edits: @edits + [Frozen.of(next)], arrivals: @arrivals + named }
}

pub spec fn Transaction.relinks(self, people: People, speaker: Speaker) -> Bool {
  any made in @edits { made.relinks(people, speaker) }
}

spec fn Transaction.keeps_other_people(self, before: People, after: People) -> Bool {
  opaque
  every speaker: Speaker {
    @relinks(before, speaker) or keeps_person(before, after, speaker)
  }
}

// Returns the state as the editor sees it. A copy of a table shares its rows, so it's cheap.
pub fn Transaction.preview(self, saved: State) -> State {
  claim if succeeds { corpus.has_same_examples(saved.corpus, result.corpus) }
  claim if succeeds {
    @keeps_other_people(saved.corpus.people, result.corpus.people)
  }

  var draft = copy saved
  _ = @replay(edit draft)
  draft
}

// A change of consent goes by the saved links, so this fails if the editor may be seeing others.
pub fn Transaction.check_not_relinked(self, saved: Corpus, speaker: Speaker) {
  claim if succeeds { not @relinks(saved.people, speaker) }

  person = saved.person(speaker)
  if @edits.any(made => made.speakers().any(named => saved.people.person_of(named) == person)) {
    fail Rejection(
      :transaction,
      "your transaction links or unlinks that person, so commit or roll back, and send it again",
    )
  }
}

// If this fails, discard `state`, since some of the edits may have been made.
pub fn Transaction.commit(self, edit state: State) {
  claim corpus.has_same_examples(old state.corpus, state.corpus)
  claim corpus.strands_no_example(old state.corpus, state.corpus)

  // Whatever it changes, no other commit has edited since this transaction began. And it's marked
  // as edited now, for every transaction that's still open.
  claim if succeeds {
    every id: MeaningId {
      keeps_meaning(old state.corpus, state.corpus, id)
        or @takes_over(old state, state, meaning_subject(id))
    }
  }

  claim if succeeds {
    every spelling: Spelling {
      state.lexicon.stored_form(spelling) == (old state).lexicon.stored_form(spelling)
        or @takes_over(old state, state, spelling_subject(spelling))
    }
  }

  claim if succeeds {
    every code: Speaker {
      was = (old state).corpus.people.owner(code)
      now = state.corpus.people.owner(code)
      every other: Speaker {
        if state.corpus.people.are_linked(code, other)
            != (old state).corpus.people.are_linked(code, other) {
          @takes_over_person(old state, state, was) and @takes_over_person(old state, state, now)
        }
      }
    }
  }

  // No mark of an earlier commit is lost.
  claim if succeeds {
    state.commits == old state.commits + 1 and every subject: Subject {
      state.last_commit.row(subject) == (old state).last_commit.row(subject)
        or state.last_commit.row(subject) == some(state.commits)
    }
  }

  subjects = @replay(edit state)
  state.commits += 1
  for subject in subjects { state.last_commit.put(subject, state.commits) }
}

spec fn Transaction.takes_over(self, before: State, after: State, subject: Subject) -> Bool {
  not was_edited_after(before, subject, @commits_before)
    and was_edited_after(after, subject, before.commits)
}

spec fn Transaction.takes_over_person(self, before: State, after: State, person: Person) -> Bool {
  :numbered(number) = person else return true
  @takes_over(before, after, person_subject(number))
}

// Only these subjects were edited, and no rival had edited any of them.
spec fn Transaction.edited_only(self, before: State, after: State, subjects: [Subject]) -> Bool {
  differ_only_in(before, after, subjects)
    and identical(after.last_commit, before.last_commit)
    and after.commits == before.commits
    and every subject in subjects { not was_edited_after(before, subject, @commits_before) }
}

// Returns the edits' subjects.
fn Transaction.replay(self, edit state: State) -> List<Subject> {
  claim if succeeds { @edited_only(old state, state, result) }
  claim corpus.has_same_examples(old state.corpus, state.corpus)
  claim corpus.strands_no_example(old state.corpus, state.corpus)
  claim if succeeds {
    @keeps_other_people(old state.corpus.people, state.corpus.people)
  }

  // A code that was forgotten and then recorded again may be someone else's.
  for (speaker, arrival) in @arrivals {
    if state.corpus.people.arrival(speaker) != arrival {
      fail Rejection(:conflict, "the code {speaker} was forgotten after this transaction named it")
    }
  }

  var subjects = List<Subject>()
  for next in @edits {
    // Each edit worked when it was added, so only someone else's change can have broken it.
    touched = @make_edit(next, edit state) catch e { fail Rejection(:conflict, e.message) }
    subjects.append(touched)
  }

  subjects
}

fn Transaction.make_edit(self, next: Edit, edit state: State) -> List<Subject> {
  claim if succeeds { @edited_only(old state, state, result) }

  subjects = next.subjects(state)
  for subject in subjects {
    if state.last_commit.get(subject) is some(number) and number > @commits_before {
      fail Rejection(:conflict, "the {subject} was edited after this transaction began")
    }
  }

  next.apply(edit state)
  subjects
}
