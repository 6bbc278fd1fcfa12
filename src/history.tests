// Runs random histories of fieldwork, edits and paging, and compares them with a plain model.
import ./access { Role }
import ./editing { Edit, Merge, Split, Transaction }
import ./evidence { Scope }
import ./examples { Consent }
import ./samples { corpus_of, example }
import ./state { State }
import ./views { Ranking }

// With so few of each, the steps often meet.
type Sense = coin | fare | wood | note
type Person = otis | shiku | kevo
type Tape = t0 | t1 | t2 | t3 | t4 | t5 | t6 | t7

data Heard { tape: Tape, sense: Sense, person: Person, consent: Consent }

type Event =
  | record(Heard)
  | withdraw(Tape)
  | set_consent(Tape, Consent)
  | split(Sense, Sense, Person)  // This moves that person's examples.
  | merge(Sense, Sense)

data Model { senses: List<Sense>, heard: List<Heard> = [], withdrawn: List<Tape> = [] }

fn Model.has(self, tape: Tape) -> Bool { @heard.any(row => row.tape == tape) }

fn Model.apply(edit self, event: Event) {
  match event {
    :record(row) => {
      if @has(row.tape) or @withdrawn.has(row.tape) or not @senses.has(row.sense) { return }
      @heard.push(row)
    }
    :withdraw(tape) => {
      if @has(tape) { @withdrawn.push(tape) }
      @heard.retain(row => row.tape != tape)
    }
    :set_consent(tape, consent) => for edit row in @heard {
      if row.tape == tape { row.consent = consent }
    }
    :split(from, into, person) => {
      if not @senses.has(from) or @senses.has(into) { return }
      @senses.push(into)
      for edit row in @heard {
        if row.sense == from and row.person == person { row.sense = into }
      }
    }
    :merge(from, into) => {
      if from == into or not @senses.has(from) or not @senses.has(into) { return }
      @senses.retain(sense => sense != from)
      for edit row in @heard {
        if row.sense == from { row.sense = into }
      }
    }
  }
}

fn Model.readable(self, role: Role) -> List<Heard> {
  @heard.filter(row => row.consent is :public or role is not :reader)
}

fn people_in(rows: [Heard], sense: Sense) -> Int {
  Person.all.count(person => rows.any(row => row.sense == sense and row.person == person))
}

// What a view that was opened on `then` should show now.
fn expected_lines(then: Model, now: Model, role: Role) -> List<Text> {
  at_first = then.readable(role)
  left = at_first.filter(row => now.readable(role).any(other => other.tape == row.tape))
  var lines = List<Text>()
  for sense in then.senses.sorted_by(sense => (-people_in(at_first, sense), sense.name)) {
    tapes = left.filter(row => row.sense == sense).map(row => row.tape.name).sorted()
    if tapes.is_empty() { continue }
    quoted = tapes.first_items(3).join(" ")
    lines.push("{sense.name} {people_in(left, sense)}/{tapes.size} {quoted}")
  }

  lines
}

fn apply(edit saved: State, event: Event, model: Model) {
  match event {
    :record(row) =>
      saved.add_example(row.tape.name, example(row.sense.name, row.person.name, row.consent))
    :withdraw(tape) => saved.corpus.withdraw(tape.name, Moment.epoch())
    :set_consent(tape, consent) => saved.corpus.set_consent(tape.name, consent)
    :split(from, into, person) => {
      var given = Split { meaning: from.name, into: into.name, gloss: "new", examples: [] }
      for row in model.heard {
        if row.sense == from and row.person == person { given.examples.push(row.tape.name) }
      }

      commit(edit saved, :split(given))
    }
    :merge(from, into) => commit(edit saved, :merge(Merge { meaning: from.name, into: into.name }))
  }
}

fn commit(edit saved: State, only: Edit) { Transaction(saved).plus(only, saved).commit(edit saved) }

// A refusal should change nothing, and the model will disagree if it was wrong.
fn apply_to_both(edit saved: State, edit model: Model, event: Event) {
  apply(edit saved, event, model) catch _ {}
  model.apply(event)
  expect saved.corpus.examples.all().map(row => "{row.key()} {row.value().meaning}")
    == model.heard.map(row => "{row.tape.name} {row.sense.name}").sorted()
}

fn paged_lines(ranking: Ranking, saved: State, page_size: Size) -> List<Text> {
  var lines = List<Text>(), start: Size = 0
  loop {
    page = ranking.page(saved.corpus, start, page_size)
    for item in page.items {
      quoted = item.quotes.map(quote => quote.id).join(" ")
      lines.push("{item.id} {item.speakers}/{item.examples} {quoted}")
    }

    start = page.next else return lines
  }
}

test "an open view agrees with the model after every event" (
  fieldwork: [Heard; 8],
  earlier: List<Event>,
  later: List<Event>,
  role: Role,
) {
  var saved = State { corpus: corpus_of([]) }, model = Model { senses: [:coin, :fare, :wood] }
  saved.lexicon.add_spelling("mba-o")
  for row in fieldwork { apply_to_both(edit saved, edit model, :record(row)) }
  for event in earlier { apply_to_both(edit saved, edit model, event) }

  then = copy model
  ranking = Ranking(saved.corpus, saved.meanings_of("mbao"), Scope { role }, 1)
  for event in later {
    apply_to_both(edit saved, edit model, event)
    for page_size in 1..=3 {
      expect paged_lines(ranking, saved, page_size) == expected_lines(then, model, role)
    }
  }
}
