// Checks one open ranking against a plain model, through a long random history.
//
// session.tests has many more kinds of request, but its histories have a fixed length, it reads
// each page of a cursor just once, and it only sees what's in a reply. This needs no store or
// session, so its histories can be any length. After every event it reads the same ranking again
// from the start, at three page sizes, and checks which meaning each example is stored under.
import ./access { Role }
import ./editing { Edit, Merge, Split, Transaction }
import ./evidence { Scope }
import ./examples { Consent }
import ./model { Heard, Sense, Speaker, Tape }
import ./samples { corpus_of, example }
import ./state { State }
import ./views { MeaningView }

type Event =
  | record(Tape, Heard)
  | withdraw(Tape)
  | set_consent(Tape, Consent)
  | split(Sense, Sense, Speaker)  // This moves that speaker's examples.
  | merge(Sense, Sense)

// ## The model

data Model { senses: List<Sense>, heard: Map<Tape, Heard> = Map(), withdrawn: List<Tape> = [] }

fn Model.apply(edit self, event: Event) {
  match event {
    :record(tape, row) => {
      if @heard.has(tape) or @withdrawn.has(tape) or not @senses.has(row.sense) { return }
      @heard[tape] = row
    }
    :withdraw(tape) => if @heard.swap_remove(tape) is not none { @withdrawn.push(tape) }
    :set_consent(tape, consent) => if edit @heard.get(tape) is some(row) { row.consent = consent }
    :split(from, into, speaker) => {
      if not @senses.has(from) or @senses.has(into) { return }
      @senses.push(into)
      for _, edit row in @heard {
        if row.sense == from and row.speaker == speaker { row.sense = into }
      }
    }
    :merge(from, into) => {
      if from == into or not @senses.has(from) or not @senses.has(into) { return }
      @senses.retain(sense => sense != from)
      for _, edit row in @heard {
        if row.sense == from { row.sense = into }
      }
    }
  }
}

fn Model.readable(self, role: Role) -> Map<Tape, Heard> {
  @heard.filter((_, row) => row.consent is :public or role is not :reader)
}

fn speakers_in(rows: Map<Tape, Heard>, sense: Sense) -> Int {
  Speaker.all.count(speaker => rows.any((_, row) => row.sense == sense and row.speaker == speaker))
}

// What a view that was opened on `then` should show now.
fn expected_lines(then: Model, now: Model, role: Role) -> List<Text> {
  at_first = then.readable(role)
  left = at_first.filter((tape, _) => now.readable(role).has(tape))
  var lines = List<Text>()
  for sense in then.senses.sorted_by(sense => (-speakers_in(at_first, sense), sense.name)) {
    tapes = left.filter((_, row) => row.sense == sense).map((tape, _) => tape.name).sorted()
    if tapes.is_empty() { continue }
    quoted = tapes.first_items(3).join(" ")
    lines.push("{sense.name} {speakers_in(left, sense)}/{tapes.size} {quoted}")
  }

  lines
}

// ## The code beside the model

fn apply(edit saved: State, event: Event, model: Model) {
  match event {
    :record(tape, row) => saved.add_example(
      tape.name,
      example(
        row.sense.name, row.speaker.name, row.consent, row.place.neighborhood, row.season.year,
      ),
    )
    :withdraw(tape) => saved.corpus.withdraw(tape.name, Moment.epoch())
    :set_consent(tape, consent) => saved.corpus.set_consent(tape.name, consent)
    :split(from, into, speaker) => {
      var given = Split { meaning: from.name, into: into.name, gloss: "new", examples: [] }
      for tape, row in model.heard {
        if row.sense == from and row.speaker == speaker { given.examples.push(tape.name) }
      }

      commit(edit saved, :split(given))
    }
    :merge(from, into) => commit(edit saved, :merge(Merge { meaning: from.name, into: into.name }))
  }
}

fn commit(edit saved: State, only: Edit) { Transaction(saved).plus(only, saved).commit(edit saved) }

// A refusal should change nothing, and the model will disagree if it was wrong.
fn apply_to_both(edit saved: State, edit model: Model, event: Event) {
  apply(edit saved, event, model) catch _ {}
  model.apply(event)
  expect saved.corpus.examples.all().map(row => "{row.key()} {row.value().meaning}")
    == model.heard.map((tape, row) => "{tape.name} {row.sense.name}").sorted()
}

fn paged_lines(ranking: MeaningView, saved: State, page_size: Size) -> List<Text> {
  var lines = List<Text>(), start: Size = 0
  loop {
    page = ranking.page(saved.corpus, start, page_size)
    for item in page.items {
      quoted = item.quotes.map(quote => quote.id).join(" ")
      lines.push("{item.id} {item.speakers}/{item.examples} {quoted}")
    }

    start = page.next else return lines
  }
}

test "an open view agrees with the model after every event" (
  fieldwork: [(Tape, Heard); 10],
  earlier: List<Event>,
  later: List<Event>,
  role: Role,
) {
  var saved = State { corpus: corpus_of([]) }, model = Model { senses: [:coin, :fare, :wood] }
  saved.lexicon.add_spelling("mba-o")
  for (tape, row) in fieldwork { apply_to_both(edit saved, edit model, :record(tape, row)) }
  for event in earlier { apply_to_both(edit saved, edit model, event) }

  then = copy model
  ranking = MeaningView(saved.corpus, saved.meanings_of("mbao"), Scope { role }, 1)
  for event in later {
    apply_to_both(edit saved, edit model, event)
    for page_size in 1..=3 {
      expect paged_lines(ranking, saved, page_size) == expected_lines(then, model, role)
    }
  }
}
