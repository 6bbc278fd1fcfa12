// Several clients take turns at random on one store, and every reply has to be the model's.
import json
import system { FakeDisk, FakeEnv }
import server/saved_state
import ./examples { Consent }
import ./model { Book, Change, Draft, Entry, Heard, Person, Sense, Sieve, Sifter, Tape, Word }
import ./rejection { Code }
import ./samples { retyped }

with Env = FakeEnv {}, Fs, Disk, FileInfo, FileControl = FakeDisk.new()

table Name | role: Role {
  guest    | :reader
  rita     | :researcher
  edna     | :editor
  eric     | :editor
}

type Limit = Int where 1 <= it <= 2
type MinSpeakers = Int where 0 <= it <= 2

type Listing = meanings(Word?, Sieve, MinSpeakers) | examples(Sense, Sieve)

type Write =
  | define(Sense, Word)
  | record(Tape, Heard)
  | set_consent(Tape, Consent)
  | withdraw(Tape)
  | withdraw_speaker(Person)

// An edit that moves examples takes that person's, as the editor sees them, and perhaps a stray
// one.
type Wish =
  | group(Word, Word)
  | ungroup(Word)
  | split(Sense, Sense, Person, stray: Tape?)
  | merge(Sense, Sense)
  | reassign(Sense, Sense, Person, stray: Tape?)
  | reword(Sense)

type Editor = Name where it is :edna | :eric
type Colleague = Name where it is not :guest

type Event =
  | write(Name, Write)
  | set_every_consent(Consent)  // This is sure to reach whatever a cursor holds.
  | draft(Editor, Wish, Wish)   // This begins a transaction, unless one is open.
  | rivals(Wish, Wish)          // Each editor drafts one.
  | commit(Editor, rolls_back_if_refused: Bool)
  | rollback(Editor)
  | trade_connections(Colleague, Colleague)  // Each signs in where the other was.

// Everyone opens the listing, the events happen, and everyone reads a page from each of their
// cursors.
data Round { listing: Listing, events: [Event; 4], limit: Limit }

// ## Requests

fn filter_of(sieve: Sieve) -> protocol.Filter {
  sifter = Sifter(sieve)
  protocol.Filter {
    neighborhood: sifter.place.map(place => retyped(place.neighborhood)),
    from_year: sifter.since?.year,
    to_year: sifter.until?.year,
    consent: sifter.only,
  }
}

fn Listing.request(self, limit: protocol.PageSize) -> Request {
  match self {
    :meanings(word, sieve, min_speakers) => :meanings(protocol.ListMeanings {
      spelling: word.map(wanted => retyped(wanted.spelling)),
      filter: filter_of(sieve),
      min_speakers,
      limit,
    })
    :examples(sense, sieve) =>
      :examples(protocol.ListExamples { meaning: sense.name, filter: filter_of(sieve), limit })
  }
}

fn Write.request(self) -> Request {
  match self {
    :define(sense, word) => :add_meaning(protocol.AddMeaning {
      id: sense.name,
      spelling: retyped(word.spelling),
      gloss: "first",
    })
    :record(tape, row) => :add_example(protocol.AddExample {
      id: tape.name,
      meaning: row.sense.name,
      spelling: retyped("ng'ombe"),
      text: "words of {tape.name}",
      speaker: row.person.name,
      neighborhood: retyped(row.place.neighborhood),
      year: row.season.year,
      consent: row.consent,
    })
    :set_consent(tape, consent) => :set_consent(protocol.SetConsent { example: tape.name, consent })
    :withdraw(tape) => :withdraw(protocol.Withdraw { example: tape.name })
    :withdraw_speaker(person) => :withdraw_speaker(protocol.OneSpeaker { speaker: person.name })
  }
}

fn request_for(change: Change) -> Request {
  match change {
    :group(word, into) =>
      :group(editing.Group { spelling: retyped(word.spelling), into: retyped(into.spelling) })
    :ungroup(word) => :ungroup(editing.Ungroup { spelling: retyped(word.spelling) })
    :split(from, into, tapes) => :split(editing.Split {
      meaning: from.name,
      into: into.name,
      gloss: "split",
      examples: ids_of(tapes),
    })
    :merge(from, into) => :merge(editing.Merge { meaning: from.name, into: into.name })
    :reassign(from, into, tapes) =>
      :reassign(editing.Reassign { meaning: from.name, into: into.name, examples: ids_of(tapes) })
    :reword(sense, gloss) => :reword(editing.Reword { meaning: sense.name, gloss })
  }
}

fn ids_of(tapes: [Tape]) -> List<examples.ExampleId> { tapes.map(tape => copy tape.name) }

fn Wish.change(self, editor: Name, seen: Book) -> Change {
  match self {
    :group(word, into) => :group(word, into)
    :ungroup(word) => :ungroup(word)
    :split(from, into, person, stray) => :split(from, into, chosen(seen, from, person, stray))
    :merge(from, into) => :merge(from, into)
    :reassign(from, into, person, stray) => :reassign(from, into, chosen(seen, from, person, stray))
    :reword(sense) => :reword(sense, "{editor.name}'s after {seen.commits.size}")
  }
}

fn chosen(seen: Book, sense: Sense, person: Person, stray: Tape?) -> List<Tape> {
  var tapes = seen.tapes_where(row => row.sense == sense and row.person == person)
  if stray is some(tape) { tapes.push(tape) }
  tapes
}

// A client's real session, and what the model keeps for it.
type Client {
  session: Session = Session(),
  views: Map<Int, model.View> = Map(),
  last_cursor: Int = 0,
  draft: Draft? = none,
  received: List<Text> = [],
}

fn Client.sees(self, saved: Book) -> Book {
  draft = @draft else return saved
  draft.on_top_of(saved).0
}

// A token is its owner's name.
fn check_token(token: Str) -> Member? {
  owner = try Name.from_name(token)
  Member { name: owner.name, role: try access.StaffRole.of(owner.role) }
}

fn Client.ask(edit self, request: Request) -> Reply {
  reply = @session.respond(json.encode(request), check_token)
  @received.push(reply.line())
  reply
}

// A refusal's message isn't compared.
fn expect_reply(reply: Reply, expected: fn() -> Reply fails Code) {
  wanted = expected() catch code {
    expect reply is :error(reason) and reason.code == code
    return
  }

  expect reply.line() == wanted.line()
}

// ## The server beside the model

type World { clients: List<Client>, saved: Book = Book {} }

// Signs everyone in, and adds the spellings and three meanings.
fn World.new() -> World {
  var world = World { clients: Name.all.map(_ => Client {}) }
  for name in [Name.rita, :edna, :eric] { world.sign_in(name) }
  for word in Word.all {
    added = Request.add_spelling(protocol.OneSpelling { spelling: retyped(word.spelling) })
    expect world.clients[Int(Name.rita)].ask(added) is :ok
  }

  for (sense, word) in [(Sense.coin, Word.mbao), (:fare, :mbao), (:wood, :ngombe)] {
    world.write(:rita, :define(sense, word))
  }

  world
}

fn World.sign_in(edit self, name: Name) {
  reply = @clients[Int(name)].ask(:sign_in(protocol.SignIn { token: name.name }))
  expect reply is :signed_in(given) and given.role == name.role
}

// Nobody inherits a draft or a cursor, and nobody loses their own by signing in again.
fn World.trade_connections(edit self, first: Name, second: Name) {
  @clients.swap(Int(first), Int(second))
  for name in [first, second] {
    @sign_in(name)
    if first == second { continue }
    @clients[Int(name)].draft = none
    @clients[Int(name)].views = Map()
  }
}

// There's no "note" yet, so its examples go to "coin", which then has enough for several pages.
fn World.begin_with(edit self, tape: Tape, row: Heard) {
  sense = if row.sense is :note { Sense.coin } else { row.sense }
  @write(:rita, :record(tape, Heard { ..row, sense }))
}

fn World.write(edit self, name: Name, write: Write) {
  reply = @clients[Int(name)].ask(write.request())
  expect_reply(reply, () => {
    if name.role is :reader { fail Code.forbidden }
    is_fieldwork = write is :define(_, _) | :record(_, _)
    if is_fieldwork and @clients[Int(name)].draft is not none { fail Code.transaction }
    match write {
      :define(sense, word) => @saved.define(sense, Entry { word, gloss: "first" })
      :record(tape, row) => @saved.record(tape, row)
      :set_consent(tape, consent) => @saved.set_consent(tape, consent)
      :withdraw(tape) => @saved.withdraw(tape)
      :withdraw_speaker(person) => @saved.withdraw_speaker(person)
    }

    :ok
  })
}

fn World.open(edit self, name: Name, listing: Listing, limit: protocol.PageSize) {
  edit client = @clients[Int(name)]
  expect_reply(client.ask(listing.request(limit)), () => {
    sifter = match listing {
      :meanings(_, sieve, _) | :examples(_, sieve) => Sifter(sieve)
    }

    seen = client.sees(@saved)
    sifter.check()
    var view = match listing {
      :meanings(word, _, least) => seen.meanings(name.role, word, sifter, least)
      :examples(sense, _) => seen.examples(name.role, sense, sifter)
    }

    page = view.turn(@saved, limit, client.last_cursor + 1)
    if view.is_finished() { return page }
    if client.views.size == 8 { fail Code.limit }
    client.last_cursor += 1
    client.views[client.last_cursor] = view
    page
  })
}

fn World.turn_pages(edit self, limit: Limit) {
  for edit client in @clients {
    for cursor in client.views.keys() {
      expect_reply(client.ask(:next(protocol.NextPage { cursor, limit })), () => {
        edit view = client.views.get(cursor) else panic("it's open")
        view.turn(@saved, limit, cursor)
      })
    }

    client.views.retain((_, view) => not view.is_finished())
  }
}

fn World.look_up(edit self, name: Name, word: Word) {
  edit client = @clients[Int(name)]
  expect_reply(client.ask(:word(protocol.OneSpelling { spelling: retyped(word.spelling) })), () => {
    seen = client.sees(@saved)
    :word(protocol.Word {
      headword: seen.headwords[Int(word)].spelling,
      spellings: seen.variants(word).map(variant => copy variant.spelling),
    })
  })
}

fn World.draft(edit self, editor: Editor, wish: Wish) {
  edit client = @clients[Int(editor)]
  if client.draft is none { expect client.ask(:begin) is :ok }
  client.draft = client.draft else Draft { commits_before: @saved.commits.size }
  change = wish.change(editor, client.sees(@saved) catch _ { copy @saved })
  expect_reply(client.ask(request_for(change)), () => {
    var seen = client.sees(@saved)
    edit draft = client.draft else panic("it has begun")
    _ = draft.try_change(edit seen, change)
    draft.changes.push(change)
    :ok
  })
}

fn World.commit(edit self, editor: Editor) {
  edit client = @clients[Int(editor)]
  expect_reply(client.ask(:commit), () => {
    (book, topics) = (client.draft else fail Code.transaction).on_top_of(@saved)
    @saved = Book { ..book, commits: book.commits + [topics] }
    client.draft = none
    :ok
  })
}

fn World.rollback(edit self, editor: Editor) {
  edit client = @clients[Int(editor)]
  expect_reply(client.ask(:rollback), () => {
    if client.draft.take() is none { fail Code.transaction }
    :ok
  })
}

fn World.play(edit self, event: Event) {
  match event {
    :write(name, write) => @write(name, write)
    :set_every_consent(consent) => for tape in Tape.all {
      @write(:rita, :set_consent(tape, consent))
    }
    :draft(editor, first, second) => for wish in [first, second] { @draft(editor, wish) }
    :rivals(ednas, erics) => {
      @draft(:edna, ednas)
      @draft(:eric, erics)
    }
    :commit(editor, rolls_back_if_refused) => {
      @commit(editor)
      if rolls_back_if_refused { @rollback(editor) }
    }
    :rollback(editor) => @rollback(editor)
    :trade_connections(first, second) => @trade_connections(first, second)
  }

  // Each client then sees what's saved, with their own edits and nobody else's.
  for name in Name.all {
    @open(name, :meanings(none, [], 0), 100)
    for word in Word.all { @look_up(name, word) }
  }
}

test "every reply agrees with the model" (fieldwork: [Heard; 8], rounds: [Round; 8]) {
  with saved_state.Store = database.open_in("data") {
    var world = World()
    for at, row in fieldwork { world.begin_with(Tape.all[at], row) }
    for round in rounds {
      for name in Name.all { world.open(name, round.listing, 1) }
      for event in round.events { world.play(event) }
      world.turn_pages(round.limit)
    }

    while world.clients.any(client => not client.views.is_empty()) { world.turn_pages(1) }
  }
}

// ## Two worlds, which the public mustn't be able to tell apart

// `secret` and `erics_draft` only happen in the world that has secrets.
data Day { listing: Listing, taken_back: Tape?, committed: Wish, secret: Secret, erics_draft: Wish }

type Secret = record(Tape, Heard) | withdraw(Tape)

// In the world with secrets, everyone has another's code.
fn code_of(person: Person, has_secrets: Bool) -> Person {
  if has_secrets { Person.all[(Int(person) + 1) % Person.all.size] } else { person }
}

fn Wish.in_world(self, has_secrets: Bool) -> Wish {
  match self {
    :split(from, into, person, _) => :split(from, into, code_of(person, has_secrets), none)
    :reassign(from, into, person, _) => :reassign(from, into, code_of(person, has_secrets), none)
    else => self
  }
}

fn World.add_secret(edit self, secret: Secret) {
  match secret {
    :record(tape, row) => @write(:rita, :record(tape, Heard { ..row, consent: :research }))
    :withdraw(tape) => if @saved.heard.get(tape)?.consent == :research {
      @write(:rita, :withdraw(tape))
    }
  }
}

// The guest tries each request that names an example or a speaker.
fn World.pry(edit self, row: Heard) {
  for person in Person.all { @write(:guest, :withdraw_speaker(person)) }
  for tape in Tape.all {
    for write in [Write.record(tape, row), :withdraw(tape), :set_consent(tape, :public)] {
      @write(:guest, write)
    }
  }
}

// Returns every line that the guest was sent. The world without secrets never hears the research
// examples, and what's kept for research in the other is withdrawn there.
fn guest_transcript(fieldwork: [Heard; 10], days: [Day], has_secrets: Bool) -> List<Text> {
  with saved_state.Store = database.open_in("{has_secrets}") {
    var world = World()
    for at, row in fieldwork {
      if row.consent is :research and not has_secrets { continue }
      world.begin_with(Tape.all[at], Heard { ..row, person: code_of(row.person, has_secrets) })
    }

    for day in days {
      world.open(:guest, day.listing, 1)
      if day.taken_back is some(tape) {
        world.write(
          :rita,
          if has_secrets { :set_consent(tape, :research) } else { :withdraw(tape) },
        )
      }

      if has_secrets {
        world.add_secret(day.secret)
        world.draft(:eric, day.erics_draft)
      }

      world.draft(:edna, day.committed.in_world(has_secrets))
      world.play(:commit(:edna, true))
      world.turn_pages(1)
    }

    world.pry(fieldwork[0])
    copy world.clients[Int(Name.guest)].received
  }
}

test "the public gets the same bytes, whatever research examples, codes and drafts are held" (
  fieldwork: [Heard; 10],
  days: [Day; 4],
) {
  expect guest_transcript(fieldwork, days, true) == guest_transcript(fieldwork, days, false)
}
