// Several clients take turns at random on one store, and every reply has to be the model's.
import json
import system { FakeDisk, FakeEnv }
import server/rules
import server/saved_state
import server/store
import ./examples { Consent }
import ./model {
  Book, Change, Draft, Entry, Heard, Place, Season, Speaker, Sense, Sieve, Sifter, Tape, Word,
}
import ./rejection { Code }
import ./samples { retyped }

with Env = FakeEnv {}, Fs, Disk, FileInfo, FileControl = FakeDisk.new()

table Name | role: Role {
  guest    | :reader
  rita     | :researcher
  edna     | :editor
  eric     | :editor
}

type Limit = Int where 1 <= it <= 2
type MinSpeakers = Int where 0 <= it <= 2

type Listing =
  | meanings(Word?, Sieve, MinSpeakers)
  | examples(Sense, Sieve)
  | speakers(Speaker?, Sieve)
  | speaker_examples(Speaker, Sieve)

type Write =
  | define(Sense, Word)
  | record(Tape, Heard)
  | correct(Tape, Place?, Season?)
  | set_consent(Tape, Consent)
  | withdraw(Tape)
  | withdraw_speaker(Speaker)
  | restrict_speaker(Speaker)

// An edit that moves examples takes that code's, as the editor sees them, and perhaps a stray
// one.
type Wish =
  | group(Word, Word)
  | ungroup(Word)
  | split(Sense, Sense, Speaker, stray: Tape?)
  | merge(Sense, Sense)
  | reassign(Sense, Sense, Speaker, stray: Tape?)
  | reword(Sense)
  | link(Speaker, Speaker)
  | unlink(Speaker)

type Editor = Name where it is :edna | :eric
type Colleague = Name where it is not :guest
type Relinking = Wish where it is :link(_, _) | :unlink(_)
type TakingBack = Write where it is :withdraw_speaker(_) | :restrict_speaker(_)

type Event =
  | write(Name, Write)
  | set_every_consent(Consent)      // This is sure to reach whatever a cursor holds.
  | correct_all(Place, Season)      // So is this.
  | draft(Editor, Wish, Wish)       // This begins a transaction, unless one is open.
  | rivals(Wish, Wish)              // Each editor drafts one.
  | link(Editor, Speaker, Speaker)  // This is committed at once, with any draft.
  | draft_and_take_back(Editor, Relinking, TakingBack)
  | start_afresh(Tape, Heard)  // Its speaker withdraws, and is recorded again.
  | commit(Editor, rolls_back_if_refused: Bool)
  | rollback(Editor)
  | trade_connections(Colleague, Colleague)  // Each signs in where the other was.

// Everyone opens the listing, the events happen, and everyone reads a page from each of their
// cursors.
data Round { listing: Listing, events: [Event; 4], limit: Limit }

// ## Requests

fn filter_of(sieve: Sieve) -> protocol.Filter {
  sifter = Sifter(sieve)
  protocol.Filter {
    neighborhood: sifter.place.map(place => retyped(place.neighborhood)),
    from_year: sifter.since?.year,
    to_year: sifter.until?.year,
    consent: sifter.only,
  }
}

fn Listing.request(self, limit: protocol.PageSize) -> Request {
  match self {
    :meanings(word, sieve, min_speakers) => :meanings(protocol.ListMeanings {
      spelling: word.map(wanted => retyped(wanted.spelling)),
      filter: filter_of(sieve),
      min_speakers,
      limit,
    })
    :examples(sense, sieve) =>
      :examples(protocol.ListExamples { meaning: sense.name, filter: filter_of(sieve), limit })
    :speakers(only, sieve) => :speakers(protocol.ListSpeakers {
      speaker: only.map(speaker => copy speaker.name),
      filter: filter_of(sieve),
      limit,
    })
    :speaker_examples(speaker, sieve) => :speaker_examples(protocol.ListSpeakerExamples {
      speaker: speaker.name,
      filter: filter_of(sieve),
      limit,
    })
  }
}

fn Write.request(self) -> Request {
  match self {
    :define(sense, word) => :add_meaning(protocol.AddMeaning {
      id: sense.name,
      spelling: retyped(word.spelling),
      gloss: "first",
    })
    :record(tape, row) => :add_example(protocol.AddExample {
      id: tape.name,
      meaning: row.sense.name,
      spelling: retyped("ng'ombe"),
      text: "words of {tape.name}",
      speaker: row.speaker.name,
      neighborhood: retyped(row.place.neighborhood),
      year: row.season.year,
      consent: row.consent,
    })
    :correct(tape, place, season) => :correct_example(protocol.CorrectExample {
      example: tape.name,
      neighborhood: place.map(one => retyped(one.neighborhood)),
      year: season?.year,
    })
    :set_consent(tape, consent) => :set_consent(protocol.SetConsent { example: tape.name, consent })
    :withdraw(tape) => :withdraw(protocol.Withdraw { example: tape.name })
    :withdraw_speaker(speaker) => :withdraw_speaker(protocol.OneSpeaker { speaker: speaker.name })
    :restrict_speaker(speaker) => :restrict_speaker(protocol.OneSpeaker { speaker: speaker.name })
  }
}

fn request_for(change: Change) -> Request {
  match change {
    :group(word, into) =>
      :group(editing.Group { spelling: retyped(word.spelling), into: retyped(into.spelling) })
    :ungroup(word) => :ungroup(editing.Ungroup { spelling: retyped(word.spelling) })
    :split(from, into, tapes) => :split(editing.Split {
      meaning: from.name,
      into: into.name,
      gloss: "split",
      examples: ids_of(tapes),
    })
    :merge(from, into) => :merge(editing.Merge { meaning: from.name, into: into.name })
    :reassign(from, into, tapes) =>
      :reassign(editing.Reassign { meaning: from.name, into: into.name, examples: ids_of(tapes) })
    :reword(sense, gloss) => :reword(editing.Reword { meaning: sense.name, gloss })
    :link(a, b) => :link(editing.Link { speakers: (a.name, b.name) })
    :unlink(speaker) => :unlink(editing.Unlink { speaker: speaker.name })
  }
}

fn ids_of(tapes: [Tape]) -> List<examples.ExampleId> { tapes.map(tape => copy tape.name) }

fn Wish.change(self, editor: Name, seen: Book) -> Change {
  match self {
    :group(word, into) => :group(word, into)
    :ungroup(word) => :ungroup(word)
    :split(from, into, speaker, stray) => :split(from, into, chosen(seen, from, speaker, stray))
    :merge(from, into) => :merge(from, into)
    :reassign(from, into, speaker, stray) =>
      :reassign(from, into, chosen(seen, from, speaker, stray))
    :reword(sense) => {
      earlier = seen.commits.count(topics => topics.has(:sense(sense)))
      :reword(sense, "{editor.name}'s after {earlier}")
    }
    :link(a, b) => :link(a, b)
    :unlink(speaker) => :unlink(speaker)
  }
}

fn chosen(seen: Book, sense: Sense, speaker: Speaker, stray: Tape?) -> List<Tape> {
  var tapes = seen.tapes_where(row => row.sense == sense and row.speaker == speaker)
  if stray is some(tape) { tapes.push(tape) }
  tapes
}

// A client's real session, and what the model keeps for it.
type Client {
  session: Session = Session(),
  views: Map<Int, model.View> = Map(),
  last_cursor: Int = 0,
  draft: Draft? = none,
  received: List<Text> = [],
}

fn Client.sees(self, saved: Book) -> Book {
  draft = @draft else return saved
  draft.on_top_of(saved).0
}

// A token is its owner's name.
fn check_token(token: Str) -> Member? {
  owner = try Name.from_name(token)
  Member { name: owner.name, role: try access.StaffRole.of(owner.role) }
}

fn Client.ask(edit self, request: Request) -> Reply {
  reply = @session.respond(json.encode(request), check_token)
  @received.push(reply.line())
  reply
}

// A refusal's message isn't compared.
fn expect_reply(reply: Reply, expected: fn() -> Reply fails Code) {
  wanted = expected() catch code {
    expect reply is :error(reason) and reason.code == code
    return
  }

  expect reply.line() == wanted.line()
}

// ## The server beside the model

type World { clients: List<Client>, saved: Book = Book {} }

// Signs everyone in, and adds the spellings and three meanings.
fn World.new() -> World {
  var world = World { clients: Name.all.map(_ => Client {}) }
  for name in [Name.rita, :edna, :eric] { world.sign_in(name) }
  for word in Word.all {
    added = Request.add_spelling(protocol.OneSpelling { spelling: retyped(word.spelling) })
    expect world.clients[Int(Name.rita)].ask(added) is :ok
  }

  for (sense, word) in [(Sense.coin, Word.mbao), (:fare, :mbao), (:wood, :ngombe)] {
    world.write(:rita, :define(sense, word))
  }

  world
}

fn World.sign_in(edit self, name: Name) {
  reply = @clients[Int(name)].ask(:sign_in(protocol.SignIn { token: name.name }))
  expect reply is :signed_in(given) and given.role == name.role
}

// Nobody inherits a draft or a cursor, and nobody loses their own by signing in again.
fn World.trade_connections(edit self, first: Name, second: Name) {
  @clients.swap(Int(first), Int(second))
  for name in [first, second] {
    @sign_in(name)
    if first == second { continue }
    @clients[Int(name)].draft = none
    @clients[Int(name)].views = Map()
  }
}

// There's no "note" yet, so its examples go to "coin", which then has enough for several pages.
fn first_filed(row: Heard) -> Heard {
  Heard { ..row, sense: if row.sense is :note { :coin } else { row.sense } }
}

fn World.begin_with(edit self, tape: Tape, row: Heard) {
  @write(:rita, :record(tape, first_filed(row)))
}

// Returns false if the write is for a person whom `speakers` shows its sender with other codes than
// are saved. A transaction that has a conflict shows nothing.
fn World.acts_on_what_is_shown(edit self, name: Name, write: Write) -> Bool {
  :withdraw_speaker(speaker) | :restrict_speaker(speaker) = write else return true
  shown = @clients[Int(name)].ask(Listing.speakers(speaker, []).request(1))
  :speakers(page) = shown else return shown is :error(Rejection { code: :conflict, .. })
  page.speakers[0].codes == @saved.codes_with(speaker).map(code => copy code.name)
}

fn World.write(edit self, name: Name, write: Write) {
  is_as_shown = @acts_on_what_is_shown(name, write)
  reply = @clients[Int(name)].ask(write.request())
  if reply is :ok { expect is_as_shown }
  expect_reply(reply, () => {
    if name.role is :reader { fail Code.forbidden }
    is_fieldwork = write is :define(_, _) | :record(_, _) | :correct(_, _, _)
    if is_fieldwork and @clients[Int(name)].draft is not none { fail Code.transaction }
    if write is :withdraw_speaker(speaker) | :restrict_speaker(speaker)
        and @clients[Int(name)].draft is some(draft)
        and draft.names_any(@saved.codes_with(speaker)) {
      fail Code.transaction
    }

    match write {
      :define(sense, word) => @saved.define(sense, Entry { word, gloss: "first" })
      :record(tape, row) => @saved.record(tape, row)
      :correct(tape, place, season) => @saved.correct(tape, place, season)
      :set_consent(tape, consent) => @saved.set_consent(tape, consent)
      :withdraw(tape) => @saved.withdraw(tape)
      :withdraw_speaker(speaker) => @saved.withdraw_speaker(speaker)
      :restrict_speaker(speaker) => @saved.restrict_speaker(speaker)
    }

    :ok
  })
}

fn World.open(edit self, name: Name, listing: Listing, limit: protocol.PageSize) {
  edit client = @clients[Int(name)]
  expect_reply(client.ask(listing.request(limit)), () => {
    if name is :guest and listing is :speakers(_, _) | :speaker_examples(_, _) {
      fail Code.forbidden
    }

    sifter = match listing {
      :meanings(_, sieve, _) | :examples(_, sieve) => Sifter(sieve)
      :speakers(_, sieve) | :speaker_examples(_, sieve) => Sifter(sieve)
    }

    seen = client.sees(@saved)
    sifter.check()
    var view = match listing {
      :meanings(word, _, least) => seen.meanings(name.role, word, sifter, least)
      :examples(sense, _) => seen.examples(name.role, sense, sifter)
      :speakers(only, _) => seen.speakers(name.role, only, sifter)
      :speaker_examples(speaker, _) => seen.speaker_examples(name.role, speaker, sifter)
    }

    page = view.turn(@saved, limit, client.last_cursor + 1)
    if view.is_finished() { return page }
    if client.views.size == 8 { fail Code.limit }
    client.last_cursor += 1
    client.views[client.last_cursor] = view
    page
  })
}

fn World.turn_pages(edit self, limit: Limit) {
  for edit client in @clients {
    for cursor in client.views.keys() {
      expect_reply(client.ask(:next(protocol.NextPage { cursor, limit })), () => {
        edit view = client.views.get(cursor) else panic("it's open")
        view.turn(@saved, limit, cursor)
      })
    }

    client.views.retain((_, view) => not view.is_finished())
  }
}

fn World.look_up(edit self, name: Name, word: Word) {
  edit client = @clients[Int(name)]
  expect_reply(client.ask(:word(protocol.OneSpelling { spelling: retyped(word.spelling) })), () => {
    seen = client.sees(@saved)
    :word(protocol.Word {
      headword: seen.headwords[Int(word)].spelling,
      spellings: seen.variants(word).map(variant => copy variant.spelling),
    })
  })
}

fn World.draft(edit self, editor: Editor, wish: Wish) {
  edit client = @clients[Int(editor)]
  if client.draft is none { expect client.ask(:begin) is :ok }
  client.draft = client.draft else Draft { commits_before: @saved.commits.size }
  change = wish.change(editor, client.sees(@saved) catch _ { copy @saved })
  expect_reply(client.ask(request_for(change)), () => {
    var seen = client.sees(@saved)
    edit draft = client.draft else panic("it has begun")
    _ = draft.try_change(edit seen, change)
    draft.changes.push(change)
    draft.named.append(change.speakers().map(speaker => @saved.life(speaker)))
    :ok
  })
}

fn World.commit(edit self, editor: Editor) {
  edit client = @clients[Int(editor)]
  expect_reply(client.ask(:commit), () => {
    (book, topics) = (client.draft else fail Code.transaction).on_top_of(@saved)
    @saved = Book { ..book, commits: book.commits + [topics] }
    client.draft = none
    :ok
  })
}

fn World.rollback(edit self, editor: Editor) {
  edit client = @clients[Int(editor)]
  expect_reply(client.ask(:rollback), () => {
    if client.draft.take() is none { fail Code.transaction }
    :ok
  })
}

// Returns a tape that was never recorded, or if there's none, this one.
fn World.unused(self, tape: Tape) -> Tape {
  Tape.all.first_where(other => not @saved.heard.has(other) and not @saved.withdrawn.has(other))
    else tape
}

fn World.play(edit self, event: Event) {
  match event {
    :write(name, write) => @write(name, write)
    :set_every_consent(consent) => for tape in Tape.all {
      @write(:rita, :set_consent(tape, consent))
    }
    :correct_all(place, season) => for tape in Tape.all {
      @write(:rita, :correct(tape, place, season))
    }
    :draft(editor, first, second) => for wish in [first, second] { @draft(editor, wish) }
    :rivals(ednas, erics) => {
      @draft(:edna, ednas)
      @draft(:eric, erics)
    }
    :link(editor, a, b) => {
      @draft(editor, :link(a, b))
      @commit(editor)
    }
    :draft_and_take_back(editor, wish, write) => {
      @draft(editor, wish)
      @write(editor, write)
    }
    :start_afresh(tape, row) => {
      @write(:rita, :withdraw_speaker(row.speaker))
      @write(:rita, :record(@unused(tape), row))
    }
    :commit(editor, rolls_back_if_refused) => {
      @commit(editor)
      if rolls_back_if_refused { @rollback(editor) }
    }
    :rollback(editor) => @rollback(editor)
    :trade_connections(first, second) => @trade_connections(first, second)
  }

  // Each client then sees what's saved, with their own edits and nobody else's.
  for name in Name.all {
    @open(name, :meanings(none, [], 0), 100)
    @open(name, :speakers(none, []), 100)
    for word in Word.all { @look_up(name, word) }
  }
}

// The examples of a store that was saved before there were links.
data OlderCorpus is store.Tables { examples: store.Table<Text, examples.Example> = store.Table() }
data OlderState is store.Tables { corpus: OlderCorpus = OlderCorpus {} }

OlderState is saved_state.Stored {
  fn rules(_before: OlderState, _after: OlderState, edit _tx: saved_state.Tx) {}
}

fn save_older(fieldwork: [Heard]) {
  added = List.filled_by(
    fieldwork.size,
    at => Write.record(Tape.all[at], first_filed(fieldwork[at])).request(),
  )
  older = Database<OlderState>.new()
  with saved_state.Store = older.open_in("data") {
    older.change(
      rules.no_caller(),
      (saved, _) => for request in added {
        if request is :add_example(given) {
          saved.corpus.examples.put(given.id, given.to_example())
        }
      },
    )
  }
}

// How much of the fieldwork is older data.
type Share = Int where 0 <= it <= 8

test "every reply agrees with the model" (fieldwork: [Heard; 8], older: Share, rounds: [Round; 8]) {
  save_older(fieldwork[..older])
  with saved_state.Store = database.open_in("data") {
    var world = World()
    for at, row in fieldwork {
      if at < older {
        world.saved.record(Tape.all[at], first_filed(row))
      } else {
        world.begin_with(Tape.all[at], row)
      }
    }

    for round in rounds {
      for name in Name.all { world.open(name, round.listing, 1) }
      for event in round.events { world.play(event) }
      world.turn_pages(round.limit)
    }

    while world.clients.any(client => not client.views.is_empty()) { world.turn_pages(1) }
  }
}

// ## Two worlds, which the public mustn't be able to tell apart

// `secret` and `erics_draft` only happen in the world that has secrets.
data Day { listing: Listing, taken_back: Tape?, committed: Wish, secret: Secret, erics_draft: Wish }

type Secret =
  | record(Tape, Heard)
  | correct(Tape, Place, Season)
  | withdraw(Tape)
  | link(Speaker, Speaker)

// In the world with secrets, everyone has another's code.
fn code_of(speaker: Speaker, has_secrets: Bool) -> Speaker {
  if has_secrets { Speaker.all[(Int(speaker) + 1) % Speaker.all.size] } else { speaker }
}

fn Wish.in_world(self, has_secrets: Bool) -> Wish {
  match self {
    :split(from, into, speaker, _) => :split(from, into, code_of(speaker, has_secrets), none)
    :reassign(from, into, speaker, _) => :reassign(from, into, code_of(speaker, has_secrets), none)
    :link(a, b) => :link(code_of(a, has_secrets), code_of(b, has_secrets))
    :unlink(speaker) => :unlink(code_of(speaker, has_secrets))
    else => self
  }
}

fn World.is_public(self, codes: [Speaker]) -> Bool {
  not @saved.tapes_where(row => codes.has(row.speaker) and row.consent is :public).is_empty()
}

fn World.add_secret(edit self, secret: Secret) {
  match secret {
    :record(tape, row) => @write(:rita, :record(tape, Heard { ..row, consent: :research }))
    :correct(tape, place, season) => if @saved.heard.get(tape)?.consent == :research {
      @write(:rita, :correct(tape, place, season))
    }
    :withdraw(tape) => if @saved.heard.get(tape)?.consent == :research {
      @write(:rita, :withdraw(tape))
    }
    :link(a, b) => if not @is_public(@saved.codes_with(b)) {
      @draft(:edna, :link(a, b))
      @commit(:edna)
    }
  }
}

// The guest tries each request that names an example or a speaker.
fn World.pry(edit self, row: Heard) {
  for speaker in Speaker.all {
    for write in [Write.withdraw_speaker(speaker), :restrict_speaker(speaker)] {
      @write(:guest, write)
    }

    for listing in [Listing.speakers(speaker, []), :speaker_examples(speaker, [])] {
      @open(:guest, listing, 1)
    }
  }

  for tape in Tape.all {
    writes = [
      Write.record(tape, row),
      :correct(tape, row.place, row.season),
      :withdraw(tape),
      :set_consent(tape, :public),
    ]
    for write in writes { @write(:guest, write) }
  }
}

// Returns every line that the guest was sent. The world without secrets never hears the research
// examples, and what's kept for research in the other is withdrawn there.
fn guest_transcript(fieldwork: [Heard; 10], days: [Day], has_secrets: Bool) -> List<Text> {
  with saved_state.Store = database.open_in("{has_secrets}") {
    var world = World()
    for at, row in fieldwork {
      if row.consent is :research and not has_secrets { continue }
      world.begin_with(Tape.all[at], Heard { ..row, speaker: code_of(row.speaker, has_secrets) })
    }

    for day in days {
      world.open(:guest, day.listing, 1)
      if day.taken_back is some(tape) {
        world.write(
          :rita,
          if has_secrets { :set_consent(tape, :research) } else { :withdraw(tape) },
        )
      }

      if has_secrets {
        world.add_secret(day.secret)
        world.draft(:eric, day.erics_draft)
      }

      // A code with no public example may be unknown in one world, so only a secret links it.
      wish = day.committed.in_world(has_secrets)
      is_secret = wish is :link(a, b) and not (world.is_public([a]) and world.is_public([b]))
      if not is_secret { world.draft(:edna, wish) }
      world.play(:commit(:edna, true))
      world.turn_pages(1)
    }

    world.pry(fieldwork[0])
    copy world.clients[Int(Name.guest)].received
  }
}

test "the public gets the same bytes, whatever research examples, codes, links and drafts are held" (
  fieldwork: [Heard; 10],
  days: [Day; 4],
) {
  expect guest_transcript(fieldwork, days, true) == guest_transcript(fieldwork, days, false)
}
