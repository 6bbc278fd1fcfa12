// Carries out one client's requests. A write is answered only once it's on disk.
import error
import system
import server/config
import server/saved_state { Database }
import ./access { Member, Role }
import ./corpus { Corpus }
import ./cursors { Cursors, View }
import ./editing { Edit, Transaction }
import ./examples { Speaker }
import ./lexicon { Lexicon }
import ./protocol { Reply, Request }
import ./rejection { Rejection }
import ./search
import ./spellings { read_spelling }
import ./state { database, look_up, Query, save_change, save_correction, State }

// Erasing or restricting an example was measured to take about 2 KB until the change is saved. A
// full server with 64 MB allows a request 900 KB.
const bytes_per_example = 5_000
const examples_when_full = 100

pub type Session {
  role: Role = :reader,
  name: Text? = none,
  cursors: Cursors = Cursors.new(),
  transaction: Transaction? = none,
}
  claim if @role is :reader { @cursors.are_public() }
  claim if @role is not :editor { @transaction is none }

pub fn Session.new() -> Session { Session {} }

pub fn Session.is_public(self) -> Bool { @role is :reader }

pub fn Session.cursor_bytes(self) -> Int { @cursors.bytes() }

pub fn Session.respond(edit self, line: [u8], check_token: fn(Str) -> Member?) -> Reply {
  // A page is checked against data that was read during this request, and for the client's role.
  claim if result is :meanings(_) | :examples(_) | :speakers(_) {
    last Database<State>.state returned saved and result.is_safe_for(old @role, saved.corpus)
  }

  claim if result is :ok { protocol.parse(line) returns request and is_saved(request) }

  @run(protocol.parse(line), check_token) catch e {
    match e {
      Rejection(reason) => :error(reason)
      error.Error(failure) => {
        Log.line("can't save a change: {failure}")
        if not failure.had_no_effect() { return :unconfirmed }
        :error(Rejection(:unavailable, "the change couldn't be saved"))
      }
    }
  }
}

fn Session.check_allowed(self, kind: protocol.Kind) {
  if not access.includes(@role, kind.needed_role) {
    fail Rejection(:forbidden, "that needs the role of {kind.needed_role.name}")
  }

  // An editor would take it to be private. A change of consent is allowed, as it mustn't wait.
  if kind is :fieldwork and @transaction is not none {
    fail Rejection(:transaction, "fieldwork is saved at once, so it can't be part of a transaction")
  }
}

fn Session.run(edit self, request: Request, check_token: fn(Str) -> Member?) -> Reply {
  // The public saves nothing, and an editor's edits are only saved by their commit.
  claim before Database.change {
    match request {
      :commit => old @role is :editor
      :add_spelling(_) | :set_substitution(_) | :remove_substitution(_) => old @role is not :reader
      :add_meaning(_) | :add_example(_) | :correct_example(_) => old @role is not :reader
      :set_consent(_) | :withdraw(_) => old @role is not :reader
      :withdraw_speaker(_) | :restrict_speaker(_) => old @role is not :reader
      else => false
    }
  }

  // No other request makes a correction, and this one makes only the one that it gives.
  claim before save_correction(id, correction) {
    request is :correct_example(given)
      and id == given.example
      and correction.year == given.year
      and match given.neighborhood {
        some(typed) =>
          examples.read_neighborhood(typed) returns place and correction.neighborhood == some(place)
        none => correction.neighborhood is none
      }
  }

  claim if succeeds and result is :meanings(_) | :examples(_) | :speakers(_) {
    last Database<State>.state returned saved and result.is_safe_for(old @role, saved.corpus)
  }

  // A role only comes from a token that was accepted for it.
  claim if @role != old @role {
    request is :sign_in(_) and last authenticate returned member and member.role == @role
  }

  // Nobody inherits a colleague's transaction or cursors.
  claim if old @role is not :reader and (@role != old @role or @name != old @name) {
    @transaction is none and @cursors.are_closed()
  }

  @check_allowed(request.kind())
  match request {
    :sign_in(given) => @sign_in(authenticate(given.token, check_token))
    :search(given) => {
      query = read_spelling(given.query)
      :matches(@see(state => search.find(state.lexicon, query, given.max_cost, given.limit)))
    }
    :word(given) => :word(@see(state => describe_word(state.lexicon, given.spelling)))
    :meanings(given) => @open_view(:meanings(given), given.limit)
    :examples(given) => @open_view(:examples(given), given.limit)
    :speakers(given) => @open_view(:speakers(given), given.limit)
    :speaker_examples(given) => @open_view(:speaker_examples(given), given.limit)
    :next(given) => @cursors.next(given.cursor, given.limit)
    :close(given) => {
      @cursors.close(given.cursor)
      :ok
    }
    :add_spelling(given) => save(state => state.lexicon.add_spelling(given.spelling))
    :set_substitution(given) =>
      save(state => state.lexicon.set_substitution(given.sounds.0, given.sounds.1, given.cost))
    :remove_substitution(given) =>
      save(state => state.lexicon.remove_substitution(given.sounds.0, given.sounds.1))
    :add_meaning(given) => save(state => state.add_meaning(given.id, given.to_meaning()))
    :add_example(given) => save(state => state.add_example(given.id, given.to_example()))
    :correct_example(given) => {
      save_correction(given.example, given.to_correction())
      :ok
    }
    :set_consent(given) => {
      save_consent((saved, _) => saved.set_consent(given.example, given.consent))
      :ok
    }
    :withdraw(given) => {
      save_consent((saved, now) => saved.withdraw(given.example, now))
      :ok
    }
    :withdraw_speaker(given) => @save_in_parts(
      given.speaker,
      (saved, now, at_most) => saved.withdraw_speaker(given.speaker, now, at_most),
    )
    :restrict_speaker(given) => @save_in_parts(
      given.speaker,
      (saved, _, at_most) => saved.restrict_speaker(given.speaker, at_most),
    )
    :begin => @begin()
    :group(given) => @add_edit(:group(given))
    :ungroup(given) => @add_edit(:ungroup(given))
    :split(given) => @add_edit(:split(given))
    :merge(given) => @add_edit(:merge(given))
    :reassign(given) => @add_edit(:reassign(given))
    :reword(given) => @add_edit(:reword(given))
    :link(given) => @add_edit(:link(given))
    :unlink(given) => @add_edit(:unlink(given))
    :commit => @commit()
    :rollback => @end_transaction()
  }
}

// ## Signing in

fn authenticate(token: Str, check_token: fn(Str) -> Member?) -> Member {
  check_token(token) else fail Rejection(:bad_token, "that token wasn't accepted")
}

fn Session.sign_in(edit self, member: Member) -> Reply {
  is_same_member = @role == member.role and @name == some(member.name)
  if @role is not :reader and not is_same_member {
    @transaction = none
    @cursors.close_all()  // A cursor can hold private edits too.
  }

  @role = member.role
  @name = member.name
  :signed_in(protocol.SignedIn { role: @role })
}

// ## Reading

// Runs `query` on what this client sees, which is the saved state with its own edits.
fn Session.see<T: Copy + Owned>(self, query: Query<T>) -> T {
  transaction = @transaction else return look_up(query)
  look_up(saved => query(transaction.preview(saved)))
}

fn describe_word(words: Lexicon, typed: Str) -> protocol.Word {
  spelling = read_spelling(typed)
  protocol.Word {
    headword: words.form(spelling).headword,
    spellings: words.variants(spelling).map(variant => words.form(variant).syllables.join("-")),
  }
}

fn Session.open_view(edit self, listing: cursors.Listing, limit: Size) -> Reply {
  claim if succeeds {
    last Database<State>.state returned saved and result.is_safe_for(@role, saved.corpus)
  }

  claim if succeeds and @transaction is none {
    any Database<State>.state returned opened {
      View(opened, listing, @role) returns view
        and last Database<State>.state returned saved
        and result == view.page(saved.corpus, old @cursors.last_id + 1, 0, limit).0
    }
  }

  view = @see(state => Frozen.of(View(state, listing, @role)))
  @cursors.open(view, limit)
}

// ## Editing

fn Session.begin(edit self) -> Reply {
  proved require @role is :editor

  if @transaction is not none {
    fail Rejection(:transaction, "a transaction is already open")
  }

  @transaction = Transaction(database.state())
  :ok
}

fn Session.open_transaction(self) -> read Transaction {
  @transaction else fail Rejection(:transaction, "no transaction is open")
}

fn Session.add_edit(edit self, next: Edit) -> Reply {
  transaction = @open_transaction()
  @transaction = look_up(saved => transaction.plus(next, saved))
  :ok
}

// If this fails, the transaction stays open. Committing it again can't make its edits twice, since
// it would conflict with itself.
fn Session.commit(edit self) -> Reply {
  transaction = @open_transaction()
  _ = save(state => transaction.commit(edit state))
  @end_transaction()
}

fn Session.end_transaction(edit self) -> Reply {
  _ = @open_transaction()
  @transaction = none
  :ok
}

// ## Saving

// What the store has to have said before a request gets `ok`.
spec fn is_saved(request: Request) -> Bool {
  if request is :withdraw_speaker(_) | :restrict_speaker(_) {
    // The part that reached their last example was saved, or a part found that none was left.
    last Database<State>.change<Bool> returned true
      or save_consent<Bool> failed Rejection { code: :missing, .. }
  } else if request is :commit or request.kind() is :fieldwork | :consent {
    Database.change returned _ and Database.change never failed
  } else {
    true
  }
}

// If `apply` fails, none of its edits are kept.
fn save(apply: pure fn(edit State) fails Rejection uses nothing) -> Reply {
  save_change((state, _) => apply(edit state))
  :ok
}

// A speaker can change their mind even when the server has no room for new data.
fn save_consent<T: Copy + Owned>(
  apply: pure fn(edit Corpus, Moment) -> T fails Rejection uses nothing,
) -> T {
  save_change((state, tx) => {
    tx.allow_when_full()
    apply(edit state.corpus, tx.now)
  })
}

// Changes at most that many of a person's examples, and returns whether it has finished.
type Part = pure fn(edit Corpus, Moment, Size) -> Bool fails Rejection uses nothing

// A change needs memory for each example that it touches, and a full server ends a connection that
// asks for much. A full disk only takes small changes too. So without room for one change, this
// makes many small ones.
fn Session.save_in_parts(self, speaker: Speaker, apply: Part) -> Reply {
  needed = count_examples_by(database.state().corpus, speaker) * bytes_per_example
  if config.has_memory_for_growth(needed) {
    is_whole = @save_part(speaker, system.no_limit, apply) catch error.Error(failure) {
      if not is_lack_of_room(failure) { fail failure }
      false
    }

    if is_whole { return :ok }
  }

  var is_done = @save_part(speaker, examples_when_full, apply)
  while not is_done {
    is_done = @save_part(speaker, examples_when_full, apply) catch e {
      match e {
        // Another client has left the code's person with no example.
        Rejection(reason) if reason.code is :missing => true

        // A refusal would say that nothing has changed.
        Rejection(_) => return :unconfirmed
        error.Error(failure) => {
          Log.line("can't finish a change of consent: {failure}")
          return :unconfirmed
        }
      }
    }
  }

  :ok
}

// The check is inside the change, since a rival may commit a link of this person at any time.
fn Session.save_part(self, speaker: Speaker, at_most: Size, apply: Part) -> Bool {
  save_consent((saved, now) => {
    if @transaction is some(transaction) { transaction.check_not_relinked(saved, speaker) }
    apply(edit saved, now, at_most)
  })
}

fn is_lack_of_room(failure: error.Error) -> Bool {
  failure.status == 507 and failure.had_no_effect()
}

fn count_examples_by(saved: Corpus, speaker: Speaker) -> Int {
  saved.count_examples_by(saved.people.person_of(speaker))
}
