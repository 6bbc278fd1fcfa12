// Carries out one client's requests. A write is answered only once it's on disk.
import error
import server/saved_state { Database }
import ./access { Member, Role }
import ./cursors { Cursors, View }
import ./editing { Edit, Transaction }
import ./examples { Speaker }
import ./lexicon { Lexicon }
import ./protocol { Reply, Request }
import ./rejection { Rejection }
import ./saving { save_consent, save_correction, save_for_person, save_work }
import ./search
import ./spellings { read_spelling }
import ./state { database, look_up, Query, State }

pub type Session {
  role: Role = :reader,
  name: Text? = none,
  cursors: Cursors = Cursors.new(),
  transaction: Transaction? = none,
}
  claim if @role is :reader { @cursors.are_public() }
  claim if @role is not :editor { @transaction is none }

pub fn Session.new() -> Session { Session {} }

pub fn Session.is_public(self) -> Bool { @role is :reader }

pub fn Session.cursor_bytes(self) -> Int { @cursors.bytes() }

pub fn Session.respond(edit self, line: [u8], check_token: fn(Str) -> Member?) -> Reply {
  // A page is checked against data that was read during this request, and for the client's role.
  claim if result is :meanings(_) | :examples(_) | :speakers(_) {
    last Database<State>.state returned saved and result.is_safe_for(old @role, saved.corpus)
  }

  claim if result is :ok { protocol.parse(line) returns request and is_saved(request) }

  @run(protocol.parse(line), check_token) catch e {
    match e {
      Rejection(reason) => :error(reason)
      saving.Unfinished(_) => :unconfirmed
      error.Error(failure) => {
        Log.line("can't save a change: {failure}")
        if not failure.had_no_effect() { return :unconfirmed }
        :error(Rejection(:unavailable, "the change couldn't be saved"))
      }
    }
  }
}

// What the store has to have said before a request gets `ok`.
spec fn is_saved(request: Request) -> Bool {
  if request is :withdraw_speaker(_) | :restrict_speaker(_) {
    // The part that reached their last example was saved, or a part found that none was left.
    last Database<State>.change<Bool> returned true
      or save_consent<Bool> failed Rejection { code: :missing, .. }
  } else if request is :commit or request.kind() is :fieldwork | :consent {
    Database.change returned _ and Database.change never failed
  } else {
    true
  }
}

fn Session.check_allowed(self, kind: protocol.Kind) {
  if not access.includes(@role, kind.needed_role) {
    fail Rejection(:forbidden, "that needs the role of {kind.needed_role.name}")
  }

  // An editor would take it to be private. A change of consent is allowed, as it mustn't wait.
  if kind is :fieldwork and @transaction is not none {
    fail Rejection(:transaction, "fieldwork is saved at once, so it can't be part of a transaction")
  }
}

fn Session.run(edit self, request: Request, check_token: fn(Str) -> Member?) -> Reply {
  // The public saves nothing, and an editor's edits are only saved by their commit.
  claim before Database.change {
    match request {
      :commit => old @role is :editor
      :add_spelling(_) | :set_substitution(_) | :remove_substitution(_) => old @role is not :reader
      :add_meaning(_) | :add_example(_) | :correct_example(_) => old @role is not :reader
      :set_consent(_) | :withdraw(_) => old @role is not :reader
      :withdraw_speaker(_) | :restrict_speaker(_) => old @role is not :reader
      else => false
    }
  }

  // No other request makes a correction, and this one makes only the one that it gives.
  claim before save_correction(id, correction) {
    request is :correct_example(given)
      and id == given.example
      and correction.year == given.year
      and match given.neighborhood {
        some(typed) =>
          examples.read_neighborhood(typed) returns place and correction.neighborhood == some(place)
        none => correction.neighborhood is none
      }
  }

  claim if succeeds and result is :meanings(_) | :examples(_) | :speakers(_) {
    last Database<State>.state returned saved and result.is_safe_for(old @role, saved.corpus)
  }

  // A role only comes from a token that was accepted for it.
  claim if @role != old @role {
    request is :sign_in(_) and last authenticate returned member and member.role == @role
  }

  // Nobody inherits a colleague's transaction or cursors.
  claim if old @role is not :reader and (@role != old @role or @name != old @name) {
    @transaction is none and @cursors.are_closed()
  }

  @check_allowed(request.kind())
  match request {
    :sign_in(given) => return @sign_in(authenticate(given.token, check_token))
    :search(given) => {
      query = read_spelling(given.query)
      return :matches(@see(state => search.find(state.lexicon, query, given.max_cost, given.limit)))
    }
    :word(given) => return :word(@see(state => describe_word(state.lexicon, given.spelling)))
    :meanings(given) => return @open_view(:meanings(given), given.limit)
    :examples(given) => return @open_view(:examples(given), given.limit)
    :speakers(given) => return @open_view(:speakers(given), given.limit)
    :speaker_examples(given) => return @open_view(:speaker_examples(given), given.limit)
    :next(given) => return @cursors.next(given.cursor, given.limit)
    :close(given) => @cursors.close(given.cursor)
    :add_spelling(given) => save_work(state => state.lexicon.add_spelling(given.spelling))
    :set_substitution(given) =>
      save_work(state => state.lexicon.set_substitution(given.sounds.0, given.sounds.1, given.cost))
    :remove_substitution(given) =>
      save_work(state => state.lexicon.remove_substitution(given.sounds.0, given.sounds.1))
    :add_meaning(given) => save_work(state => state.add_meaning(given.id, given.to_meaning()))
    :add_example(given) => save_work(state => state.add_example(given.id, given.to_example()))
    :correct_example(given) => save_correction(given.example, given.to_correction())
    :set_consent(given) =>
      save_consent((saved, _) => saved.set_consent(given.example, given.consent))
    :withdraw(given) => save_consent((saved, now) => saved.withdraw(given.example, now))
    :withdraw_speaker(given) => @take_back_consent(
      given.speaker,
      (saved, now, at_most) => saved.withdraw_speaker(given.speaker, now, at_most),
    )
    :restrict_speaker(given) => @take_back_consent(
      given.speaker,
      (saved, _, at_most) => saved.restrict_speaker(given.speaker, at_most),
    )
    :begin => @begin()
    :group(given) => @add_edit(:group(given))
    :ungroup(given) => @add_edit(:ungroup(given))
    :split(given) => @add_edit(:split(given))
    :merge(given) => @add_edit(:merge(given))
    :reassign(given) => @add_edit(:reassign(given))
    :reword(given) => @add_edit(:reword(given))
    :link(given) => @add_edit(:link(given))
    :unlink(given) => @add_edit(:unlink(given))
    :commit => @commit()
    :rollback => @end_transaction()
  }

  :ok
}

// ## Signing in

fn authenticate(token: Str, check_token: fn(Str) -> Member?) -> Member {
  check_token(token) else fail Rejection(:bad_token, "that token wasn't accepted")
}

fn Session.sign_in(edit self, member: Member) -> Reply {
  is_same_member = @role == member.role and @name == some(member.name)
  if @role is not :reader and not is_same_member {
    @transaction = none
    @cursors.close_all()  // A cursor can hold private edits too.
  }

  @role = member.role
  @name = member.name
  :signed_in(protocol.SignedIn { role: @role })
}

// ## Reading

// Runs `query` on what this client sees, which is the saved state with its own edits.
fn Session.see<T: Copy + Owned>(self, query: Query<T>) -> T {
  transaction = @transaction else return look_up(query)
  look_up(saved => query(transaction.preview(saved)))
}

fn describe_word(words: Lexicon, typed: Str) -> protocol.Word {
  spelling = read_spelling(typed)
  protocol.Word {
    headword: words.form(spelling).headword,
    spellings: words.variants(spelling).map(variant => words.form(variant).syllables.join("-")),
  }
}

fn Session.open_view(edit self, listing: cursors.Listing, limit: Size) -> Reply {
  claim if succeeds {
    last Database<State>.state returned saved and result.is_safe_for(@role, saved.corpus)
  }

  claim if succeeds and @transaction is none {
    any Database<State>.state returned opened {
      View(opened, listing, @role) returns view
        and last Database<State>.state returned saved
        and result == view.page(saved.corpus, old @cursors.last_id + 1, 0, limit).0
    }
  }

  view = @see(state => Frozen.of(View(state, listing, @role)))
  @cursors.open(view, limit)
}

// ## Consent

// The check is inside each part, since a rival may commit a link of this person at any time.
fn Session.take_back_consent(self, speaker: Speaker, apply: saving.Part) {
  save_for_person(speaker, (saved, now, at_most) => {
    if @transaction is some(transaction) { transaction.check_not_relinked(saved, speaker) }
    apply(edit saved, now, at_most)
  })
}

// ## Editing

fn Session.begin(edit self) {
  proved require @role is :editor

  if @transaction is not none {
    fail Rejection(:transaction, "a transaction is already open")
  }

  @transaction = Transaction(database.state())
}

fn Session.open_transaction(self) -> read Transaction {
  @transaction else fail Rejection(:transaction, "no transaction is open")
}

fn Session.add_edit(edit self, next: Edit) {
  transaction = @open_transaction()
  @transaction = look_up(saved => transaction.plus(next, saved))
}

// If this fails, the transaction stays open. Committing it again can't make its edits twice, since
// it would conflict with itself.
fn Session.commit(edit self) {
  transaction = @open_transaction()
  save_work(state => transaction.commit(edit state))
  @end_transaction()
}

fn Session.end_transaction(edit self) {
  _ = @open_transaction()
  @transaction = none
}
