// Carries out one client's requests. A write is answered only once it's on disk.
import error
import server/rules
import ./access { Role }
import ./corpus { Corpus }
import ./cursors { Cursors, View }
import ./protocol { Reply, Request }
import ./rejection { Rejection }
import ./search
import ./spellings { read_spelling }
import ./state { database, look_up, Query, State }
import ./views { ExampleView, Ranking }

pub type Session { role: Role = :reader, cursors: Cursors = Cursors.new() }

pub fn Session.new() -> Session { Session {} }

pub fn Session.respond(edit self, line: [u8], check_token: fn(Str) -> Role?) -> Reply {
  @run(protocol.parse(line), check_token) catch e {
    match e {
      Rejection(reason) => :error(reason)
      error.Error(failure) => {
        Log.line("can't save a change: {failure}")
        if not failure.had_no_effect() { return :unconfirmed }
        :error(Rejection(:unavailable, "the change couldn't be saved"))
      }
    }
  }
}

fn Session.run(edit self, request: Request, check_token: fn(Str) -> Role?) -> Reply {
  needed = request.needed_role()
  if not access.includes(@role, needed) {
    fail Rejection(:forbidden, "that needs the role of {needed.name}")
  }

  match request {
    :sign_in(given) => {
      @role = check_token(given.token) else fail Rejection(:bad_token, "that token wasn't accepted")
      :signed_in(protocol.SignedIn { role: @role })
    }
    :search(given) => {
      query = read_spelling(given.query)
      matches = look_up(state => search.find(state.lexicon, query, given.max_cost, given.limit))
      :matches(protocol.Matches { matches })
    }
    :word(given) => {
      form = database.state().lexicon.form(read_spelling(given.spelling))
      :word(protocol.Word { spellings: [form.syllables.join("-")] })
    }
    :meanings(given) => {
      scope = given.filter.scope_for(@role)
      spelling = given.spelling.map(typed => read_spelling(typed))
      @open_view(given.limit, state => {
        :meanings(Ranking(state.corpus, state.meanings_of(spelling), scope, given.min_speakers))
      })
    }
    :examples(given) => {
      scope = given.filter.scope_for(@role)
      @open_view(given.limit, state => :examples(ExampleView(state.corpus, given.meaning, scope)))
    }
    :next(given) => @cursors.next(given.cursor, given.limit)
    :close(given) => {
      @cursors.close(given.cursor)
      :ok
    }
    :add_spelling(given) => save(state => state.lexicon.add_spelling(given.spelling))
    :set_substitution(given) =>
      save(state => state.lexicon.set_substitution(given.sounds.0, given.sounds.1, given.cost))
    :remove_substitution(given) =>
      save(state => state.lexicon.remove_substitution(given.sounds.0, given.sounds.1))
    :add_meaning(given) => save(state => state.add_meaning(given.id, given.to_meaning()))
    :add_example(given) => save(state => state.add_example(given.id, given.to_example()))
    :set_consent(given) =>
      save_consent((saved, _) => saved.set_consent(given.example, given.consent))
    :withdraw(given) => save_consent((saved, now) => saved.withdraw(given.example, now))
    :withdraw_speaker(given) =>
      save_consent((saved, now) => saved.withdraw_speaker(given.speaker, now))
  }
}

fn Session.open_view(edit self, limit: Size, make_view: Query<View>) -> Reply {
  view = look_up(state => Frozen.of(make_view(state)))
  @cursors.open(view, limit)
}

// If `apply` fails, none of its edits are kept.
fn save(apply: pure fn(edit State) fails Rejection uses nothing) -> Reply {
  database.change(rules.no_caller(), (state, _) => apply(edit state))
  :ok
}

// A speaker can change their mind even when the server has no room for new data.
fn save_consent(apply: pure fn(edit Corpus, Moment) fails Rejection uses nothing) -> Reply {
  database.change(rules.no_caller(), (state, tx) => {
    tx.allow_when_full()
    apply(edit state.corpus, tx.now)
  })

  :ok
}
