// Carries out one client's requests. A write is answered only once it's on disk.
import cores
import error
import server/rules
import ./access { Role }
import ./protocol { Reply, Request }
import ./rejection { Rejection }
import ./search
import ./spellings { read_spelling }
import ./state { database, State }
import ./views { ExampleView, Ranking }

pub type Session { role: Role = :reader }

pub fn Session.new() -> Session { Session {} }

pub fn Session.respond(edit self, line: [u8], check_token: fn(Str) -> Role?) -> Reply {
  @run(protocol.parse(line), check_token) catch e {
    match e {
      Rejection(reason) => :error(reason)
      error.Error(failure) => {
        Log.line("can't save a change: {failure}")
        if not failure.had_no_effect() { return :unconfirmed }
        :error(Rejection(:unavailable, "the change couldn't be saved"))
      }
    }
  }
}

fn Session.run(edit self, request: Request, check_token: fn(Str) -> Role?) -> Reply {
  needed = request.needed_role()
  if not access.includes(@role, needed) {
    fail Rejection(:forbidden, "that needs the role of {needed.name}")
  }

  match request {
    :sign_in(given) => {
      @role = check_token(given.token) else fail Rejection(:bad_token, "that token wasn't accepted")
      :signed_in(protocol.SignedIn { role: @role })
    }
    :search(given) => {
      query = read_spelling(given.query)
      matches = look_up(state => search.find(state.lexicon, query, given.max_cost, given.limit))
      :matches(protocol.Matches { matches })
    }
    :word(given) => {
      form = database.state().lexicon.form(read_spelling(given.spelling))
      :word(protocol.Word { spellings: [form.syllables.join("-")] })
    }
    :meanings(given) => {
      scope = given.filter.scope_for(@role)
      spelling = given.spelling.map(typed => read_spelling(typed))
      look_up(state => {
        ranking = Ranking(state.corpus, state.meanings_of(spelling), scope, given.min_speakers)
        page = ranking.page(state.corpus, 0, given.limit)
        Reply.meanings(protocol.MeaningPage { meanings: page.items })
      })
    }
    :examples(given) => {
      scope = given.filter.scope_for(@role)
      look_up(state => {
        page = ExampleView(state.corpus, given.meaning, scope).page(state.corpus, 0, given.limit)
        Reply.examples(protocol.ExamplePage { examples: page.items })
      })
    }
    :add_spelling(given) => save(state => state.lexicon.add_spelling(given.spelling))
    :set_substitution(given) =>
      save(state => state.lexicon.set_substitution(given.sounds.0, given.sounds.1, given.cost))
    :remove_substitution(given) =>
      save(state => state.lexicon.remove_substitution(given.sounds.0, given.sounds.1))
    :add_meaning(given) => save(state => state.add_meaning(given.id, given.to_meaning()))
    :add_example(given) => save(state => state.add_example(given.id, given.to_example()))
  }
}

// Runs `query` on the saved state. Other clients are served meanwhile.
fn look_up<T: Copy + Owned>(query: pure fn(State) -> T fails Rejection uses nothing) -> T {
  saved = database.state()
  cores.compute(() => query(saved)) else fail Rejection(:unavailable, "the server is busy")
}

// If `apply` fails, none of its edits are kept.
fn save(apply: pure fn(edit State) fails Rejection uses nothing) -> Reply {
  database.change(rules.no_caller(), (state, _) => apply(edit state))
  :ok
}
