// Carries out one client's requests. A write is answered only once it's on disk.
import error
import server/rules
import ./protocol { Reply, Request }
import ./rejection { Rejection }
import ./spellings { read_spelling }
import ./state { database, State }

pub fn respond(line: [u8]) -> Reply {
  run(protocol.parse(line)) catch e {
    match e {
      Rejection(reason) => :error(reason)
      error.Error(failure) => {
        Log.line("can't save a change: {failure}")
        if not failure.had_no_effect() { return :unconfirmed }
        :error(Rejection(:unavailable, "the change couldn't be saved"))
      }
    }
  }
}

fn run(request: Request) -> Reply {
  match request {
    :add_spelling(given) => save(state => state.lexicon.add_spelling(given.spelling))
    :word(given) => {
      form = database.state().lexicon.form(read_spelling(given.spelling))
      :word(protocol.Word { spellings: [form.syllables.join("-")] })
    }
  }
}

// If `apply` fails, none of its edits are kept.
fn save(apply: pure fn(edit State) fails Rejection uses nothing) -> Reply {
  database.change(rules.no_caller(), (state, _) => apply(edit state))
  :ok
}
