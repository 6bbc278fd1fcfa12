// slang --listen HOST:PORT
//
// A dictionary of living slang, which speaks lines of JSON over TCP. README.md lists the requests.
// It keeps its data in the folder that DATA names, or else in ./data. RESEARCHERS and EDITORS list
// who may sign in, as name:token pairs with commas between them.
import cli
import net
import system
import tasks
import server/listener
import server/saved_state
import ./access { Staff }
import ./admission
import ./saving
import ./session
import ./state { database }
import ./talk

// Nothing else saves a change, and only a request can make a correction.
claim never uses saved_state.Database.change except [saving.save_change, saving.save_correction]
claim never uses saving.save_correction except [session.Session.run]

const store_options: saved_state.Options = saved_state.Options {
  erase_within: 1h,  // A withdrawn example's words can stay in the store's files for this long.
  max_change_bytes: system.no_limit,  // A merge is one change, however many examples it moves.
}

data Options is cli.Cli {
  listen: net.Address,  // where clients connect
}

fn serve(address: net.Address, staff: Staff) {
  has_listened = listener.serve(
    address.host,
    address.port,
    admission.options,
    port => Console.line("listening on {address.line_with_port(port)}"),
    connection => talk.handle_connection(edit connection, staff),
    talk.send_goodbye,
  )
  if not has_listened { tasks.quit(1) }
}

fn main() {
  system.private_file_modes()  // so that this machine's other users can't read what it saves
  options = cli.read<Options>("slang")
  staff = Staff.from_env()
  with saved_state.Store = database.open(store_options) {
    database.upkeep().run(() => {
      saving.convert_older_lexicon()
      serve(options.listen, staff)
    })
  }
}
