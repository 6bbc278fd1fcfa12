// Who keeps a connection. An eighth of the connections are kept for staff, so that a crowd can't
// stop a withdrawal from being recorded. The rest are the public's share, which has that many
// seats. This file has the rule, and seats.stet does the counting.
//
// The server can't know that a client is staff before its first line, so anyone may connect to a
// place that's kept for staff. They then have a short time to sign in, get a seat or leave.
import tasks
import server/listener
import ./protocol { max_line_bytes }
import ./seats { Newcomer, Seat, Seats }

// How long a newcomer has to finish its first line, while the public has more than its share.
const time_to_sign_in = 2s

// How long a client who was refused can hold their place by going on sending.
const time_to_leave = 2s

pub const options: listener.Options = listener.Options {
  idle_timeout: 30m,
  request_read_timeout: 30s,
  shutdown_timeout: 4s,
  files_per_connection: 0,
  memory_per_connection: max_line_bytes,

  // The listener closes a connection after this much silence, or after four times this in all.
  close_wait: time_to_leave / 4,
}

fn public_share() -> Int {
  slots = options.effective_max_connections()
  slots - slots.ceil_div(8)
}

// A connection only moves down this list. A Newcomer or a Seat counts toward the public's share
// until it's dropped.
pub type Standing =
  | newcomer(Newcomer)  // Its first line hasn't ended.
  | signing_in          // Its first line is a `sign_in`, which hasn't been answered.
  | seated(Seat)        // It's a reader's, who keeps it however crowded the server gets.
  | staff

pub fn Standing.new() -> Standing { :newcomer(Seats.add_newcomer()) }

// Reads the client's next line. Unless its first is a `sign_in`, it needs a seat.
pub fn Standing.read_line(edit self, edit connection: listener.Connection) -> List<u8> {
  if self is not :newcomer(_) { return connection.read_line(max_line_bytes) }

  line = read_unless_crowded(edit connection)
  self = if protocol.is_sign_in(line) { :signing_in } else { :seated(take_seat()) }
  line
}

// Call this after each request. Staff give up their seat, and a client whose sign-in failed for
// lack of memory needs one, so that it doesn't earn another wait as a newcomer.
pub fn Standing.settle(edit self, is_public: Bool) {
  if not is_public { self = :staff } else if self is not :seated(_) { self = :seated(take_seat()) }
}

fn take_seat() -> Seat {
  Seats.admit(public_share()) else fail listener.EndReason.full
}

// Each time that `time_to_sign_in` has passed, this gives up if the public has more than its share.
fn read_unless_crowded(edit connection: listener.Connection) -> List<u8> {
  tasks.cancel_when(
    () => connection.read_line(max_line_bytes) catch reason {
      fail if tasks.is_canceled() and is_crowded() { listener.EndReason.full } else { reason }
    },
    () => while tasks.sleep(time_to_sign_in) is :woke and not is_crowded() {},
  )
}

fn is_crowded() -> Bool { Seats.head_count() > public_share() }
