// Handles one connection: it reads each line, and sends the reply.
import net
import tasks
import server/listener
import ./access { Staff }
import ./cursors
import ./protocol { Reply }
import ./rejection { Rejection }
import ./seats { Seat, Seats }
import ./session { Session }

const max_line_bytes = 1 << 20
const time_to_sign_in = 2s

pub const options: listener.Options = listener.Options {
  idle_timeout: 30m,
  request_read_timeout: 30s,
  close_wait: 500ms,  // A refused client who keeps sending has their place for four times this.
  shutdown_timeout: 4s,
  files_per_connection: 0,
  memory_per_connection: max_line_bytes,
}

pub fn handle_connection(edit connection: listener.Connection, staff: Staff) {
  var client = Session(), seat: Seat? = none
  loop {
    connection.mark_idle()  // A shutdown doesn't wait for a connection that is between requests.
    is_newcomer = seat is none and client.is_public()
    line = if is_newcomer {
      read_first_line(edit connection)
    } else {
      connection.read_line(max_line_bytes)
    }

    if is_newcomer and not protocol.is_sign_in(line) { seat = take_seat() }
    if line.trim().is_empty() { continue }

    // The client may be speaking another protocol, so its later lines mustn't run as requests.
    if not line.trim().starts_with("\{") {
      return send_last(
        edit connection,
        error_line(:invalid, "a request is a JSON object on one line"),
      )
    }

    reply = answer(edit client, seat, line, staff, connection.socket)
    if reply is :error(Rejection { code: :bad_token, .. }) {
      return send_last(edit connection, reply.line())
    }

    // A sign-in can fail for lack of memory, and that mustn't earn another wait as a newcomer.
    if not client.is_public() { seat = none } else if seat is none { seat = take_seat() }
    connection.send(reply.line())
  }
}

// A client who is slow to read this still has their connection, so they keep their seat meanwhile.
fn send_last(edit connection: listener.Connection, line: Str) {
  connection.send(line)
  connection.flush()
}

// An eighth of the connections are kept for staff.
fn public_share() -> Int {
  slots = options.effective_max_connections()
  slots - slots.ceil_div(8)
}

fn take_seat() -> Seat {
  Seats.admit(public_share()) else fail listener.EndReason.full
}

// Until this line has ended, the client has no seat, and may be in a place that's kept for staff.
fn read_first_line(edit connection: listener.Connection) -> List<u8> {
  _newcomer = Seats.add_newcomer()
  tasks.cancel_when(
    () => connection.read_line(max_line_bytes) catch reason {
      fail if tasks.is_canceled() and is_crowded() { listener.EndReason.full } else { reason }
    },
    () => while tasks.sleep(time_to_sign_in) is :woke and not is_crowded() {},
  )
}

fn is_crowded() -> Bool { Seats.head_count() > public_share() }

// A request runs on a copy of the session, so if it runs out of memory, the client still has its
// connection, its transaction and its cursors.
fn answer(edit client: Session, seat: Seat?, line: [u8], staff: Staff, socket: net.Conn) -> Reply {
  // A request that was stopped partway never gets `ok`.
  claim if succeeds and result is :ok { Session.respond returned :ok }

  (next, reply) = tasks.isolated(() => {
    var draft = copy client
    given = draft.respond(line, token => staff.owner_of(socket, token))
    (draft, given)
  }) catch tasks.StopReport(report) {
    if report.reason is not :memory { fail listener.EndReason.stopped(report.reason) }
    if report.had_side_effect { return :unconfirmed }
    return :error(Rejection(:unavailable, "the server hasn't enough memory for that"))
  }

  if seat is some(taken) and not taken.hold(next.cursor_bytes()) {
    return :error(cursors.no_room())
  }

  client = next
  reply
}

// The listener calls this whenever a connection ends, unless handle_connection returned normally.
pub fn send_goodbye(socket: net.Conn, reason: listener.EndReason) {
  goodbye = match reason {
    :full => error_line(:unavailable, "the server is full")
    :too_long => error_line(:limit, "a request has at most {max_line_bytes} bytes")
    :draining | :idle | :stopped(_) | :closed | :aborted => return
  }

  _ = Net.write(socket, goodbye)
}

fn error_line(code: rejection.Code, message: Str) -> Text {
  Reply.error(Rejection(code, message)).line()
}
