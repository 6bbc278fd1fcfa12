// Handles one connection: it reads each line, and sends the reply.
import net
import tasks
import server/listener
import ./access { Staff }
import ./admission { Standing }
import ./cursors
import ./protocol { max_line_bytes, Reply }
import ./rejection { Rejection }
import ./session { Session }

pub fn handle_connection(edit connection: listener.Connection, staff: Staff) {
  var standing = Standing()
  last_reply = converse(edit connection, edit standing, staff)

  // A client who is slow to read this still has their connection, so `standing` has to outlast it.
  connection.send(last_reply.line())
  connection.flush()
}

// Answers requests until one of them ends the connection, and returns the reply to that one.
fn converse(edit connection: listener.Connection, edit standing: Standing, staff: Staff) -> Reply {
  var client = Session()
  loop {
    connection.mark_idle()  // A shutdown doesn't wait for a connection that is between requests.
    line = standing.read_line(edit connection)
    if line.trim().is_empty() { continue }

    // The client may be speaking another protocol, so its later lines mustn't run as requests.
    if not line.trim().starts_with("\{") {
      return :error(Rejection(:invalid, "a request is a JSON object on one line"))
    }

    reply = answer(edit client, standing, line, staff, connection.socket)
    if reply is :error(Rejection { code: :bad_token, .. }) { return reply }

    standing.settle(client.is_public())
    connection.send(reply.line())
  }
}

// A request runs on a copy of the session, so if it runs out of memory, the client still has its
// connection, its transaction and its cursors.
fn answer(
  edit client: Session,
  standing: Standing,
  line: [u8],
  staff: Staff,
  socket: net.Conn,
) -> Reply {
  // A request that was stopped partway never gets `ok`.
  claim if succeeds and result is :ok { Session.respond returned :ok }

  (next, reply) = tasks.isolated(() => {
    var draft = copy client
    given = draft.respond(line, token => staff.owner_of(socket, token))
    (draft, given)
  }) catch tasks.StopReport(report) {
    if report.reason is not :memory { fail listener.EndReason.stopped(report.reason) }
    if report.had_side_effect { return :unconfirmed }
    return :error(Rejection(:unavailable, "the server hasn't enough memory for that"))
  }

  if standing is :seated(seat) and not seat.hold(next.cursor_bytes()) {
    return :error(cursors.no_room())
  }

  client = next
  reply
}

// The listener calls this whenever a connection ends, unless handle_connection returned normally.
pub fn send_goodbye(socket: net.Conn, reason: listener.EndReason) {
  goodbye = match reason {
    :full => error_line(:unavailable, "the server is full")
    :too_long => error_line(:limit, "a request has at most {max_line_bytes} bytes")
    :draining | :idle | :stopped(_) | :closed | :aborted => return
  }

  _ = Net.write(socket, goodbye)
}

fn error_line(code: rejection.Code, message: Str) -> Text {
  Reply.error(Rejection(code, message)).line()
}
