// The public's share of the server. Each client who hasn't signed in needs a seat. There are too
// few seats, with too little memory, to crowd out a researcher who has a withdrawal to record.
import server/config

// A seat's cursors can always have this much, so a short list doesn't depend on other readers.
const own_cursor_bytes = 64 << 10

pub shared port Seats = Hall {
  add_newcomer,
  remove_newcomer,
  head_count,
  admit,
  release,
  bytes_at,
  total_bytes,
  set_bytes,
}

default Seats = Hall {}

pub unique type Seat { id: Int } cleanup Seats.release(id)

// A client whose first line hasn't ended yet, and who may turn out to be staff.
pub unique type Newcomer {} cleanup Seats.remove_newcomer()

// Returns whether the seat's cursors may hold this much, and if so, records that they do. The
// public's cursors only grow while they'd leave as much memory free as they hold.
pub fn Seat.hold(self, bytes: Int) -> Bool {
  growth = bytes - Seats.bytes_at(@id)
  needs_room = growth > 0 and bytes > own_cursor_bytes
  if needs_room and not config.has_memory_for_growth(Seats.total_bytes() + growth) { return false }
  Seats.set_bytes(@id, bytes)
  true
}

// A panic in a method that edits this would end the server.
type Hall { cursor_bytes: Map<Int, Int> = Map(), last_id: Int = 0, newcomers: Int = 0 }

fn Hall.add_newcomer(edit self) -> Newcomer {
  @newcomers += 1
  Newcomer {}
}

fn Hall.remove_newcomer(edit self) { @newcomers -= 1 }

fn Hall.head_count(self) -> Int { @cursor_bytes.size + @newcomers }

fn Hall.admit(edit self, max_seats: Int) -> Seat? {
  claim (result is none) == (old @cursor_bytes.size >= max_seats)

  if @cursor_bytes.size >= max_seats { return none }
  @last_id += 1
  @cursor_bytes[@last_id] = 0
  Seat { id: @last_id }
}

fn Hall.release(edit self, id: Int) { _ = @cursor_bytes.swap_remove(id) }

fn Hall.bytes_at(self, id: Int) -> Int { @cursor_bytes.get(id) else panic("the seat is taken") }

fn Hall.total_bytes(self) -> Int { @cursor_bytes.values().sum() }

fn Hall.set_bytes(edit self, id: Int, bytes: Int) { @cursor_bytes[id] = bytes }
