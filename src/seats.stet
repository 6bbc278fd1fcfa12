// Counts the public's connections for admission.stet, and the memory that their cursors hold.
import server/config

// A seat's cursors can always have this much, so a short list doesn't depend on other readers.
const own_cursor_bytes = 64 << 10

pub shared port Seats = Hall {
  add_newcomer,
  remove_newcomer,
  head_count,
  admit,
  release,
  bytes_at,
  total_bytes,
  set_bytes,
}

default Seats = Hall {}

type SeatId = Int

// A reader's place in the public's share. Dropping it frees the place.
pub unique type Seat { id: SeatId } cleanup Seats.release(id)

// A client who has no seat yet, and who is in the head count until this is dropped.
pub unique type Newcomer {} cleanup Seats.remove_newcomer()

// Returns whether the seat's cursors may hold this much, and if so, records that they do. The
// public's cursors only grow while they'd leave as much memory free as they hold.
pub fn Seat.hold(self, bytes: Int) -> Bool {
  growth = bytes - Seats.bytes_at(@id)
  needs_room = growth > 0 and bytes > own_cursor_bytes
  if needs_room and not config.has_memory_for_growth(Seats.total_bytes() + growth) { return false }
  Seats.set_bytes(@id, bytes)
  true
}

data Reader { cursor_bytes: Int = 0 }

// A panic in a method that edits this would end the server.
type Hall { seated: Map<SeatId, Reader> = Map(), last_id: SeatId = 0, newcomers: Int = 0 }

fn Hall.add_newcomer(edit self) -> Newcomer {
  @newcomers += 1
  Newcomer {}
}

fn Hall.remove_newcomer(edit self) { @newcomers -= 1 }

fn Hall.head_count(self) -> Int { @seated.size + @newcomers }

fn Hall.admit(edit self, max_seats: Int) -> Seat? {
  claim (result is none) == (old @seated.size >= max_seats)

  if @seated.size >= max_seats { return none }
  @last_id += 1
  @seated[@last_id] = Reader {}
  Seat { id: @last_id }
}

fn Hall.release(edit self, id: SeatId) { _ = @seated.swap_remove(id) }

fn Hall.bytes_at(self, id: SeatId) -> Int {
  @seated.get(id)?.cursor_bytes else panic("the seat is taken")
}

fn Hall.total_bytes(self) -> Int { @seated.values().sum(reader => reader.cursor_bytes) }

fn Hall.set_bytes(edit self, id: SeatId, bytes: Int) {
  @seated[id] = Reader { cursor_bytes: bytes }
}
