// The public's share of the server. Each client who hasn't signed in needs a seat, and there are
// too few for them to crowd out a researcher who has a withdrawal to record.

// A panic in one of the hall's methods would end the server.
must only panic explicitly

pub shared port Seats = Hall { admit, release }

default Seats = Hall {}

pub unique type Seat { id: Int } cleanup Seats.release(id)

type Hall { taken: Set<Int> = Set(), last_id: Int = 0 }

fn Hall.admit(edit self, max_seats: Int) -> Seat? {
  claim (result is none) == (old @taken.size >= max_seats)

  if @taken.size >= max_seats { return none }
  @last_id += 1
  @taken.add(@last_id)
  Seat { id: @last_id }
}

fn Hall.release(edit self, id: Int) { @taken.swap_remove(id) }
