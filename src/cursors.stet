// One connection's open cursors. A cursor is a view, and how far into it the reader has got.
import server/config
import ./corpus { Corpus }
import ./protocol { CursorId, ExamplePage, MeaningPage, Reply }
import ./rejection { Rejection }
import ./state { look_up }
import ./views { ExampleView, Ranking }

const max_open_cursors = 8

pub type View = meanings(Ranking) | examples(ExampleView)

data Cursor { view: Frozen<View>, start: Size }

pub type Cursors { by_id: Map<CursorId, Cursor> = Map(), last_id: CursorId = 0 }

pub fn Cursors.new() -> Cursors { Cursors {} }

// Returns the view's first page, and keeps a cursor if there's more.
pub fn Cursors.open(edit self, take view: Frozen<View>, limit: Size) -> Reply {
  id = @last_id + 1
  (reply, next) = look_up(state => view.page(state.corpus, id, 0, limit))
  start = next else return reply
  if @by_id.size >= max_open_cursors {
    fail Rejection(:limit, "a connection can have at most {max_open_cursors} open cursors")
  }

  if not config.has_memory_for_growth() {
    fail Rejection(:unavailable, "the server has no room for another cursor")
  }

  @by_id[id] = Cursor { view, start }
  @last_id = id
  reply
}

// The last page closes the cursor.
pub fn Cursors.next(edit self, id: CursorId, limit: Size) -> Reply {
  cursor = @by_id.get(id) else fail not_open(id)
  (reply, next) = look_up(state => cursor.view.page(state.corpus, id, cursor.start, limit))
  if next is some(start) { @by_id[id] = Cursor { ..cursor, start } } else { @close(id) }
  reply
}

pub fn Cursors.close(edit self, id: CursorId) {
  if @by_id.swap_remove(id) is none { fail not_open(id) }
}

fn not_open(id: CursorId) -> Rejection { Rejection(:missing, "there's no open cursor {id}") }

// Returns the reply, and where the next page starts.
fn View.page(self, current: Corpus, id: CursorId, start: Size, limit: Size) -> (Reply, Size?) {
  match self {
    :meanings(ranking) => {
      page = ranking.page(current, start, limit)
      (:meanings(MeaningPage { meanings: page.items, cursor: page.next.map(_ => id) }), page.next)
    }
    :examples(listing) => {
      page = listing.page(current, start, limit)
      (:examples(ExamplePage { examples: page.items, cursor: page.next.map(_ => id) }), page.next)
    }
  }
}
