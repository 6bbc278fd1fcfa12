// One connection's open cursors. A cursor is a view, and how far into it the reader has got.
import server/config
import server/saved_state { Database }
import ./access { Role }
import ./corpus { Corpus }
import ./evidence { Quote }
import ./protocol {
  CursorId, ExamplePage, ListExamples, ListMeanings, ListSpeakerExamples, ListSpeakers, MeaningPage,
  Reply, SpeakerPage,
}
import ./rejection { Rejection }
import ./spellings { read_spelling }
import ./state { look_up, State }
import ./views { ExampleView, MeaningView, Page, SpeakerExampleView, SpeakerView }

const max_open_cursors = 8

pub type View =
  | meanings(MeaningView)
  | examples(ExampleView)
  | speakers(SpeakerView)
  | speaker_examples(SpeakerExampleView)

pub type Listing =
  | meanings(ListMeanings)
  | examples(ListExamples)
  | speakers(ListSpeakers)
  | speaker_examples(ListSpeakerExamples)

pub fn View.new(state: State, listing: Listing, role: Role) -> View {
  claim if succeeds { result.role() == role }

  match listing {
    :meanings(given) => {
      scope = given.filter.scope_for(role)
      ids = state.meanings_of(given.spelling.map(typed => read_spelling(typed)))
      :meanings(MeaningView(state.corpus, ids, scope, given.min_speakers))
    }
    :examples(given) =>
      :examples(ExampleView(state.corpus, given.meaning, given.filter.scope_for(role)))
    :speakers(given) =>
      :speakers(SpeakerView(state.corpus, given.speaker, given.filter.scope_for(role)))
    :speaker_examples(given) => :speaker_examples(
      SpeakerExampleView(state.corpus, given.speaker, given.filter.scope_for(role))
    )
  }
}

pub spec fn View.role(self) -> Role {
  match self {
    :meanings(view) => view.scope.role
    :examples(view) => view.scope.role
    :speakers(view) => view.scope.role
    :speaker_examples(view) => view.scope.role
  }
}

fn View.bytes(self) -> Int {
  match self {
    :meanings(view) => view.bytes()
    :examples(view) => view.bytes()
    :speakers(view) => view.bytes()
    :speaker_examples(view) => view.bytes()
  }
}

data Cursor { view: Frozen<View>, start: Size, bytes: Int }

pub type Cursors { by_id: Map<CursorId, Cursor> = Map(), pub readonly last_id: CursorId = 0 }
  claim every id, _ in @by_id { id <= @last_id }

pub fn Cursors.new() -> Cursors { Cursors {} }

// Estimates the memory that they hold.
pub fn Cursors.bytes(self) -> Int { @by_id.map((_, cursor) => cursor.bytes).sum() }

pub spec fn Cursors.are_closed(self) -> Bool { @by_id.size == 0 }

pub spec fn Cursors.are_public(self) -> Bool {
  every _, cursor in @by_id { cursor.view.role() is :reader }
}

// Returns the view's first page, and keeps a cursor if there's more.
pub fn Cursors.open(edit self, take view: Frozen<View>, limit: Size) -> Reply {
  spec new_id = old @last_id + 1
  claim if succeeds {
    last Database<State>.state returned saved
      and view.page(saved.corpus, new_id, 0, limit) is (page, rest)
      and result == page
      and if rest is some(start) {
        @by_id.get(new_id) is some(kept) and kept.view == view and kept.start == start
      }
  }

  claim every other, was in old @by_id { @by_id.get(other) == some(was) }

  id = @last_id + 1
  (reply, next) = view.latest_page(id, 0, limit)
  start = next else return reply
  if @by_id.size >= max_open_cursors {
    fail Rejection(:limit, "a connection can have at most {max_open_cursors} open cursors")
  }

  if not config.has_memory_for_growth() { fail no_room() }

  @by_id[id] = Cursor { view, start, bytes: view.bytes() }
  @last_id = id
  reply
}

// The last page closes the cursor.
pub fn Cursors.next(edit self, id: CursorId, limit: Size) -> Reply {
  // The page begins where the last one ended, and the cursor moves to where this one ends.
  claim if succeeds {
    (old @by_id).get(id) is some(was)
      and last Database<State>.state returned saved
      and was.view.page(saved.corpus, id, was.start, limit) is (page, rest)
      and identical(result, page)
      and rest == @by_id.get(id)?.start
  }

  claim if succeeds {
    (old @by_id).get(id) is some(was)
      and last Database<State>.state returned saved
      and result.is_safe_for(was.view.role(), saved.corpus)
  }

  // No view changes, and no other cursor moves or closes.
  claim every other, cursor in @by_id {
    (old @by_id).get(other) is some(was)
      and cursor.view == was.view
      and (other == id or cursor.start == was.start)
  }

  claim every other, _ in old @by_id { other == id or @by_id.has(other) }

  cursor = @by_id.get(id) else fail not_open(id)
  (reply, next) = cursor.view.latest_page(id, cursor.start, limit)
  if next is some(start) { @by_id[id] = Cursor { ..cursor, start } } else { @close(id) }
  reply
}

pub fn Cursors.close(edit self, id: CursorId) {
  if @by_id.swap_remove(id) is none { fail not_open(id) }
}

// Their ids aren't used again.
pub fn Cursors.close_all(edit self) { @by_id = Map() }

pub fn no_room() -> Rejection {
  Rejection(:unavailable, "the server has no room for another cursor")
}

fn not_open(id: CursorId) -> Rejection { Rejection(:missing, "there's no open cursor {id}") }

// The page is built from the saved data as it is now, however old the view is.
fn View.latest_page(self, id: CursorId, start: Size, limit: Size) -> (Reply, Size?) {
  claim if succeeds {
    last Database<State>.state returned saved
      and identical(result, @page(saved.corpus, id, start, limit))
      and result.0.is_safe_for(@role(), saved.corpus)
  }

  page = look_up(state => @page(state.corpus, id, start, limit))
  prove last Database<State>.state returned saved
    and identical(page, @page(saved.corpus, id, start, limit))
  page
}

// Returns the reply, and where the next page starts.
pub fn View.page(self, current: Corpus, id: CursorId, start: Size, limit: Size) -> (Reply, Size?) {
  claim result.0.is_safe_for(@role(), current)

  // The reply has the whole page, and names the cursor unless that's the last.
  spec cursor = result.1.map(_ => id)
  claim match (self, result.0) {
    (:meanings(view), :meanings(sent)) => sent.cursor == cursor
      and view.page(current, start, limit) == Page { items: sent.meanings, next: result.1 }
    (:examples(view), :examples(sent)) => sent.cursor == cursor
      and view.page(current, start, limit) == Page { items: sent.examples, next: result.1 }
    (:speakers(view), :speakers(sent)) => sent.cursor == cursor
      and view.page(current, start, limit) == Page { items: sent.speakers, next: result.1 }
    (:speaker_examples(view), :examples(sent)) => sent.cursor == cursor
      and view.page(current, start, limit) == Page { items: sent.examples, next: result.1 }
    else => false
  }

  match self {
    :meanings(view) => meaning_reply(view.page(current, start, limit), id)
    :examples(view) => example_reply(view.page(current, start, limit), id)
    :speakers(view) => speaker_reply(view.page(current, start, limit), id)
    :speaker_examples(view) => example_reply(view.page(current, start, limit), id)
  }
}

fn meaning_reply(take page: Page<views.Ranked>, id: CursorId) -> (Reply, Size?) {
  (:meanings(MeaningPage { meanings: page.items, cursor: page.next.map(_ => id) }), page.next)
}

fn example_reply(take page: Page<Quote>, id: CursorId) -> (Reply, Size?) {
  (:examples(ExamplePage { examples: page.items, cursor: page.next.map(_ => id) }), page.next)
}

fn speaker_reply(take page: Page<views.Counted>, id: CursorId) -> (Reply, Size?) {
  (:speakers(SpeakerPage { speakers: page.items, cursor: page.next.map(_ => id) }), page.next)
}
