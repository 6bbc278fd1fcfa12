// Lists that keep their order and their contents while a reader pages through them.
//
// A view holds the ids of its examples, and nothing that a speaker said. Each page looks those ids
// up in the corpus as it is by then, so it follows the speakers' current consent, and quotes any
// correction.
//
// Each request for a list has a view that's named for it, in a part of its own. They're all built
// alike: `new` chooses the rows, `bytes` estimates their memory, and `page` gives them to `page_of`
// with a function that shows one row.
part views/meanings, views/examples, views/speakers, views/speaker_examples, proofs/views

import ./corpus { Corpus, Meaning }
import ./evidence { Citation, first_appearances, has_voices_of, PageScope, Quote, Scope }
import ./examples { ExampleId, Label, MeaningId, Prose, Speaker }
import ./people { Person }
import ./privacy { look_alike }
import ./rejection { Rejection }
import ./spellings { Spelling }

// About how much memory each takes, beyond its text.
const bytes_per_id = 24
const bytes_per_citation = 32
const bytes_per_row = 128

fn bytes_of(ids: [Label]) -> Int { ids.sum(id => id.size + bytes_per_id) }

// This comes first, so that the public can't tell whether a code is known.
fn check_is_staff(scope: Scope) {
  if scope.role is :reader { fail Rejection(:forbidden, "only staff may look people up") }
}

// `next` is where the following page starts, or none at the end of the view.
pub data Page<T> { items: List<T>, next: Size? }

// The page has just what's shown of the rows from `start` up to `next`, in order. It's full unless
// it's the last, and there's a next page only if that has something to show.
spec fn is_page_of<R: Exact, T: Exact + Equal>(
  items: [T],
  next: Int?,
  rows: [R],
  start: Size,
  limit: Size,
  shown: fn(R) -> T?,
) -> Bool {
  first = min(start, rows.size)
  end = next else return items == rows[first..].filter_map(shown) and items.size <= limit
  first <= end < rows.size
    and items == rows[first..end].filter_map(shown)
    and items.size == limit
    and shown(rows[end]) is not none
}

// Passes over the rows that `show` has nothing for.
fn page_of<R, T: Equal + Owned>(rows: [R], start: Size, limit: Size, show: fn(R) -> T?) -> Page<T> {
  claim is_page_of(result.items, result.next, rows, start, limit, show)

  // `show` returned for each row that was looked at. MeaningView's proof needs that, to put a spec
  // function in its place.
  claim every row in rows[min(start, rows.size)..(result.next else rows.size)] {
    show_row(row, show) returns _
  }

  claim if result.next is some(end) { show_row(rows[end], show) returns _ }

  var items = List<T>()
  for at in start..rows.size {
    invariant items == rows[min(start, rows.size)..min(at, rows.size)].filter_map(show)

    item = show_row(rows[at], show) else continue
    if items.size == limit { return Page { items, next: at } }
    items.push(item)
  }

  Page { items, next: none }
}

// A claim can't ask whether a function parameter returns, but it can ask that of this.
fn show_row<R, T>(row: R, show: fn(R) -> T?) -> T? { show(row) }
