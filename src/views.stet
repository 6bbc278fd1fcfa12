// Lists that keep their order and their contents while a reader pages through them.
//
// A view holds the ids of its examples, and nothing that a speaker said. Each page looks those ids
// up in the corpus as it is by then, so it follows the speakers' current consent, and quotes any
// correction.
part proofs/views

import ./corpus { Corpus, Meaning }
import ./evidence { Citation, first_appearances, has_voices_of, PageScope, Quote, Scope }
import ./examples { ExampleId, Label, MeaningId, Prose }
import ./privacy { look_alike }
import ./spellings { Spelling }

const quotes_per_meaning = 3

// About how much memory each takes, beyond its text.
pub const bytes_per_id = 24
const bytes_per_citation = 32
pub const bytes_per_entry = 128

// `next` is where the following page starts, or none at the end of the view.
pub data Page<T> { items: List<T>, next: Size? }

// The page has just what's shown of the rows from `start` up to `next`, in order. It's full unless
// it's the last, and there's a next page only if that has something to show.
pub spec fn is_page_of<R: Exact, T: Exact + Equal>(
  items: [T],
  next: Int?,
  rows: [R],
  start: Size,
  limit: Size,
  shown: fn(R) -> T?,
) -> Bool {
  first = min(start, rows.size)
  end = next else return items == rows[first..].filter_map(shown) and items.size <= limit
  first <= end < rows.size
    and items == rows[first..end].filter_map(shown)
    and items.size == limit
    and shown(rows[end]) is not none
}

// Passes over the rows that `show` has nothing for.
pub fn page_of<R, T: Equal + Owned>(
  rows: [R],
  start: Size,
  limit: Size,
  show: fn(R) -> T?,
) -> Page<T> {
  claim is_page_of(result.items, result.next, rows, start, limit, show)

  var items = List<T>()
  for at in start..rows.size {
    invariant items == rows[min(start, rows.size)..min(at, rows.size)].filter_map(show)

    item = show(rows[at]) else continue
    if items.size == limit { return Page { items, next: at } }
    items.push(item)
  }

  Page { items, next: none }
}

// ## Examples

pub type ExampleView { pub readonly scope: PageScope, ids: List<ExampleId> }

pub fn ExampleView.new(source: Corpus, meaning: MeaningId, scope: Scope) -> ExampleView {
  claim fails == (source.meanings.row(meaning) is none)
  claim if succeeds {
    result.scope == scope.for_pages() and scope.is_evidence(result.ids, source, meaning)
  }

  _ = source.meaning(meaning)
  ExampleView { scope: scope.for_pages(), ids: scope.evidence_for(source, meaning) }
}

pub fn ExampleView.bytes(self) -> Int { bytes_of(@ids) }

pub fn bytes_of(ids: [Label]) -> Int { ids.sum(id => id.size + bytes_per_id) }

pub fn ExampleView.page(self, current: Corpus, start: Size, limit: Size) -> Page<Quote> {
  claim every quote in result.items { quote.is_safe_for(@scope.role, current) }
  claim is_page_of(result.items, result.next, @ids, start, limit, id => @scope.quote(current, id))

  page_of(@ids, start, limit, id => @scope.quote(current, id))
}

// ## Meanings

data Entry { id: MeaningId, meaning: Meaning, evidence: List<Citation>, speakers_at_first: Int }

pub type Ranking { pub readonly scope: PageScope, min_speakers: Size, entries: List<Entry> }

// A meaning as it's sent to a client.
pub data Ranked {
  id: MeaningId,
  spelling: Spelling,
  gloss: Prose,
  speakers: Int,
  examples: Int,
  quotes: List<Quote>,
}

pub fn Ranking.new(source: Corpus, ids: [MeaningId], scope: Scope, min_speakers: Size) -> Ranking {
  claim result.scope == scope.for_pages() and result.min_speakers == min_speakers
  claim every entry in result.entries { ids.has(entry.id) and entry.is_for(scope, source) }
  claim every id in ids {
    if Entry.of(source, id, scope, min_speakers) is some(entry) { result.entries.has(entry) }
  }

  claim every i in 1..result.entries.size {
    result.entries[i - 1].speakers_at_first >= result.entries[i].speakers_at_first
  }

  entries = ids.filter_map(id => Entry.of(source, id, scope, min_speakers))
  Ranking { scope: scope.for_pages(), min_speakers, entries: by_rank(entries) }
}

pub fn Ranking.bytes(self) -> Int { @entries.sum(entry => entry.bytes()) }

fn Entry.bytes(self) -> Int {
  cited = @evidence.sum(one => one.id.size + bytes_per_citation)
  bytes_per_entry + @id.size + @meaning.spelling.size + @meaning.gloss.size + cited
}

// Puts the meanings with the most speakers first, and breaks ties by id.
fn by_rank(take entries: List<Entry>) -> List<Entry> {
  entries.sort_by(entry => (-entry.speakers_at_first, entry.id[..]))
  entries
}

spec fn Entry.is_for(self, scope: Scope, source: Corpus) -> Bool {
  source.meanings.row(@id) == some(@meaning)
    and scope.is_evidence(@evidence.map(cited => cited.id), source, @id)
    and has_voices_of(@evidence, source)
    and @speakers_at_first == first_appearances(scope.heard(source, @evidence))
}

// Returns none unless the meaning exists and has enough speakers.
fn Entry.of(source: Corpus, id: MeaningId, scope: Scope, min_speakers: Size) -> Entry? {
  claim if result is some(entry) { entry.id == id and entry.is_for(scope, source) }
  spec heard = scope.heard(source, scope.cite(source, id))
  claim (result is none)
    == (source.meanings.row(id) is none or first_appearances(heard) < min_speakers)

  meaning = try source.meanings.get(id)
  found = scope.cite(source, id)
  speakers = evidence.count_different(found.map(cited => cited.voice))
  if speakers < min_speakers { return none }
  Entry { id, meaning, evidence: found, speakers_at_first: speakers }
}

pub fn Ranking.page(self, current: Corpus, start: Size, limit: Size) -> Page<Ranked> {
  claim every item in result.items {
    every quote in item.quotes { quote.is_safe_for(@scope.role, current) }
  }

  claim is_page_of(
    result.items,
    result.next,
    @entries,
    start,
    limit,
    entry => @shown(entry, current),
  )

  var items = List<Ranked>()
  for at in start..@entries.size {
    invariant items == @entries[min(start, @entries.size)..min(at, @entries.size)].filter_map(
      entry => @shown(entry, current)
    )

    ranked = @show(@entries[at], current) else continue
    if items.size == limit { return Page { items, next: at } }
    items.push(ranked)
  }

  Page { items, next: none }
}

// What a page has for an entry, which is none if too few of its speakers are left.
spec fn Ranking.shown(self, entry: Entry, current: Corpus) -> Ranked? {
  heard = @scope.heard(current, entry.evidence)
  if first_appearances(heard) < @min_speakers { return none }
  Ranked {
    id: entry.id,
    spelling: entry.meaning.spelling,
    gloss: entry.meaning.gloss,
    speakers: first_appearances(heard),
    examples: heard.size,
    quotes: entry.evidence.filter_map(cited => @scope.quote(current, cited.id)).first_items(3),
  }
}

fn Ranking.show(self, entry: Entry, current: Corpus) -> Ranked? {
  claim result == @shown(entry, current)
  claim if result is some(item) {
    every quote in item.quotes { quote.is_safe_for(@scope.role, current) }
  }

  tally = @scope.tally(current, entry.evidence)
  if tally.speakers < @min_speakers { return none }
  quotes = page_of(entry.evidence, 0, quotes_per_meaning, cited => @scope.quote(current, cited.id))
  Ranked {
    id: entry.id,
    spelling: entry.meaning.spelling,
    gloss: entry.meaning.gloss,
    speakers: tally.speakers,
    examples: tally.examples,
    quotes: quotes.items,
  }
}
