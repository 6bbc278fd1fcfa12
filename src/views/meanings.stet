// The view for `meanings`, which ranks them by how many people used each.
part of views

const quotes_per_meaning = 3

data MeaningRow {
  id: MeaningId,
  meaning: Meaning,
  evidence: List<Citation>,
  speakers_at_first: Int,
}

pub type MeaningView { pub readonly scope: PageScope, min_speakers: Size, rows: List<MeaningRow> }

// A meaning as it's sent to a client.
pub data Ranked {
  id: MeaningId,
  spelling: Spelling,
  gloss: Prose,
  speakers: Int,
  examples: Int,
  quotes: List<Quote>,
}

pub fn MeaningView.new(
  source: Corpus,
  ids: [MeaningId],
  scope: Scope,
  min_speakers: Size,
) -> MeaningView {
  claim result.scope == scope.for_pages() and result.min_speakers == min_speakers
  claim every row in result.rows { ids.has(row.id) and row.is_for(scope, source) }
  claim every id in ids {
    if MeaningRow.of(source, id, scope, min_speakers) is some(row) { result.rows.has(row) }
  }

  claim every i in 1..result.rows.size {
    result.rows[i - 1].speakers_at_first >= result.rows[i].speakers_at_first
  }

  rows = ids.filter_map(id => MeaningRow.of(source, id, scope, min_speakers))
  MeaningView { scope: scope.for_pages(), min_speakers, rows: by_rank(rows) }
}

pub fn MeaningView.bytes(self) -> Int { @rows.sum(row => row.bytes()) }

fn MeaningRow.bytes(self) -> Int {
  cited = @evidence.sum(one => one.id.size + bytes_per_citation)
  bytes_per_row + @id.size + @meaning.spelling.size + @meaning.gloss.size + cited
}

// Puts the meanings with the most speakers first, and breaks ties by id.
fn by_rank(take rows: List<MeaningRow>) -> List<MeaningRow> {
  rows.sort_by(row => (-row.speakers_at_first, row.id[..]))
  rows
}

spec fn MeaningRow.is_for(self, scope: Scope, source: Corpus) -> Bool {
  source.meanings.row(@id) == some(@meaning)
    and scope.is_evidence(@evidence.map(cited => cited.id), source, @id)
    and has_voices_of(@evidence, source)
    and @speakers_at_first == first_appearances(scope.heard(source, @evidence))
}

// Returns none unless the meaning exists and has enough speakers.
fn MeaningRow.of(source: Corpus, id: MeaningId, scope: Scope, min_speakers: Size) -> MeaningRow? {
  claim if result is some(row) { row.id == id and row.is_for(scope, source) }
  spec heard = scope.heard(source, scope.cite(source, id))
  claim (result is none)
    == (source.meanings.row(id) is none or first_appearances(heard) < min_speakers)

  meaning = try source.meanings.get(id)
  found = scope.cite(source, id)
  speakers = evidence.count_different(found.map(cited => cited.voice))
  if speakers < min_speakers { return none }
  MeaningRow { id, meaning, evidence: found, speakers_at_first: speakers }
}

pub fn MeaningView.page(self, current: Corpus, start: Size, limit: Size) -> Page<Ranked> {
  claim every item in result.items {
    every quote in item.quotes { quote.is_safe_for(@scope.role, current) }
  }

  claim is_page_of(result.items, result.next, @rows, start, limit, row => @shown(row, current))

  page_of(@rows, start, limit, row => @show(row, current))
}

// What a page has for a row, which is none if too few of its speakers are left.
spec fn MeaningView.shown(self, row: MeaningRow, current: Corpus) -> Ranked? {
  heard = @scope.heard(current, row.evidence)
  if first_appearances(heard) < @min_speakers { return none }
  Ranked {
    id: row.id,
    spelling: row.meaning.spelling,
    gloss: row.meaning.gloss,
    speakers: first_appearances(heard),
    examples: heard.size,
    quotes: row.evidence.filter_map(cited => @scope.quote(current, cited.id)).first_items(3),
  }
}

fn MeaningView.show(self, row: MeaningRow, current: Corpus) -> Ranked? {
  claim result == @shown(row, current)
  claim if result is some(item) {
    every quote in item.quotes { quote.is_safe_for(@scope.role, current) }
  }

  tally = @scope.tally(current, row.evidence)
  if tally.speakers < @min_speakers { return none }
  quotes = page_of(row.evidence, 0, quotes_per_meaning, cited => @scope.quote(current, cited.id))
  Ranked {
    id: row.id,
    spelling: row.meaning.spelling,
    gloss: row.meaning.gloss,
    speakers: tally.speakers,
    examples: tally.examples,
    quotes: quotes.items,
  }
}
