// Lists that keep their order and their contents while a reader pages through them.
//
// A view holds the ids of its examples, and nothing that a speaker said. Each page looks those ids
// up in the corpus as it is by then, so it follows the speakers' current consent.
import ./corpus { Corpus, Meaning }
import ./evidence { Quote, Scope }
import ./examples { ExampleId, MeaningId, Prose }
import ./spellings { Spelling }

const quotes_per_meaning = 3

// `next` is where the following page starts, or none at the end of the view.
pub data Page<T> { items: List<T>, next: Size? }

// ## Examples

pub type ExampleView { scope: Scope, ids: List<ExampleId> }

pub fn ExampleView.new(source: Corpus, meaning: MeaningId, scope: Scope) -> ExampleView {
  _ = source.meaning(meaning)
  ExampleView { scope, ids: scope.evidence_for(source, meaning) }
}

pub fn ExampleView.page(self, current: Corpus, start: Size, limit: Size) -> Page<Quote> {
  claim every quote in result.items { quote.is_safe_for(@scope.role, current) }

  quote_page(current, @scope, @ids, start, limit)
}

fn quote_page(
  current: Corpus,
  scope: Scope,
  ids: [ExampleId],
  start: Size,
  limit: Size,
) -> Page<Quote> {
  claim every quote in result.items { quote.is_safe_for(scope.role, current) }

  var items = List<Quote>()
  for at in start..ids.size {
    quote = scope.quote(current, ids[at]) else continue
    if items.size == limit { return Page { items, next: at } }
    items.push(quote)
  }

  Page { items, next: none }
}

// ## Meanings

data Entry { id: MeaningId, meaning: Meaning, evidence: List<ExampleId>, speakers_at_first: Int }

pub type Ranking { scope: Scope, min_speakers: Size, entries: List<Entry> }

// A meaning as it's sent to a client.
pub data Ranked {
  id: MeaningId,
  spelling: Spelling,
  gloss: Prose,
  speakers: Int,
  examples: Int,
  quotes: List<Quote>,
}

// Puts the meanings with the most speakers first, and breaks ties by id.
pub fn Ranking.new(source: Corpus, ids: [MeaningId], scope: Scope, min_speakers: Size) -> Ranking {
  var entries = List<Entry>()
  for id in ids {
    found = scope.evidence_for(source, id)
    speakers = scope.tally(source, found).speakers
    if speakers < min_speakers { continue }
    entries.push(Entry {
      id,
      meaning: source.meaning(id),
      evidence: found,
      speakers_at_first: speakers,
    })
  }

  entries.sort_by(entry => (-entry.speakers_at_first, entry.id[..]))
  Ranking { scope, min_speakers, entries }
}

pub fn Ranking.page(self, current: Corpus, start: Size, limit: Size) -> Page<Ranked> {
  claim every item in result.items {
    every quote in item.quotes { quote.is_safe_for(@scope.role, current) }
  }

  var items = List<Ranked>()
  for at in start..@entries.size {
    ranked = @entries[at].show(current, @scope)
    if ranked.speakers < @min_speakers { continue }
    if items.size == limit { return Page { items, next: at } }
    items.push(ranked)
  }

  Page { items, next: none }
}

fn Entry.show(self, current: Corpus, scope: Scope) -> Ranked {
  tally = scope.tally(current, @evidence)
  Ranked {
    id: @id,
    spelling: @meaning.spelling,
    gloss: @meaning.gloss,
    speakers: tally.speakers,
    examples: tally.examples,
    quotes: quote_page(current, scope, @evidence, 0, quotes_per_meaning).items,
  }
}
