// The steps of privacy.stet's proof that have to look inside a view.
part of views

proof fn shows_more<R: Exact, T: Exact>(rows: [R], at: Int, shown: fn(R) -> T?) {
  require 0 <= at < rows.size, shown(rows[at]) is not none

  claim rows.filter_map(shown).size > rows[..at].filter_map(shown).size
}

proof fn same_page<R: Exact, T: Exact + Equal>(
  rows: [R],
  start: Size,
  limit: Size,
  items_a: [T],
  next_a: Int?,
  in_a: fn(R) -> T?,
  items_b: [T],
  next_b: Int?,
  in_b: fn(R) -> T?,
) {
  require every row in rows { identical(in_a(row), in_b(row)) }
  require is_page_of(items_a, next_a, rows, start, limit, in_a)
  require is_page_of(items_b, next_b, rows, start, limit, in_b)

  claim items_a == items_b and next_a == next_b

  first = min(start, rows.size)
  end_a = next_a else rows.size
  end_b = next_b else rows.size
  prove rows[first..end_a].filter_map(in_a) == rows[first..end_a].filter_map(in_b)
  if end_a < end_b { shows_more(rows[first..end_b], end_a - first, in_b) }
  if end_b < end_a { shows_more(rows[first..end_a], end_b - first, in_a) }
  prove rows[first..end_b].filter_map(in_a) == rows[first..end_b].filter_map(in_b)
}

pub proof fn same_example_page(a: Corpus, b: Corpus, view: ExampleView, start: Size, limit: Size) {
  require look_alike(a, b), view.scope.role is :reader

  claim identical(view.page(a, start, limit), view.page(b, start, limit))

  x = view.page(a, start, limit)
  y = view.page(b, start, limit)
  same_page(
    view.rows,
    start,
    limit,
    x.items,
    x.next,
    id => view.scope.quote(a, id),
    y.items,
    y.next,
    id => view.scope.quote(b, id),
  )
}

proof fn same_item(a: Corpus, b: Corpus, view: MeaningView, row: MeaningRow) {
  require look_alike(a, b), view.scope.role is :reader

  claim identical(view.shown(row, a), view.shown(row, b))

  prove every cited in row.evidence {
    identical(view.scope.quote(a, cited.id), view.scope.quote(b, cited.id))
  }
}

pub proof fn same_ranking_page(a: Corpus, b: Corpus, view: MeaningView, start: Size, limit: Size) {
  require look_alike(a, b), view.scope.role is :reader

  claim identical(view.page(a, start, limit), view.page(b, start, limit))

  prove every row in view.rows { identical(view.shown(row, a), view.shown(row, b)) } by {
    same_item(a, b, view, row)
  }

  x = view.page(a, start, limit)
  y = view.page(b, start, limit)
  same_page(
    view.rows,
    start,
    limit,
    x.items,
    x.next,
    row => view.shown(row, a),
    y.items,
    y.next,
    row => view.shown(row, b),
  )
}

pub proof fn same_evidence_found(a: Corpus, b: Corpus, meaning: MeaningId, scope: Scope) {
  require look_alike(a, b), scope.role is :reader

  claim identical(scope.evidence_for(a, meaning), scope.evidence_for(b, meaning))

  privacy.same_evidence(
    a,
    b,
    scope,
    meaning,
    scope.evidence_for(a, meaning),
    scope.evidence_for(b, meaning),
  )
}

proof fn same_meaning_row(a: Corpus, b: Corpus, id: MeaningId, scope: Scope, min_speakers: Size) {
  require look_alike(a, b), scope.role is :reader

  claim if MeaningRow.of(a, id, scope, min_speakers) returns x
      and MeaningRow.of(b, id, scope, min_speakers) returns y {
    identical(x, y)
  }

  in_a = scope.cite(a, id)
  in_b = scope.cite(b, id)
  ids = in_a.map(cited => cited.id)
  privacy.same_evidence(a, b, scope, id, ids, in_b.map(cited => cited.id))
  privacy.same_voices(a, b, ids, in_a, in_b)
}

pub proof fn same_ranking(
  a: Corpus,
  b: Corpus,
  ids: [MeaningId],
  scope: Scope,
  min_speakers: Size,
) {
  require look_alike(a, b), scope.role is :reader

  claim identical(
    MeaningView(a, ids, scope, min_speakers),
    MeaningView(b, ids, scope, min_speakers),
  )

  x = MeaningView(a, ids, scope, min_speakers)
  y = MeaningView(b, ids, scope, min_speakers)
  prove every id in ids {
    identical(MeaningRow.of(a, id, scope, min_speakers), MeaningRow.of(b, id, scope, min_speakers))
  } by {
    same_meaning_row(a, b, id, scope, min_speakers)
  }

  prove identical(
    ids.filter_map(id => MeaningRow.of(a, id, scope, min_speakers)),
    ids.filter_map(id => MeaningRow.of(b, id, scope, min_speakers)),
  )
}
