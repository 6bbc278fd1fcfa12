// The view for `examples`, whose rows are the ids of one meaning's examples.
part of views

pub type ExampleView { pub readonly scope: PageScope, rows: List<ExampleId> }

pub fn ExampleView.new(source: Corpus, meaning: MeaningId, scope: Scope) -> ExampleView {
  claim fails == (source.meanings.row(meaning) is none)
  claim if succeeds {
    result.scope == scope.for_pages() and scope.is_evidence(result.rows, source, meaning)
  }

  _ = source.meaning(meaning)
  ExampleView { scope: scope.for_pages(), rows: scope.evidence_for(source, meaning) }
}

pub fn ExampleView.bytes(self) -> Int { bytes_of(@rows) }

pub fn ExampleView.page(self, current: Corpus, start: Size, limit: Size) -> Page<Quote> {
  claim every quote in result.items { quote.is_safe_for(@scope.role, current) }
  claim is_page_of(result.items, result.next, @rows, start, limit, id => @scope.quote(current, id))

  page_of(@rows, start, limit, id => @scope.quote(current, id))
}
