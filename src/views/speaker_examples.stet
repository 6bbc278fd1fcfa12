// The view for `speaker_examples`, in which staff read one person's examples.
part of views

// An example, and the meaning that it was under when the list was opened.
data SpeakerExampleRow { id: ExampleId, meaning: MeaningId }

pub type SpeakerExampleView { pub readonly scope: PageScope, rows: List<SpeakerExampleRow> }
  claim @scope.role is not :reader

pub fn SpeakerExampleView.new(
  source: Corpus,
  speaker: Speaker,
  scope: Scope,
) -> SpeakerExampleView {
  check_is_staff(scope)
  rows = scope.evidence_by(source, source.person(speaker)).map(id => SpeakerExampleRow {
    id,
    meaning: source.examples.read(id, example => copy example.meaning) else panic("it was found"),
  })

  SpeakerExampleView { scope: scope.for_pages(), rows }
}

pub fn SpeakerExampleView.bytes(self) -> Int {
  @rows.sum(row => row.id.size + row.meaning.size + 2 * bytes_per_id)
}

pub fn SpeakerExampleView.page(self, current: Corpus, start: Size, limit: Size) -> Page<Quote> {
  claim every quote in result.items { quote.is_safe_for(@scope.role, current) }
  claim is_page_of(result.items, result.next, @rows, start, limit, row => @show(row, current))

  page_of(@rows, start, limit, row => @show(row, current))
}

fn SpeakerExampleView.show(self, row: SpeakerExampleRow, current: Corpus) -> Quote? {
  Quote { ..try @scope.quote(current, row.id), meaning: row.meaning }
}
