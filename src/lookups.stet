// The lists that staff look people up in. Like the other views, they hold the ids of examples, and
// each page follows the speakers' current consent.
import ./corpus { Corpus }
import ./evidence { Quote, Scope }
import ./examples { ExampleId, MeaningId, Speaker }
import ./rejection { Rejection }
import ./views { bytes_per_id, Page, page_of }

// This comes first, so that the public can't tell whether a code is known.
fn check_is_staff(scope: Scope) {
  if scope.role is :reader { fail Rejection(:forbidden, "only staff may look people up") }
}

// ## One person's examples

// An example, and the meaning that it was under when the list was opened.
data Filing { id: ExampleId, meaning: MeaningId }

pub type PersonView { pub readonly scope: Scope, filings: List<Filing> }
  claim @scope.role is not :reader

pub fn PersonView.new(source: Corpus, speaker: Speaker, scope: Scope) -> PersonView {
  check_is_staff(scope)
  filings = scope.evidence_by(source, source.person(speaker)).map(id => Filing {
    id,
    meaning: source.examples.read(id, example => copy example.meaning) else panic("it was found"),
  })

  PersonView { scope, filings }
}

pub fn PersonView.bytes(self) -> Int {
  @filings.sum(filing => filing.id.size + filing.meaning.size + 2 * bytes_per_id)
}

pub fn PersonView.page(self, current: Corpus, start: Size, limit: Size) -> Page<Quote> {
  claim every quote in result.items { quote.is_safe_for(@scope.role, current) }
  claim views.is_page_of(
    result.items,
    result.next,
    @filings,
    start,
    limit,
    filing => @show(filing, current),
  )

  page_of(@filings, start, limit, filing => @show(filing, current))
}

fn PersonView.show(self, filing: Filing, current: Corpus) -> Quote? {
  Quote { ..try @scope.quote(current, filing.id), meaning: filing.meaning }
}
