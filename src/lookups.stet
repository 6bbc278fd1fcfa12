// The lists that staff look people up in. Like the other views, they hold the ids of examples, and
// each page follows the speakers' current consent.
import ./corpus { Corpus }
import ./evidence { PageScope, Quote, Scope }
import ./examples { ExampleId, MeaningId, Speaker }
import ./people { Person }
import ./rejection { Rejection }
import ./views { bytes_of, bytes_per_entry, bytes_per_id, Page, page_of }

// This comes first, so that the public can't tell whether a code is known.
fn check_is_staff(scope: Scope) {
  if scope.role is :reader { fail Rejection(:forbidden, "only staff may look people up") }
}

// ## People

data Entry { codes: List<Speaker>, evidence: List<ExampleId> }

pub type Roster { pub readonly scope: PageScope, entries: List<Entry> }
  claim @scope.role is not :reader

// A person as they're sent to a client.
pub data Counted { codes: List<Speaker>, examples: Int, public: Int }

// Lists this code's person, or with none, everyone.
pub fn Roster.new(source: Corpus, speaker: Speaker?, scope: Scope) -> Roster {
  check_is_staff(scope)
  people: List<Person> = if speaker is some(code) {
    [source.person(code)]
  } else {
    source.everyone()
  }

  var entries = people.filter_map(person => Entry.of(source, person, scope))
  entries.sort_by(entry => entry.codes[0][..])
  Roster { scope: scope.for_pages(), entries }
}

// Returns none unless the person has an example that's in scope.
fn Entry.of(source: Corpus, person: Person, scope: Scope) -> Entry? {
  found = scope.evidence_by(source, person)
  if found.is_empty() { return none }
  Entry { codes: source.people.codes_of(person), evidence: found }
}

pub fn Roster.bytes(self) -> Int {
  @entries.sum(entry => bytes_per_entry + bytes_of(entry.codes) + bytes_of(entry.evidence))
}

pub fn Roster.page(self, current: Corpus, start: Size, limit: Size) -> Page<Counted> {
  claim views.is_page_of(
    result.items,
    result.next,
    @entries,
    start,
    limit,
    entry => @show(entry, current),
  )

  page_of(@entries, start, limit, entry => @show(entry, current))
}

// Returns none if the person has nothing left to count.
fn Roster.show(self, entry: Entry, current: Corpus) -> Counted? {
  consents = entry.evidence.filter_map(id => @scope.example(current, id)?.consent)
  if consents.is_empty() { return none }
  Counted {
    codes: entry.codes,
    examples: consents.size,
    public: consents.count(consent => consent is :public),
  }
}

// ## One person's examples

// An example, and the meaning that it was under when the list was opened.
data Filing { id: ExampleId, meaning: MeaningId }

pub type PersonView { pub readonly scope: PageScope, filings: List<Filing> }
  claim @scope.role is not :reader

pub fn PersonView.new(source: Corpus, speaker: Speaker, scope: Scope) -> PersonView {
  check_is_staff(scope)
  filings = scope.evidence_by(source, source.person(speaker)).map(id => Filing {
    id,
    meaning: source.examples.read(id, example => copy example.meaning) else panic("it was found"),
  })

  PersonView { scope: scope.for_pages(), filings }
}

pub fn PersonView.bytes(self) -> Int {
  @filings.sum(filing => filing.id.size + filing.meaning.size + 2 * bytes_per_id)
}

pub fn PersonView.page(self, current: Corpus, start: Size, limit: Size) -> Page<Quote> {
  claim every quote in result.items { quote.is_safe_for(@scope.role, current) }
  claim views.is_page_of(
    result.items,
    result.next,
    @filings,
    start,
    limit,
    filing => @show(filing, current),
  )

  page_of(@filings, start, limit, filing => @show(filing, current))
}

fn PersonView.show(self, filing: Filing, current: Corpus) -> Quote? {
  Quote { ..try @scope.quote(current, filing.id), meaning: filing.meaning }
}
