// The view for `speakers`, in which staff look people up.
part of views

data SpeakerRow { codes: List<Speaker>, evidence: List<ExampleId> }

pub type SpeakerView { pub readonly scope: PageScope, rows: List<SpeakerRow> }
  claim @scope.role is not :reader

// A person as they're sent to a client.
pub data Counted { codes: List<Speaker>, examples: Int, public: Int }

// Lists this code's person, or with none, everyone.
pub fn SpeakerView.new(source: Corpus, speaker: Speaker?, scope: Scope) -> SpeakerView {
  check_is_staff(scope)
  people: List<Person> = if speaker is some(code) {
    [source.person(code)]
  } else {
    source.everyone()
  }

  var rows = people.filter_map(person => SpeakerRow.of(source, person, scope))
  rows.sort_by(row => row.codes[0][..])
  SpeakerView { scope: scope.for_pages(), rows }
}

// Returns none unless the person has an example that's in scope.
fn SpeakerRow.of(source: Corpus, person: Person, scope: Scope) -> SpeakerRow? {
  found = scope.evidence_by(source, person)
  if found.is_empty() { return none }
  SpeakerRow { codes: source.people.codes_of(person), evidence: found }
}

pub fn SpeakerView.bytes(self) -> Int {
  @rows.sum(row => bytes_per_row + bytes_of(row.codes) + bytes_of(row.evidence))
}

pub fn SpeakerView.page(self, current: Corpus, start: Size, limit: Size) -> Page<Counted> {
  claim is_page_of(result.items, result.next, @rows, start, limit, row => @show(row, current))

  page_of(@rows, start, limit, row => @show(row, current))
}

// Returns none if the person has nothing left to count.
fn SpeakerView.show(self, row: SpeakerRow, current: Corpus) -> Counted? {
  consents = row.evidence.filter_map(id => @scope.example(current, id)?.consent)
  if consents.is_empty() { return none }
  Counted {
    codes: row.codes,
    examples: consents.size,
    public: consents.count(consent => consent is :public),
  }
}
