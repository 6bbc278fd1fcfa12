// What goes over the wire. Each request and each reply is one line of JSON.
import json { Json }
import ./access { Role }
import ./corpus { Corpus, Meaning }
import ./editing
import ./evidence { Quote, Scope }
import ./examples {
  Consent, Correction, Example, ExampleId, MeaningId, NewProse, Speaker, Usage, Year,
}
import ./lexicon
import ./rejection { Rejection }
import ./search
import ./spellings { read_spelling }
import ./views { Counted, Ranked }

pub const max_line_bytes = 1 << 20

pub type Request =
  // Reading
  | sign_in(SignIn)
  | search(Search)
  | word(OneSpelling)
  | meanings(ListMeanings)
  | examples(ListExamples)
  | next(NextPage)
  | close(CloseCursor)
  // Looking people up
  | speakers(ListSpeakers)
  | speaker_examples(ListSpeakerExamples)
  // Fieldwork
  | add_spelling(OneSpelling)
  | set_substitution(SetSubstitution)
  | remove_substitution(RemoveSubstitution)
  | add_meaning(AddMeaning)
  | add_example(AddExample)
  | correct_example(CorrectExample)
  // Consent
  | set_consent(SetConsent)
  | withdraw(Withdraw)
  | withdraw_speaker(OneSpeaker)
  | restrict_speaker(OneSpeaker)
  // Editing
  | begin
  | group(editing.Group)
  | ungroup(editing.Ungroup)
  | split(editing.Split)
  | merge(editing.Merge)
  | reassign(editing.Reassign)
  | reword(editing.Reword)
  | link(editing.Link)
  | unlink(editing.Unlink)
  | commit
  | rollback

pub Request is Json { tag = :member("op") }

pub table Kind | needed_role: Role {
  reading      | :reader
  lookup       | :researcher
  fieldwork    | :researcher
  consent      | :researcher
  editing      | :editor
}

pub fn Request.kind(self) -> Kind {
  match self {
    :sign_in(_) | :search(_) | :word(_) => :reading
    :meanings(_) | :examples(_) | :next(_) | :close(_) => :reading
    :speakers(_) | :speaker_examples(_) => :lookup
    :add_spelling(_) | :set_substitution(_) | :remove_substitution(_) => :fieldwork
    :add_meaning(_) | :add_example(_) | :correct_example(_) => :fieldwork
    :set_consent(_) | :withdraw(_) | :withdraw_speaker(_) | :restrict_speaker(_) => :consent
    :begin | :commit | :rollback | :group(_) | :ungroup(_) => :editing
    :split(_) | :merge(_) | :reassign(_) | :reword(_) | :link(_) | :unlink(_) => :editing
  }
}

pub type PageSize = Int where 1 <= it <= 100
pub type CursorId = Int

pub data SignIn { token: Text }
pub data OneSpelling { spelling: Text }
pub data Search { query: Text, max_cost: search.MaxCost = 100, limit: PageSize = 20 }

pub data ListMeanings {
  spelling: Text?,
  filter: Filter = Filter {},
  min_speakers: Size = 1,
  limit: PageSize = 20,
}

pub data ListExamples { meaning: MeaningId, filter: Filter = Filter {}, limit: PageSize = 20 }
pub data ListSpeakers { speaker: Speaker?, filter: Filter = Filter {}, limit: PageSize = 20 }
pub data ListSpeakerExamples { speaker: Speaker, filter: Filter = Filter {}, limit: PageSize = 20 }
pub data NextPage { cursor: CursorId, limit: PageSize = 20 }
pub data CloseCursor { cursor: CursorId }

pub data Filter {
  neighborhood: Text? = none,
  from_year: Year? = none,
  to_year: Year? = none,
  consent: Consent? = none,
}

pub fn Filter.scope_for(self, role: Role) -> Scope {
  Filter { from_year, to_year, consent, .. } = self
  if from_year is some(first) and to_year is some(last) and first > last {
    fail Rejection(:invalid, "from_year is after to_year")
  }

  neighborhood = @neighborhood.map(typed => examples.read_neighborhood(typed))
  Scope { role, filter: evidence.Filter { neighborhood, from_year, to_year, consent } }
}

pub data SetSubstitution { sounds: (Text, Text), cost: lexicon.Cost }
pub data RemoveSubstitution { sounds: (Text, Text) }
pub data AddMeaning { id: MeaningId, spelling: Text, gloss: NewProse }

pub fn AddMeaning.to_meaning(self) -> Meaning {
  Meaning { spelling: read_spelling(@spelling), gloss: @gloss }
}

pub data AddExample {
  id: ExampleId,
  meaning: MeaningId,
  spelling: Text,
  text: NewProse,
  speaker: Speaker,
  neighborhood: Text,
  year: Year,
  consent: Consent,
}

pub fn AddExample.to_example(self) -> Example {
  usage = Usage {
    spelling: read_spelling(@spelling),
    text: @text,
    speaker: @speaker,
    neighborhood: examples.read_new_neighborhood(@neighborhood),
    year: @year,
  }

  Example { meaning: @meaning, consent: @consent, usage }
}

pub data CorrectExample { example: ExampleId, neighborhood: Text?, year: Year? }

pub CorrectExample is Json { null_is_none = false }

pub fn CorrectExample.to_correction(self) -> Correction {
  if @neighborhood is none and @year is none {
    fail Rejection(:invalid, "a correction needs a neighborhood or a year")
  }

  Correction {
    neighborhood: @neighborhood.map(typed => examples.read_new_neighborhood(typed)),
    year: @year,
  }
}

pub data SetConsent { example: ExampleId, consent: Consent }
pub data Withdraw { example: ExampleId }
pub data OneSpeaker { speaker: Speaker }

pub type Reply =
  | ok
  | error(Rejection)
  | unconfirmed  // Saving failed partway, so the change may or may not have been kept.
  | signed_in(SignedIn)
  | matches(search.Matches)
  | word(Word)
  | meanings(MeaningPage)
  | examples(ExamplePage)
  | speakers(SpeakerPage)

pub Reply is Json { tag = :member("reply") }

pub data SignedIn { role: Role }

// The last page has no cursor.
pub data MeaningPage { meanings: List<Ranked>, cursor: CursorId? }
pub data ExamplePage { examples: List<Quote>, cursor: CursorId? }
pub data SpeakerPage { speakers: List<Counted>, cursor: CursorId? }

// Each spelling has hyphens between its syllables.
pub data Word { headword: Text, spellings: List<Text> }

// Every quote in the reply is of an example in `current`, which this role may read. Only staff
// get a list of people.
pub spec fn Reply.is_safe_for(self, role: Role, current: Corpus) -> Bool {
  match self {
    :meanings(page) => every item in page.meanings {
      every quote in item.quotes { quote.is_safe_for(role, current) }
    }
    :examples(page) => every quote in page.examples { quote.is_safe_for(role, current) }
    :speakers(_) => role is not :reader
    :ok | :error(_) | :unconfirmed | :signed_in(_) | :matches(_) | :word(_) => true
  }
}

pub fn parse(line: [u8]) -> Request {
  json.decode_strict<Request>(line) catch e { fail Rejection(:invalid, "{e}") }
}

pub fn is_sign_in(line: [u8]) -> Bool {
  (parse(line) is :sign_in(_)) catch _ { false }
}

pub fn Reply.line(self) -> Text { "{json.encode(self)}\n" }
