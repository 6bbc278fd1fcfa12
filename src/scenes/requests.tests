// Builds the scenes' requests. Each function is named for its `op`, and leaves out any field that
// it isn't given. A scene only writes a request by hand if it's malformed or has a null.
//
// This doesn't use the types in protocol.stet, so a field that's renamed there fails the scenes.
import json { Json }

pub data Filter {
  neighborhood: Text? = none,
  from_year: Int? = none,
  to_year: Int? = none,
  consent: Text? = none,
}

// Every field that any request has.
data Request is Json {
  op: Text,
  token: Text? = none,
  query: Text? = none,
  id: Text? = none,
  example: Text? = none,
  meaning: Text? = none,
  spelling: Text? = none,
  into: Text? = none,
  gloss: Text? = none,
  text: Text? = none,
  speaker: Text? = none,
  neighborhood: Text? = none,
  year: Int? = none,
  consent: Text? = none,
  examples: List<Text>? = none,
  speakers: List<Text>? = none,
  sounds: List<Text>? = none,
  cost: Int? = none,
  filter: Filter? = none,
  min_speakers: Int? = none,
  cursor: Int? = none,
  limit: Int? = none,
}

fn Request.line(self) -> Text { json.encode(self) }

// ## Reading

pub fn sign_in(token: Str) -> Text { Request { op: "sign_in", token }.line() }
pub fn search(query: Str) -> Text { Request { op: "search", query }.line() }
pub fn word(spelling: Str) -> Text { Request { op: "word", spelling }.line() }

pub fn meanings(
  spelling: Str? = none,
  filter: Filter? = none,
  min_speakers: Int? = none,
  limit: Int? = none,
) -> Text {
  Request { op: "meanings", spelling, filter, min_speakers, limit }.line()
}

pub fn examples(meaning: Str, filter: Filter? = none, limit: Int? = none) -> Text {
  Request { op: "examples", meaning, filter, limit }.line()
}

pub fn speakers(speaker: Str? = none, filter: Filter? = none, limit: Int? = none) -> Text {
  Request { op: "speakers", speaker, filter, limit }.line()
}

pub fn speaker_examples(speaker: Str, filter: Filter? = none, limit: Int? = none) -> Text {
  Request { op: "speaker_examples", speaker, filter, limit }.line()
}

pub fn next(cursor: Int, limit: Int? = none) -> Text {
  Request { op: "next", cursor, limit }.line()
}

pub fn close(cursor: Int) -> Text { Request { op: "close", cursor }.line() }

// ## Fieldwork

pub fn add_spelling(spelling: Str) -> Text { Request { op: "add_spelling", spelling }.line() }

pub fn set_substitution(first: Str, second: Str, cost: Int) -> Text {
  Request { op: "set_substitution", sounds: [first, second], cost }.line()
}

pub fn remove_substitution(first: Str, second: Str) -> Text {
  Request { op: "remove_substitution", sounds: [first, second] }.line()
}

pub fn add_meaning(id: Str, gloss: Str) -> Text {
  Request { op: "add_meaning", id, spelling: "mbao", gloss }.line()
}

// Unless it's given, the text is "words of" and the id.
pub fn add_example(
  id: Str,
  meaning: Str,
  speaker: Str,
  neighborhood: Str = "Kibera",
  year: Int = 2020,
  consent: Str? = "public",
  spelling: Str = "mbao",
  text: Str? = none,
) -> Text {
  Request {
    op: "add_example",
    id,
    meaning,
    spelling,
    text: text else "words of {id}",
    speaker,
    neighborhood,
    year,
    consent,
  }.line()
}

pub fn correct_example(example: Str, neighborhood: Str? = none, year: Int? = none) -> Text {
  Request { op: "correct_example", example, neighborhood, year }.line()
}

// ## Consent

pub fn set_consent(example: Str, consent: Str) -> Text {
  Request { op: "set_consent", example, consent }.line()
}

pub fn withdraw(example: Str) -> Text { Request { op: "withdraw", example }.line() }
pub fn withdraw_speaker(speaker: Str) -> Text { naming("withdraw_speaker", speaker) }
pub fn restrict_speaker(speaker: Str) -> Text { naming("restrict_speaker", speaker) }

// Builds any request whose only field is a speaker code, for a scene that tries several.
pub fn naming(op: Str, speaker: Str) -> Text { Request { op, speaker }.line() }

// ## Editing

pub fn begin() -> Text { Request { op: "begin" }.line() }
pub fn commit() -> Text { Request { op: "commit" }.line() }
pub fn rollback() -> Text { Request { op: "rollback" }.line() }
pub fn group(spelling: Str, into: Str) -> Text { Request { op: "group", spelling, into }.line() }
pub fn ungroup(spelling: Str) -> Text { Request { op: "ungroup", spelling }.line() }

pub fn split(meaning: Str, into: Str, gloss: Str, examples: List<Text>) -> Text {
  Request { op: "split", meaning, into, gloss, examples }.line()
}

pub fn merge(meaning: Str, into: Str) -> Text { Request { op: "merge", meaning, into }.line() }

pub fn reassign(meaning: Str, into: Str, examples: List<Text>) -> Text {
  Request { op: "reassign", meaning, into, examples }.line()
}

pub fn reword(meaning: Str, gloss: Str) -> Text { Request { op: "reword", meaning, gloss }.line() }
pub fn link(speakers: List<Text>) -> Text { Request { op: "link", speakers }.line() }
pub fn unlink(speaker: Str) -> Text { naming("unlink", speaker) }
