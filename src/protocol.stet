// What goes over the wire. Each request and each reply is one line of JSON.
import json { Json }
import ./rejection { Rejection }

pub type Request = add_spelling(OneSpelling) | word(OneSpelling)

pub Request is Json { tag = :member("op") }

pub data OneSpelling { spelling: Text }

pub type Reply =
  | ok
  | error(Rejection)
  | unconfirmed  // Saving failed partway, so the change may or may not have been kept.
  | word(Word)

pub Reply is Json { tag = :member("reply") }

// Each spelling has hyphens between its syllables.
pub data Word { spellings: List<Text> }

pub fn parse(line: [u8]) -> Request {
  json.decode_strict<Request>(line) catch e { fail Rejection(:invalid, "{e}") }
}

pub fn Reply.line(self) -> Text { "{json.encode(self)}\n" }
