// What goes over the wire. Each request and each reply is one line of JSON.
import json { Json }
import ./access { Role }
import ./rejection { Rejection }

pub type Request =
  // Reading
  | sign_in(SignIn)
  | word(OneSpelling)
  // Fieldwork
  | add_spelling(OneSpelling)

pub Request is Json { tag = :member("op") }

pub fn Request.needed_role(self) -> Role {
  match self {
    :sign_in(_) | :word(_) => :reader
    :add_spelling(_) => :researcher
  }
}

pub data SignIn { token: Text }
pub data OneSpelling { spelling: Text }

pub type Reply =
  | ok
  | error(Rejection)
  | unconfirmed  // Saving failed partway, so the change may or may not have been kept.
  | signed_in(SignedIn)
  | word(Word)

pub Reply is Json { tag = :member("reply") }

pub data SignedIn { role: Role }

// Each spelling has hyphens between its syllables.
pub data Word { spellings: List<Text> }

pub fn parse(line: [u8]) -> Request {
  json.decode_strict<Request>(line) catch e { fail Rejection(:invalid, "{e}") }
}

pub fn Reply.line(self) -> Text { "{json.encode(self)}\n" }
