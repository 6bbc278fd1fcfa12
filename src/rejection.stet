// Why a request was refused. A refused request changes nothing. README.md tells users what each
// code means, under "Errors", so keep the two alike.
import json { Json }

pub type Code =
  | invalid      // The request is malformed, or a value is out of range.
  | bad_token    // The token isn't known. The server then closes the connection.
  | forbidden    // The client's role doesn't allow it.
  | missing      // It names something that doesn't exist.
  | exists       // The id is already in use.
  | withdrawn    // The example's consent was withdrawn, which is final.
  | transaction  // It needs a transaction or can't be in one, or an uncommitted link stops it.
  | conflict     // A rival's commit, a forgotten code or another change has overtaken an edit.
  | limit        // It would go over one of the server's quotas.
  | unavailable  // The server is full or busy, has no room for it, or couldn't save it.

pub data Rejection is Json { code: Code, message: Text }

pub fn Rejection.new(code: Code, message: Str) -> Rejection { Rejection { code, message } }
