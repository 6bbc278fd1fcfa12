// Who a client is. Everyone starts as a reader, and a token makes them a researcher or an editor.
import json { Json }
import net
import server/auth_throttle
import server/config

pub type Role = reader | researcher | editor

pub Role is Json

// A token never makes a client a reader again, who might still have a researcher's cursors.
pub type StaffRole = Role where it is not :reader

// Whose token it is.
pub data Member { name: Text, role: StaffRole }

// Each role may do all that the ones before it may.
pub table includes(role: Role, needed: Role) -> Bool {
  _           | :reader     => true
  :researcher | :researcher => true
  :editor     | _           => true
  _           | _           => false
}

pub type Staff { researchers: config.Tokens, editors: config.Tokens }

pub fn Staff.from_env() -> Staff {
  Staff {
    researchers: config.tokens_from_env("RESEARCHERS"),
    editors: config.tokens_from_env("EDITORS"),
  }
}

pub fn Staff.owner_of(self, socket: net.Conn, token: Str) -> Member? {
  if auth_throttle.verify_token_text(socket, token, @editors) is :valid(name) {
    return Member { name, role: :editor }
  }

  if auth_throttle.verify_token_text(socket, token, @researchers) is :valid(name) {
    return Member { name, role: :researcher }
  }

  none
}
