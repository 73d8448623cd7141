// The codes in invitations. They're short enough to read out across a room.
import sha256

// This leaves out I, O, 0 and 1, which are easily mistaken for each other.
const alphabet = "ABCDEFGHJKLMNPQRSTUVWXYZ23456789"
const code_size = 8

// `secret` has to be something that nobody can guess.
pub fn from_secret(secret: Str) -> Text {
  var code = ""
  for byte in sha256.sha256(secret)[..code_size] { code.push(alphabet[byte % 32]) }
  code
}

// People type codes in any case, and with spaces or a dash.
pub fn from_typed(typed: Str) -> Text { typed.upper_ascii().replace(" ", "").replace("-", "") }

expect from_secret("a").size == 8 and from_secret("a") != from_secret("b")
expect from_typed(" abcd-23 45") == "ABCD2345"
