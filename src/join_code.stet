// The code that a new player needs, if the team has set one.
import codec
import error
import settings
import sha256
import server/account
import server/http { Request }

// The code is checked as the password of this name, so wrong guesses have the same limits as wrong
// passwords. That starts no session. A player may take the same name, and her logins then share
// that limit with the guesses, but neither her password nor the code passes for the other.
const name = "key:join_code"

// `hash` is none if anyone may join.
pub type JoinCode { hash: Text? }

pub fn from_settings() -> JoinCode {
  if settings.secret("JOIN_CODE") is some(code) {
    return JoinCode { hash: account.hash(as_password(code.expose())) }
  }

  // `settings` takes an empty variable for an absent one, which would let anyone in.
  if Env.names().has("JOIN_CODE") {
    fail settings.invalid("JOIN_CODE", "is empty. Give it a code, or unset it to let anyone join")
  }

  JoinCode { hash: none }
}

// Fails unless anyone may join, or the request's body has the code.
pub fn JoinCode.admit(self, request: Request) {
  claim if succeeds and @hash is not none { account.authenticate returned _ }

  hash = @hash else return

  // A `code` that can't be read as text is a wrong one, like any other.
  sent = account.text_in(request, "code") catch _ { "" }
  guess = account.Password(as_password(sent))
  _ = account.authenticate(request, name, guess, _ => (name, hash)) catch refusal {
    if refusal.status != 401 { fail refusal }
    fail error.forbidden("Ask your team for the join code.", code: "bad_join_code")
  }
}

// A password has a longest length, and matches other spellings of its accents. A code has to match
// byte for byte, so its digest stands in for it.
fn as_password(code: Str) -> Text { codec.hex(sha256.sha256(code)) }
