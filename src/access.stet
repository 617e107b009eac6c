// Who may call the service. Each role may also do all that the roles below it may.
import settings
import server/auth
import server/config
import server/http
import server/verbs

const reader_role = 0
pub const staff_role = 1
pub const manager_role = 2

pub type Manager = verbs.HasRole<Text, manager_role>

pub type Tokens { managers: config.Tokens, staff: config.Tokens, readers: config.Tokens }

pub fn tokens_from_env() -> Tokens {
  managers = config.tokens_from_env("MANAGER_TOKENS")
  staff = config.tokens_from_env("STAFF_TOKENS")
  readers = config.tokens_from_env("READER_TOKENS")
  if managers.overlaps(staff) or managers.overlaps(readers) or staff.overlaps(readers) {
    fail settings.invalid("MANAGER_TOKENS", "it, STAFF_TOKENS and READER_TOKENS can't overlap")
  }

  Tokens { managers, staff, readers }
}

pub fn sign_in(tokens: Tokens, request: http.SignInRequest) -> auth.SignIn<Text> {
  if auth.verify_token(request.bearer(), tokens.managers) is some(proof) {
    return auth.by_proof(proof, manager_role)
  }

  if auth.verify_token(request.bearer(), tokens.staff) is some(proof) {
    return auth.by_proof(proof, staff_role)
  }

  auth.by_proof(auth.verify_token(request.bearer(), tokens.readers), reader_role)
}
