// Who is calling, and what they may do.
import settings
import server/auth
import server/config
import server/http
import server/verbs

pub const operator_role = 1
pub const admin_role = 2

// An operator reads the plan, and an administrator also declares what goes into it.
pub type Operator = verbs.HasRole<Text, operator_role>
pub type Admin = http.Staff<Text>

pub type People { admins: config.Tokens, operators: config.Tokens }

pub fn People.from_settings() -> People {
  operators = if settings.has("OPERATOR_TOKENS") {
    config.tokens_from_env("OPERATOR_TOKENS")
  } else {
    config.empty_tokens()
  }

  People { admins: config.tokens_from_env("ADMIN_TOKENS"), operators }
}

pub fn sign_in(people: People, request: http.SignInRequest) -> auth.SignIn<Text> {
  if auth.verify_token(request.bearer(), people.admins) is some(proof) {
    return auth.by_proof(proof, admin_role)
  }

  auth.by_proof(auth.verify_token(request.bearer(), people.operators), operator_role)
}
