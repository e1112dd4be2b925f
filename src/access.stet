// Who is calling, and what they may do.
import codec
import error
import settings
import server/auth
import server/config
import server/http
import server/verbs
import ./state { database, State }

pub const agent_role = 0
pub const operator_role = 1
pub const admin_role = 2

// An operator reads the plan, and an administrator also declares what goes into it.
pub type Operator = verbs.HasRole<Text, operator_role>
pub type Admin = http.Staff<Text>

pub type People { admins: config.Tokens, operators: config.Tokens }

pub fn People.from_settings() -> People {
  operators = if settings.has("OPERATOR_TOKENS") {
    config.tokens_from_env("OPERATOR_TOKENS")
  } else {
    config.empty_tokens()
  }

  People { admins: config.tokens_from_env("ADMIN_TOKENS"), operators }
}

pub fn sign_in(people: People, request: http.SignInRequest) -> auth.SignIn<Text> {
  if auth.verify_token(request.bearer(), people.admins) is some(proof) {
    return auth.by_proof(proof, admin_role)
  }

  if auth.verify_token(request.bearer(), people.operators) is some(proof) {
    return auth.by_proof(proof, operator_role)
  }

  auth.by_hash_with_id(request.bearer(), hash => find_agent(codec.hex(hash)), account_of)
}

// An agent's `caller.id` is its account, a space and its key's hash. The library gets the account.
fn find_agent(key_hash: Str) -> auth.LookupResult<Text> {
  machine = database.state().machine_with_key(key_hash) else return :unknown
  :found("{agent_id(machine)} {key_hash}", agent_role)
}

fn account_of(id: Text) -> Text {
  claim not result.has(' ') and id.starts_with(result)
  claim result.size == id.size or id[result.size] == ' '

  id.cut(' ').0
}

fn agent_id(machine: Str) -> Text { "machine:{machine}" }

fn is_agent_of(caller: http.SignedIn<Text>, machine: Str) -> Bool {
  caller.role == agent_role and account_of(caller.id) == agent_id(machine)
}

// No two machines' agents have the same id.
pub proof fn agents_differ(machine: Str, other: Str) {
  claim if agent_id(machine) == agent_id(other) { machine == other }
}

pub fn check_may_read(caller: http.SignedIn<Text>, machine: Str) {
  claim if caller.role == agent_role { succeeds == (account_of(caller.id) == agent_id(machine)) }
  claim if caller.role == operator_role or caller.role == admin_role { succeeds }

  if not (is_agent_of(caller, machine) or caller.role >= operator_role) { fail error.forbidden() }
}

pub fn check_may_act_for(caller: http.SignedIn<Text>, machine: Str) {
  claim if caller.role == agent_role { succeeds == (account_of(caller.id) == agent_id(machine)) }
  claim if caller.role == operator_role { fails }
  claim if caller.role == admin_role { succeeds }

  if not (is_agent_of(caller, machine) or caller.role >= admin_role) { fail error.forbidden() }
}

// Since an agent signed in, its key may have been revoked, or its machine renamed and another given
// the name. The store calls this at the start of each change.
pub fn check_key(state: State, account: Str, key_hash: Str) {
  machine = state.machine_with_key(key_hash) else fail error.new(401, code: "key_revoked")
  if account != agent_id(machine) { fail error.forbidden() }
}

// The same for a read, which has to call this itself.
pub fn check_reader(state: State, caller: http.SignedIn<Text>) {
  if caller.role != agent_role { return }
  (account, key_hash) = caller.id.cut(' ')
  check_key(state, account, key_hash else panic("an agent's id has its key's hash"))
}
