// The routes for machines, and the chores that each one has.
import codec
import error
import json { Json }
import server/auth
import server/http { Request, Response }
import server/verbs { Verbs }
import ./access { Admin, Operator }
import ./renaming
import ./replan { replan }
import ./state { database, Assignment, Machine, Name, State }

const max_machines = 5_000
const max_assignments = 10_000

pub fn add_routes(edit router: http.Router<Text>) {
  router.read("GET /machines", list)
  router.read("GET /machines/:name", show)
  router.write("PUT /machines/:name", declare)
  router.write("DELETE /machines/:name", remove)
  router.write("POST /machines/:name/rename", rename)
  router.write("POST /machines/:name/key", issue_key)
}

data View is Json { name: Text, chores: List<Text> }
data Views is Json { machines: List<View> }

fn view(state: State, name: Str) -> View { View { name, chores: state.chores_of(name) } }

fn list(_: Operator, request: Request) -> Views {
  database.read(request, state => {
    Views { machines: state.machines.all().keys().map(name => view(state, name)) }
  })
}

fn show(_: Operator, request: Request, name: Name) -> View {
  database.read(request, state => {
    if not state.machines.has(name) { fail error.not_found() }
    view(state, name)
  })
}

type FewChores = List<Name> where it.size <= 100, "can name at most 100 chores"

data Declared is Json { chores: FewChores }

fn declare(admin: Admin, request: Request, name: Name, declared: Declared) -> Response {
  database.write(request, admin, (state, tx) => {
    is_new = not state.machines.has(name)
    if is_new { state.machines.insert(name, Machine {}) }
    assign(edit state, name, declared.chores)
    if state.machines.size() > max_machines { fail error.conflict(code: "too_many_machines") }
    if state.assignments.size() > max_assignments {
      fail error.conflict(code: "too_many_assignments")
    }

    replan(edit state, tx.now)
    http.json_of(if is_new { 201 } else { 200 }, view(state, name))
  })
}

// Gives the machine just these chores. Those that it already has keep their starts.
fn assign(edit state: State, machine: Str, chores: [Name]) {
  for chore in state.chores_of(machine) {
    if not chores.any(kept => kept == chore) { state.unassign(machine, chore) }
  }

  for i, chore in chores {
    if not state.chores.has(chore) {
      unknown = error.conflict("Declare the chore first.", code: "unknown_chore")
      fail error.with_field(unknown, "chores[{i}]")
    }

    if not state.assignments.has((machine, chore)) {
      state.assignments.insert((machine, chore), Assignment {})
    }
  }
}

fn remove(admin: Admin, request: Request, name: Name) -> Response {
  database.write(request, admin, (state, tx) => {
    if not state.machines.has(name) { fail error.not_found() }
    for chore in state.chores_of(name) { state.unassign(name, chore) }
    state.machines.remove(name)
    replan(edit state, tx.now)
    http.empty(204)
  })
}

data NewName is Json { to: Name }

fn rename(admin: Admin, request: Request, name: Name, new_name: NewName) -> Response {
  database.write(request, admin, (state, tx) => {
    renaming.rename(edit state, name, new_name.to, tx.new_id())
    http.json_of(200, view(state, new_name.to))
  })
}

// Makes a key for the machine's agent, in place of any that it had.
fn issue_key(admin: Admin, request: Request, name: Name) -> Response {
  key = auth.new_token()
  database.write(request, admin, (state, _) => {
    is_found = state.machines.update(name, machine => machine.key_hash = codec.hex(key.hash))
    if not is_found { fail error.not_found() }
    http.json_with_token(201, "key", key)
  })
}
