// The routes by which agents say how long their runs took.
import error
import json { Json }
import server/http { Request, Response, SignedIn }
import server/rules
import server/saved_state
import server/verbs { Verbs }
import ./access { Admin }
import ./durations { Report, Seconds }
import ./replan { replan }
import ./reported_runs
import ./runs
import ./state { database, Assignment, Name, State }

// A run that starts in the future would count as the latest for as long as it stayed there, and one
// that ends there would teach a length that nobody measured.
const max_clock_lead = 5m

pub fn add_routes(edit router: http.Router<Text>) {
  router.read("GET /machines/:name/chores/:chore/reports", show)
  router.write("POST /machines/:name/chores/:chore/reports", add)
  router.write("DELETE /machines/:name/chores/:chore/reports", forget)
}

data Learned is Json { minutes: Int, reports: List<Report> }

fn learned(state: State, machine: Str, chore: Str) -> Learned {
  assignment = error.found(state.assignments.get((machine, chore)))
  Learned { minutes: assignment.minutes(state.chore(chore)), reports: assignment.reports }
}

type Outcome = shown(Learned) | refused(error.Error)

fn outcome(state: State, machine: Str, chore: Str) -> Outcome {
  :shown(learned(state, machine, chore) catch failure { return :refused(failure) })
}

// This is here to be proved. Whatever another machine reports, and whether or not it has the chore,
// an agent is shown the same reports or the same refusal.
pub fn hides_others_reports(
  edit state: State,
  machine: Str,
  chore: Str,
  other: (Text, Text),
  row: Assignment?,
) -> ProofOnly<Bool> fails nothing {
  claim result

  if other.0 == machine { return proof_only(true) }
  before = outcome(state, machine, chore)
  match row {
    some(assignment) => state.assignments.put(other, assignment)
    none => state.assignments.remove(other)
  }

  after = outcome(state, machine, chore)
  proof_only(identical(before, after))
}

fn show(caller: SignedIn<Text>, request: Request, name: Name, chore: Name) -> Learned {
  claim before saved_state.Database.read(_, _, _) { access.check_may_read(caller, name) returned _ }

  access.check_may_read(caller, name)
  database.read(request, state => {
    access.check_reader(state, caller)
    learned(state, name, chore)
  })
}

// `seconds` may be out of range here, so that a run of any length is refused for not having ended.
data Sent is Json { started_at: Moment, seconds: Int }

fn Sent.checked(self, now: Moment) -> Report {
  latest = now + max_clock_lead
  if @started_at > latest { fail future_run("started_at") }
  if @started_at + 1s * @seconds > latest { fail future_run("seconds") }
  seconds = Seconds.of(@seconds)
    else fail error.with_field(error.bad_request("must be 0 to 31622400"), "seconds")
  Report { started_at: @started_at, seconds }
}

fn future_run(field: Str) -> error.Error {
  error.with_field(error.bad_request("That's in the future.", code: "future_run"), field)
}

fn add(caller: SignedIn<Text>, request: Request, name: Name, chore: Name, sent: Sent) -> Response {
  claim before saved_state.Database.write(_, _, _, _) {
    access.check_may_act_for(caller, name) returned _
  }

  access.check_may_act_for(caller, name)

  // A run is known by its start, so a repeat is harmless. A stored reply would outlast the reports.
  database.write(request, rules.caller(caller).ignore_idempotency_key(), (state, tx) => {
    report = sent.checked(tx.now)
    if not state.assignments.has((name, chore)) { fail error.not_found() }
    reported_runs.count(edit state, name, chore, report.started_at, runs.time_of(tx.now))
    change_reports(
      edit state,
      name,
      chore,
      tx.now,
      reports => durations.record(edit reports, report),
    )
    http.json_of(200, learned(state, name, chore))
  })
}

// A chore that has learned to be too long never runs, so it can't learn better by itself.
fn forget(admin: Admin, request: Request, name: Name, chore: Name) -> Response {
  database.write(request, admin, (state, tx) => {
    change_reports(edit state, name, chore, tx.now, reports => reports.clear())
    http.empty(204)
  })
}

fn change_reports(
  edit state: State,
  machine: Str,
  chore: Str,
  now: Moment,
  change: fn(edit List<Report>),
) {
  var assignment = error.found(state.assignments.get((machine, chore)))
  declared = state.chore(chore)
  minutes_before = assignment.minutes(declared)
  change(edit assignment.reports)
  state.assignments.put((machine, chore), assignment)
  if assignment.minutes(declared) != minutes_before { replan(edit state, now) }
}
