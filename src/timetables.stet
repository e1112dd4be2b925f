// The routes for a machine's timetable, and for the chores that are in none.
import error
import format
import json { Json }
import server/http { Request, Response, SignedIn }
import server/rules
import server/saved_state
import server/verbs { Verbs }
import ./access { Operator }
import ./day { clock_text }
import ./issuing { HeldBack }
import ./runs { Time }
import ./state { database, Machine, Name, State }
import ./week { every_day }

pub fn add_routes(edit router: http.Router<Text>) {
  router.read("GET /machines/:name/timetable", show)
  router.write("POST /machines/:name/check-in", check_in)
  router.read("GET /unplaced", list_unplaced)
}

// `start` is there if the chore is placed, with its calendar `days` unless it runs on all seven.
// `blocked_by` is there if it's blocked.
data Line is Json {
  chore: Text,
  status: Status,
  minutes: Int,
  start: Text? = none,
  days: List<Text>? = none,
  blocked_by: Text? = none,
}

type Status = placed | blocked | too_long

fn line(state: State, machine: Str, chore: Str) -> Line {
  minutes = state.assignment(machine, chore).minutes(state.chore(chore))
  match state.placement(machine, chore) {
    :placed(slot) => {
      days = if slot.days == every_day { none } else { slot.days.names() }
      Line { chore, status: :placed, minutes, start: clock_text(slot.start), days }
    }
    :blocked(resource) => Line { chore, status: :blocked, minutes, blocked_by: resource }
    :too_long => Line { chore, status: :too_long, minutes }
  }
}

data Upcoming is Json { chore: Text, starts_at: Moment, minutes: Int }

// `daily` is the plan as it stands, and `runs` is what the agent is to do.
data Timetable is Json { machine: Text, daily: List<Line>, runs: List<Upcoming> }

fn timetable(state: State, machine: Str, now: Time) -> Timetable {
  if not state.machines.has(machine) { fail error.not_found() }
  daily = state.chores_of(machine).map(chore => line(state, machine, chore))
  Timetable { machine, daily, runs: upcoming(state, machine, now) }
}

// A run that has begun is left out, so an agent that has restarted doesn't begin it again.
fn upcoming(state: State, machine: Str, now: Time) -> List<Upcoming> {
  var found = List<Upcoming>()
  for ((_, chore, _), run) in state.runs.all().under(machine).to_list() {
    if run.start > now and not run.is_withdrawn {
      found.push(Upcoming { chore, starts_at: runs.moment_of(run.start), minutes: run.minutes })
    }
  }

  found.sort_by(run => run.starts_at)
  found
}

type Outcome = shown(Timetable) | refused(error.Error)

fn outcome(state: State, machine: Str, now: Time) -> Outcome {
  :shown(timetable(state, machine, now) catch failure { return :refused(failure) })
}

// This is here to be proved. No machine's key makes any difference to a timetable or its refusal.
pub fn hides_keys(
  edit state: State,
  machine: Str,
  now: Time,
  holder: Str,
  key_hash: Text?,
) -> ProofOnly<Bool> fails nothing {
  claim result

  if not state.machines.has(holder) { return proof_only(true) }
  before = outcome(state, machine, now)
  state.machines.put(holder, Machine { key_hash })
  after = outcome(state, machine, now)
  proof_only(identical(before, after))
}

fn show(caller: SignedIn<Text>, request: Request, name: Name) -> Timetable {
  claim before saved_state.Database.read(_, _, _) { access.check_may_read(caller, name) returned _ }

  access.check_may_read(caller, name)
  now = runs.time_of(Clock.now())
  database.read(request, state => {
    access.check_reader(state, caller)
    timetable(state, name, now)
  })
}

type HoursAhead = Int where 1 <= it <= 24
data Wanted is http.Query { hours: HoursAhead = 6 }

// `now` is the time by which `runs` were picked, so an agent can tell a run that's due from one
// that's withdrawn, whatever its own clock says.
data CheckedIn is Json { timetable: format.Flat<Timetable>, held_back: List<HeldBack>, now: Moment }

fn check_in(caller: SignedIn<Text>, request: Request, name: Name, wanted: Wanted) -> Response {
  claim before saved_state.Database.write(_, _, _, _) {
    access.check_may_act_for(caller, name) returned _
  }

  access.check_may_act_for(caller, name)

  // A repeat is harmless, and a stored reply could list runs that have since begun.
  database.write(request, rules.caller(caller).ignore_idempotency_key(), (state, tx) => {
    now = runs.time_of(tx.now)
    held_back = issuing.issue(edit state, name, now, wanted.hours * 60)
    http.json_of(200, CheckedIn {
      timetable: format.Flat(timetable(state, name, now)),
      held_back,
      now: tx.now,
    })
  })
}

data Unplaced is Json { machine: Text, line: format.Flat<Line> }
data AllUnplaced is Json { unplaced: List<Unplaced> }

fn list_unplaced(_: Operator, request: Request) -> AllUnplaced {
  database.read(request, state => {
    var unplaced = List<Unplaced>()
    for ((machine, chore), placement) in state.placements.all().to_list() {
      if placement is :placed(_) { continue }
      unplaced.push(Unplaced { machine, line: format.Flat(line(state, machine, chore)) })
    }

    AllUnplaced { unplaced }
  })
}
