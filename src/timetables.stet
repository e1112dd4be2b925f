// The routes for a machine's timetable.
import error
import json { Json }
import server/http { Request }
import server/verbs { Verbs }
import ./access { Operator }
import ./day { clock_text }
import ./state { database, Name, State }

pub fn add_routes(edit router: http.Router<Text>) {
  router.read("GET /machines/:name/timetable", show)
}

// `start` is there if the chore is placed, and `blocked_by` if it's blocked.
pub data Line is Json {
  chore: Text,
  status: Status,
  minutes: Int,
  start: Text? = none,
  blocked_by: Text? = none,
}

pub type Status = placed | blocked | too_long

pub fn line(state: State, machine: Str, chore: Str) -> Line {
  minutes = state.chore(chore).minutes
  match state.placement(machine, chore) {
    :placed(slot) => Line { chore, status: :placed, minutes, start: clock_text(slot.start) }
    :blocked(resource) => Line { chore, status: :blocked, minutes, blocked_by: resource }
    :too_long => Line { chore, status: :too_long, minutes }
  }
}

data Timetable is Json { machine: Text, daily: List<Line> }

fn timetable(state: State, machine: Str) -> Timetable {
  if not state.machines.has(machine) { fail error.not_found() }
  Timetable { machine, daily: state.chores_of(machine).map(chore => line(state, machine, chore)) }
}

fn show(_: Operator, request: Request, name: Name) -> Timetable {
  database.read(request, state => timetable(state, name))
}
