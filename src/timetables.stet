// The routes for a machine's timetable, and for the chores that are in none.
import error
import format
import json { Json }
import server/http { Request, SignedIn }
import server/verbs { Verbs }
import ./access { Operator }
import ./day { clock_text }
import ./state { database, Name, State }

pub fn add_routes(edit router: http.Router<Text>) {
  router.read("GET /machines/:name/timetable", show)
  router.read("GET /unplaced", list_unplaced)
}

// `start` is there if the chore is placed, and `blocked_by` if it's blocked.
data Line is Json {
  chore: Text,
  status: Status,
  minutes: Int,
  start: Text? = none,
  blocked_by: Text? = none,
}

type Status = placed | blocked | too_long

fn line(state: State, machine: Str, chore: Str) -> Line {
  minutes = state.assignment(machine, chore).minutes(state.chore(chore))
  match state.placement(machine, chore) {
    :placed(slot) => Line { chore, status: :placed, minutes, start: clock_text(slot.start) }
    :blocked(resource) => Line { chore, status: :blocked, minutes, blocked_by: resource }
    :too_long => Line { chore, status: :too_long, minutes }
  }
}

data Timetable is Json { machine: Text, daily: List<Line> }

fn timetable(state: State, machine: Str) -> Timetable {
  if not state.machines.has(machine) { fail error.not_found() }
  Timetable { machine, daily: state.chores_of(machine).map(chore => line(state, machine, chore)) }
}

fn show(caller: SignedIn<Text>, request: Request, name: Name) -> Timetable {
  access.check_may_read(caller, name)
  database.read(request, state => timetable(state, name))
}

data Unplaced is Json { machine: Text, line: format.Flat<Line> }
data AllUnplaced is Json { unplaced: List<Unplaced> }

fn list_unplaced(_: Operator, request: Request) -> AllUnplaced {
  database.read(request, state => {
    var unplaced = List<Unplaced>()
    for ((machine, chore), placement) in state.placements.all().to_list() {
      if placement is :placed(_) { continue }
      unplaced.push(Unplaced { machine, line: format.Flat(line(state, machine, chore)) })
    }

    AllUnplaced { unplaced }
  })
}
