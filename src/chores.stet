// The routes for chores: when each is allowed, and what it strains.
import error
import json { Json }
import server/http { Request, Response }
import server/verbs { Verbs }
import ./access { Admin, Operator }
import ./day { Hours, Length }
import ./load { Strains }
import ./replan { Edited, replan }
import ./state { database, Chore, Name }
import ./week { Days, Period, day_names }

const max_chores = 2_000

pub fn add_routes(edit router: http.Router<Text>) {
  router.read("GET /chores", list)
  router.read("GET /chores/:name", show)
  router.write("PUT /chores/:name", declare)
  router.write("DELETE /chores/:name", remove)
}

data View {
  name: Text,
  hours: Hours,
  minutes: Length,
  strains: Strains,
  days: List<Text>,
  period: Period,
}

View is Json { period as "every" }
data Views is Json { chores: List<View> }

fn view(name: Str, chore: Chore) -> View {
  View {
    name,
    hours: chore.hours,
    minutes: chore.minutes,
    strains: chore.strains,
    days: chore.days.names(),
    period: chore.period,
  }
}

fn list(_: Operator, request: Request) -> Views {
  database.read(request, state => {
    Views { chores: state.chores.all().to_list().map(((name, chore)) => view(name, chore)) }
  })
}

fn show(_: Operator, request: Request, name: Name) -> View {
  view(name, error.found(database.read(request, state => state.chores.get(name))))
}

type FewStrains = Strains where it.size <= 8, "can name at most 8 resources"

type DayNames = List<Text>
  where not it.is_empty() and it.all(name => day_names.has(name)), "must list some of mon to sun"

data Declared {
  hours: Hours,
  minutes: Length,
  strains: FewStrains,
  days: DayNames = day_names,
  period: Period = :day,
}

Declared is Json { period as "every" }

fn declare(admin: Admin, request: Request, name: Name, declared: Declared) -> Response {
  chore = Chore {
    hours: declared.hours,
    minutes: declared.minutes,
    strains: declared.strains,
    days: Days.named(declared.days),
    period: declared.period,
  }

  database.write(request, admin, (state, tx) => {
    for resource, _ in chore.strains {
      if Name.of(resource) is none or not state.resources.has(resource) {
        unknown = error.conflict("Declare the resource first.", code: "unknown_resource")
        fail error.with_field(unknown, "strains.{resource}")
      }
    }

    previous = state.chores.get(name)
    state.chores.put(name, chore)
    if state.chores.size() > max_chores { fail error.conflict(code: "too_many_chores") }
    replan(edit state, tx.now, edited: previous.map(was => Edited { name, was }))
    http.json_of(if previous is none { 201 } else { 200 }, view(name, chore))
  })
}

fn remove(admin: Admin, request: Request, name: Name) -> Response {
  database.write(request, admin, (state, tx) => {
    if not state.chores.has(name) { fail error.not_found() }
    for machine in state.machines.all().keys() { state.unassign(machine, name) }
    state.chores.remove(name)
    replan(edit state, tx.now)
    http.empty(204)
  })
}
