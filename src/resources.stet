// The routes for shared resources, such as a storage array or an uplink.
import error
import format
import json { Json }
import server/http { Request, Response }
import server/verbs { Verbs }
import ./access { Admin, Operator }
import ./day { clock_text, day_minutes }
import ./load { Limit, Load }
import ./replan { replan }
import ./slots
import ./state { database, Name, Resource }
import ./week { Days, day_names, every_day }

const max_resources = 500

pub fn add_routes(edit router: http.Router<Text>) {
  router.read("GET /resources", list)
  router.read("GET /resources/:name", show)
  router.write("PUT /resources/:name", declare)
  router.write("DELETE /resources/:name", remove)
}

// `peak_at` and `peak_day` give the first minute at the peak, and are left out if that's 0.
data Summary is Json {
  name: Text,
  limit: Int,
  peak: Int,
  peak_at: Text? = none,
  peak_day: Text? = none,
}

data Summaries is Json { resources: List<Summary> }
data Detail is Json { summary: format.Flat<Summary>, load_by_minute: List<Int> }

// Goes by these days of the calendar.
fn summary(load: Load, name: Str, days: Days = every_day) -> Summary {
  profile = load.profile(name)
  var found = Summary { name, limit: profile.limit, peak: 0 }
  for day in days.list() {
    for minute, used in profile.used[slots.position(load, day * day_minutes)..][..day_minutes] {
      if used > found.peak {
        found = Summary {
          ..found,
          peak: used,
          peak_at: clock_text(minute),
          peak_day: day_names[day],
        }
      }
    }
  }

  found
}

// For each minute of the day, the highest load on any of these days.
fn load_by_minute(load: Load, name: Str, days: Days) -> List<Int> {
  profile = load.profile(name)
  var highest = List.filled(day_minutes, 0)
  for day in days.list() {
    for minute, used in profile.used[slots.position(load, day * day_minutes)..][..day_minutes] {
      highest[minute] = max(highest[minute], used)
    }
  }

  highest
}

fn list(_: Operator, request: Request) -> Summaries {
  database.read(request, state => {
    load = state.planned_load()
    Summaries { resources: load.profiles.map((name, _) => summary(load, name)) }
  })
}

type DayName = Text where day_names.has(it), "must be one of mon to sun"

data Wanted { day: DayName? }
Wanted is http.Query { null_is_none = false }

fn show(_: Operator, request: Request, name: Name, wanted: Wanted) -> Detail {
  days = wanted.day.map(day => Days.named([day])) else every_day
  database.read(request, state => {
    if not state.resources.has(name) { fail error.not_found() }
    load = state.planned_load()
    Detail {
      summary: format.Flat(summary(load, name, days)),
      load_by_minute: load_by_minute(load, name, days),
    }
  })
}

data Declared is Json { limit: Limit }

fn declare(admin: Admin, request: Request, name: Name, declared: Declared) -> Response {
  database.write(request, admin, (state, tx) => {
    is_new = not state.resources.has(name)
    state.resources.put(name, Resource { limit: declared.limit })
    if state.resources.size() > max_resources { fail error.conflict(code: "too_many_resources") }
    replan(edit state, tx.now)
    http.json_of(if is_new { 201 } else { 200 }, summary(state.planned_load(), name))
  })
}

fn remove(admin: Admin, request: Request, name: Name) -> Response {
  database.write(request, admin, (state, _) => {
    if not state.resources.has(name) { fail error.not_found() }
    if state.chore_that_strains(name) is not none {
      fail error.conflict("A chore still strains this resource.", code: "resource_in_use")
    }

    state.resources.remove(name)
    http.empty(204)
  })
}
