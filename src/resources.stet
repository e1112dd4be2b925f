// The routes for shared resources, such as a storage array or an uplink.
import error
import format
import json { Json }
import server/http { Request, Response }
import server/verbs { Verbs }
import ./access { Admin, Operator }
import ./day { Minute, clock_text }
import ./load { Limit, Profile }
import ./replan { replan }
import ./state { database, Name, Resource }

const max_resources = 500

pub fn add_routes(edit router: http.Router<Text>) {
  router.read("GET /resources", list)
  router.read("GET /resources/:name", show)
  router.write("PUT /resources/:name", declare)
  router.write("DELETE /resources/:name", remove)
}

// `peak_at` is the first minute at the peak, and is left out if nothing strains the resource.
data Summary is Json { name: Text, limit: Int, peak: Int, peak_at: Text? }
data Summaries is Json { resources: List<Summary> }
data Detail is Json { summary: format.Flat<Summary>, load_by_minute: List<Int> }

fn summary(name: Str, profile: Profile) -> Summary {
  peak = profile.peak()
  peak_at = if peak > 0 { profile.used.find(peak).map(at => clock_text(Minute(at))) } else { none }
  Summary { name, limit: profile.limit, peak, peak_at }
}

fn list(_: Operator, request: Request) -> Summaries {
  database.read(request, state => {
    Summaries {
      resources: state.planned_load().profiles.map((name, profile) => summary(name, profile)),
    }
  })
}

fn show(_: Operator, request: Request, name: Name) -> Detail {
  database.read(request, state => {
    load = state.planned_load()
    profile = error.found(load.profiles.get(name))
    Detail { summary: format.Flat(summary(name, profile)), load_by_minute: profile.used }
  })
}

data Declared is Json { limit: Limit }

fn declare(admin: Admin, request: Request, name: Name, declared: Declared) -> Response {
  database.write(request, admin, (state, tx) => {
    is_new = not state.resources.has(name)
    state.resources.put(name, Resource { limit: declared.limit })
    if state.resources.size() > max_resources { fail error.conflict(code: "too_many_resources") }
    replan(edit state, tx.now)
    http.json_of(if is_new { 201 } else { 200 }, summary(name, state.planned_load().profile(name)))
  })
}

fn remove(admin: Admin, request: Request, name: Name) -> Response {
  database.write(request, admin, (state, _) => {
    if not state.resources.has(name) { fail error.not_found() }
    if state.chore_that_strains(name) is not none {
      fail error.conflict("A chore still strains this resource.", code: "resource_in_use")
    }

    state.resources.remove(name)
    http.empty(204)
  })
}
