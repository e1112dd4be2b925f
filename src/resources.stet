// The routes for shared resources, such as a storage array or an uplink.
import error
import json { Json }
import server/http { Request, Response }
import server/verbs { Verbs }
import ./access { Admin, Operator }
import ./load { Limit }
import ./replan { replan }
import ./state { database, Name, Resource }

const max_resources = 1_000

pub fn add_routes(edit router: http.Router<Text>) {
  router.read("GET /resources", list)
  router.write("PUT /resources/:name", declare)
  router.write("DELETE /resources/:name", remove)
}

data Summary is Json { name: Text, limit: Int }
data Summaries is Json { resources: List<Summary> }

fn list(_: Operator, request: Request) -> Summaries {
  database.read(request, state => {
    resources = state.resources.all().to_list()
    Summaries {
      resources: resources.map(((name, resource)) => Summary { name, limit: resource.limit }),
    }
  })
}

data Declared is Json { limit: Limit }

fn declare(admin: Admin, request: Request, name: Name, declared: Declared) -> Response {
  database.write(request, admin, (state, _) => {
    is_new = not state.resources.has(name)
    state.resources.put(name, Resource { limit: declared.limit })
    if state.resources.size() > max_resources { fail error.conflict(code: "too_many_resources") }
    replan(edit state)
    http.json_of(if is_new { 201 } else { 200 }, Summary { name, limit: declared.limit })
  })
}

fn remove(admin: Admin, request: Request, name: Name) -> Response {
  database.write(request, admin, (state, _) => {
    if not state.resources.has(name) { fail error.not_found() }
    if state.chore_that_strains(name) is not none {
      fail error.conflict("A chore still strains this resource.", code: "resource_in_use")
    }

    state.resources.remove(name)
    http.empty(204)
  })
}
