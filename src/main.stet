// Gives each machine start times for its recurring chores, so that shared resources aren't hit all
// at once. NOTES.md lists what must always hold, and README.md says how each rule is checked.

import cores
import settings
import system
import server/config
import server/http
import server/rules
import server/saved_state
import ./access
import ./chores
import ./machines
import ./older_data
import ./reports
import ./resources
import ./state { database }
import ./timetables

fn add_routes(edit router: http.Router<Text>) {
  // Replanning a fleet at its quotas can take more than the second that a change usually gets. With
  // a time limit it may go on, and shares its core meanwhile. It's still stopped at 40 times `cpu`,
  // which by default is too near what a week's plan can take.
  router.with(http.Options { time_limit: 60s, cpu: 1500ms }, group => {
    resources.add_routes(edit group)
    chores.add_routes(edit group)
    machines.add_routes(edit group)
    reports.add_routes(edit group)
    timetables.add_routes(edit group)
  })

  router.health("/healthz", () => true)
}

fn main() {
  system.private_file_modes()
  host = settings.host("HOST") else "127.0.0.1"
  port = settings.port("PORT") else 8080
  people = access.People.from_settings()
  http_config = http.Config {
    max_body: 65_536,
    staff_role: access.admin_role,
    logged_params: ["name", "chore"],
  }

  // Opening the data may upgrade it, which can't be undone, so the settings are checked first.
  http_config.validate(host)
  with saved_state.Store = database.open() {
    database.change(rules.no_caller(), (state, tx) => older_data.repair(edit state, tx.now))
    cores.each(config.core_count(port), _ => {
      http.serve(
        host,
        port,
        http_config,
        request => access.sign_in(people, request),
        http.coded_errors,
        add_routes,
        store: database.upkeep(),
      )
    })
  }
}
