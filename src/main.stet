// A dispatcher for lecture support, which mends equipment failures by borrowing from idle halls.
// NOTES.md lists what must always hold. Every change ends with a run of dispatch.stet, and then has
// to pass the rules in state.stet.

import cores
import settings
import system
import server/auth
import server/config
import server/http
import server/jobs
import server/members
import server/rules
import server/saved_state
import ./access { Role }
import ./routes/accounts
import ./routes/campus
import ./routes/inventory
import ./routes/job_board
import ./routes/lectures
import ./state { database }

fn add_routes(edit router: http.Router<Text>) {
  accounts.add_routes(edit router)
  campus.add_routes(edit router)
  lectures.add_routes(edit router)
  inventory.add_routes(edit router)
  job_board.add_routes(edit router)

  // The dispatcher runs at the end of every change, so this one has only to happen.
  router.background(() => {
    jobs.when_due(
      database,
      state => state.alarm.times(it => it.rings),
      (state, _, id) => state.alarm.remove(id),
    )
  })

  router.health("/healthz", () => true)
}

fn sign_in(request: http.SignInRequest) -> auth.SignIn<Text> {
  members.identify_caller(request, database.members())
}

// The saved plan may be an earlier build's, and so may its alarm. If this can't be saved, the next
// change will do the same.
fn plan_afresh() {
  database.change(rules.no_caller(), (state, _) => state.alarm.remove(0)) catch e {
    Log.line("couldn't plan afresh at the start: {e}")
  }
}

fn main() {
  system.private_file_modes()  // so that this machine's other users can't read what it saves
  host = settings.host("HOST") else "127.0.0.1"
  port = settings.port("PORT") else 8080
  http_config = http.Config {
    max_body: 65_536,
    staff_role: Role.supervisor.rank,
    logged_params: ["id"],  // The log shows each write's :id, so it mustn't be a secret.
  }

  // Check the settings first, since opening the data may upgrade it, and that can't be undone.
  http_config.validate(host)
  with saved_state.Store = database.open() {
    members.add_admin_from_env(
      "SUPERVISOR_NAME",
      "SUPERVISOR_PASSWORD",
      database,
      Role.supervisor.rank,
    )
    plan_afresh()
    cores.each(config.core_count(port), _ => {
      http.serve(
        host,
        port,
        http_config,
        sign_in,
        http.coded_errors,
        add_routes,
        store: database.upkeep(),
      )
    })
  }
}
