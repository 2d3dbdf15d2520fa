// The jobs that technicians claim and carry out.
import error
import json { Json }
import server/http { Request, Response }
import server/saved_state { Tx }
import server/verbs { Verbs }
import /src/access { Technician }
import ./job_views { JobView }
import /src/names { Id }
import /src/state { State, database }
import /src/work

pub fn add_routes(edit router: http.Router<Text>) {
  router.read("GET /jobs", list_jobs)
  router.read("GET /jobs/:id", show_job)
  router.write("POST /jobs/:id/claim", claim_job)
  router.write("POST /jobs/:id/release", release_job)
  router.write("POST /jobs/:id/handover", hand_over_job)
  router.write("POST /jobs/:id/collect", collect_item)
  router.write("POST /jobs/:id/deliver", deliver_job)
}

data JobList is Json { jobs: List<JobView> }

fn list_jobs(_: Technician, request: Request) -> JobList {
  now = Clock.now()
  database.read(request, state => JobList { jobs: job_views.all_jobs(state, now) })
}

fn show_job(_: Technician, request: Request, id: Int) -> JobView {
  now = Clock.now()
  database.read(request, state => error.found(job_views.job(state, id, now)))
}

fn claim_job(technician: Technician, request: Request, id: Int) -> Response {
  database.write(request, technician.caller, (state, tx) => {
    refuse_if_lapsed(state, tx, id)
    work.claim_job(edit state, id, access.person(tx)) catch refusal { fail refusal.error() }
    job_response(state, tx, id)
  })
}

// A supervisor may release anyone's job.
fn release_job(technician: Technician, request: Request, id: Int) -> Response {
  database.write(request, technician.caller, (state, tx) => {
    holder = if access.is_supervisor(tx) { work.find(state, id)?.technician() } else { none }
    work.release(edit state, id, holder else access.person(tx)) catch refusal {
      fail refusal.error()
    }

    http.empty(204)
  })
}

data Handover is Json { to: Text }

fn hand_over_job(
  technician: Technician,
  request: Request,
  id: Int,
  handover: Handover,
) -> Response {
  database.write(request, technician.caller, (state, tx) => {
    refuse_if_lapsed(state, tx, id)
    colleague = access.technician_named(tx, handover.to)
    work.hand_over(edit state, id, colleague, tx.user_id, access.is_supervisor(tx)) catch refusal {
      fail refusal.error()
    }

    job_response(state, tx, id)
  })
}

data Collected is Json { item: Id }

fn collect_item(
  technician: Technician,
  request: Request,
  id: Int,
  collected: Collected,
) -> Response {
  database.write(request, technician.caller, (state, tx) => {
    work.collect(edit state, id, collected.item, access.person(tx), tx.now) catch refusal {
      fail refusal.error()
    }

    job_response(state, tx, id)
  })
}

fn deliver_job(technician: Technician, request: Request, id: Int) -> Response {
  database.write(request, technician.caller, (state, tx) => {
    work.deliver(edit state, id, access.person(tx)) catch refusal { fail refusal.error() }
    http.empty(204)
  })
}

// The clock may have called a fetch off while the dispatcher is held up.
fn refuse_if_lapsed(state: State, tx: Tx, id: Int) {
  if state.loans.get(id) is some(loan) and loan.has_lapsed(state.lectures, tx.now) {
    fail work.Refusal.no_such_job.error()
  }
}

fn job_response(state: State, tx: Tx, id: Int) -> Response {
  http.json_of(200, job_views.job(state, id, tx.now) else panic("the job isn't finished"))
}
