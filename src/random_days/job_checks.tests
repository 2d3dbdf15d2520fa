// The rules on jobs and the job board, stated plainly.
import /src/dispatch
import /src/helpers { at }
import /src/items { Item }
import /src/loans { Loan }
import /src/plain { part_ids }
import /src/risks
import /src/routes/job_views { JobView }
import /src/state { State }
import /src/timetable { Lecture }
import ./day { Day, JobLectures, is_only_offered }

// A job is held by whoever took it on, and by nobody else.
pub fn check_jobs_stay_with_their_holders(day: Day) {
  for job in job_views.all_jobs(day.state, day.now()) {
    expect job.technician == day.holders.get(job.id)
  }
}

// The plan is the same as it would be without the handover, but for that one name.
pub fn check_handover_changes_only_the_holder(day: Day, before: State, job: Int) {
  var without = copy before, handed = copy day.state
  dispatch.run(edit without, day.now())
  dispatch.run(edit handed, day.now())
  expect job_views.all_jobs(handed, day.now())
    == job_views.all_jobs(without, day.now()).map(each => {
      JobView {
        ..each,
        technician: if each.id == job { day.holders[job] } else { each.technician },
      }
    })
}

// Each fetch job is shown for the lecture that it should be, and the most urgent comes first.
// `earlier` is the lectures that they were for before this step.
pub fn check_fetches_are_for_the_right_lectures(day: Day, before: State, earlier: JobLectures) {
  fetches = job_views.all_jobs(day.state, day.now()).filter(job => job.kind is :fetch)
  expect fetches.size == day.state.loans.all().values().count(loan => loan.stage is not :delivered)
  for job in fetches {
    loan = day.state.loans.get(job.id) else panic("a fetch job has a loan")
    expected = if is_only_offered(loan) {
      (_, running) = day.job_lectures[job.id]
      expect day.covering(loan.broken, running) is [(first, _)]
        and fetches.find_where(each => each.id == first) == fetches.find(job).map(at => at + 1)
      day.lectures_in(loan.hall).first_where(((_, next)) => next.starts <= day.now())
    } else if loan.stage is :proposed {
      day.first_to_serve(job.id, loan)
    } else {
      day.claimed_for(before.loans.get(job.id) else panic("it was offered first"), earlier[job.id])
    }

    expect expected == some(day.job_lectures[job.id])
  }

  expect fetches.map(job => day.urgency(day.job_lectures[job.id].1)).is_sorted()
}

fn Day.first_to_serve(self, job: Int, loan: Loan) -> (Text, Lecture)? {
  arrives = @now() + @round_trips(loan)
  @lectures_in(loan.hall).first_where(((_, lecture)) => {
    is_long_enough = lecture.ends <= loan.until or max(arrives, lecture.starts) + 10m <= loan.until
    arrives < lecture.ends
      and is_long_enough
      and @stopgaps(loan.broken, lecture).all(
        ((other, each)) => other == job
          or each.stage is not :proposed
          or @job_lectures[other].1 != lecture
      )
      and @covering(loan.broken, lecture).all(((other, _)) => other == job)
  })
}

fn Day.round_trips(self, loan: Loan) -> Duration {
  var total = 0s
  for room in Set.of(loan.parts.map(part => @whereabouts[part.item])) {
    total += @walk(loan.hall, room) * 2
  }

  total
}

// Even if the dispatcher doesn't get to run before `later`, what's offered then can reach its
// lecture.
pub fn check_open_fetches_can_arrive(day: Day, later: Moment) {
  offers =
    job_views.all_jobs(day.state, later).filter(job => job.kind is :fetch and job.status is :open)
  for job in offers {
    loan = day.state.loans.get(job.id) else panic("a fetch job has a loan")
    arrives = later + day.round_trips(loan)
    expect job.lecture is some(lecture)
      and arrives < lecture.ends
      and (lecture.ends <= loan.until or (lecture.stopgaps and arrives + 10m <= loan.until))
  }

  for problem in risks.find(day.state, day.disabled, later, later + 24h, 100)
      .flat_map(risk => risk.problems) {
    if problem.reason is :substitute_unclaimed | :stopgap_unclaimed {
      expect offers.any(job => problem.job == some(job.id))
    }
  }
}

// Each item that's away has its return on the board, and every job says what to carry where. Those
// that can be done now come first, in the order that they're due, whatever their kind.
pub fn check_board_lists_every_job(day: Day) {
  jobs = job_views.all_jobs(day.state, day.now())
  away = day.state.items.all().to_list().filter(((id, item)) => day.whereabouts[id] != item.home)
  expect jobs.count(job => job.kind is :bring_back) == away.size
  for (id, item) in away {
    job = jobs.first_where(each => some(each.id) == item.return_job()) else panic("it isn't listed")
    day.check_return_is_shown_truly(job, id, item)
  }

  for job in jobs {
    if job.kind is :fetch { day.check_fetch_is_shown_truly(job) }
  }

  expect jobs
    .map(job => {
      due = job.leave_by else job.lecture?.starts else at(forever)
      (job.status is :waiting, max(due, day.now()), job.lecture?.streamed != some(true))
    })
    .is_sorted()
}

fn Day.check_fetch_is_shown_truly(self, job: JobView) {
  loan = @state.loans.get(job.id) else panic("a fetch job has a loan")
  expect job.replaces == some(loan.broken) and job.to == @state.part(loan.broken).home
  expect job.lent_until == some(loan.until)
  expect job.status == if loan.stage is :proposed { :open } else { :claimed }
  expect job.pickups.map(pickup => pickup.item.id) == part_ids(loan)
  for pickup in job.pickups {
    place = @whereabouts[pickup.item.id]
    expect (pickup.item.room else pickup.item.carried_by) == some(place)
    expect pickup.walk_seconds == @walk_seconds(place, job.to)
  }
}

fn Day.check_return_is_shown_truly(self, job: JobView, id: Str, item: Item) {
  seconds = @walk_seconds(@farthest_room(id), item.home)
  expect job.kind is :bring_back and job.to == item.home
  expect job.pickups is [pickup] and pickup.item.id == id and pickup.walk_seconds == seconds

  lectures = @lectures_in(item.home)
  expect job.lecture?.id == lectures.first().map(((lecture_id, _)) => copy lecture_id)
  if lectures.first() is some((_, next)) and seconds is some(walk) {
    expect job.leave_by == some(next.starts - walk * 1s - 5m)
  } else {
    expect job.leave_by is none
  }

  expect job.lent_until == @loan_of(id)?.until
  expect match job.status {
    :waiting => job.lent_until is not none
    :open => job.lent_until is none and job.technician is none
    :claimed => job.lent_until is none and job.technician is not none
  }
}
