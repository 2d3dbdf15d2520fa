// Plays random days on a small campus, and after each step checks NOTES.md's rules in the plainest
// way. The steps and the checks are in random_days/. The checks use none of the dispatcher's
// searches, indexes or arithmetic.
import server/saved_state
import ./dispatch
import ./fair_plans
import ./loans { Loan }
import ./state { State }
import ./random_days/day { Day }
import ./random_days/job_checks {
  check_board_lists_every_job, check_fetches_are_for_the_right_lectures,
  check_jobs_stay_with_their_holders, check_open_fetches_can_arrive,
}
import ./random_days/loan_checks {
  check_each_item_is_in_one_place, check_loans_connect_and_leave_time,
  check_loans_end_only_for_a_reason,
}
import ./random_days/risk_checks {
  check_free_twins_are_lent, check_just_the_short_lectures_are_listed,
  check_lacking_lectures_are_at_risk, check_risks_follow_the_clock,
  check_risks_name_the_covering_job, check_unattended_returns_are_risks,
  check_what_is_on_its_way_can_arrive,
}
import ./random_days/steps

// Whether a substitute with an adapter was ever in its hall, whether a stopgap was, whether a job
// changed hands, and whether a second fetch was offered.
data Seen {
  adapter: Bool = false,
  stopgap: Bool = false,
  handover: Bool = false,
  second_fetch: Bool = false,
}

fn play(seed: u64, is_sprawling: Bool = false) -> Seen {
  var day = steps.new_day(seed, is_sprawling), seen = Seen {}
  for _ in 0..370 {
    user = day.pick(day.technicians)
    before = copy day.state
    role = steps.act(edit day, user)

    // A report changes no loan before it plans.
    taken = (if day.state.is_planned { before.loans } else { day.state.loans }).all().to_list()
    dispatch.end_change(edit day.state, day.now())

    var tx = saved_state.fake_tx(if role is none { "" } else { user }, day.now(), role?.rank else 0)
    saved_state.run_rules(before, day.state, edit tx)
    expect tx.broken_rule is none
    check_rules(edit day, before, taken)
    for loan in day.state.loans.all().values() {
      if loan.is_second_fetch { seen.second_fetch = true }
      if loan.stage is not :delivered { continue }

      if loan.parts.size > 1 { seen.adapter = true }
      if loan.is_stopgap { seen.stopgap = true }
    }
  }

  Seen { ..seen, handover: day.handovers > 0 }
}

// `before` is the state before this step, and `taken` is the loans as the step left them for the
// dispatcher.
fn check_rules(edit day: Day, before: State, taken: [(Int, Loan)]) {
  check_loans_connect_and_leave_time(day)
  check_loans_end_only_for_a_reason(day, before, taken)
  check_each_item_is_in_one_place(day)

  earlier = day.note_job_lectures()
  check_jobs_stay_with_their_holders(day)
  check_fetches_are_for_the_right_lectures(day, before, earlier)
  check_open_fetches_can_arrive(day, day.now() + 10m)
  check_board_lists_every_job(day)

  check_risks_name_the_covering_job(day)
  for delay in [0m, 10m] { check_what_is_on_its_way_can_arrive(day, day.now() + delay) }
  horizon = day.now() + (1 + day.rng.below(3)) * 1h
  check_just_the_short_lectures_are_listed(day, horizon)
  check_unattended_returns_are_risks(day)
  check_risks_follow_the_clock(day, 45m)
  check_lacking_lectures_are_at_risk(day)
  check_free_twins_are_lent(day)

  expect fair_plans.is_fair(day.state, day.now())
  expect not fair_plans.misses_a_substitute(day.state, day.now())
}

test "the rules hold all through a random day" (seed: u64) {
  set_time_limit(120s)
  _ = play(seed)
}

test "the rules hold on 200 fixed days, which are busy enough to mean something" {
  set_time_limit(15m)
  days = List.filled_by(200, seed => play(u64(seed)))
  expect days.count(day => day.adapter) >= 20 and days.count(day => day.stopgap) >= 20
  expect days.count(day => day.handover) >= 20
}

test "the rules hold on 100 sprawling days, which have second fetches" {
  set_time_limit(15m)
  days = List.filled_by(100, seed => play(u64(seed), is_sprawling: true))
  expect days.count(day => day.second_fetch) >= 20
}
