// The rules on loans and items, stated plainly.
import /src/dispatch
import /src/loans { Loan }
import /src/plain { part_ids }
import /src/state { State }
import /src/work
import ./day { Day, room_ids }

pub fn check_loans_connect_and_leave_time(day: Day) {
  var promised = List<Text>()
  for loan in day.state.loans.all().values() {
    wanted = day.state.part(loan.broken).fitting
    var intake = copy wanted.intake
    for part in loan.parts {
      item = day.state.part(part.item)
      expect plain.is_spare(day.state, item, loan.hall, loan.until, day.now())
      expect item.fitting.intake == intake and part.walk_home == day.walk(loan.hall, item.home)
      expect not promised.has(part.item)
      place = day.whereabouts[part.item]
      expect match loan.stage {
        :proposed => room_ids.has(place)
        :claimed(technician) => room_ids.has(place) or place == technician.id
        :delivered => place == loan.hall
      }

      promised.push(part.item)
      intake = :adapter(item.fitting.plug)
    }

    expect loan.is_stopgap == ends_partway(day.state, loan)
    expect loan.parts.size > 0 and intake == :adapter(wanted.plug) and day.now() < loan.until
  }
}

pub fn check_each_item_is_in_one_place(day: Day) {
  for (id, item) in day.state.items.all().to_list() {
    expect (item.room() else item.carrier()?.id) == some(day.whereabouts[id])
    has_job =
      item.return_job() is some(job) and work.find(day.state, job) == some(:bring_back(id, item))
    expect has_job == (day.whereabouts[id] != item.home)
  }
}

// The plan didn't need to change before its alarm.
pub fn check_plan_lasted_until_now(day: Day) {
  var earlier = copy day.state
  dispatch.run(edit earlier, day.now() - 1us)
  expect earlier.loans.all().to_list() == day.state.loans.all().to_list()
}

// A loan that was claimed or delivered keeps its parts, and ends early only for a reason. `taken`
// is the loans as this step left them for the dispatcher.
pub fn check_loans_end_only_for_a_reason(day: Day, before: State, taken: [(Int, Loan)]) {
  var kept = Map<Int, Loan>()
  for (job, was) in taken.sorted_by(((_, loan)) => loan.until) {
    if was.stage is not :proposed and day.lasts_until(before, kept, job, was) is some(until) {
      kept[job] = Loan { ..was, until }
    }
  }

  for (job, was) in taken {
    if was.stage is :proposed { continue }

    expect day.state.loans.has(job) == (kept.get(job) is some(stays) and not day.is_relieved(stays))
    loan = day.state.loans.get(job) else continue
    expect part_ids(loan) == part_ids(was) and loan.stage == was.stage

    expect loan.until == kept[job].until or day.is_kept_on(loan, kept[job].until)
  }
}

// Whether the loan's end is one that a lecture after `was_until` would give it.
fn Day.is_kept_on(self, loan: Loan, was_until: Moment) -> Bool {
  stopgap_end = plain.leave_by(@state, part_ids(loan), loan.hall, @now()) - 2m
  @lectures_in(loan.hall).any(((_, next)) => {
    is_stopgap = next.takes_stopgaps and next.starts + 10m <= stopgap_end < next.ends - 2m
    was_until <= next.starts and loan.until == if is_stopgap { stopgap_end } else { next.ends }
  })
}

fn Day.is_relieved(self, loan: Loan) -> Bool {
  ends_partway(@state, loan) and @state.loans.all().values().any(other => {
    other.broken == loan.broken and other.stage is :delivered and other.until > loan.until
  })
}

fn ends_partway(state: State, loan: Loan) -> Bool {
  state.lectures.all()
    .values()
    .any(each => each.room == loan.hall and each.starts < loan.until < each.ends)
}

// `kept` has the loans that were to end before this one, with their new ends.
fn Day.lasts_until(self, before: State, kept: Map<Int, Loan>, job: Int, loan: Loan) -> Moment? {
  own = try @state.items.get(loan.broken)
  if own.home != loan.hall or (own.works() and @whereabouts[loan.broken] == own.home) {
    return none
  }

  for part in loan.parts {
    item = try @state.items.get(part.item)
    if not item.works() or @walk_seconds(loan.hall, item.home) is none { return none }
  }

  until = try @new_end(before, loan)
  is_of_use = if loan.stage is :delivered {
    @lectures_in(loan.hall).any(((_, next)) => next.starts < until)
  } else {
    (_, next) = try @claimed_for(loan, @job_lectures[job])
    var from = max(next.starts, @now() + @walk_left(loan))
    for part in loan.parts {
      from = max(from, @now() + @walk(@timed_from[part.item][0], loan.hall))
    }

    for other_job, other in kept {
      is_here = other.stage is :delivered
        or @claimed_for(other, @job_lectures[other_job]) is some((_, first))
          and first.starts <= next.starts
      if other.broken == loan.broken and is_here and other.until < min(loan.until, next.ends) {
        from = max(from, other.until)
      }
    }

    until >= min(loan.until, next.ends) or until - from >= 10m
  }

  if is_of_use and @now() < min(until, loan.until) { until } else { none }
}

// A loan lasts through each lecture that it reaches and that its lenders can spare it for. If they
// need it back during one, it ends two minutes early.
fn Day.new_end(self, before: State, loan: Loan) -> Moment? {
  leave_by = plain.leave_by(@state, part_ids(loan), loan.hall, @now())
  reached =
    @lectures_in(loan.hall).map(((_, next)) => next).filter(next => next.starts < loan.until)
  if reached.any(next => next.starts < leave_by < next.ends) {
    return (reached.map(next => next.ends).filter(end => end <= leave_by) + [leave_by - 2m]).max()
  }

  last = try reached.last()
  min(leave_by, if ends_partway(before, loan) { last.ends } else { max(last.ends, loan.until) })
}
