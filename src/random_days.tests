// Plays random days on a small campus, and after each step checks NOTES.md's rules in the plainest
// way. The checks use none of the dispatcher's searches, indexes or arithmetic.
import random { Rng }
import server/saved_state
import ./access { Role }
import ./corrections
import ./dispatch
import ./fair_plans
import ./faults
import ./fittings { Fitting }
import ./helpers { adapter, at, lecture, microphone, person }
import ./items { Fault, Item }
import ./loans { Loan }
import ./plain { part_ids }
import ./risks { Reason }
import ./rooms { Room }
import ./routes/job_views { JobView }
import ./state { State }
import ./timetable { Lecture }
import ./walking { Walkway }
import ./work { Refusal }

const room_ids: List<Text> = ["a", "b", "c", "d", "store"]
const plugs: List<Text> = ["xlr", "trs", "usb"]
const item_count = 18

// The lecture that each fetch job is for, with its id.
type JobLectures = Map<Int, (Text, Lecture)>

// The test keeps its own record of each item's room or carrier in `whereabouts`, and of the lecture
// that each fetch job is for in `job_lectures`. `timed_from` is the last room that an item was in,
// and any hall that it was picked up for. `holders` is who has each job. On a sprawling day the
// store is far away, the lectures are long, and most items are microphones.
type Day {
  rng: Rng,
  is_sprawling: Bool,
  state: State = State {},
  time: Duration = 0s,
  technicians: List<Text> = ["tom", "tia"],
  disabled: Set<Text> = Set(),
  whereabouts: Map<Text, Text> = Map(),
  timed_from: Map<Text, List<Text>> = Map(),
  holders: Map<Int, Text> = Map(),
  job_lectures: JobLectures = Map(),
  handovers: Int = 0,
}

fn Day.pick(edit self, choices: [Text]) -> Text { choices[@rng.below(choices.size)] }
fn Day.now(self) -> Moment { at(@time) }

fn Day.new(seed: u64, is_sprawling: Bool) -> Day {
  var day = Day { rng: random.new(seed), is_sprawling }
  for room in room_ids { day.state.rooms.put(room, Room { name: "Room" }) }
  for i in 1..room_ids.size { day.lay_walkway(room_ids[i - 1], room_ids[i]) }
  for i in 0..item_count { day.add_item("{i}") }
  day
}

fn Day.add_item(edit self, id: Str) {
  (home, plug) = (@pick(room_ids), @pick(plugs))
  item = match @rng.below(9) {
    0..=6 if @is_sprawling => microphone(home, if plug == "usb" { "xlr" } else { plug })
    _ if @is_sprawling => adapter(home, "trs", "xlr")
    0..=3 => microphone(home, plug)
    4..=5 => Item { fitting: Fitting { intake: :device("camera"), plug }, home }
    else => adapter(home, @pick(plugs), plug)
  }

  @state.items.insert(id, item)
  @note_room(id, home)
}

fn Day.note_room(edit self, id: Str, room: Str) {
  @whereabouts[id] = room
  @timed_from[id] = [room]
  if @state.part(id).return_job() is some(job) { _ = @holders.swap_remove(job) }
}

// If this item is part of a delivered substitute, nobody holds the other parts' returns any more.
fn Day.note_loss(edit self, id: Str) {
  loan = @loan_of(id) else return
  for other in part_ids(loan) {
    if other != id and loan.stage is :delivered { @note_room(other, loan.hall) }
  }
}

// Records the lecture that each fetch job is now shown for, and returns the record that it had.
fn Day.note_job_lectures(edit self) -> JobLectures {
  earlier = replace(edit @job_lectures, Map())
  for job in job_views.all_jobs(@state, @now()).filter(job => job.kind is :fetch) {
    shown = job.lecture else panic("a fetch job is for a lecture")
    @job_lectures[job.id] = (shown.id, @state.lectures.get(shown.id) else panic("it was shown"))
  }

  earlier
}

fn Day.lay_walkway(edit self, a: Str, b: Str) {
  if a != b {
    detour = if @is_sprawling and (a == "store" or b == "store") { 480 } else { 0 }
    @state.walkways.put(walking.key(a, b), Walkway { seconds: detour + @rng.below(5) * 60 })
  }
}

// Makes one random change, as `user`. Returns the least role that may make it, or none if it's the
// alarm's.
fn Day.act(edit self, user: Str) -> Role? {
  id = "{@rng.below(item_count)}"
  item = @state.items.get(id) else {
    @add_item(id)  // A removed item's id comes back as anything at all.
    return :supervisor
  }

  match @rng.below(42) {
    0..=9 => {
      @supervise(id, item)
      :supervisor
    }
    10..=11 => {
      @note_loss(id)
      fault = Fault { note: "", reported_by: user, reported_at: @now() }
      expect faults.report(edit @state, id, item, fault, @now()) == (item.fault is none)
      :lecturer
    }
    12..=15 => {
      @state.items.put(id, Item { ..item, fault: none })
      :technician
    }
    16..=21 => {
      @wait((1 + @rng.below(15)) * 1m)
      none
    }
    22..=23 => {
      is_supervisor = @rng.below(3) == 0
      @hand_over(user, is_supervisor)
      if is_supervisor { :supervisor } else { :technician }
    }
    else => {
      @work(user)
      :technician
    }
  }
}

fn Day.supervise(edit self, id: Str, item: Item) {
  (room, other, now) = (@pick(room_ids), @pick(room_ids), @now())
  match @rng.below(43) {
    0..=19 => @book(@pick(room_ids[..4]))
    20..=23 => @state.lectures.remove("{@rng.below(20)}")
    24..=27 => @lay_walkway(room, other)
    28 => @state.walkways.remove(walking.key(room, other))
    29..=32 => {
      corrections.relocate(edit @state, id, item, room)
      if @whereabouts[id] != room { @note_room(id, room) }
    }
    33..=36 => {
      refusal = if item.home == room { none } else { @disposal_refusal(id) }
      is_given =
        attempt(edit @state, refusal, state => corrections.rehome(edit state, id, item, room, now))
      if is_given and item.home != room and item.room() is some(here) { @note_room(id, here) }
    }
    37..=39 => {
      gone = @replace_technician()
      corrections.release_all(edit @state, gone)
      carried = @state.items.all().values().filter(each => each.room() is none)
      @holders.retain((job, holder) => {
        holder != gone or carried.any(each => each.return_job() == some(job))
      })
    }
    40 => @enable_technician()
    else => {
      refusal = @disposal_refusal(id)
      @note_loss(id)
      _ = attempt(edit @state, refusal, state => corrections.write_off(edit state, id, item, now))
    }
  }
}

// Why this item may not be removed or given away, if it may not.
fn Day.disposal_refusal(self, id: Str) -> Refusal? {
  has_substitute = not @state.part(id).works()
    and @state.loans.all().values().any(loan => loan.broken == id and loan.stage is not :proposed)
  if has_substitute { :has_substitute } else { none }
}

// Disables a technician's account, and returns it. Somebody new takes their place.
fn Day.replace_technician(edit self) -> Text {
  nth = @rng.below(@technicians.size)
  gone = replace(edit @technicians[nth], "new-{@technicians.size + @disabled.size}")
  @disabled.add(gone)
  gone
}

// Somebody who was disabled comes back to work, with whatever they were carrying.
fn Day.enable_technician(edit self) {
  back = @rng.choice(@disabled.keys()) else return
  _ = @disabled.swap_remove(back)
  @technicians.push(back)
}

fn Day.book(edit self, hall: Str) {
  (id, starts) = ("{@rng.below(20)}", @time + @rng.below(100) * 1m)
  length = (10 + @rng.below(50)) * if @is_sprawling { 2m } else { 1m }
  new = lecture(hall, starts, starts + length, @rng.below(2) == 0)
  _ = timetable.book(edit @state.lectures, id, Lecture { ..new, takes_stopgaps: @rng.below(6) > 0 })
}

// Time passes, up to the alarm at most.
fn Day.wait(edit self, time: Duration) {
  @time = min(@time + time, (@state.alarm.get(0) else at(forever)) - at(0s))
  @check_plan_lasted_until_now()
}

// The plan didn't need to change before its alarm.
fn Day.check_plan_lasted_until_now(self) {
  var earlier = copy @state
  dispatch.run(edit earlier, @now() - 1us)
  expect earlier.loans.all().to_list() == @state.loans.all().to_list()
}

// Takes the next step of some job. Half of the time it's one of this user's, if they have any.
fn Day.work(edit self, user: Str) {
  jobs =
    List.filled_by(@state.last_job_id, i => i + 1).filter(job => work.find(@state, job) is not none)
  own = jobs.filter(job => @holders.get(job) == some(user))
  job = @rng.choice(if own.is_empty() or @rng.below(2) == 0 { jobs } else { own }) else return
  found = work.find(@state, job) else panic("it was just found")
  (ids, to): (List<Text>, Text) = match found {
    :fetch(loan) => (loan.parts.map(part => part.item), loan.hall)
    :bring_back(id, item) => ([id], item.home)
  }

  holder = @holders.get(job)
  is_own = holder == some(user)
  lent_on = if found is :bring_back(id, _) { @loan_of(id) } else { none }
  if holder is none or @rng.below(20) == 0 {
    refusal: Refusal? = if is_own {
      none
    } else if holder is not none {
      :already_claimed
    } else if lent_on is some(loan) and loan.stage is not :delivered {
      :on_loan
    } else {
      none
    }

    if attempt(edit @state, refusal, state => work.claim_job(edit state, job, person(user))) {
      @holders[job] = user
    }
  } else if @rng.below(20) == 0 {
    is_carried = found is :bring_back(id, _) and @whereabouts[id] == user
    refusal = refusal_for(is_own, is_carried, :carrying)
    if attempt(edit @state, refusal, state => work.release(edit state, job, person(user))) {
      _ = @holders.swap_remove(job)
    }
  } else if ids.first_where(id => @whereabouts[id] != user) is some(id) {
    refusal = if found is :fetch(loan) {
      refusal_for(is_own, @is_too_late(loan, id), :too_late)
    } else {
      refusal_for(is_own, lent_on is not none, :on_loan)
    }

    now = @now()
    if attempt(
      edit @state,
      refusal,
      state => work.collect(edit state, job, id, person(user), now),
    ) {
      @whereabouts[id] = user
      @holders[@state.part(id).return_job() else panic("it's away")] = user
      if found is :fetch(_) { @timed_from[id].push(to) }
    }
  } else {
    refusal = refusal_for(is_own, lent_on is not none, :on_loan)
    if attempt(edit @state, refusal, state => work.deliver(edit state, job, person(user))) {
      for id in ids { @note_room(id, to) }
    }
  }
}

// Tries to hand over a job, which is usually one that someone holds.
fn Day.hand_over(edit self, user: Str, is_supervisor: Bool) {
  listed = job_views.all_jobs(@state, @now())
  held = listed.filter(job => @holders.has(job.id)).map(job => job.id)
  any_job = 1 + @rng.below(@state.last_job_id + 1)
  job = if @rng.below(5) == 0 { any_job } else { @rng.choice(held) else any_job }
  colleague: Text? = if @rng.below(10) == 0 { none } else { @pick(@technicians) }

  holder = @holders.get(job)
  shown = listed.first_where(each => each.id == job)
  refusal: Refusal? = if shown is none {
    :no_such_job
  } else if holder is none or (holder != some(user) and not is_supervisor) {
    :not_yours
  } else if colleague is none {
    :unknown_technician
  } else if colleague != holder
      and shown is some(view)
      and view.pickups.any(pickup => not room_ids.has(@whereabouts[pickup.item.id])) {
    :carrying
  } else {
    none
  }

  before = copy @state
  taker = colleague.map(name => person(name))
  is_handed = attempt(edit @state, refusal, state => {
    work.hand_over(edit state, job, taker, user, is_supervisor)
  })

  if not is_handed { return }

  if colleague != holder { @handovers += 1 }
  @holders[job] = colleague else panic("it was accepted")
  @check_handover_changes_only_the_holder(before, job)
}

// The plan is the same as it would be without the handover, but for that one name.
fn Day.check_handover_changes_only_the_holder(self, before: State, job: Int) {
  var without = copy before, handed = copy @state
  dispatch.run(edit without, @now())
  dispatch.run(edit handed, @now())
  expect job_views.all_jobs(handed, @now()) == job_views.all_jobs(without, @now()).map(each => {
    JobView { ..each, technician: if each.id == job { @holders[job] } else { each.technician } }
  })
}

// A step is refused to all but the job's own technician, and to them only if something stops it.
fn refusal_for(is_own: Bool, is_stopped: Bool, why: Refusal) -> Refusal? {
  if not is_own { :not_yours } else if is_stopped { why } else { none }
}

// Returns whether the step was taken. It has to be refused just as expected, and then change
// nothing.
fn attempt(edit state: State, expected: Refusal?, step: fn(edit State) fails Refusal) -> Bool {
  before = (state.items.all().to_list(), state.loans.all().to_list())
  step(edit state) catch refusal {
    expect some(refusal) == expected
    expect (state.items.all().to_list(), state.loans.all().to_list()) == before
    return false
  }

  expect expected is none
  true
}

// Whether someone who has come for this part can't get it and the rest to the hall in time.
fn Day.is_too_late(self, loan: Loan, id: Str) -> Bool {
  here = @whereabouts[id]
  var arrives = @now() + @walk(here, loan.hall)
  for room in room_ids {
    if room != here and loan.parts.any(part => @whereabouts[part.item] == room) {
      arrives += @walk(loan.hall, room) * 2
    }
  }

  arrives >= loan.until
}

// A job is held by whoever took it on, and by nobody else.
fn Day.check_jobs_stay_with_their_holders(self) {
  for job in job_views.all_jobs(@state, @now()) { expect job.technician == @holders.get(job.id) }
}

// A loan that was claimed or delivered keeps its parts, and ends early only for a reason. `taken`
// is the loans as this step left them for the dispatcher.
fn Day.check_loans_end_only_for_a_reason(self, before: State, taken: [(Int, Loan)]) {
  var kept = Map<Int, Loan>()
  for (job, was) in taken.sorted_by(((_, loan)) => loan.until) {
    if was.stage is not :proposed and @lasts_until(before, kept, job, was) is some(until) {
      kept[job] = Loan { ..was, until }
    }
  }

  for (job, was) in taken {
    if was.stage is :proposed { continue }

    expect @state.loans.has(job) == (kept.get(job) is some(stays) and not @is_relieved(stays))
    loan = @state.loans.get(job) else continue
    expect part_ids(loan) == part_ids(was) and loan.stage == was.stage

    expect loan.until == kept[job].until or @is_kept_on(loan, kept[job].until)
  }
}

// Whether the loan's end is one that a lecture after `was_until` would give it.
fn Day.is_kept_on(self, loan: Loan, was_until: Moment) -> Bool {
  stopgap_end = plain.leave_by(@state, part_ids(loan), loan.hall, @now()) - 2m
  @lectures_in(loan.hall).any(((_, next)) => {
    is_stopgap = next.takes_stopgaps and next.starts + 10m <= stopgap_end < next.ends - 2m
    was_until <= next.starts and loan.until == if is_stopgap { stopgap_end } else { next.ends }
  })
}

fn Day.is_relieved(self, loan: Loan) -> Bool {
  ends_partway(@state, loan) and @state.loans.all().values().any(other => {
    other.broken == loan.broken and other.stage is :delivered and other.until > loan.until
  })
}

fn ends_partway(state: State, loan: Loan) -> Bool {
  state.lectures.all()
    .values()
    .any(each => each.room == loan.hall and each.starts < loan.until < each.ends)
}

// `kept` has the loans that were to end before this one, with their new ends.
fn Day.lasts_until(self, before: State, kept: Map<Int, Loan>, job: Int, loan: Loan) -> Moment? {
  own = try @state.items.get(loan.broken)
  if own.home != loan.hall or (own.works() and @whereabouts[loan.broken] == own.home) {
    return none
  }

  for part in loan.parts {
    item = try @state.items.get(part.item)
    if not item.works() or @walk_seconds(loan.hall, item.home) is none { return none }
  }

  until = try @new_end(before, loan)
  is_of_use = if loan.stage is :delivered {
    @lectures_in(loan.hall).any(((_, next)) => next.starts < until)
  } else {
    (_, next) = try @claimed_for(loan, @job_lectures[job])
    var from = max(next.starts, @now() + @walk_left(loan))
    for part in loan.parts {
      from = max(from, @now() + @walk(@timed_from[part.item][0], loan.hall))
    }

    for other_job, other in kept {
      is_here = other.stage is :delivered
        or @claimed_for(other, @job_lectures[other_job]) is some((_, first))
          and first.starts <= next.starts
      if other.broken == loan.broken and is_here and other.until < min(loan.until, next.ends) {
        from = max(from, other.until)
      }
    }

    until >= min(loan.until, next.ends) or until - from >= 10m
  }

  if is_of_use and @now() < min(until, loan.until) { until } else { none }
}

// A loan lasts through each lecture that it reaches and that its lenders can spare it for. If they
// need it back during one, it ends two minutes early.
fn Day.new_end(self, before: State, loan: Loan) -> Moment? {
  leave_by = plain.leave_by(@state, part_ids(loan), loan.hall, @now())
  reached =
    @lectures_in(loan.hall).map(((_, next)) => next).filter(next => next.starts < loan.until)
  if reached.any(next => next.starts < leave_by < next.ends) {
    return (reached.map(next => next.ends).filter(end => end <= leave_by) + [leave_by - 2m]).max()
  }

  last = try reached.last()
  min(leave_by, if ends_partway(before, loan) { last.ends } else { max(last.ends, loan.until) })
}

fn Day.walk(self, from: Str, to: Str) -> Duration { plain.walk(@state, from, to) }

fn Day.walk_seconds(self, from: Str, to: Str) -> Int? {
  walk = @walk(from, to)
  if walk < 24h { walk.seconds() } else { none }
}

// The room that the item may be farthest from home in.
fn Day.farthest_room(self, id: Str) -> Text {
  @timed_from[id].max_by(room => @walk(room, @state.part(id).home)) else panic("it was in a room")
}

fn Day.check_loans_connect_and_leave_time(self) {
  var promised = List<Text>()
  for loan in @state.loans.all().values() {
    wanted = @state.part(loan.broken).fitting
    var intake = copy wanted.intake
    for part in loan.parts {
      item = @state.part(part.item)
      expect plain.is_spare(@state, item, loan.hall, loan.until, @now())
      expect item.fitting.intake == intake and part.walk_home == @walk(loan.hall, item.home)
      expect not promised.has(part.item)
      place = @whereabouts[part.item]
      expect match loan.stage {
        :proposed => room_ids.has(place)
        :claimed(technician) => room_ids.has(place) or place == technician.id
        :delivered => place == loan.hall
      }

      promised.push(part.item)
      intake = :adapter(item.fitting.plug)
    }

    expect loan.is_stopgap == ends_partway(@state, loan)
    expect loan.parts.size > 0 and intake == :adapter(wanted.plug) and @now() < loan.until
  }
}

fn Day.check_each_item_is_in_one_place(self) {
  for (id, item) in @state.items.all().to_list() {
    expect (item.room() else item.carrier()?.id) == some(@whereabouts[id])
    has_job =
      item.return_job() is some(job) and work.find(@state, job) == some(:bring_back(id, item))
    expect has_job == (@whereabouts[id] != item.home)
  }
}

fn Day.lectures_in(self, hall: Str) -> List<(Text, Lecture)> {
  plain.lectures_in(@state, hall, @now())
}

// The loans for this item that are in the hall, or are being fetched for the lecture or an earlier
// one. A second fetch counts only once it's claimed.
fn Day.coming_for(self, broken: Str, lecture: Lecture) -> List<(Int, Loan)> {
  @state.loans.all().to_list().filter(((job, loan)) => {
    loan.broken == broken
      and not is_only_offered(loan)
      and (loan.stage is :delivered or @job_lectures[job].1.starts <= lecture.starts)
  })
}

// Those that last through the lecture.
fn Day.covering(self, broken: Str, lecture: Lecture) -> List<(Int, Loan)> {
  @coming_for(broken, lecture).filter(((_, loan)) => lecture.ends <= loan.until)
}

// Those that end partway through it. The one that gives a risk its reason is last.
fn Day.stopgaps(self, broken: Str, lecture: Lecture) -> List<(Int, Loan)> {
  @coming_for(broken, lecture)
    .filter(((_, loan)) => lecture.starts < loan.until < lecture.ends)
    .sorted_by(((_, loan)) => (loan.until, loan.stage is not :proposed, loan.stage is :delivered))
}

fn is_only_offered(loan: Loan) -> Bool { loan.is_second_fetch and loan.stage is :proposed }

// Each fetch job is shown for the lecture that it should be, and the most urgent comes first.
// `earlier` is the lectures that they were for before this step.
fn Day.check_fetches_are_for_the_right_lectures(self, before: State, earlier: JobLectures) {
  fetches = job_views.all_jobs(@state, @now()).filter(job => job.kind is :fetch)
  expect fetches.size == @state.loans.all().values().count(loan => loan.stage is not :delivered)
  for job in fetches {
    loan = @state.loans.get(job.id) else panic("a fetch job has a loan")
    expected = if is_only_offered(loan) {
      (_, running) = @job_lectures[job.id]
      expect @covering(loan.broken, running) is [(first, _)]
        and fetches.find_where(each => each.id == first) == fetches.find(job).map(at => at + 1)
      @lectures_in(loan.hall).first_where(((_, next)) => next.starts <= @now())
    } else if loan.stage is :proposed {
      @first_to_serve(job.id, loan)
    } else {
      @claimed_for(before.loans.get(job.id) else panic("it was offered first"), earlier[job.id])
    }

    expect expected == some(@job_lectures[job.id])
  }

  expect fetches.map(job => @urgency(@job_lectures[job.id].1)).is_sorted()
}

// Each item that's away has its return on the board, and every job says what to carry where. Those
// that can be done now come first, in the order that they're due, whatever their kind.
fn Day.check_board_lists_every_job(self) {
  jobs = job_views.all_jobs(@state, @now())
  away = @state.items.all().to_list().filter(((id, item)) => @whereabouts[id] != item.home)
  expect jobs.count(job => job.kind is :bring_back) == away.size
  for (id, item) in away {
    job = jobs.first_where(each => some(each.id) == item.return_job()) else panic("it isn't listed")
    @check_return_is_shown_truly(job, id, item)
  }

  for job in jobs {
    if job.kind is :fetch { @check_fetch_is_shown_truly(job) }
  }

  expect jobs
    .map(job => {
      due = job.leave_by else job.lecture?.starts else at(forever)
      (job.status is :waiting, max(due, @now()), job.lecture?.streamed != some(true))
    })
    .is_sorted()
}

fn Day.check_fetch_is_shown_truly(self, job: JobView) {
  loan = @state.loans.get(job.id) else panic("a fetch job has a loan")
  expect job.replaces == some(loan.broken) and job.to == @state.part(loan.broken).home
  expect job.lent_until == some(loan.until)
  expect job.status == if loan.stage is :proposed { :open } else { :claimed }
  expect job.pickups.map(pickup => pickup.item.id) == part_ids(loan)
  for pickup in job.pickups {
    place = @whereabouts[pickup.item.id]
    expect (pickup.item.room else pickup.item.carried_by) == some(place)
    expect pickup.walk_seconds == @walk_seconds(place, job.to)
  }
}

fn Day.check_return_is_shown_truly(self, job: JobView, id: Str, item: Item) {
  seconds = @walk_seconds(@farthest_room(id), item.home)
  expect job.kind is :bring_back and job.to == item.home
  expect job.pickups is [pickup] and pickup.item.id == id and pickup.walk_seconds == seconds

  lectures = @lectures_in(item.home)
  expect job.lecture?.id == lectures.first().map(((lecture_id, _)) => copy lecture_id)
  if lectures.first() is some((_, next)) and seconds is some(walk) {
    expect job.leave_by == some(next.starts - walk * 1s - 5m)
  } else {
    expect job.leave_by is none
  }

  expect job.lent_until == @loan_of(id)?.until
  expect match job.status {
    :waiting => job.lent_until is not none
    :open => job.lent_until is none and job.technician is none
    :claimed => job.lent_until is none and job.technician is not none
  }
}

fn Day.loan_of(self, id: Str) -> Loan? {
  @state.loans.all()
    .values()
    .first_where(loan => not is_only_offered(loan) and part_ids(loan).has(id))
}

fn Day.round_trips(self, loan: Loan) -> Duration {
  var total = 0s
  for room in Set.of(loan.parts.map(part => @whereabouts[part.item])) {
    total += @walk(loan.hall, room) * 2
  }

  total
}

fn Day.first_to_serve(self, job: Int, loan: Loan) -> (Text, Lecture)? {
  arrives = @now() + @round_trips(loan)
  @lectures_in(loan.hall).first_where(((_, lecture)) => {
    is_long_enough = lecture.ends <= loan.until or max(arrives, lecture.starts) + 10m <= loan.until
    arrives < lecture.ends
      and is_long_enough
      and @stopgaps(loan.broken, lecture).all(
        ((other, each)) => other == job
          or each.stage is not :proposed
          or @job_lectures[other].1 != lecture
      )
      and @covering(loan.broken, lecture).all(((other, _)) => other == job)
  })
}

// `loan` and its lecture `was_for` are as they stood before this step, which may keep the loan on.
fn Day.claimed_for(self, loan: Loan, was_for: (Text, Lecture)) -> (Text, Lecture)? {
  during_loan = @lectures_in(loan.hall).filter(((_, lecture)) => lecture.starts < loan.until)
  own = during_loan.first_where(((id, _)) => id == was_for.0) else was_for
  during_loan.first_where(((id, lecture)) => {
    (id == own.0 or lecture.starts >= own.1.ends) and @can_reach(loan, lecture)
  })
}

fn Day.can_reach(self, loan: Loan, lecture: Lecture) -> Bool {
  @rooms_to_visit(loan).is_empty() or @now() + @walk_left(loan) < min(lecture.ends, loan.until)
}

// A claimed fetch is timed from the farthest room that has a part, with a round trip to each other.
fn Day.walk_left(self, loan: Loan) -> Duration {
  var walks = @rooms_to_visit(loan).map(room => @walk(room, loan.hall)).sorted()
  var total = walks.pop() else 0s
  for walk in walks { total += walk * 2 }
  total
}

// The supervisor is told that a substitute is coming for just those lectures that a job covers.
fn Day.check_risks_name_the_covering_job(self) {
  for risk in risks.find(@state, @disabled, @now(), @now() + 24h, 100) {
    for problem in risk.problems {
      covering = @covering(problem.item, risk.lecture)
      stopgaps = if covering.is_empty() { @stopgaps(problem.item, risk.lecture) } else { [] }
      expect problem.covered_until == stopgaps.map(((_, loan)) => loan.until).max()
      if @state.part(problem.item).works() { continue }

      longest = stopgaps.filter(((_, loan)) => problem.covered_until == some(loan.until))
      named = (covering + longest).first_where(((job, _)) => problem.job == some(job))
      expect match problem.reason {
        :substitute_unclaimed | :stopgap_unclaimed =>
          named is some((_, loan)) and loan.stage is :proposed
        :substitute_on_its_way | :stopgap_on_its_way =>
          named is some((_, loan)) and loan.stage is :claimed(_)
        :stopgap_in_place =>
          longest.any(((_, loan)) => loan.stage is :delivered) and problem.job is none
        :no_substitute | :not_yet_planned =>
          covering.is_empty() and stopgaps.is_empty() and problem.job is none
        else => false
      }
    }
  }
}

// The supervisor is never told that a substitute is on its way when a part that's still to be
// collected can't arrive before the lecture ends, even if the dispatcher doesn't run before
// `later`.
fn Day.check_what_is_on_its_way_can_arrive(self, later: Moment) {
  for risk in risks.find(@state, @disabled, later, later + 24h, 100) {
    for problem in risk.problems {
      if problem.reason is not :substitute_on_its_way | :stopgap_on_its_way { continue }

      loan = @state.loans.get(problem.job else panic("it names a job")) else panic("it's a fetch")
      for room in @rooms_to_visit(loan) {
        expect later + @walk(room, risk.lecture.room)
          < (problem.covered_until else risk.lecture.ends)
      }
    }
  }
}

fn Day.rooms_to_visit(self, loan: Loan) -> List<Text> {
  room_ids.filter(room => loan.parts.any(part => @whereabouts[part.item] == room))
}

// The supervisor sees just the lectures that may be short of equipment, each with all of its
// problems, and the most urgent first.
fn Day.check_just_the_short_lectures_are_listed(self, horizon: Moment) {
  found = risks.find(@state, @disabled, @now(), horizon, 100)
  expected = @risks_before(horizon)
  expect found.size == expected.size
  for risk in found {
    expect expected.get(risk.id) == some(risk.problems.map(each => (each.item, each.reason)))
    for problem in risk.problems {
      item = @state.part(problem.item)
      expect not item.works() or problem.job == item.return_job()
    }
  }

  expect found.map(risk => @urgency(risk.lecture)).is_sorted()
  if found.size > 1 {
    expect risks.find(@state, @disabled, @now(), horizon, 1) == found[..1]
  }
}

// A lecture within the hour is off the list only if each of its hall's items is at home, has a
// substitute there, or has a return that's held by someone who can still carry it out.
fn Day.check_unattended_returns_are_risks(self) {
  horizon = @now() + 1h
  listed = risks.find(@state, @disabled, @now(), horizon, 100).map(risk => risk.id)
  for (id, item) in @state.items.all().to_list() {
    job = item.return_job() else continue
    is_in_hand = @holders.get(job) is some(holder) and @technicians.has(holder)
    for (lecture_id, next) in @lectures_in(item.home) {
      if next.starts >= horizon or listed.has(lecture_id) { continue }

      expect is_in_hand or @covering(id, next).any(((_, loan)) => loan.stage is :delivered)
    }
  }
}

// The right lectures are listed even if the dispatcher doesn't get to run for this long.
fn Day.check_risks_follow_the_clock(self, delay: Duration) {
  later = Day { ..self, state: copy @state, time: @time + delay }
  horizon = later.now() + 24h
  listed = risks.find(@state, @disabled, later.now(), horizon, 100).map(risk => risk.id)
  expect listed.sorted() == later.risks_before(horizon).keys().sorted()
}

// Each lecture's problems, by its id.
fn Day.risks_before(self, horizon: Moment) -> Map<Text, List<(Text, Reason)>> {
  var expected = Map<Text, List<(Text, Reason)>>()
  clashing = @clashing()
  for (id, item) in @state.items.all().to_list() {
    if item.works() and @whereabouts[id] == item.home { continue }

    for (lecture_id, lecture) in @lectures_in(item.home) {
      if lecture.starts < horizon and @trouble(id, item, lecture, clashing) is some(reason) {
        expected.get_or_insert(lecture_id, []).push((id, reason))
      }
    }
  }

  expected
}

// The items whose returns clash, going by the loans that a dispatcher would have if it had kept up.
fn Day.clashing(self) -> List<Text> {
  var planned = copy @state
  dispatch.run(edit planned, @now())
  errands = @state.items.all().to_list().filter_map(((id, item)) => {
    if item.returner() is none { return none }

    plain.errand(planned, id, @walk(@farthest_room(id), item.home), @now())
  })

  errands.filter(own => plain.clashes(@state, own, errands, @now())).map(own => own.item)
}

fn Day.urgency(self, lecture: Lecture) -> (Moment, Bool) {
  (max(lecture.starts, @now()), not lecture.is_streamed)
}

// Why the lecture is at risk for an item of its hall's that's broken or away, if it is.
fn Day.trouble(self, id: Str, item: Item, lecture: Lecture, clashing: [Text]) -> Reason? {
  covering = @covering(id, lecture).map(((_, loan)) => loan).sorted_by(loan => loan.until)
  if covering.any(loan => loan.stage is :delivered) { return none }

  if not item.works() and covering.is_empty() and @stopgaps(id, lecture).last() is some((_, loan)) {
    return match loan.stage {
      :proposed => :stopgap_unclaimed
      :claimed(_) => :stopgap_on_its_way
      :delivered => :stopgap_in_place
    }
  }

  if not item.works() {
    ahead = @lectures_in(lecture.room).count(((_, other)) => other.starts < lecture.starts)
    return match covering.first()?.stage {
      none => if lecture.starts <= @now() + 1h and ahead < 2 {
        :no_substitute
      } else {
        :not_yet_planned
      }
      some(:proposed) => :substitute_unclaimed
      some(_) => :substitute_on_its_way
    }
  }

  ready = @now() + @walk(@farthest_room(id), item.home) + 5m
  if ready > lecture.starts { return :return_late }
  if @disabled.has(@whereabouts[id]) { return :carrier_disabled }
  if clashing.has(id) and @lectures_in(item.home)[0].1 == lecture { return :returns_clash }

  is_unclaimed = item.place is :left(_, _, none)
  if is_unclaimed and lecture.starts <= ready + 1h { :return_unclaimed } else { none }
}

// Even if the dispatcher doesn't get to run before `later`, what's offered then can reach its
// lecture.
fn Day.check_open_fetches_can_arrive(self, later: Moment) {
  offers =
    job_views.all_jobs(@state, later).filter(job => job.kind is :fetch and job.status is :open)
  for job in offers {
    loan = @state.loans.get(job.id) else panic("a fetch job has a loan")
    arrives = later + @round_trips(loan)
    expect job.lecture is some(lecture)
      and arrives < lecture.ends
      and (lecture.ends <= loan.until or (lecture.stopgaps and arrives + 10m <= loan.until))
  }

  for problem in risks.find(@state, @disabled, later, later + 24h, 100)
      .flat_map(risk => risk.problems) {
    if problem.reason is :substitute_unclaimed | :stopgap_unclaimed {
      expect offers.any(job => problem.job == some(job.id))
    }
  }
}

// A lecture in progress that lacks an item is at risk, unless it has a substitute in its hall.
fn Day.check_lacking_lectures_are_at_risk(self) {
  at_risk = risks.find(@state, @disabled, @now(), @now() + 1h, 100).map(risk => risk.id)
  for (lecture_id, running, id) in @lacking() {
    expect at_risk.has(lecture_id)
      or @covering(id, running).any(((_, loan)) => loan.stage is :delivered)
  }
}

// A lecture in progress has a loan for a broken item, if a free one just like it could be fetched.
fn Day.check_free_twins_are_lent(self) {
  for (_, running, id) in @lacking() {
    item = @state.part(id)
    if @covering(id, running).is_empty() and not item.works() {
      expect not @has_free_twin(item, running)
    }
  }
}

// Each lecture in progress, by its id, with the id of each of its hall's items that's broken or
// away.
fn Day.lacking(self) -> List<(Text, Lecture, Text)> {
  var found = List<(Text, Lecture, Text)>()
  for (lecture_id, running) in @state.lectures.all().to_list() {
    if not (running.starts <= @now() < running.ends) { continue }

    for (id, item) in @state.items.all().to_list() {
      if item.home != running.room or (item.works() and @whereabouts[id] == item.home) { continue }

      found.push((lecture_id, running, id))
    }
  }

  found
}

fn Day.has_free_twin(self, broken: Item, wanting: Lecture) -> Bool {
  promised = @state.loans.all().values().flat_map(loan => loan.parts.map(part => part.item))
  @state.items.all().to_list().any(((id, item)) => {
    item.fitting == broken.fitting
      and item.place is :home
      and not promised.has(id)
      and plain.is_spare(@state, item, wanting.room, wanting.ends, @now())
      and @now() + @walk(wanting.room, item.home) * 2 < wanting.ends
  })
}

// Whether a substitute with an adapter was ever in its hall, whether a stopgap was, whether a job
// changed hands, and whether a second fetch was offered.
data Seen {
  adapter: Bool = false,
  stopgap: Bool = false,
  handover: Bool = false,
  second_fetch: Bool = false,
}

fn play(seed: u64, is_sprawling: Bool = false) -> Seen {
  var day = Day(seed, is_sprawling), seen = Seen {}
  for _ in 0..370 {
    user = day.pick(day.technicians)
    before = copy day.state
    role = day.act(user)

    // A report changes no loan before it plans.
    taken = (if day.state.is_planned { before.loans } else { day.state.loans }).all().to_list()
    dispatch.end_change(edit day.state, day.now())

    var tx = saved_state.fake_tx(if role is none { "" } else { user }, day.now(), role?.rank else 0)
    saved_state.run_rules(before, day.state, edit tx)
    expect tx.broken_rule is none
    day.check_loans_connect_and_leave_time()
    day.check_loans_end_only_for_a_reason(before, taken)
    day.check_each_item_is_in_one_place()
    day.check_jobs_stay_with_their_holders()
    earlier = day.note_job_lectures()
    day.check_fetches_are_for_the_right_lectures(before, earlier)
    day.check_board_lists_every_job()
    day.check_risks_name_the_covering_job()
    for delay in [0m, 10m] { day.check_what_is_on_its_way_can_arrive(day.now() + delay) }
    horizon = day.now() + (1 + day.rng.below(3)) * 1h
    day.check_just_the_short_lectures_are_listed(horizon)
    day.check_unattended_returns_are_risks()
    day.check_risks_follow_the_clock(45m)
    day.check_open_fetches_can_arrive(day.now() + 10m)
    day.check_lacking_lectures_are_at_risk()
    day.check_free_twins_are_lent()
    expect fair_plans.is_fair(day.state, day.now())
    expect not fair_plans.misses_a_substitute(day.state, day.now())
    for loan in day.state.loans.all().values() {
      if loan.is_second_fetch { seen.second_fetch = true }
      if loan.stage is not :delivered { continue }

      if loan.parts.size > 1 { seen.adapter = true }
      if loan.is_stopgap { seen.stopgap = true }
    }
  }

  Seen { ..seen, handover: day.handovers > 0 }
}

test "the rules hold all through a random day" (seed: u64) {
  set_time_limit(120s)
  _ = play(seed)
}

test "the rules hold on 200 fixed days, which are busy enough to mean something" {
  set_time_limit(15m)
  days = List.filled_by(200, seed => play(u64(seed)))
  expect days.count(day => day.adapter) >= 20 and days.count(day => day.stopgap) >= 20
  expect days.count(day => day.handover) >= 20
}

test "the rules hold on 100 sprawling days, which have second fetches" {
  set_time_limit(15m)
  days = List.filled_by(100, seed => play(u64(seed), is_sprawling: true))
  expect days.count(day => day.second_fetch) >= 20
}
