// The changes that a random day makes. Each one says whether it should be refused, and notes what
// it did in the day's record.
import random
import /src/access { Role }
import /src/corrections
import /src/faults
import /src/fittings { Fitting }
import /src/helpers { adapter, at, lecture, microphone, person }
import /src/items { Fault, Item }
import /src/loans { Loan }
import /src/rooms { Room }
import /src/routes/job_views
import /src/state { State }
import /src/timetable { Lecture }
import /src/walking { Walkway }
import /src/work { Refusal }
import ./day { Day, room_ids }
import ./job_checks { check_handover_changes_only_the_holder }
import ./loan_checks { check_plan_lasted_until_now }

const plugs: List<Text> = ["xlr", "trs", "usb"]

const item_count = 18

pub fn new_day(seed: u64, is_sprawling: Bool) -> Day {
  var day = Day { rng: random.new(seed), is_sprawling }
  for room in room_ids { day.state.rooms.put(room, Room { name: "Room" }) }
  for i in 1..room_ids.size { day.lay_walkway(room_ids[i - 1], room_ids[i]) }
  for i in 0..item_count { day.add_item("{i}") }
  day
}

fn Day.add_item(edit self, id: Str) {
  (home, plug) = (@pick(room_ids), @pick(plugs))
  item = match @rng.below(9) {
    0..=6 if @is_sprawling => microphone(home, if plug == "usb" { "xlr" } else { plug })
    _ if @is_sprawling => adapter(home, "trs", "xlr")
    0..=3 => microphone(home, plug)
    4..=5 => Item { fitting: Fitting { intake: :device("camera"), plug }, home }
    else => adapter(home, @pick(plugs), plug)
  }

  @state.items.insert(id, item)
  @note_room(id, home)
}

fn Day.lay_walkway(edit self, a: Str, b: Str) {
  if a != b {
    detour = if @is_sprawling and (a == "store" or b == "store") { 480 } else { 0 }
    @state.walkways.put(walking.key(a, b), Walkway { seconds: detour + @rng.below(5) * 60 })
  }
}

// Makes one random change, as `user`. Returns the least role that may make it, or none if it's the
// alarm's.
pub fn act(edit day: Day, user: Str) -> Role? {
  id = "{day.rng.below(item_count)}"
  item = day.state.items.get(id) else {
    day.add_item(id)  // A removed item's id comes back as anything at all.
    return :supervisor
  }

  match day.rng.below(42) {
    0..=9 => {
      day.supervise(id, item)
      :supervisor
    }
    10..=11 => {
      day.note_loss(id)
      fault = Fault { note: "", reported_by: user, reported_at: day.now() }
      expect faults.report(edit day.state, id, item, fault, day.now()) == (item.fault is none)
      :lecturer
    }
    12..=15 => {
      day.state.items.put(id, Item { ..item, fault: none })
      :technician
    }
    16..=21 => {
      day.wait((1 + day.rng.below(15)) * 1m)
      none
    }
    22..=23 => {
      is_supervisor = day.rng.below(3) == 0
      day.hand_over(user, is_supervisor)
      if is_supervisor { :supervisor } else { :technician }
    }
    else => {
      day.work(user)
      :technician
    }
  }
}

fn Day.supervise(edit self, id: Str, item: Item) {
  (room, other, now) = (@pick(room_ids), @pick(room_ids), @now())
  match @rng.below(43) {
    0..=19 => @book(@pick(room_ids[..4]))
    20..=23 => @state.lectures.remove("{@rng.below(20)}")
    24..=27 => @lay_walkway(room, other)
    28 => @state.walkways.remove(walking.key(room, other))
    29..=32 => {
      corrections.relocate(edit @state, id, item, room)
      if @whereabouts[id] != room { @note_room(id, room) }
    }
    33..=36 => {
      refusal = if item.home == room { none } else { @disposal_refusal(id) }
      is_given =
        attempt(edit @state, refusal, state => corrections.rehome(edit state, id, item, room, now))
      if is_given and item.home != room and item.room() is some(here) { @note_room(id, here) }
    }
    37..=39 => {
      gone = @replace_technician()
      corrections.release_all(edit @state, gone)
      carried = @state.items.all().values().filter(each => each.room() is none)
      @holders.retain((job, holder) => {
        holder != gone or carried.any(each => each.return_job() == some(job))
      })
    }
    40 => @enable_technician()
    else => {
      refusal = @disposal_refusal(id)
      @note_loss(id)
      _ = attempt(edit @state, refusal, state => corrections.write_off(edit state, id, item, now))
    }
  }
}

// Why this item may not be removed or given away, if it may not.
fn Day.disposal_refusal(self, id: Str) -> Refusal? {
  has_substitute = not @state.part(id).works()
    and @state.loans.all().values().any(loan => loan.broken == id and loan.stage is not :proposed)
  if has_substitute { :has_substitute } else { none }
}

// Disables a technician's account, and returns it. Somebody new takes their place.
fn Day.replace_technician(edit self) -> Text {
  nth = @rng.below(@technicians.size)
  gone = replace(edit @technicians[nth], "new-{@technicians.size + @disabled.size}")
  @disabled.add(gone)
  gone
}

// Somebody who was disabled comes back to work, with whatever they were carrying.
fn Day.enable_technician(edit self) {
  back = @rng.choice(@disabled.keys()) else return
  _ = @disabled.swap_remove(back)
  @technicians.push(back)
}

fn Day.book(edit self, hall: Str) {
  (id, starts) = ("{@rng.below(20)}", @time + @rng.below(100) * 1m)
  length = (10 + @rng.below(50)) * if @is_sprawling { 2m } else { 1m }
  new = lecture(hall, starts, starts + length, @rng.below(2) == 0)
  _ = timetable.book(edit @state.lectures, id, Lecture { ..new, takes_stopgaps: @rng.below(6) > 0 })
}

// Time passes, up to the alarm at most.
fn Day.wait(edit self, time: Duration) {
  @time = min(@time + time, (@state.alarm.get(0) else at(forever)) - at(0s))
  check_plan_lasted_until_now(self)
}

// Takes the next step of some job. Half of the time it's one of this user's, if they have any.
fn Day.work(edit self, user: Str) {
  jobs =
    List.filled_by(@state.last_job_id, i => i + 1).filter(job => work.find(@state, job) is not none)
  own = jobs.filter(job => @holders.get(job) == some(user))
  job = @rng.choice(if own.is_empty() or @rng.below(2) == 0 { jobs } else { own }) else return
  found = work.find(@state, job) else panic("it was just found")
  (ids, to): (List<Text>, Text) = match found {
    :fetch(loan) => (loan.parts.map(part => part.item), loan.hall)
    :bring_back(id, item) => ([id], item.home)
  }

  holder = @holders.get(job)
  is_own = holder == some(user)
  lent_on = if found is :bring_back(id, _) { @loan_of(id) } else { none }
  if holder is none or @rng.below(20) == 0 {
    refusal: Refusal? = if is_own {
      none
    } else if holder is not none {
      :already_claimed
    } else if lent_on is some(loan) and loan.stage is not :delivered {
      :on_loan
    } else {
      none
    }

    if attempt(edit @state, refusal, state => work.claim_job(edit state, job, person(user))) {
      @holders[job] = user
    }
  } else if @rng.below(20) == 0 {
    is_carried = found is :bring_back(id, _) and @whereabouts[id] == user
    refusal = refusal_for(is_own, is_carried, :carrying)
    if attempt(edit @state, refusal, state => work.release(edit state, job, person(user))) {
      _ = @holders.swap_remove(job)
    }
  } else if ids.first_where(id => @whereabouts[id] != user) is some(id) {
    refusal = if found is :fetch(loan) {
      refusal_for(is_own, @is_too_late(loan, id), :too_late)
    } else {
      refusal_for(is_own, lent_on is not none, :on_loan)
    }

    now = @now()
    if attempt(
      edit @state,
      refusal,
      state => work.collect(edit state, job, id, person(user), now),
    ) {
      @whereabouts[id] = user
      @holders[@state.part(id).return_job() else panic("it's away")] = user
      if found is :fetch(_) { @timed_from[id].push(to) }
    }
  } else {
    refusal = refusal_for(is_own, lent_on is not none, :on_loan)
    if attempt(edit @state, refusal, state => work.deliver(edit state, job, person(user))) {
      for id in ids { @note_room(id, to) }
    }
  }
}

// Tries to hand over a job, which is usually one that someone holds.
fn Day.hand_over(edit self, user: Str, is_supervisor: Bool) {
  listed = job_views.all_jobs(@state, @now())
  held = listed.filter(job => @holders.has(job.id)).map(job => job.id)
  any_job = 1 + @rng.below(@state.last_job_id + 1)
  job = if @rng.below(5) == 0 { any_job } else { @rng.choice(held) else any_job }
  colleague: Text? = if @rng.below(10) == 0 { none } else { @pick(@technicians) }

  holder = @holders.get(job)
  shown = listed.first_where(each => each.id == job)
  refusal: Refusal? = if shown is none {
    :no_such_job
  } else if holder is none or (holder != some(user) and not is_supervisor) {
    :not_yours
  } else if colleague is none {
    :unknown_technician
  } else if colleague != holder
      and shown is some(view)
      and view.pickups.any(pickup => not room_ids.has(@whereabouts[pickup.item.id])) {
    :carrying
  } else {
    none
  }

  before = copy @state
  taker = colleague.map(name => person(name))
  is_handed = attempt(edit @state, refusal, state => {
    work.hand_over(edit state, job, taker, user, is_supervisor)
  })

  if not is_handed { return }

  if colleague != holder { @handovers += 1 }
  @holders[job] = colleague else panic("it was accepted")
  check_handover_changes_only_the_holder(self, before, job)
}

// A step is refused to all but the job's own technician, and to them only if something stops it.
fn refusal_for(is_own: Bool, is_stopped: Bool, why: Refusal) -> Refusal? {
  if not is_own { :not_yours } else if is_stopped { why } else { none }
}

// Returns whether the step was taken. It has to be refused just as expected, and then change
// nothing.
fn attempt(edit state: State, expected: Refusal?, step: fn(edit State) fails Refusal) -> Bool {
  before = (state.items.all().to_list(), state.loans.all().to_list())
  step(edit state) catch refusal {
    expect some(refusal) == expected
    expect (state.items.all().to_list(), state.loans.all().to_list()) == before
    return false
  }

  expect expected is none
  true
}

// Whether someone who has come for this part can't get it and the rest to the hall in time.
fn Day.is_too_late(self, loan: Loan, id: Str) -> Bool {
  here = @whereabouts[id]
  var arrives = @now() + @walk(here, loan.hall)
  for room in room_ids {
    if room != here and loan.parts.any(part => @whereabouts[part.item] == room) {
      arrives += @walk(loan.hall, room) * 2
    }
  }

  arrives >= loan.until
}
