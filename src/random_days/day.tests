// A random day's own record of what has happened, and the plain answers that its steps and checks
// share.
import random { Rng }
import /src/helpers { at }
import /src/loans { Loan }
import /src/plain { part_ids }
import /src/routes/job_views
import /src/state { State }
import /src/timetable { Lecture }

pub const room_ids: List<Text> = ["a", "b", "c", "d", "store"]

// The lecture that each fetch job is for, with its id.
pub type JobLectures = Map<Int, (Text, Lecture)>

// The test keeps its own record of each item's room or carrier in `whereabouts`, and of the lecture
// that each fetch job is for in `job_lectures`. `timed_from` is the last room that an item was in,
// and any hall that it was picked up for. `holders` is who has each job. On a sprawling day the
// store is far away, the lectures are long, and most items are microphones.
pub data Day {
  rng: Rng,
  is_sprawling: Bool,
  state: State = State {},
  time: Duration = 0s,
  technicians: List<Text> = ["tom", "tia"],
  disabled: Set<Text> = Set(),
  whereabouts: Map<Text, Text> = Map(),
  timed_from: Map<Text, List<Text>> = Map(),
  holders: Map<Int, Text> = Map(),
  job_lectures: JobLectures = Map(),
  handovers: Int = 0,
}

pub fn Day.now(self) -> Moment { at(@time) }

pub fn Day.pick(edit self, choices: [Text]) -> Text { choices[@rng.below(choices.size)] }

pub fn Day.note_room(edit self, id: Str, room: Str) {
  @whereabouts[id] = room
  @timed_from[id] = [room]
  if @state.part(id).return_job() is some(job) { _ = @holders.swap_remove(job) }
}

// If this item is part of a delivered substitute, nobody holds the other parts' returns any more.
pub fn Day.note_loss(edit self, id: Str) {
  loan = @loan_of(id) else return
  for other in part_ids(loan) {
    if other != id and loan.stage is :delivered { @note_room(other, loan.hall) }
  }
}

// Records the lecture that each fetch job is now shown for, and returns the record that it had.
pub fn Day.note_job_lectures(edit self) -> JobLectures {
  earlier = replace(edit @job_lectures, Map())
  for job in job_views.all_jobs(@state, @now()).filter(job => job.kind is :fetch) {
    shown = job.lecture else panic("a fetch job is for a lecture")
    @job_lectures[job.id] = (shown.id, @state.lectures.get(shown.id) else panic("it was shown"))
  }

  earlier
}

pub fn Day.walk(self, from: Str, to: Str) -> Duration { plain.walk(@state, from, to) }

pub fn Day.walk_seconds(self, from: Str, to: Str) -> Int? {
  walk = @walk(from, to)
  if walk < 24h { walk.seconds() } else { none }
}

// The room that the item may be farthest from home in.
pub fn Day.farthest_room(self, id: Str) -> Text {
  @timed_from[id].max_by(room => @walk(room, @state.part(id).home)) else panic("it was in a room")
}

pub fn Day.lectures_in(self, hall: Str) -> List<(Text, Lecture)> {
  plain.lectures_in(@state, hall, @now())
}

pub fn Day.urgency(self, lecture: Lecture) -> (Moment, Bool) {
  (max(lecture.starts, @now()), not lecture.is_streamed)
}

pub fn is_only_offered(loan: Loan) -> Bool { loan.is_second_fetch and loan.stage is :proposed }

pub fn Day.loan_of(self, id: Str) -> Loan? {
  @state.loans.all()
    .values()
    .first_where(loan => not is_only_offered(loan) and part_ids(loan).has(id))
}

// The loans for this item that are in the hall, or are being fetched for the lecture or an earlier
// one. A second fetch counts only once it's claimed.
fn Day.coming_for(self, broken: Str, lecture: Lecture) -> List<(Int, Loan)> {
  @state.loans.all().to_list().filter(((job, loan)) => {
    loan.broken == broken
      and not is_only_offered(loan)
      and (loan.stage is :delivered or @job_lectures[job].1.starts <= lecture.starts)
  })
}

// Those that last through the lecture.
pub fn Day.covering(self, broken: Str, lecture: Lecture) -> List<(Int, Loan)> {
  @coming_for(broken, lecture).filter(((_, loan)) => lecture.ends <= loan.until)
}

// Those that end partway through it. The one that gives a risk its reason is last.
pub fn Day.stopgaps(self, broken: Str, lecture: Lecture) -> List<(Int, Loan)> {
  @coming_for(broken, lecture)
    .filter(((_, loan)) => lecture.starts < loan.until < lecture.ends)
    .sorted_by(((_, loan)) => (loan.until, loan.stage is not :proposed, loan.stage is :delivered))
}

// `loan` and its lecture `was_for` are as they stood before this step, which may keep the loan on.
pub fn Day.claimed_for(self, loan: Loan, was_for: (Text, Lecture)) -> (Text, Lecture)? {
  during_loan = @lectures_in(loan.hall).filter(((_, lecture)) => lecture.starts < loan.until)
  own = during_loan.first_where(((id, _)) => id == was_for.0) else was_for
  during_loan.first_where(((id, lecture)) => {
    (id == own.0 or lecture.starts >= own.1.ends) and @can_reach(loan, lecture)
  })
}

fn Day.can_reach(self, loan: Loan, lecture: Lecture) -> Bool {
  @rooms_to_visit(loan).is_empty() or @now() + @walk_left(loan) < min(lecture.ends, loan.until)
}

// A claimed fetch is timed from the farthest room that has a part, with a round trip to each other.
pub fn Day.walk_left(self, loan: Loan) -> Duration {
  var walks = @rooms_to_visit(loan).map(room => @walk(room, loan.hall)).sorted()
  var total = walks.pop() else 0s
  for walk in walks { total += walk * 2 }
  total
}

pub fn Day.rooms_to_visit(self, loan: Loan) -> List<Text> {
  room_ids.filter(room => loan.parts.any(part => @whereabouts[part.item] == room))
}
