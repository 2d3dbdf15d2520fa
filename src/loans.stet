// A loan is one substitute for one broken item. Its key is also the id of the job that fetches it.
// It's removed when it ends, which frees its parts for their return jobs.
import server/store
import ./access { Person }
import ./timetable { Lecture, Timetable }

// The time that's allowed for unplugging a borrowed item, and for setting it up again at home.
pub const turnaround = 5m

// A *stopgap* is a loan that ends partway through a lecture. It ends this long before its parts
// have to set off for home, which leaves time to collect them.
const collection_time = 2m

// A stopgap that would be of use for less than this isn't worth fetching.
pub const least_use = 10m

// A lecture in progress that's waiting for a whole substitute gets a *second fetch* beside that, if
// it would arrive this much sooner.
pub const least_gain = 10m

// `walk_home` is from the borrowing hall to the item's own.
pub data Part { item: Text, walk_home: Duration }

pub type Stage = proposed | claimed(Person) | delivered

pub data Loan {
  broken: Text,
  hall: Text,
  planned_for: Text,  // The id of its first lecture. The loan may go on through later ones.
  parts: List<Part>,  // in the order that they plug together
  until: Moment,
  claim_by: Moment,  // From then on, it couldn't be fetched in time to be of use.
  stage: Stage = :proposed,
  // When `planned_for` starts, to tell which lectures are later if that's canceled. Older data
  // lacks it, and `claim_by` stands in.
  needed_from: Moment? = none,
  // The walking that a claimed fetch has ahead of it, while it has a part to collect. The
  // dispatcher works it out afresh at every change.
  walk_left: Duration? = none,
  // Whether `until` was partway through some lecture when the dispatcher last ran. It's saved
  // since the timetable no longer shows that once the lecture is canceled or shortened. It's only
  // for deciding the loan's own end. To find what a lecture has, ask `State.stopgaps`.
  is_stopgap: Bool = false,
  is_second_fetch: Bool = false,
}

// Until a second fetch is claimed, no other job and no risk takes account of it.
pub fn Loan.is_tentative(self) -> Bool { @is_second_fetch and @stage is :proposed }

// Whether it's too late to claim the job, or to collect the rest of it for any lecture. The
// dispatcher then removes it, but may be held up.
pub fn Loan.has_lapsed(self, lectures: Timetable, now: Moment) -> Bool {
  (@stage is :proposed or @walk_left is not none) and @lecture(lectures, now) is none
}

// Whether it's claimed or delivered, and hasn't run out while the dispatcher is held up.
pub fn Loan.is_in_force(self, now: Moment) -> Bool {
  @stage is not :proposed and now + (@walk_left else 0s) < @until
}

// The first lecture that the loan serves, with its id. Until it's delivered, that's the one that
// its job is for. Once that's over, gone or out of reach, the job passes to a later lecture, not an
// earlier one.
pub fn Loan.lecture(self, lectures: Timetable, now: Moment) -> (Text, Lecture)? {
  // **A fetch is only ever for a lecture that its walking would reach, before the loan ends.**
  claim if result is some((_, lecture)) and @walk_left is some(walk) {
    lecture.room == @hall and now + walk < lecture.ends and now + walk < @until
  }

  arrives = now + (@walk_left else 0s)
  if @stage is :proposed and @claim_by <= now { return none }
  if @walk_left is not none and @until <= arrives { return none }

  var from = arrives
  if @stage is not :delivered {
    if lectures.get(@planned_for) is some(own) and @reaches(own, now) {
      if arrives < own.ends { return (@planned_for, own) }
    } else {
      from = max(arrives, @needed_from else @claim_by)
    }
  }

  timetable.coming(lectures, @hall, from, 1).first_where(((_, next)) => @reaches(next, arrives))
}

fn Loan.reaches(self, lecture: Lecture, time: Moment) -> Bool {
  lecture.room == @hall and time < lecture.ends and lecture.starts < @until
}

// When the loan would end if no lender needed it back. A stopgap would last to the end of the last
// lecture that it reaches, if there still is one.
pub fn Loan.wanted_until(self, lectures: Timetable, now: Moment) -> Moment? {
  if timetable.partway(lectures, @hall, @until) is some(lecture) { return lecture.ends }
  if not @is_stopgap { return @until }

  timetable.between(lectures, @hall, now, @until).last().map(((_, lecture)) => lecture.ends)
}

// When a loan for a lecture that ends at `lecture_ends` has to end, if its parts can stay until
// `latest`. This is where a stopgap's two minutes come off.
pub fn end_during(lecture_ends: Moment, latest: Moment) -> Moment {
  if latest < lecture_ends { latest - collection_time } else { lecture_ends }
}

// The same for whichever of the hall's lectures `latest` falls in. The two minutes never come out
// of an earlier lecture that the loan can last through. That can't arise for a stopgap that's being
// offered or kept on, since it has to give its own lecture ten minutes.
pub fn end_by(lectures: Timetable, hall: Str, latest: Moment) -> Moment {
  claim result <= latest

  cut = timetable.partway(lectures, hall, latest) else return latest
  early = end_during(cut.ends, latest)
  timetable.between(lectures, hall, early, latest)
      .map(((_, lecture)) => lecture.ends)
      .last_where(end => end <= latest)
    else early
}

// When time alone will end the loan, or put its job's lecture out of reach.
pub fn Loan.deadline(self, lectures: Timetable, now: Moment) -> Moment {
  if @stage is :proposed { return @claim_by }

  walk = @walk_left else return @until
  (_, lecture) = @lecture(lectures, now) else panic("the dispatcher removes a job that has lapsed")
  min(lecture.ends, @until) - walk
}

// Whether the substitute is in its hall, or is being fetched for this lecture or an earlier one.
pub fn Loan.comes_for(self, lecture: Lecture, lectures: Timetable, now: Moment) -> Bool {
  not @is_tentative()
    and @lecture(lectures, now) is some((_, first))
    and first.starts <= lecture.starts
}

// The technician who has its fetch job.
pub fn Loan.fetcher(self) -> Person? {
  if @stage is :claimed(person) { person } else { none }
}

pub fn Loan.is_claimed_by(self, technician: Str) -> Bool {
  @stage is :claimed(person) and person.id == technician
}

// The last moment at which an item can set off for a home that needs it at `needed_at`.
pub fn leave_by(needed_at: Moment, walk_home: Duration) -> Moment {
  needed_at - walk_home - turnaround
}

// `needed_at` is the start of its home's first lecture that isn't over, if it has one.
pub fn can_return(until: Moment, walk_home: Duration, needed_at: Moment?) -> Bool {
  if needed_at is some(start) { until <= leave_by(start, walk_home) } else { true }
}

pub data LoanIndexes { part: store.Index<Text>, broken: store.Index<Text> }

pub LoanIndexes is store.Indexes<Int, Loan> {
  fn add_keys(edit self, _id: Int, loan: Loan) {
    for part in loan.parts { @part.add_unique(part.item) }  // No item is promised twice.
    @broken.add(loan.broken)
  }
}

pub type Loans = store.Table<Int, Loan, store.InMemory, LoanIndexes>

// The loan that this item is a part of, even if that's only tentative.
pub fn holding(loans: Loans, item: Str) -> (Int, Loan)? { loans.find(it => it.part, item) }

// The loan that this item's return has to wait for. Every step of a return asks this, and not
// `holding`, since a tentative loan gives way to a return.
pub fn detaining(loans: Loans, item: Str) -> Loan? {
  (_, loan) = try holding(loans, item)
  if loan.is_tentative() { none } else { loan }
}

pub fn standing_in_for(loans: Loans, broken: Str) -> List<(Int, Loan)> {
  loans.all_with_key(it => it.broken, broken).to_list()
}
