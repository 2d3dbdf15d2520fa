// When each hall is in use.
import server/store
import ./names { Title }

pub const max_lectures = 200_000
pub const max_lectures_per_room = 5_000

// A lecture is forgotten this long after its end, so that past terms don't use up the quota.
const kept_for = 720h

// The hall is in use from `starts`, and is free again at `ends`.
pub data Lecture { room: Text, title: Title, starts: Moment, ends: Moment, is_streamed: Bool }
  where starts < ends

// Sorts lectures by who is served first: those in progress, and then the next to start. Between two
// of those, a streamed one goes first.
pub fn Lecture.urgency(self, now: Moment) -> (Moment, Bool) {
  (max(@starts, now), not @is_streamed)
}

pub data LectureIndexes {
  room_and_end: store.Index<(Text, Moment)>,
  end: store.Index<Moment>,
  forgotten: store.Due,
}

pub LectureIndexes is store.Indexes<Text, Lecture> {
  fn add_keys(edit self, _id: Text, lecture: Lecture) {
    @room_and_end.add((lecture.room, lecture.ends))
    @end.add(lecture.ends)
    @forgotten.add(lecture.ends + kept_for)
  }
}

pub type Timetable = store.Table<Text, Lecture, store.InMemory, LectureIndexes>

// Returns the room's first lectures that aren't over at `time`, with their ids. A room's lectures
// never overlap, so the order of their ends is also that of their starts.
pub fn coming(timetable: Timetable, room: Str, time: Moment, limit: Int) -> List<(Text, Lecture)> {
  timetable.all_by(it => it.room_and_end).under(room).after((room, time)).limit(limit).to_list()
}

// Returns the room's lectures that are in progress at any time from `from` until `to`.
pub fn between(timetable: Timetable, room: Str, from: Moment, to: Moment) -> List<(Text, Lecture)> {
  var found = List<(Text, Lecture)>()
  for row in timetable.all_by(it => it.room_and_end).under(room).after((room, from)) {
    if row.value().starts >= to { break }

    found.push((row.key(), row.value()))
  }

  found
}

// When the room next needs its own items. That's in the past if it has a lecture in progress.
pub fn needed_at(timetable: Timetable, room: Str, now: Moment) -> Moment? {
  coming(timetable, room, now, 1).first().map(((_, lecture)) => lecture.starts)
}

// Whether the room has no lecture at any time from `from` until `to`. This looks at all of its
// coming lectures, so it's slower than `needed_at`, but doesn't count on their order.
pub fn is_idle(timetable: Timetable, room: Str, from: Moment, to: Moment) -> Bool {
  claim result == every id: Text {
    if timetable.row(id) is some(lecture) and lecture.room == room {
      lecture.ends <= from or to <= lecture.starts
    }
  }

  timetable
    .all_by(it => it.room_and_end)
    .under(room)
    .after((room, from))
    .values()
    .all(lecture => to <= lecture.starts)
}

// The next time that a lecture ends, in any room.
pub fn next_end(timetable: Timetable, now: Moment) -> Moment? {
  timetable.all_by(it => it.end).after(now).limit(1).values().first()?.ends
}

// Whether this lecture overlaps another in its room. The table may or may not hold it already.
pub fn clashes(timetable: Timetable, id: Str, lecture: Lecture) -> Bool {
  coming(timetable, lecture.room, lecture.starts, 2)
    .any(((other_id, other)) => { other_id != id and other.starts < lecture.ends })
}

pub fn count_in(timetable: Timetable, room: Str) -> Size {
  timetable.all_by(it => it.room_and_end).under(room).count()
}
