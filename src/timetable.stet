// When each hall is in use.
import server/store
import ./names { Title }

pub const max_lectures = 200_000
pub const max_lectures_per_room = 5_000

// A lecture is forgotten this long after its end, so that past terms don't use up the quota.
const kept_for = 720h

// The hall is in use from `starts`, and is free again at `ends`.
pub data Lecture {
  room: Text,
  title: Title,
  starts: Moment,
  ends: Moment,
  is_streamed: Bool,
  takes_stopgaps: Bool = true,
} where starts < ends

// Sorts lectures by who is served first: those in progress, and then the next to start. Between two
// of those, a streamed one goes first.
pub fn Lecture.urgency(self, now: Moment) -> (Moment, Bool) {
  (max(@starts, now), not @is_streamed)
}

pub data LectureIndexes {
  room_and_end: store.Index<(Text, Moment)>,
  end: store.Index<Moment>,
  forgotten: store.Due,
}

pub LectureIndexes is store.Indexes<Text, Lecture> {
  fn add_keys(edit self, _id: Text, lecture: Lecture) {
    @room_and_end.add((lecture.room, lecture.ends))
    @end.add(lecture.ends)
    @forgotten.add(lecture.ends + kept_for)
  }
}

pub type Timetable = store.Table<Text, Lecture, store.InMemory, LectureIndexes>

spec fn overlap(a: Lecture, b: Lecture) -> Bool {
  a.room == b.room and a.starts < b.ends and b.starts < a.ends
}

pub spec fn has_no_overlap(timetable: Timetable) -> Bool {
  every a: Text {
    every b: Text {
      if a != b and timetable.row(a) is some(first) and timetable.row(b) is some(second) {
        not overlap(first, second)
      }
    }
  }
}

// Returns the room's first lectures that aren't over at `time`, with their ids. A room's lectures
// never overlap, so the order of their ends is also that of their starts.
pub fn coming(timetable: Timetable, room: Str, time: Moment, limit: Int) -> List<(Text, Lecture)> {
  timetable.all_by(it => it.room_and_end).under(room).after((room, time)).limit(limit).to_list()
}

// Returns the room's lectures that are in progress at any time from `from` until `to`.
pub fn between(timetable: Timetable, room: Str, from: Moment, to: Moment) -> List<(Text, Lecture)> {
  var found = List<(Text, Lecture)>()
  for row in timetable.all_by(it => it.room_and_end).under(room).after((room, from)) {
    if row.value().starts >= to { break }

    found.push((row.key(), row.value()))
  }

  found
}

// None of the room's lectures that aren't over starts before `until`. None stands for ever.
pub spec fn is_free_until(timetable: Timetable, room: Str, now: Moment, until: Moment?) -> Bool {
  every id: Text {
    if timetable.row(id) is some(lecture) and lecture.room == room and now < lecture.ends {
      until is some(time) and time <= lecture.starts
    }
  }
}

// When the room next needs its own items. That's in the past if it has a lecture in progress.
pub fn needed_at(timetable: Timetable, room: Str, now: Moment) -> Moment? {
  claim if has_no_overlap(timetable) { is_free_until(timetable, room, now, result) }
  claim if result is some(start) {
    any id: Text {
      timetable.row(id) is some(lecture)
        and lecture.room == room
        and now < lecture.ends
        and lecture.starts == start
    }
  }

  next_lecture(timetable, room, now)?.starts
}

// The room's lecture that starts before `time` and ends after it.
pub fn partway(timetable: Timetable, room: Str, time: Moment) -> Lecture? {
  lecture = try next_lecture(timetable, room, time)
  if lecture.starts < time { lecture } else { none }
}

fn next_lecture(timetable: Timetable, room: Str, time: Moment) -> Lecture? {
  // The prover finds this and the claim of `first_to_end` only while they're in separate functions.
  claim if result is some(found) {
    found.room == room and time < found.ends and any id: Text { timetable.row(id) == some(found) }
  }

  first_to_end(timetable, room, time).first()
}

// The list has one lecture, unless all of the room's are over at `time`.
fn first_to_end(timetable: Timetable, room: Str, time: Moment) -> List<Lecture> {
  claim every id: Text {
    if timetable.row(id) is some(lecture) and lecture.room == room and time < lecture.ends {
      result.size > 0 and result[0].ends <= lecture.ends
    }
  }

  timetable.all_by(it => it.room_and_end).under(room).after((room, time)).limit(1).values()
}

// Whether the room has no lecture at any time from `from` until `to`. This looks at all of its
// coming lectures, so it's slower than `needed_at`, but doesn't count on their order.
pub fn is_idle(timetable: Timetable, room: Str, from: Moment, to: Moment) -> Bool {
  claim result == every id: Text {
    if timetable.row(id) is some(lecture) and lecture.room == room {
      lecture.ends <= from or to <= lecture.starts
    }
  }

  timetable
    .all_by(it => it.room_and_end)
    .under(room)
    .after((room, from))
    .values()
    .all(lecture => to <= lecture.starts)
}

// The next time that a lecture ends, in any room.
pub fn next_end(timetable: Timetable, now: Moment) -> Moment? {
  timetable.all_by(it => it.end).after(now).limit(1).values().first()?.ends
}

// Adds the lecture, or moves the one that has its id. Returns false if its room is taken then.
pub fn book(edit timetable: Timetable, id: Str, lecture: Lecture) -> Bool {
  // **A booking is accepted just when it overlaps no other lecture in its room.**
  claim if has_no_overlap(old timetable) {
    has_no_overlap(timetable)
      and result == every other_id: Text {
        if other_id != id and (old timetable).row(other_id) is some(other) {
          not overlap(lecture, other)
        }
      }
  }

  claim timetable.row(id) == if result { some(lecture) } else { (old timetable).row(id) }
  claim timetable.differs_only_at(old timetable, id)

  earlier = timetable.get(id)
  timetable.remove(id)  // so that it isn't in its own way
  if needed_at(timetable, lecture.room, lecture.starts) is some(next) and next < lecture.ends {
    if earlier is some(unmoved) { timetable.put(id, unmoved) }
    return false
  }

  timetable.put(id, lecture)
  true
}

// Whether this lecture overlaps another in its room. The table may or may not hold it already.
pub fn overlaps_another(timetable: Timetable, id: Str, lecture: Lecture) -> Bool {
  coming(timetable, lecture.room, lecture.starts, 2)
    .any(((other_id, other)) => { other_id != id and other.starts < lecture.ends })
}

pub fn count_in(timetable: Timetable, room: Str) -> Size {
  timetable.all_by(it => it.room_and_end).under(room).count()
}
