type Slot = Int where 0 <= it <= 8
type Length = Int where 1 <= it <= 4
data Booking { id: Slot, is_in_a: Bool, starts: Slot, length: Length }

test "a lecture clashes just when it overlaps another in its room" (bookings: List<Booking>) {
  var timetable: Timetable = store.Table()
  for booking in bookings {
    id = "{booking.id}"
    lecture = Lecture {
      room: if booking.is_in_a { "a" } else { "ab" },
      title: "Optics",
      starts: Moment.from_seconds(booking.starts),
      ends: Moment.from_seconds(booking.starts + booking.length),
      is_streamed: false,
    }

    overlaps = timetable.all().to_list().any(((other_id, other)) => {
      other_id != id
        and other.room == lecture.room
        and max(other.starts, lecture.starts) < min(other.ends, lecture.ends)
    })

    expect overlaps_another(timetable, id, lecture) == overlaps
    expect book(edit timetable, id, lecture) == not overlaps
  }
}
