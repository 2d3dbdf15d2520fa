import ./substitutes { Stock }

type Connector = xlr | trs | usb | mini
type RoomNumber = Size where it < 4
data Sample { socket: Connector?, plug: Connector, room: RoomNumber, is_free: Bool }

fn Sample.fitting(self) -> Fitting {
  intake: Intake = if @socket is some(socket) { :adapter(socket.name) } else { :device("camera") }
  Fitting { intake, plug: @plug.name }
}

// Rooms 0 and 1 are as near as each other, and so are 2 and 3.
fn Sample.walk(self) -> Duration? {
  if @is_free { @room / 2 * 1m } else { none }
}

test "the room is the best of those that a search of each by itself would find" (
  samples: List<Sample>,
  wanted: Sample,
) {
  stock = Stock(samples.map(sample => sample.fitting()))
  found = List.filled_by(4, room => room).filter_map(room => {
    stock.nearest(wanted.fitting(), part => {
      if samples[part].room == room { samples[part].walk() } else { none }
    })
  })

  best = found.min_by(parts => (samples[parts[0]].room / 2, parts.size, parts[0]))
  shelves = Shelves(samples.map(sample => (Size(sample.room), sample.fitting())))
  expect shelves.nearest_room(wanted.fitting(), part => samples[part].walk())
    == best.map(parts => Size(samples[parts[0]].room))
}
