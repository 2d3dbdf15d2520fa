import ./substitutes { Stock }

type Connector = xlr | trs | usb | mini
type RoomNumber = Size where it < 4
data Sample { socket: Connector?, plug: Connector, room: RoomNumber, is_free: Bool }

fn Sample.fitting(self) -> Fitting {
  intake: Intake = if @socket is some(socket) { :adapter(socket.name) } else { :device("camera") }
  Fitting { intake, plug: @plug.name }
}

// Rooms 0 and 1 are as near as each other, and so are 2 and 3.
fn Sample.walk(self) -> Duration? {
  if @is_free { @room / 2 * 1m } else { none }
}

test "the room is the best of those that a search of each by itself would find" (
  samples: List<Sample>,
  wanted: Sample,
) {
  stock = Stock(samples.map(sample => sample.fitting()))
  found = List.filled_by(4, room => room).filter_map(room => {
    stock.nearest(wanted.fitting(), part => {
      if samples[part].room == room { samples[part].walk() } else { none }
    })
  })

  best = found.min_by(parts => (samples[parts[0]].room / 2, parts.size, parts[0]))
  shelves = Shelves(samples.map(sample => (Size(sample.room), sample.fitting())))
  expect shelves.nearest_room(wanted.fitting(), part => samples[part].walk())
    == best.map(parts => Size(samples[parts[0]].room))
}

type Minutes = Int where 1 <= it <= 4

test "the most use is the highest bar that some room's parts all clear" (
  samples: List<(Sample, Minutes)>,
  wanted: Sample,
) {
  shelves = Shelves(samples.map(((sample, _)) => (Size(sample.room), sample.fitting())))
  cleared = [1, 2, 3, 4].filter(bar => {
    room = shelves.nearest_room(wanted.fitting(), part => {
      if samples[part].1 >= bar { samples[part].0.walk() } else { none }
    })

    room is not none
  })

  most = shelves.most_use(wanted.fitting(), part => {
    if samples[part].0.is_free { samples[part].1 * 1m } else { none }
  })

  expect most == cleared.max().map(bar => bar * 1m)
}

test "a longer chain gives the most use if its worst part is better" {
  trs = Sample { socket: none, plug: :trs, room: 0, is_free: true }
  samples: List<(Sample, Duration)> = [
    (trs, 10m),
    (Sample { ..trs, plug: :usb }, 40m),
    (Sample { ..trs, socket: :usb }, 30m),
    (Sample { ..trs, socket: :trs, plug: :xlr }, 50m),
    (Sample { ..trs, plug: :xlr, room: 1 }, 20m),
    (Sample { ..trs, socket: :usb, plug: :xlr, room: 1 }, 60m),
  ]
  shelves = Shelves(samples.map(((sample, _)) => (Size(sample.room), sample.fitting())))
  expect shelves.most_use(Sample { ..trs, plug: :xlr }.fitting(), part => samples[part].1) == 30m
}
