fn microphone(plug: Str) -> Fitting { Fitting { intake: :device("microphone"), plug } }
fn adapter(socket: Str, plug: Str) -> Fitting { Fitting { intake: :adapter(socket), plug } }

fn nearest(shelf: [(Fitting, Duration?)], wanted: Fitting) -> List<Size>? {
  Stock(shelf.map(((fitting, _)) => fitting)).nearest(wanted, part => shelf[part].1)
}

test "a near microphone with near adapters beats a far one that fits" {
  shelf: List<(Fitting, Duration?)> = [
    (microphone("xlr"), 300s),
    (adapter("trs", "xlr"), 20s),
    (microphone("mini"), 10s),
    (adapter("mini", "trs"), 10s),
  ]
  expect nearest(shelf, microphone("xlr")) == some([2, 3, 1])
}

test "at the same distance, a microphone that fits beats one that needs an adapter" {
  shelf: List<(Fitting, Duration?)> = [
    (microphone("trs"), 10s),
    (adapter("trs", "xlr"), 10s),
    (microphone("xlr"), 10s),
  ]
  expect nearest(shelf, microphone("xlr")) == some([2])
}

test "an adapter is no use backward, out of reach, or without a microphone" {
  expect nearest([(microphone("trs"), 1s), (adapter("xlr", "trs"), 1s)], microphone("xlr")) is none
  expect nearest([(microphone("trs"), 1s), (adapter("trs", "xlr"), none)], microphone("xlr"))
    is none
  expect nearest([(adapter("trs", "xlr"), 1s)], microphone("xlr")) is none
}

test "adapters stand in for a broken adapter, and an extension lead needs at least one" {
  shelf: List<(Fitting, Duration?)> = [(adapter("xlr", "trs"), 1s), (adapter("trs", "xlr"), 1s)]
  expect nearest(shelf, adapter("xlr", "xlr")) == some([0, 1])
  expect nearest([], adapter("xlr", "xlr")) is none
}

type Connector = xlr | trs | usb | mini
type Walk = Int where 0 <= it <= 5
data Sample { socket: Connector?, plug: Connector, walk: Walk? }

fn Sample.fitting(self) -> Fitting {
  if @socket is some(socket) { adapter(socket.name, @plug.name) } else { microphone(@plug.name) }
}

// Whether any substitute can be built from the items that are at most this far away.
fn is_possible(samples: [Sample], wanted: Sample, farthest: Int) -> Bool {
  near = samples.filter(sample => sample.walk is some(walk) and walk <= farthest)
  var plugs = near.filter(sample => sample.socket == wanted.socket).map(sample => sample.plug)
  for _ in Connector.all {
    for sample in near {
      if sample.socket is some(socket) and plugs.has(socket) { plugs.push_unique(sample.plug) }
    }
  }

  plugs.has(wanted.plug)
}

test "it finds a substitute if there is one, and no other is nearer" (
  samples: List<Sample>,
  wanted: Sample,
) {
  shelf = samples.map(sample => (sample.fitting(), sample.walk.map(walk => walk * 1s)))
  parts = nearest(shelf, wanted.fitting()) else {
    expect not is_possible(samples, wanted, 5)
    return
  }

  expect connects(parts.map(part => samples[part].fitting()), wanted.fitting())
  expect Set.of(parts).size == parts.size
  walks = parts.map(part => samples[part].walk else panic("this part can't be had"))
  expect not is_possible(samples, wanted, (walks.max() else panic("no parts")) - 1)
}

test "between substitutes that are as near and as long, the earlier parts win, whatever their plugs" {
  shelf: List<(Fitting, Duration?)> = [
    (microphone("trs"), 20s),
    (microphone("usb"), 10s),
    (microphone("trs"), 10s),
    (microphone("usb"), 10s),
    (adapter("trs", "xlr"), 10s),
    (adapter("usb", "xlr"), 10s),
  ]
  expect nearest(shelf, microphone("xlr")) == some([1, 5])
}
