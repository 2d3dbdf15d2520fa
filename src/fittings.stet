// What plugs into what.

// A device, such as a microphone, is the source of its signal. An adapter has a socket instead,
// which takes one type of plug.
pub type Intake = device(kind: Text) | adapter(socket: Text)

pub data Fitting { intake: Intake, plug: Text }

// Whether these items, each plugged into the next, can stand in for `wanted`. The first does its
// job, the others are adapters, and the last has its plug.
pub fn connects(chain: [Fitting], wanted: Fitting) -> Bool {
  chain.size > 0
    and chain[0].intake == wanted.intake
    and every i in 1..chain.size { chain[i].intake == :adapter(chain[i - 1].plug) }
    and chain[chain.size - 1].plug == wanted.plug
}
