// What plugs into what.

// A device, such as a microphone, is the source of its signal. An adapter has a socket instead,
// which takes one type of plug.
pub type Intake = device(kind: Text) | adapter(socket: Text)

pub data Fitting { intake: Intake, plug: Text }
