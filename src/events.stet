// What a connection log says, once it has been read.

// Who started an attempt: the app's own timer, or someone who opened the app.
pub type Trigger = auto | user

// A position in `Log.versions`.
pub type Version = Size

pub type Kind =
  | disconnect                 // An open connection closed.
  | attempt(Trigger, Version)  // The device tried to connect.
  | refusal                    // The server turned an attempt away.
  | catchup                    // The device finished fetching the messages that it had missed.
  | heartbeat                  // The connection was alive.

pub data Event { at: Moment, kind: Kind }

// A device's events are in order of time.
pub data Device { name: Text, events: List<Event> }

// The devices are in order of name. `start` and `end` are the times of the first and last rows,
// even if those are later ignored, which may also leave a device with no events.
pub data Log { devices: List<Device>, versions: List<Text>, start: Moment, end: Moment }

// Whether this event shows that the device had a working connection.
pub fn Kind.is_sign_of_life(self) -> Bool { self is :catchup | :heartbeat }
