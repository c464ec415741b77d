// What a connection log says, once it has been read.

// Who started an attempt: the app's own timer, or someone who opened the app.
pub type Trigger = auto | user

// A position in `Log.versions`.
pub type Version = Size

pub type Kind =
  | disconnect                 // An open connection closed.
  | attempt(Trigger, Version)  // The device tried to connect.
  | refusal                    // The server turned an attempt away.
  | catchup                    // The device finished fetching the messages that it had missed.
  | heartbeat                  // The connection was alive.

pub data Event { at: Moment, kind: Kind }

// Events that have the same time go as they follow each other in a reconnection. The order of the
// rows can't decide, since a log may have been merged from several sources.
pub fn Event.order(self) -> (Moment, Int, Version) {
  match @kind {
    :disconnect => (@at, 0, 0)
    :attempt(:user, version) => (@at, 1, version)
    :attempt(:auto, version) => (@at, 2, version)
    :refusal => (@at, 3, 0)
    :catchup => (@at, 4, 0)
    :heartbeat => (@at, 5, 0)
  }
}

// What came just before this position. `earlier` is what came before all of these events.
pub fn kind_before(events: [Event], position: Int, earlier: Kind?) -> Kind? {
  if position == 0 { earlier } else { events.get(position - 1)?.kind }
}

// Whether this is the disconnect row of a refused attempt, which stands before the refusal only
// because they have the same time. If the attempt has that time too, it stands between them.
pub fn is_early_closing(events: [Event], position: Int, earlier: Kind?) -> Bool {
  event = events.get(position) else return false
  if event.kind is not :disconnect { return false }
  refusal = match kind_before(events, position, earlier) {
    some(:attempt(_, _)) => position + 1
    some(:refusal | :disconnect) => position + 2
    else => return false
  }

  events.get(refusal) == Event { at: event.at, kind: :refusal }
}

pub spec fn is_in_time_order(events: [Event]) -> Bool {
  every later in 0..events.size {
    every earlier in 0..later { events[earlier].at <= events[later].at }
  }
}

// `earlier` is its last row before a stretch. That only serves to tell whether a disconnect row at
// the start of the stretch is a loss.
pub type Device {
  pub readonly name: Text,
  pub readonly events: List<Event>,
  pub readonly earlier: Kind? = none,
}
  claim is_in_time_order(@events)
  claim @events.sorted((a, b) => a.order() < b.order())

pub fn Device.new(take name: Text, take events: List<Event>) -> Device {
  claim result.name == old name and is_permutation(result.events, old events)
  claim result.earlier is none

  events.sort_by(event => event.order())
  Device { name, events }
}

pub fn Device.remove_disconnects(edit self) {
  claim @name == old @name and @earlier == old @earlier
  claim @events == (old @events).filter(event => event.kind is not :disconnect)

  @events.retain(event => event.kind is not :disconnect)
}

// Keeps only the events in `first..end`.
pub fn Device.keep(edit self, first: Size, end: Size) {
  require first <= end <= @events.size

  claim @name == old @name and @events == (old @events)[first..end]
  claim @earlier == if first == 0 { old @earlier } else { some((old @events)[first - 1].kind) }

  @earlier = kind_before(@events, first, @earlier)
  @events.truncate(end)
  @events.remove_range(0, first)
}

// Whether `events` has each of `given` once, however often it was given, and nothing else.
pub spec fn has_each_once(events: [Event], given: [Event]) -> Bool {
  events.strictly_sorted((a, b) => a.order() < b.order())
    and (every event in events { given.has(event) })
    and every event in given { events.has(event) }
}

pub fn Device.remove_repeats(edit self) {
  claim @name == old @name and @earlier == old @earlier and has_each_once(@events, old @events)

  @events.dedup()
}

// The devices and the versions are in order of name. `start` and `end` are the times of the first
// and last rows, even if those are later ignored, which may also leave a device with no events.
pub data Log {
  devices: List<Device>,
  versions: List<Text>,
  start: Moment,
  end: Moment,
  is_in_whole_seconds: Bool,  // No row's time has a fraction, even among those that are ignored.
}

// Whether each device has an event, and `start` and `end` are the times of the first and last.
pub spec fn are_spanned(devices: [Device], start: Moment, end: Moment) -> Bool {
  (every device in devices {
    device.events.size > 0 and every event in device.events { start <= event.at <= end }
  })
    and (any device in devices { device.events.first()?.at == start })
    and any device in devices { device.events.last()?.at == end }
}

pub spec fn Log.is_spanned(self) -> Bool { are_spanned(@devices, @start, @end) }

// Returns the times of the devices' first and last events, or none if there are no devices. Each
// has to have an event.
pub fn first_and_last(devices: [Device]) -> (Moment, Moment)? {
  claim if result is some((start, end)) {
    are_spanned(devices, start, end)
  } else {
    devices.size == 0
  }

  first = try devices.map(device => device.events[0].at).min()
  last = try devices.map(device => device.events[device.events.size - 1].at).max()
  (first, last)
}

// Whether this event shows that the device had a working connection.
pub fn Kind.is_sign_of_life(self) -> Bool { self is :catchup | :heartbeat }
