// What a connection log says, once it has been read.
part proofs/events

// Who started an attempt: the app's own timer, or someone who opened the app.
pub type Trigger = auto | user

// A position in `Log.versions`.
pub type Version = Size

pub type Kind =
  | disconnect                 // An open connection closed.
  | attempt(Trigger, Version)  // The device tried to connect.
  | refusal                    // The server turned an attempt away.
  | catchup                    // The device finished fetching the messages that it had missed.
  | heartbeat                  // The connection was alive.

pub data Event { at: Moment, kind: Kind }

// Events that have the same time go as they follow each other in a reconnection. The order of the
// rows can't decide, since a log may have been merged from several sources.
type Rank =
  | disconnect_first
  | user_attempt
  | auto_attempt
  | refusal
  | catchup
  | heartbeat
  | disconnect_last

// `is_cut_last` is for a time at which the connection was alive, and was then cut.
fn Event.order(self, is_cut_last: Bool = false) -> (Moment, Int, Version) {
  (rank, version): (Rank, Version) = match @kind {
    :disconnect => (if is_cut_last { :disconnect_last } else { :disconnect_first }, 0)
    :attempt(:user, own) => (:user_attempt, own)
    :attempt(:auto, own) => (:auto_attempt, own)
    :refusal => (:refusal, 0)
    :catchup => (:catchup, 0)
    :heartbeat => (:heartbeat, 0)
  }

  (@at, Int(rank), version)
}

// Whether a device has a disconnect row at this time that goes after a sign of life at this time.
// It doesn't if the device may have just reconnected, or if the connection is next seen alive.
spec fn is_cut_last(events: [Event], at: Moment) -> Bool {
  (any event in events { event.at == at and event.kind is :disconnect })
    and (any event in events { event.at == at and event.kind is :heartbeat | :catchup })
    and (every event in events {
      event.at != at or event.kind is not :attempt(_, _) | :refusal
    })
    and not any next in events { next.at > at and is_only_alive(events, at, next.at) }
}

spec fn is_only_alive(events: [Event], after: Moment, until: Moment) -> Bool {
  every event in events {
    if after < event.at <= until { event.kind is :heartbeat | :catchup }
  }
}

// Whether `a` goes before `b`, among all of one device's events. Their order plays no part in that.
pub spec fn goes_before(a: Event, b: Event, events: [Event]) -> Bool {
  a.order(is_cut_last(events, a.at)) < b.order(is_cut_last(events, b.at))
}

pub spec fn is_in_order(events: [Event]) -> Bool {
  events.sorted((a, b) => goes_before(a, b, events))
}

// An echo is a disconnect row, then a sign of life at the very same time, and then more trouble,
// with no attempt or refusal in between. It would make one loss look like two.
pub spec fn has_no_echo(events: [Event]) -> Bool {
  every next in 0..events.size {
    every row in 0..next {
      if events[row].kind is :disconnect
          and events[next - 1].kind is :heartbeat | :catchup
          and events[next - 1].at == events[row].at
          and events[next].kind is not :heartbeat | :catchup {
        any between in row + 1..next { events[between].kind is :attempt(_, _) | :refusal }
      }
    }
  }
}

pub spec fn is_in_time_order(events: [Event]) -> Bool {
  every later in 0..events.size {
    every earlier in 0..later { events[earlier].at <= events[later].at }
  }
}

// `earlier` is its last row before a stretch. That only serves to tell whether a disconnect row at
// the start of the stretch is a loss.
pub type Device {
  pub readonly name: Text,
  pub readonly events: List<Event>,
  pub readonly earlier: Kind? = none,
}
  claim is_in_time_order(@events)
  claim has_no_echo(@events)

pub fn Device.new(take name: Text, take events: List<Event>) -> Device {
  claim result.name == old name and is_permutation(result.events, old events)
  claim result.earlier is none and is_in_order(result.events)

  // Where a tied disconnect row goes depends on the device's next time, which only shows once the
  // events are in order. So they're sorted with each such row first, and again if any has to move.
  events.sort_by(event => event.order())
  times = times_cut_last(events)
  spec usual = events
  if not times.is_empty() { events.sort_by(event => event.order(times.has(event.at))) }
  proof same_events_same_order(usual, events)
  prove is_in_order(events)
  proof order_has_no_echo(events)
  Device { name, events }
}

// Returns the times at which a disconnect row goes last. So far it's first at each of them.
fn times_cut_last(events: [Event]) -> Set<Moment> {
  proved require events.sorted((a, b) => a.order() < b.order())

  claim every event in events { result.has(event.at) == is_cut_last(events, event.at) }

  var times = Set<Moment>()
  for position, event in events {
    invariant every at: Moment {
      times.has(at) == (position > 0 and at <= events[position - 1].at and is_cut_last(events, at))
    }

    if event.kind is not :disconnect or events.get(position - 1)?.at == event.at { continue }
    if should_cut_last(events, position) { times.add(event.at) }
  }

  times
}

// `first` is a disconnect row, and the first event that has its time.
fn should_cut_last(events: [Event], first: Size) -> Bool {
  proved require is_in_time_order(events)
  proved require first < events.size and events[first].kind is :disconnect
  proved require first == 0 or events[first - 1].at < events[first].at

  claim result == is_cut_last(events, events[first].at)

  next = end_of_ties(events, first)
  ties = events[first..next]
  if not ties.any(event => event.kind.is_sign_of_life()) { return false }
  if ties.any(event => event.kind is :attempt(_, _) | :refusal) { return false }
  next == events.size
    or events[next..end_of_ties(events, next)].any(event => not event.kind.is_sign_of_life())
}

// Returns the position after the last event that has the same time as this one.
fn end_of_ties(events: [Event], position: Int) -> Int {
  events.partition_point(event => event.at <= events[position].at)
}

// The kind of the row just before this position, even if that's before the stretch.
pub fn Device.kind_before(self, position: Int) -> Kind? {
  if position == 0 { @earlier } else { @events.get(position - 1)?.kind }
}

pub fn Device.remove_disconnects(edit self) {
  claim @name == old @name and @earlier == old @earlier
  claim @events == (old @events).filter(event => event.kind is not :disconnect)

  @events.retain(event => event.kind is not :disconnect)
}

// Keeps only the events in `first..end`.
pub fn Device.keep(edit self, first: Size, end: Size) {
  require first <= end <= @events.size

  claim @name == old @name and @events == (old @events)[first..end]
  claim @earlier == if first == 0 { old @earlier } else { some((old @events)[first - 1].kind) }

  @earlier = @kind_before(first)
  @events.truncate(end)
  @events.remove_range(0, first)
}

// Whether `events` has each of `given` once, however often it was given, and nothing else.
pub spec fn has_each_once(events: [Event], given: [Event]) -> Bool {
  events.strictly_sorted((a, b) => goes_before(a, b, events)) and have_same_events(events, given)
}

pub spec fn have_same_events(a: [Event], b: [Event]) -> Bool {
  (every event in a { b.has(event) }) and every event in b { a.has(event) }
}

pub fn Device.remove_repeats(edit self) {
  proved require is_in_order(@events)

  claim @name == old @name and @earlier == old @earlier and has_each_once(@events, old @events)

  spec given = @events
  @events.dedup()
  prove @events.strictly_sorted((a, b) => goes_before(a, b, given))
  proof same_events_same_order(given, @events)
  proof order_has_no_echo(@events)
}

// The devices and the versions are in order of name. `start` and `end` are the times of the first
// and last rows, even if those are later ignored, which may also leave a device with no events.
pub data Log {
  devices: List<Device>,
  versions: List<Text>,
  start: Moment,
  end: Moment,
  is_in_whole_seconds: Bool,  // No row's time has a fraction, even among those that are ignored.
}

// Whether each device has an event, and `start` and `end` are the times of the first and last.
pub spec fn are_spanned(devices: [Device], start: Moment, end: Moment) -> Bool {
  (every device in devices {
    device.events.size > 0 and every event in device.events { start <= event.at <= end }
  })
    and (any device in devices { device.events.first()?.at == start })
    and any device in devices { device.events.last()?.at == end }
}

pub spec fn Log.is_spanned(self) -> Bool { are_spanned(@devices, @start, @end) }

// Returns the times of the devices' first and last events, or none if there are no devices. Each
// has to have an event.
pub fn first_and_last(devices: [Device]) -> (Moment, Moment)? {
  claim if result is some((start, end)) {
    are_spanned(devices, start, end)
  } else {
    devices.size == 0
  }

  first = try devices.map(device => device.events[0].at).min()
  last = try devices.map(device => device.events[device.events.size - 1].at).max()
  (first, last)
}

// Whether this event shows that the device had a working connection.
pub fn Kind.is_sign_of_life(self) -> Bool { self is :catchup | :heartbeat }
