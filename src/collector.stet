// Gathers a log's rows by device. They may come in any order, and more than once, as from exports
// that overlap. Neither leaves a trace in the Log, except that repeats count in whole seconds,
// where real attempts can look alike.
part proofs/collector

import ./events {
  Device, Event, Kind, Log, Trigger, Version, first_and_last, goes_before, has_each_once,
  is_in_order, same_events_same_order,
}

// A Kind whose version is still a name.
pub type Action = disconnect | attempt(Trigger, Str) | refusal | catchup | heartbeat

pub data Row { device: Str, at: Moment, action: Action }

spec fn Row.has_version(self, name: [u8]) -> Bool { @action is :attempt(_, own) and own == name }

// The event that a row stands for, where `versions` lists the names.
spec fn Row.event(self, versions: [Text]) -> Event {
  kind: Kind = match @action {
    :disconnect => :disconnect
    :attempt(trigger, name) =>
      :attempt(trigger, Version.of(versions.find_where(each => each == name) else 0) else 0)
    :refusal => :refusal
    :catchup => :catchup
    :heartbeat => :heartbeat
  }

  Event { at: @at, kind }
}

spec fn events_of(device: [u8], rows: [Row], versions: [Text]) -> [Event] {
  rows.filter(row => row.device == device).map(row => row.event(versions))
}

spec fn are_versions_of(versions: [Text], rows: [Row]) -> Bool {
  (every name in versions {
    any row in rows { row.has_version(name) }
  })
    and every row in rows {
      if row.action is :attempt(_, name) {
        any each in versions { each == name }
      }
    }
}

spec fn are_in_whole_seconds(rows: [Row]) -> Bool {
  every row in rows { row.at.micros() % 1_000_000 == 0 }
}

spec fn is_device_of(device: Device, rows: [Row], versions: [Text]) -> Bool {
  given = events_of(device.name, rows, versions)
  device.earlier is none
    and if are_in_whole_seconds(rows) {
      is_in_order(device.events) and is_permutation(device.events, given)
    } else {
      has_each_once(device.events, given)
    }
}

spec fn are_devices_of(devices: [Device], rows: [Row], versions: [Text]) -> Bool {
  (every row in rows {
    any device in devices { device.name == row.device }
  })
    and every device in devices {
      device.events.size > 0 and is_device_of(device, rows, versions)
    }
}

// Whether the log has each of these rows once, under its own device, and nothing else. Rows that
// are the same are one event, unless all are in whole seconds.
pub spec fn is_log_of(log: Log, rows: [Row]) -> Bool {
  log.is_in_whole_seconds == are_in_whole_seconds(rows)
    and log.versions.strictly_sorted((a, b) => a < b)
    and are_versions_of(log.versions, rows)
    and log.devices.strictly_sorted((a, b) => a.name < b.name)
    and are_devices_of(log.devices, rows, log.versions)
    and (every row in rows { log.start <= row.at <= log.end })
    and (any row in rows { row.at == log.start })
    and any row in rows { row.at == log.end }
}

// The same rows give the same Log, in whatever order they come.
pub proof fn order_leaves_no_trace(a: Log, a_rows: [Row], b: Log, b_rows: [Row]) {
  require is_log_of(a, a_rows), is_log_of(b, b_rows), is_permutation(a_rows, b_rows)

  claim identical(a, b)

  same_versions(a.versions, a_rows, b.versions, b_rows)
  same_devices(a.devices, a_rows, b.devices, b_rows, a.versions)
}

spec fn have_same_rows(a: [Row], b: [Row]) -> Bool {
  (every row in a { b.has(row) }) and every row in b { a.has(row) }
}

// Unless they're in whole seconds, nor does it matter how often each row is given.
pub proof fn repeats_leave_no_trace(a: Log, a_rows: [Row], b: Log, b_rows: [Row]) {
  require is_log_of(a, a_rows), is_log_of(b, b_rows), not a.is_in_whole_seconds
  require have_same_rows(a_rows, b_rows)

  claim identical(a, b)

  same_versions(a.versions, a_rows, b.versions, b_rows)
  same_devices(a.devices, a_rows, b.devices, b_rows, a.versions)
}

// Versions are numbered as they're first seen, until `finish`.
pub type Collector {
  pub readonly rows: ProofOnly<List<Row>> = proof_only([]),
  events_by_device: Map<Text, List<Event>> = Map(),
  versions: Map<Text, Version> = Map(),
  is_in_whole_seconds: Bool = true,
}
  claim @is_in_whole_seconds == are_in_whole_seconds(@rows)
  claim every number, entry in @versions.entry_list() { entry.value == number }
  claim are_versions_of(@versions.keys(), @rows)
  claim every row in @rows { @events_by_device.has(row.device) }
  claim every name, events in @events_by_device {
    events.size > 0 and events == events_of(name, @rows, @versions.keys())
  }

pub fn Collector.new() -> Collector {
  claim result.rows.size == 0

  Collector {}
}

pub fn Collector.add(edit self, row: Row) {
  claim @rows == old @rows + [row]

  spec earlier_versions = @versions.keys()
  next_version = @versions.size
  kind: Kind = match row.action {
    :disconnect => :disconnect
    :attempt(trigger, name) => :attempt(trigger, @versions.get_or_insert(name, next_version))
    :refusal => :refusal
    :catchup => :catchup
    :heartbeat => :heartbeat
  }

  event = Event { at: row.at, kind }
  prove event == row.event(@versions.keys())
  prove every name: Text {
    events_of(name, @rows + [row], @versions.keys())
      == events_of(name, @rows, earlier_versions) + if name == row.device { [event] } else { [] }
  } by {
    row_adds_event(name, @rows, row, earlier_versions, @versions.keys())
  }

  prove @events_by_device.has(row.device)
    or events_of(row.device, @rows, earlier_versions).size == 0

  @events_by_device.get_or_insert(row.device, []).push(event)
  if row.at.micros() % 1_000_000 != 0 { @is_in_whole_seconds = false }
  @rows = proof_only(@rows + [row])
}

pub fn Collector.finish(take self) -> Log? {
  claim if result is some(log) { is_log_of(log, old @rows) } else { (old @rows).size == 0 }
  claim if result is some(log) { log.is_spanned() }

  spec rows = @rows
  as_seen = @versions.keys()
  versions = as_seen.sorted()
  prove versions.strictly_sorted((a, b) => a < b) and are_versions_of(versions, rows)
  numbers = as_seen.map(name => versions.partition_point(other => other < name))
  prove is_renumbering(numbers, as_seen, versions)

  spec names = @events_by_device.keys()
  var devices = List<Device>()
  for name, events in take @events_by_device {
    invariant every done in devices { done.events.size > 0 and is_device_of(done, rows, versions) }

    // No name comes twice, since they're the map's keys.
    invariant devices.map(done => done.name) == names[..devices.size]

    proof renumbering_keeps_rows(name, rows, numbers, as_seen, versions)
    var device = Device(name, renumbered(events, numbers))
    if not @is_in_whole_seconds { device.remove_repeats() }
    prove device.events.size > 0 and is_device_of(device, rows, versions)
    devices.push(device)
  }

  prove are_devices_of(devices, rows, versions) and devices.all_distinct(device => device.name)
  devices.sort_by(device => device.name[..])
  proof times_are_rows(devices, rows, versions)
  (start, end) = try first_and_last(devices)
  Log { devices, versions, start, end, is_in_whole_seconds: @is_in_whole_seconds }
}

fn renumbered(take events: List<Event>, numbers: [Int]) -> List<Event> {
  claim result == (old events).map(event => with_number(event, numbers))

  for edit event in events {
    if event.kind is :attempt(trigger, seen) { event.kind = :attempt(trigger, numbers[seen]) }
  }

  events
}
