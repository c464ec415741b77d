// Gathers a log's rows by device. They may come in any order, which leaves no trace in the Log.
import ./events { Device, Event, Kind, Log, Trigger, Version }

// A Kind whose version is still a name.
pub type Action = disconnect | attempt(Trigger, Str) | refusal | catchup | heartbeat

pub data Row { device: Str, at: Moment, action: Action }

// Versions are numbered as they're first seen, until `finish`.
pub type Collector {
  events_by_device: Map<Text, List<Event>> = Map(),
  versions: Map<Text, Version> = Map(),
}

pub fn Collector.new() -> Collector { Collector {} }

pub fn Collector.add(edit self, row: Row) {
  next_version = @versions.size
  kind: Kind = match row.action {
    :disconnect => :disconnect
    :attempt(trigger, name) => :attempt(trigger, @versions.get_or_insert(name, next_version))
    :refusal => :refusal
    :catchup => :catchup
    :heartbeat => :heartbeat
  }

  @events_by_device.get_or_insert(row.device, []).push(Event { at: row.at, kind })
}

// Returns none if there were no rows.
pub fn Collector.finish(take self) -> Log? {
  as_seen = @versions.keys()
  versions = as_seen.sorted()
  numbers = as_seen.map(name => versions.partition_point(other => other < name))
  var devices = List<Device>()
  for name, events in take @events_by_device {
    devices.push(Device(name, renumbered(events, numbers)))
  }

  devices.sort_by(device => device.name[..])
  start = try devices.map(device => device.events[0].at).min()
  end = try devices.map(device => device.events[device.events.size - 1].at).max()
  Log { devices, versions, start, end }
}

fn renumbered(take events: List<Event>, numbers: [Int]) -> List<Event> {
  for edit event in events {
    if event.kind is :attempt(trigger, seen) { event.kind = :attempt(trigger, numbers[seen]) }
  }

  events
}
