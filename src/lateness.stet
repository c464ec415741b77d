// Decides whether to believe a log's disconnect rows. A server may log a dead connection only at
// its idle timeout, when the device is already back. A row doesn't say which connection closed, so
// they're all believed or all ignored.
import ./events { Event, Log }
import ./wording { counted }

// How many disconnect rows were taken out of a log, and how many devices showed lateness.
pub data Ignored { rows: Int, late_devices: Int }

pub fn Ignored.notice(self) -> Text {
  claim result.starts_with("Disconnect rows are ignored")

  "Disconnect rows are ignored, since they came late for {counted(@late_devices, "device")}.\n"
}

// Whether a heartbeat comes strictly later than a disconnect, with only disconnects between them.
pub spec fn has_late_row(events: [Event]) -> Bool {
  any next in 0..events.size {
    any row in 0..next { is_exposed(events, row, next) }
  }
}

spec fn is_exposed(events: [Event], row: Int, next: Int) -> Bool {
  0 <= row < next < events.size
    and events[next].kind is :heartbeat
    and events[row].at < events[next].at
    and every i in row..next { events[i].kind is :disconnect }
}

// Whether `kept` is `whole` with every disconnect row taken out, and no other change.
pub spec fn is_without_disconnects(kept: Log, whole: Log) -> Bool {
  kept.versions == whole.versions
    and kept.start == whole.start
    and kept.end == whole.end
    and kept.is_in_whole_seconds == whole.is_in_whole_seconds
    and kept.devices.size == whole.devices.size
    and every i, device in whole.devices {
      kept.devices[i].name == device.name
        and kept.devices[i].earlier == device.earlier
        and kept.devices[i].events == device.events.filter(event => event.kind is not :disconnect)
    }
}

pub fn count_late_devices(log: Log) -> Int {
  claim result == log.devices.count(device => has_late_row(device.events))

  log.devices.count(device => shows_lateness(device.events))
}

// Takes out every disconnect row if a crowd's worth of devices show lateness. The log keeps its
// devices, its start and its end.
pub fn ignore_late_disconnects(edit log: Log, late_devices: Int, min_crowd: Int) -> Ignored? {
  claim if result is none { log == old log } else { is_without_disconnects(log, old log) }
  claim (result is none) == (late_devices < min_crowd)
  claim if result is some(told) {
    told.late_devices == late_devices
      and told.rows
        == (old log).devices.sum(device => device.events.count(event => event.kind is :disconnect))
  }

  if late_devices < min_crowd { return none }

  rows = log.devices.sum(device => device.events.count(event => event.kind is :disconnect))
  for edit device in log.devices { device.remove_disconnects() }
  Ignored { rows, late_devices }
}

fn shows_lateness(events: [Event]) -> Bool {
  claim result == has_late_row(events)

  var first = 0  // The events in `first..position` are the disconnects just before this one.
  for position, event in events {
    invariant every i in first..position { events[i].kind is :disconnect }
    invariant first == 0 or events[first - 1].kind is not :disconnect

    if event.kind is :disconnect { continue }
    if event.kind is :heartbeat and events[first..position].any(row => row.at < event.at) {
      return true
    }

    first = position + 1
  }

  false
}
