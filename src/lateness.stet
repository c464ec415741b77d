// Decides whether to believe a log's disconnect rows. A server may log a dead connection only at
// its idle timeout, when the device is already back. A row doesn't say which connection closed, so
// they're all believed or all ignored.
import ./events { Event, Log }
import ./wording { counted }

// How many disconnect rows were taken out of a log, and how many devices showed lateness.
pub data Ignored { rows: Int, late_devices: Int }

pub fn Ignored.notice(self) -> Text {
  "Disconnect rows are ignored, since they came late for {counted(@late_devices, "device")}.\n"
}

// Takes out every disconnect row if a crowd's worth of devices show lateness. The log keeps its
// devices, its start and its end.
pub fn ignore_late_disconnects(edit log: Log, crowd: Int) -> Ignored? {
  late_devices = log.devices.count(device => shows_lateness(device.events))
  if late_devices < crowd { return none }

  rows = log.devices.sum(device => device.events.count(event => event.kind is :disconnect))
  for edit device in log.devices { device.events.retain(event => event.kind is not :disconnect) }
  Ignored { rows, late_devices }
}

// Whether a heartbeat comes strictly later than a disconnect, with only disconnects between them.
fn shows_lateness(events: [Event]) -> Bool {
  var first_disconnect = 0  // The events from here up to `position` are all disconnects.
  for position, event in events {
    if event.kind is :disconnect { continue }
    if event.kind is :heartbeat and events[first_disconnect].at < event.at { return true }
    first_disconnect = position + 1
  }

  false
}
