// Cuts a log down to the stretch of time that the user asked about.
import ./events { Device, Log }

// A stretch has the times at or after `from` and before `until`. By default it has them all.
pub data Stretch { from: Moment? = none, until: Moment? = none }

pub fn Stretch.covers(self, at: Moment) -> Bool { not @begins_after(at) and not @ends_by(at) }

fn Stretch.begins_after(self, at: Moment) -> Bool { @from is some(from) and at < from }

fn Stretch.ends_by(self, at: Moment) -> Bool { @until is some(until) and until <= at }

fn Stretch.has_events_of(self, device: Device) -> Bool {
  device.events.any(event => @covers(event.at))
}

pub fn Stretch.count_devices(self, log: Log) -> Size {
  log.devices.count(device => @has_events_of(device))
}

// Returns the log with just this stretch's events, and their devices. It keeps all of its versions,
// and whether it's in whole seconds.
pub fn Stretch.part_of(self, take log: Log) -> Log {
  require @count_devices(log) > 0

  if @covers(log.start) and @covers(log.end) { return log }

  log.devices.retain(device => @has_events_of(device))
  for edit device in log.devices {
    first = device.events.partition_point(event => @begins_after(event.at))
    end = device.events.partition_point(event => not @ends_by(event.at))
    device.keep(first, end)
  }

  (log.start, log.end) = events.first_and_last(log.devices) else panic("a device is left")
  log
}
