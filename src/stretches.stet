// Cuts a log down to the stretch of time that the user asked about.
import ./events { Device, Log }

// A stretch has the times at or after `from` and before `until`. By default it has them all.
pub data Stretch { from: Moment? = none, until: Moment? = none }

pub fn Stretch.covers(self, at: Moment) -> Bool {
  claim result == (at >= (@from else at) and (@until is not some(until) or at < until))

  not @begins_after(at) and not @ends_by(at)
}

fn Stretch.begins_after(self, at: Moment) -> Bool { @from is some(from) and at < from }

fn Stretch.ends_by(self, at: Moment) -> Bool { @until is some(until) and until <= at }

fn Stretch.has_events_of(self, device: Device) -> Bool {
  device.events.any(event => @covers(event.at))
}

pub fn Stretch.count_devices(self, log: Log) -> Size {
  log.devices.count(device => @has_events_of(device))
}

// Whether `part` is this device with just its events in the stretch.
spec fn Stretch.leaves(self, part: Device, device: Device) -> Bool {
  part.name == device.name and part.events == device.events.filter(event => @covers(event.at))
}

// Returns the log with just this stretch's events, and their devices. It keeps all of its versions,
// and whether it's in whole seconds.
pub fn Stretch.part_of(self, take log: Log) -> Log {
  require @count_devices(log) > 0
  proved require log.is_spanned()

  // Every event in the stretch is kept, under its own device, and nothing else is.
  spec present = (old log).devices.filter(device => @has_events_of(device))
  claim result.devices.size == present.size
    and every i, device in present { @leaves(result.devices[i], device) }

  claim every device in result.devices {
    every event in device.events { @covers(event.at) }
  }

  claim result.is_spanned()
  claim result.versions == (old log).versions
    and result.is_in_whole_seconds == (old log).is_in_whole_seconds

  // A stretch that takes in every event changes nothing.
  claim if (old log).devices.all(device => device.events.all(event => @covers(event.at))) {
    identical(result, old log)
  }

  if @covers(log.start) and @covers(log.end) {
    prove every device in log.devices { @has_events_of(device) and @leaves(device, device) }
    prove present == log.devices
    return log
  }

  log.devices.retain(device => @has_events_of(device))
  for edit device in log.devices { @trim(edit device) }
  (log.start, log.end) = events.first_and_last(log.devices) else panic("a device is left")
  log
}

fn Stretch.trim(self, edit device: Device) {
  proved require @has_events_of(device)

  claim @leaves(device, old device) and device.events.size > 0

  first = device.events.partition_point(event => @begins_after(event.at))
  end = device.events.partition_point(event => not @ends_by(event.at))
  device.keep(first, end)
}
