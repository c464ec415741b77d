// Lemmas that show that a Log has just the rows that were collected.
part of collector

// A new version goes at the end of the list, so the earlier rows' events stay as they are.
proof fn row_adds_event(device: [u8], rows: [Row], row: Row, versions: [Text], more: [Text]) {
  require are_versions_of(versions, rows), versions.is_prefix_of(more)

  claim events_of(device, rows + [row], more)
    == events_of(device, rows, versions) + if device == row.device { [row.event(more)] } else { [] }

  prove every earlier in rows { earlier.event(more) == earlier.event(versions) }
  prove events_of(device, rows, more) == events_of(device, rows, versions)
}

spec fn is_renumbering(numbers: [Int], from: [Text], to: [Text]) -> Bool {
  numbers.size == from.size <= Size.max_items()
    and to.size <= Size.max_items()
    and every i, number in numbers { 0 <= number < to.size and to[number] == from[i] }
}

spec fn with_number(event: Event, numbers: [Int]) -> Event {
  if event.kind is :attempt(trigger, seen)
      and Version.of(numbers.get(seen) else -1) is some(number) {
    Event { at: event.at, kind: :attempt(trigger, number) }
  } else {
    event
  }
}

proof fn renumbering_keeps_rows(
  device: [u8],
  rows: [Row],
  numbers: [Int],
  from: [Text],
  to: [Text],
) {
  require is_renumbering(numbers, from, to),
    are_versions_of(from, rows),
    to.strictly_sorted((a, b) => a < b)

  claim events_of(device, rows, from).map(event => with_number(event, numbers))
    == events_of(device, rows, to)

  prove every row in rows { with_number(row.event(from), numbers) == row.event(to) }
}

proof fn times_are_rows(devices: [Device], rows: [Row], versions: [Text]) {
  require are_devices_of(devices, rows, versions)

  claim every device in devices {
    every event in device.events {
      any row in rows { row.at == event.at }
    }
  }

  claim every row in rows {
    any device in devices {
      device.events[0].at <= row.at <= device.events[device.events.size - 1].at
    }
  }

  prove every device in devices {
    every row in rows {
      if row.device == device.name { device.events.has(row.event(versions)) }
    }
  } by {
    permutation_has_same_items(device.events, events_of(device.name, rows, versions))
    prove events_of(device.name, rows, versions).has(row.event(versions))
  }
}
