// Lemmas that show that a Log has just the rows that were collected, whatever their order.
part of collector

// A new version goes at the end of the list, so the earlier rows' events stay as they are.
proof fn row_adds_event(device: [u8], rows: [Row], row: Row, versions: [Text], more: [Text]) {
  require are_versions_of(versions, rows), versions.is_prefix_of(more)

  claim events_of(device, rows + [row], more)
    == events_of(device, rows, versions) + if device == row.device { [row.event(more)] } else { [] }

  prove every earlier in rows { earlier.event(more) == earlier.event(versions) }
}

spec fn is_renumbering(numbers: [Int], from: [Text], to: [Text]) -> Bool {
  numbers.size == from.size <= Size.max_items()
    and to.size <= Size.max_items()
    and every i, number in numbers { 0 <= number < to.size and to[number] == from[i] }
}

spec fn with_number(event: Event, numbers: [Int]) -> Event {
  if event.kind is :attempt(trigger, seen)
      and Version.of(numbers.get(seen) else -1) is some(number) {
    Event { at: event.at, kind: :attempt(trigger, number) }
  } else {
    event
  }
}

proof fn renumbering_keeps_rows(
  device: [u8],
  rows: [Row],
  numbers: [Int],
  from: [Text],
  to: [Text],
) {
  require is_renumbering(numbers, from, to),
    are_versions_of(from, rows),
    to.strictly_sorted((a, b) => a < b)

  claim events_of(device, rows, from).map(event => with_number(event, numbers))
    == events_of(device, rows, to)

  prove every row in rows { with_number(row.event(from), numbers) == row.event(to) }
}

proof fn times_are_rows(devices: [Device], rows: [Row], versions: [Text]) {
  require are_devices_of(devices, rows, versions)

  claim every device in devices {
    every event in device.events {
      any row in rows { row.at == event.at }
    }
  }

  claim every row in rows {
    any device in devices {
      device.events[0].at <= row.at <= device.events[device.events.size - 1].at
    }
  }

  prove every device in devices {
    every row in rows {
      if row.device == device.name { device.events.has(row.event(versions)) }
    }
  }
}

// The rows differ only in their order and, unless they're in whole seconds, in their repeats.
spec fn are_alike(a: [Row], b: [Row]) -> Bool {
  have_same_rows(a, b) and if are_in_whole_seconds(a) { is_permutation(a, b) }
}

proof fn same_versions(a: [Text], a_rows: [Row], b: [Text], b_rows: [Row]) {
  require a.strictly_sorted((x, y) => x < y), b.strictly_sorted((x, y) => x < y)
  require are_versions_of(a, a_rows), are_versions_of(b, b_rows), are_alike(a_rows, b_rows)

  claim identical(a, b)
}

proof fn same_devices(a: [Device], a_rows: [Row], b: [Device], b_rows: [Row], versions: [Text]) {
  require a.strictly_sorted((x, y) => x.name < y.name), b.strictly_sorted((x, y) => x.name < y.name)
  require are_devices_of(a, a_rows, versions), are_devices_of(b, b_rows, versions)
  require are_alike(a_rows, b_rows)

  claim identical(a, b)

  devices_are_in_both(a, a_rows, b, b_rows, versions)

  // The other way round too, so the lists have the same members.
  devices_are_in_both(b, b_rows, a, a_rows, versions)
  same_members_sorted(a, b, (x, y) => x.name < y.name)
}

proof fn devices_are_in_both(
  a: [Device],
  a_rows: [Row],
  b: [Device],
  b_rows: [Row],
  versions: [Text],
) {
  require are_devices_of(a, a_rows, versions), are_devices_of(b, b_rows, versions)
  require are_alike(a_rows, b_rows)

  claim every own in a {
    any other in b { identical(own, other) }
  }

  prove every own in a {
    every other in b {
      if own.name == other.name { identical(own, other) }
    }
  } by {
    same_device(own, a_rows, other, b_rows, versions)
  }
}

proof fn same_device(a: Device, a_rows: [Row], b: Device, b_rows: [Row], versions: [Text]) {
  require a.name == b.name, are_alike(a_rows, b_rows)
  require is_device_of(a, a_rows, versions), is_device_of(b, b_rows, versions)

  claim identical(a, b)

  same_events_same_order(a.events, b.events)

  // Only events that are the same can tie, so they have just one sorted order.
  if are_in_whole_seconds(a_rows) {
    prove is_permutation(a.events, b.events)
    permutation_sorted(a.events, b.events, (x, y) => goes_before(x, y, a.events))
  } else {
    same_members_sorted(a.events, b.events, (x, y) => goes_before(x, y, a.events))
  }
}
