import ./events { Kind }
import ./fixtures { at, log_of, story }

fn morning() -> Log {
  log_of(
    story("a", "0.5 heartbeat, 1 disconnect, 2 auto, 2 refusal, 3 auto")
      + story("b", "0.5 heartbeat, 4 heartbeat")
      + story("c", "2.5 catchup")
  )
}

// Describes each device by its name and the number of its events.
fn sizes(log: Log) -> Text {
  log.devices.map(device => "{device.name}{device.events.size}").join(" ")
}

test "a stretch has the events at or after its start, and before its end" {
  (stretch, expected, start, end) = each(
    (Stretch { from: at(1s), until: at(3s) }, "a3 c1", 1s, 2.5s),
    (Stretch { from: at(1s + 1us), until: at(3s + 1us) }, "a3 c1", 2s, 3s),
    (Stretch { from: at(3s) }, "a1 b1", 3s, 4s),
    (Stretch { until: at(2s) }, "a2 b1", 0.5s, 1s),
    (Stretch { until: at(4s) }, "a5 b1 c1", 0.5s, 3s),
  )
  part = stretch.part_of(morning())
  expect sizes(part) == expected and stretch.count_devices(morning()) == part.devices.size
  expect part.start == at(start) and part.end == at(end)
}

test "a stretch that takes in the whole log leaves it as it is" {
  stretch = each(Stretch {}, Stretch { from: at(0.5s), until: at(4s + 1us) })
  expect stretch.part_of(morning()) == morning()
}

test "a disconnect's place among its ties goes by the next time, even after the stretch" {
  (next, last) = each(("heartbeat", Kind.heartbeat), ("auto", Kind.disconnect))
  log = log_of(story("a", "1 disconnect, 1 heartbeat, 2 {next}"))
  expect Stretch { until: at(2s) }.part_of(log).devices[0].events.last()?.kind == last
}

test "a stretch between the events has no devices" {
  expect Stretch { from: at(3.5s), until: at(4s) }.count_devices(morning()) == 0
}

test "a stretch is only in whole seconds if its log is" {
  expect not Stretch { from: at(3s) }.part_of(morning()).is_in_whole_seconds
  expect Stretch { from: at(1s) }.part_of(log_of(story("a", "0 auto, 1 auto"))).is_in_whole_seconds
}
