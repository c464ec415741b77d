import ./fixtures { Settings, analyze, calm_start, several, small, story }

// Two devices that are cut off at 10s, and whose version 1.0 has a measured retry.
fn one_fault() -> List<Text> {
  calm_start() + several(2, "a", "10 disconnect, 11 auto, 11 refusal, 13 auto")
}

// Returns the victims of the first fault, other than those two.
fn others(rows: [Text]) -> Victims {
  victims = of(analyze(one_fault() + rows, Settings { ..small, stable: 2s }), 0)
  expect victims.replayed[..2] == [Victim { start: 0s, version: 0 }; 2]
  Victims { ..victims, replayed: victims.replayed[2..] }
}

fn one(start: Elapsed, version: Version = 0) -> Victims {
  Victims { replayed: [Victim { start, version }] }
}

test "a device starts at its disconnect row, or else when the fault was seen" {
  expect others(story("b", "10.5 disconnect, 20 auto")) == one(500ms)
  expect others(story("b", "5 heartbeat, 25 disconnect, 26 auto")) == one(15s)
  expect others(story("b", "5 heartbeat, 25 auto")) == one(0s)
}

test "a device that lost no connection to the fault is neither replayed nor left out" {
  parts = each("15 heartbeat, 25 disconnect, 26 auto", "11 auto", "3 disconnect, 11 auto")
  expect others(story("b", parts)) == Victims {}
}

test "a device is replayed once, from its first loss to the fault, even if that's a relapse" {
  twice = "10.1 disconnect, 10.2 auto, 10.3 catchup, 10.4 disconnect, 12 auto"
  expect others(story("b", twice)) == one(100ms)
  expect others(story("b", "3 disconnect, 9 auto, 9.5 catchup, {twice}")) == one(100ms)
}

test "a device is replayed once, even if the fault began two of its episodes" {
  rows = story("b", "10.1 disconnect, 10.2 auto, 10.3 catchup, 10.4 heartbeat")
    + story("b", "10.5 disconnect, 12 auto")
  found = analyze(one_fault() + rows, Settings { ..small, stable: 100ms })
  expect found.journeys.count(journey => faults.origin(found.faults, journey) == :fault(0)) == 4
  expect of(found, 0).replayed.map(victim => victim.start) == [0s, 0s, 100ms]
}

test "a device's version is that of its next attempt, whoever made it" {
  measured =
    story("c", "30 disconnect, 31 auto", "2.0") + story("d", "50 disconnect, 51 auto", "2.0")
  rows = story("b", "8 auto, 9 catchup, 10 disconnect, 15 auto")
    + story("b", "12 {each("auto", "user")}", "2.0")
  expect others(rows + measured) == one(0s, version: 1)
}

test "a device is left out if its episode has no next attempt, or its version no measured retry" {
  rows = each(
    story("b", "8 auto, 9 catchup, 10 disconnect"),
    story("b", "10 disconnect, 11 catchup, 14 heartbeat, 30 disconnect, 31 auto"),
    story("b", "10 disconnect, 11 auto", "2.0"),
  )
  expect others(rows) == Victims { left_out: 1 }
}
