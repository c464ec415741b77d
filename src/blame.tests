import ./fixtures { analyze, several, story }

// The server falls at 20s, and these devices are back on it at 25s.
fn early_birds(then: Str) -> List<Text> {
  several(12, "early", "0 heartbeat, 20 disconnect, 25 auto, 26 catchup, {then}", "2.0")
}

// These make waves at 21s, 23s, 27s and 35s.
fn stampede() -> List<Text> {
  several(30, "herd", "20 disconnect, 21 auto, 23 auto, 27 auto, 35 auto")
}

test "the crowd in the wave before a second fault is blamed" {
  found = analyze(early_birds(each("36 disconnect", "30 heartbeat, 36 auto")) + stampede())
  [knockover] = found.knockovers else panic("the server fell once more")
  expect knockover.fault == 1 and knockover.devices == 30 and knockover.crowds == [(0, 30)]
  expect found.waves[knockover.wave].burst.start == found.log.start + 35s
}

test "a wave is blamed only if it came first, and by no more than the lead" {
  (fell_at, is_blamed) =
    each(("34.9", false), ("35", false), ("35.1", true), ("40", true), ("40.1", false))
  found = analyze(early_birds("{fell_at} disconnect") + stampede())
  expect found.faults.size == 2 and found.knockovers.size == Int(is_blamed)
}

test "of two waves in the run-up, the heavier is blamed" {
  late = several(10, "late", "20 disconnect, 37 auto")
  expect analyze(early_birds("38 disconnect") + stampede() + late).knockovers
      .map(each => each.devices)
    == [30]
}

test "a wave that the server only refuses isn't blamed" {
  expect analyze(early_birds("56 heartbeat") + stampede()).knockovers.is_empty()
}

test "a fault's own victims aren't blamed for it" {
  found = analyze(several(30, "a", "0 heartbeat, 21 auto") + story("b", "0 heartbeat, 20.2 auto"))
  expect found.faults.size == 1 and found.waves.size == 1 and found.knockovers.is_empty()
}

test "a wave that got in and then brought the server down is blamed, with or without a crowd" {
  found = analyze(several(30, "a", "20 disconnect, 25 user, 26 disconnect"))
  expect found.knockovers == [Knockover { fault: 1, wave: 0, devices: 30, crowds: [] }]
}

test "a log may begin after the first fault" {
  rows = several(30, "herd", "21 auto, 23 auto, 27 auto")
    + several(12, "up", "25 heartbeat, 28 disconnect")
  expect analyze(rows).knockovers
    == [Knockover { fault: 0, wave: 2, devices: 30, crowds: [(0, 30)] }]
}
