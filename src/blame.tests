import ./analysis { Analysis }
import ./fixtures { Settings, all_members, analyze, drawn_rows, seconds, several, small, story }

// The server falls at 20s, and these devices are back on it at 25s.
fn early_birds(then: Str) -> List<Text> {
  several(12, "early", "0 heartbeat, 20 disconnect, 25 auto, 26 catchup, {then}", "2.0")
}

// These make waves at 21s, 23s, 27s and 35s.
fn stampede() -> List<Text> {
  several(30, "herd", "20 disconnect, 21 auto, 23 auto, 27 auto, 35 auto")
}

test "the crowd in the wave before a second fault is blamed" {
  found = analyze(early_birds(each("36 disconnect", "30 heartbeat, 36 auto")) + stampede())
  [knockover] = found.knockovers else panic("the server fell once more")
  expect knockover.fault == 1 and knockover.devices == 30 and knockover.crowds == [(0, 30)]
  expect found.waves[knockover.wave].burst.start == found.log.start + 35s
}

test "a wave is blamed only if it came first, and by no more than the lead" {
  (fell_at, is_blamed) =
    each(("34.9", false), ("35", false), ("35.1", true), ("40", true), ("40.1", false))
  found = analyze(early_birds("{fell_at} disconnect") + stampede())
  expect found.faults.size == 2 and found.knockovers.size == Int(is_blamed)
}

test "of two waves in the run-up, the heavier is blamed" {
  late = several(10, "late", "20 disconnect, 37 auto")
  expect analyze(early_birds("38 disconnect") + stampede() + late).knockovers
      .map(each => each.devices)
    == [30]
}

test "a wave that the server only refuses isn't blamed" {
  expect analyze(early_birds("56 heartbeat") + stampede()).knockovers.is_empty()
}

test "a fault's own victims aren't blamed for it" {
  found = analyze(several(30, "a", "0 heartbeat, 21 auto") + story("b", "0 heartbeat, 20.2 auto"))
  expect found.faults.size == 1 and found.waves.size == 1 and found.knockovers.is_empty()
}

test "a wave that got in and then brought the server down is blamed, with or without a crowd" {
  found = analyze(several(30, "a", "20 disconnect, 25 user, 26 disconnect"))
  expect found.knockovers == [Knockover { fault: 1, wave: 0, devices: 30, crowds: [] }]
}

test "a log may begin after the first fault" {
  rows = several(30, "herd", "21 auto, 23 auto, 27 auto")
    + several(12, "up", "25 heartbeat, 28 disconnect")
  expect analyze(rows).knockovers
    == [Knockover { fault: 0, wave: 2, devices: 30, crowds: [(0, 30)] }]
}

test "a crowd is named only if a crowd's worth of its members were recovering" {
  // The unseen members' first rows come after the last heartbeat, so they don't count.
  known = each(9, 10)
  found = analyze(
    several(known, "herd", "20 disconnect, 21 auto, 23 auto, 27 auto")
      + several(5, "unseen", "21 auto, 23 auto, 27 auto")
      + several(10, "other", "20 disconnect, 27 user")
      + several(12, "up", "20.5 heartbeat, 28 disconnect")
  )
  expect found.crowds.map(crowd => all_members(crowd).size) == [known + 5]
  named: List<(Size, Int)> = if known == 10 { [(0, 10)] } else { [] }
  expect found.knockovers == [Knockover { fault: 1, wave: 2, devices: known + 10, crowds: named }]
}

type Tenths = Int where 1 <= it <= 30

// A device that's cut off at 10s. Its last heartbeat was `quiet` before that, and it retries after
// each wait. The second retry may get in.
type Victim { quiet: Tenths, waits: (Tenths, Tenths), gets_in: Bool }

test "one fault is never a knock-over, wherever the log begins" (
  victims: List<Victim>,
  late: Tenths,
) {
  // One device's disconnection is logged late, and another device stays connected throughout.
  var rows = story("late", "9 heartbeat, {seconds(100 + late)} disconnect")
  for tenths in 70..=170 by 5 { rows.append(story("up", "{seconds(tenths)} heartbeat")) }
  for index, victim in victims {
    first = 100 + victim.waits.0
    second = first + victim.waits.1
    rows.append(story("v{index}", "{seconds(100 - victim.quiet)} heartbeat"))
    rows.append(story("v{index}", "{seconds(first)} auto, {seconds(first)} refusal"))
    rows.append(story("v{index}", "{seconds(second)} auto"))
    if victim.gets_in { rows.append(story("v{index}", "{seconds(second)} catchup")) }
  }

  rows.sort()  // Each row begins with its time.
  for start in 0..rows.size { expect analyze(rows[start..], small).knockovers.is_empty() }
}

// No heartbeat exposes these rows as late, so they're believed. README.md gives that limit.
test "late disconnect rows that pass for a second fault are blamed like any other" {
  found = analyze(
    story("up", "7 heartbeat")
      + several(2, "quick", "9.9 heartbeat, 10.1 auto")
      + story("slow", "9.9 heartbeat, 12.1 auto")
      + several(2, "late", "9 heartbeat, 12.7 disconnect"),
    small,
  )
  expect found.faults.map(fault => (fault.losses, fault.logged)) == [(3, 0), (2, 2)]
  expect found.knockovers == [Knockover { fault: 1, wave: 0, devices: 2, crowds: [] }]
}

// The functions from here on are a slow model of the rules in README.md and NOTES.md.

// Whether a connection that the fault cut had a heartbeat or a catch-up after this time, and before
// the fault was seen.
fn held_after(found: Analysis, fault: Size, time: Moment) -> Bool {
  found.journeys.any(journey => journey.losses.any(loss => {
    events = found.log.devices[journey.device].events[..loss.position]
    opened = events.find_last_where(event => event.kind is not :heartbeat | :catchup) else -1
    faults.cause(found.faults, loss) == :fault(fault)
      and events[opened + 1..].any(event => time < event.at < found.faults[fault].burst.start)
  }))
}

fn is_in_run_up(found: Analysis, fault: Size, wave: Size, time: Moment) -> Bool {
  seen = found.faults[fault].burst.start
  found.waves[wave].burst.covers(time) and seen - 5s <= time < seen
}

fn recovering_devices(found: Analysis, fault: Size, wave: Size) -> Set<Size> {
  counted = found.journeys.filter(journey => {
    journey.attempts.any(attempt => is_in_run_up(found, fault, wave, attempt.at))
      and match faults.origin(found.faults, journey) {
        :fault(earlier) => earlier < fault
        :unseen => held_after(found, fault, journey.began)
        :isolated => false
      }
  })

  Set.of(counted.map(journey => journey.device))
}

fn plain_crowds(
  found: Analysis,
  fault: Size,
  wave: Size,
  recovering: Set<Size>,
) -> List<(Size, Int)> {
  var named = List<(Size, Int)>()
  for index, crowd in found.crowds {
    came = all_members(crowd)
      .filter(member => member.times.any(at => is_in_run_up(found, fault, wave, at)))
    devices = recovering.count(device => came.any(member => member.device == device))
    if devices >= found.together.min_crowd { named.push((index, devices)) }
  }

  named.sorted_by(((index, devices)) => (-devices, index))
}

fn plain_blame(found: Analysis) -> List<Knockover> {
  var blamed = List<Knockover>()
  for fault in 0..found.faults.size {
    brought = List.filled_by(found.waves.size, wave => recovering_devices(found, fault, wave))
    most = brought.map(devices => devices.size).max() else continue
    if most < found.together.min_crowd { continue }
    wave =
      brought.find_last_where(devices => devices.size == most) else panic("one brought the most")
    named = plain_crowds(found, fault, wave, brought[wave])
    blamed.push(Knockover { fault, wave, devices: most, crowds: named })
  }

  blamed
}

test "the blame agrees with a plain model" (seed: Int) {
  found = analyze(drawn_rows(seed), Settings { ..small, stable: each(500ms, 60s) })
  expect found.knockovers == plain_blame(found)
}

test "a wave of first retries doesn't hide the fault that it causes" {
  // The first fault left no disconnect rows, so these 30 only show it when they retry.
  early = several(each(12, 40), "early", "0 heartbeat, 21 auto, 22 catchup, 32.6 disconnect")
  found = analyze(early + several(30, "slow", "0 heartbeat, 32 auto, 32.1 refusal"))
  expect found.faults.map(fault => fault.burst.start - found.log.start) == [21s, 32600ms]
  expect found.knockovers == [Knockover { fault: 1, wave: 1, devices: 30, crowds: [] }]
}

type Group = Int where 10 <= it <= 40

test "a second fault is found when it happens, and blamed, whenever the first one shows" (
  early: Group,
  slow: Group,
  delay: Tenths,
) {
  fell_at = seconds(320 + delay)
  cut = "{fell_at} {each("disconnect", "auto")}"

  // The slow devices may get in, and be the second fault's only victims.
  (early_end, slow_end) = each((cut, "32 refusal"), ("40 heartbeat", "32 catchup, {cut}"))
  found = analyze(
    several(early, "early", "0 heartbeat, 21 auto, 22 catchup, {early_end}")
      + several(slow, "slow", "0 heartbeat, 32 auto, {slow_end}")
  )
  expect found.faults.map(fault => fault.burst.start - found.log.start)
    == [21s, 32s + 100ms * delay]
  expect found.knockovers.map(blamed => (blamed.fault, blamed.devices)) == [(1, slow)]
}
