import ./episodes { Rules }
import ./fixtures {
  at, attempt_row, doubling, herd, jitter, log_of, row, rows_that_count, several, story,
  without_fractions,
}
import ./history

fn rhythms_of(rows: [Text], min_crowd: CrowdSize = 10) -> List<Rhythm> {
  log = log_of(rows)
  infer(history.rebuild(log, Rules { stable: 60s, silence: 90s }), log, min_crowd)
}

fn spread_of(retries: Int, delay: fn(Int, Int) -> Duration) -> Spread {
  rhythms_of(herd("1.0", 40, retries, delay))[0].spread
}

test "each version is measured apart" {
  rhythms = rhythms_of(
    herd("b", 5, 3, (_, retry) => doubling(retry)) + herd("a", 8, 1, (device, _) => 1s * device)
  )
  expect rhythms.map(rhythm => rhythm.version) == ["a", "b"]
  delays = List.filled_by(8, device => 1s * device)
  expect rhythms[0].steps == [Step { number: 1, devices: 8, median: 3s, middle_half: 4s, delays }]
  expect rhythms[1].steps.map(step => step.median) == [1s, 2s, 4s]
}

test "timer noise and a few sleeping phones don't pass for jitter" {
  expect spread_of(5, (device, retry) => doubling(retry) + jitter(80ms, device, retry)) == :lockstep
  expect spread_of(5, (device, retry) => if device < 6 { 10m } else { doubling(retry) })
    == :lockstep
}

test "jitter at any retry spreads a version out" {
  expect spread_of(5, (device, retry) => jitter(doubling(retry), device, retry)) == :jittered
  expect spread_of(5, (device, retry) => 5m + jitter(5s, device, retry)) == :jittered
  only = each(1, 5)
  expect spread_of(5, (device, retry) => if retry == only { jitter(9s, device, retry) } else { 1s })
    == :jittered
}

test "a few stragglers don't clear a version" {
  rows = herd("1.0", 60, 3, (_, _) => 1s)
    + herd("1.0", 5, 4, (device, _) => 1s * (device + 1), start: 1h)
  expect rhythms_of(rows)[0].spread == :lockstep
}

test "no version is accused on thin evidence" {
  expect spread_of(1, (_, _) => 1s) == :unknown
  expect rhythms_of(herd("1.0", 4, 5, (_, _) => 1s))[0].spread == :unknown

  // One device that reconnects over and over is still one device.
  flapping = List.filled_by(9, n => story("a", "{n}0 disconnect, {n}1 auto, {n}2 auto")).join([])
  expect rhythms_of(flapping)[0].steps.is_empty()
}

test "opening the app never changes the rhythm" (opens: List<(u8, u16, Bool)>) {
  rows = herd("1.0", 6, 3, (device, retry) => doubling(retry) + jitter(1s, device, retry))
  var extra = List<Text>()
  for (device, wait, is_followed) in opens {
    // All six devices have made their three retries within a minute.
    name = "1.0/0s/{device % 8}"
    when = 1m + 10ms * wait
    extra.push(attempt_row(when, name, "1.0", "user"))
    extra.push(row(when, name, "refusal"))
    if is_followed { extra.push(attempt_row(when + 1s, name, "1.0")) }
  }

  prompted = rows_that_count(rows + extra).count(text => text.ends_with(",user"))
  rhythm = rhythms_of(rows + extra)[0]
  expect rhythm.steps == rhythms_of(rows)[0].steps and rhythm.prompted == prompted
}

test "people who open the app don't make a version look jittered" {
  var rows = herd("1.0", 10, 3, (_, retry) => doubling(retry))
  for device in 0..30 {
    rows += story(
      "impatient {device}",
      "0 disconnect, 1 auto, 1 refusal, {2 + device} user, 40 auto",
    )
  }

  rhythm = rhythms_of(rows)[0]
  expect rhythm.spread == :lockstep and rhythm.steps.map(step => step.devices) == [40, 10, 10]
}

test "devices that got in for a moment, unseen, don't make a version look jittered" {
  start = "0 disconnect, 1 auto, 1 refusal, 3 auto, 3 refusal, 7 auto"
  rhythm = rhythms_of(
    several(10, "refused", "{start}, 7 refusal, 15 auto") + several(10, "got in", "{start}, 9 auto")
  )[0]
  expect rhythm.spread == :lockstep and rhythm.steps.map(step => step.median) == [1s, 2s, 4s, 8s]
}

test "a server that answers nobody still shows the rhythm" {
  rhythm = rhythms_of(several(10, "a", "0 disconnect, 1 auto, 3 auto, 7 auto"))[0]
  expect rhythm.spread == :lockstep and rhythm.steps.map(step => step.median) == [1s, 2s, 4s]
}

test "a small log can be measured by asking for small crowds" {
  expect rhythms_of(herd("1.0", 3, 5, (_, _) => 1s), min_crowd: 3)[0].spread == :lockstep
}

test "retries after an unanswered one count only if they're over 90% of the later ones" {
  (unanswered, devices) = each((45, 5), (46, 51))
  rows = several(5, "refused", "0 disconnect, 1 auto, 1 refusal, 3 auto")
    + several(unanswered, "unanswered", "0 disconnect, 1 auto, 3 auto")
  expect rhythms_of(rows)[0].steps.map(step => step.devices) == [5 + unanswered, devices]
}

test "a retry has a say if it has a tenth as many devices as the commonest" {
  (others, spread) = each((45, Spread.jittered), (46, Spread.lockstep))
  rows = herd("1.0", others, 2, (_, _) => 1s) + herd(
    "1.0",
    5,
    3,
    (device, retry) => if retry == 3 { 1s * (device + 1) } else { 1s },
    start: 1h,
  )
  expect rhythms_of(rows)[0].spread == spread
}

test "a retry after the first is rare if it has under a tenth as many devices as the commonest" {
  cases: List<(List<Int>, List<Int>)> = [
    ([50, 50, 5], [1, 2, 3]),
    ([51, 51, 5], [1, 2]),
    ([51, 5, 51], [1, 3]),
    // The first retry neither is rare nor makes another so.
    ([5, 900, 90], [1, 2, 3]),
    ([900, 5, 5], [1, 2, 3]),
    ([900], [1]),
  ]
  (devices, usual) = each(cases)
  steps = List.filled_by(devices.size, index => {
    Step { number: index + 1, devices: devices[index], median: 1s, middle_half: 0s }
  })

  rhythm = Rhythm { version: "1.0", attempts: 0, prompted: 0, steps, spread: :unknown }
  expect rhythm.steps_for_growth().map(step => step.number) == usual
}

test "jitter is a middle half that's over 5% of the median, kept between 100ms and 500ms" {
  (median, limit) = each((1s, 100ms), (4s, 200ms), (1m, 500ms))
  expect spread_of(2, (device, _) => median + limit * (device % 2)) == :lockstep
  expect spread_of(2, (device, _) => median + (limit + 1ms) * (device % 2)) == :jittered
}

test "a log that begins in the middle of a backoff doesn't clear a version" {
  // The first group's rows begin with its third retry.
  rhythm = rhythms_of(
    several(10, "under way", "7 auto, 7 refusal, 15 auto, 15 refusal, 31 auto")
      + herd("1.0", 10, 3, (_, retry) => doubling(retry), start: 40s)
  )[0]
  expect rhythm.spread == :lockstep and rhythm.steps.map(step => step.median) == [1s, 2s, 4s]
}

test "nor does a silent server that let some devices in for a moment" {
  start = "0 heartbeat, 1 auto, 3 auto, 7 auto"
  rows = several(10, "kept out", "{start}, 15 auto") + several(10, "got in", "{start}, 9 auto")
  expect rhythms_of(rows)[0].spread == :unclear
}

type Second = Int where 0 <= it <= 60

// Returns the rows of three groups that are cut off at these times, from `begins` on and without
// one kind of row.
fn partial_log(
  fault_times: [Second; 3],
  begins: Second,
  missing: Str,
  delay: fn(Int, Int) -> Duration,
) -> List<Text> {
  var rows = List<Text>()
  for group, time in fault_times {
    rows += herd("1.0", 40, 7, delay, start: 1s * time + 1ms * group)
  }

  rows.filter(text => text >= "{at(1s * begins)}" and not text.contains(",{missing},"))
}

test "wherever the log begins, a version spreads out only if it has jitter" (
  fault_times: [Second; 3],
  begins: Second,
) {
  missing = each("nothing", "disconnect", "refusal")
  exact = partial_log(fault_times, begins, missing, (_, retry) => doubling(retry))
  expect rhythms_of(exact)[0].spread != :jittered

  jittered = partial_log(fault_times, begins, missing, (device, retry) => {
    doubling(retry) + jitter(doubling(retry), device, retry)
  })

  expect rhythms_of(jittered)[0].spread == :jittered
}

// Each of these devices has one delay: 1s after a first loss, or 8s after a relapse.
fn first_retries(first_losses: Size, relapses: Size) -> List<Text> {
  several(first_losses, "a", "0 disconnect, 1 auto")
    + several(relapses, "b", "0 user, 1 disconnect, 9 auto")
}

test "delays after a relapse are left out if the others can be measured, and are a tenth" {
  (first_losses, relapses, devices) = each((5, 45, 5), (5, 46, 51), (4, 1, 5), (0, 5, 5))
  [step] = rhythms_of(first_retries(first_losses, relapses))[0].steps else panic("there's one")
  expect step.devices == devices and step.delays.size == devices
  expect step.may_be_mixed == (devices > first_losses and relapses >= 5)
}

test "that takes enough devices, but the tenth is of the delays" {
  twice = "0 user, 1 disconnect, 9 auto, 10 disconnect, 18 auto"
  expect rhythms_of(first_retries(5, 0) + several(23, "c", twice))[0].steps[0].devices == 28

  again = story("a0", "2 catchup, 62 heartbeat, 70 disconnect, 71 auto")
  expect rhythms_of(first_retries(4, 6) + again)[0].steps[0].devices == 10
}

test "delays that were numbered from a first row stay, but don't stand in for a first loss's" {
  (first_losses, devices) = each((5, 15), (4, 20))
  rows = several(first_losses, "a", "0 disconnect, 1 auto, 1 refusal, 3 auto")
    + several(6, "b", "0 user, 1 disconnect, 9 auto, 9 refusal, 25 auto")
    + herd("1.0", 10, 20, (_, _) => 2s).filter(text => not text.contains(",disconnect,"))
  expect rhythms_of(rows)[0].steps[1].devices == devices
}

type Devices = Int where 5 <= it <= 40
type RetryNumber = Int where 1 <= it <= 6

// These devices get in at one of their seven attempts, and are cut off again. Only some apps then
// begin their backoff afresh.
type Relapsing { devices: Devices, gets_in_at: RetryNumber, resets: Bool }

fn relapsing_rows(groups: [Relapsing], delay: fn(Int, Int) -> Duration) -> List<Text> {
  var rows = List<Text>()
  for index, group in groups {
    for device in 0..group.devices {
      name = "{index}/{device}"
      var now = 0s, retry = 0
      rows.push(row(now, name, "disconnect"))
      for attempt in 1..=7 {
        retry += 1
        now += delay(device, retry)
        rows.push(attempt_row(now, name, "1.0"))
        now += 500ms
        gets_in = attempt == group.gets_in_at
        rows.push(row(now, name, if gets_in { "disconnect" } else { "refusal" }))
        if gets_in and group.resets { retry = 0 }
      }
    }
  }

  rows
}

test "whatever an app does after a relapse, it spreads out only if it has jitter" (
  groups: [Relapsing; 3],
) {
  exact = relapsing_rows(groups, (_, retry) => doubling(retry))
  expect rhythms_of(exact)[0].spread != :jittered

  jittered = relapsing_rows(groups, (device, retry) => doubling(retry) * (device + 1))
  expect rhythms_of(jittered)[0].spread == :jittered
}

test "where enough devices had no relapse, every delay is the app's own for that retry" (
  groups: [Relapsing; 3],
) {
  rows = relapsing_rows(groups, (_, retry) => doubling(retry))
    + herd("1.0", 30, 7, (_, retry) => doubling(retry))
  rhythm = rhythms_of(rows)[0]
  expect rhythm.spread == :lockstep and rhythm.steps.size == 7
  expect rhythm.steps.all(step => step.delays.all(delay => delay == doubling(step.number)))
}

type Millis = Int where 1 <= it <= 40_000

// Returns the rows of devices that are cut off at different points in a second, with each time cut
// down to a whole second.
fn in_whole_seconds(delay: fn(Int, Int) -> Duration) -> List<Text> {
  rows = List.filled_by(40, device => {
    herd("1.0", 1, 3, (_, retry) => delay(device, retry), start: 25ms * device)
  })

  without_fractions(rows.join([]))
}

test "in whole seconds, a version is only said to spread out if it has jitter" (
  waits: [Millis; 3],
) {
  exact = in_whole_seconds((_, retry) => 1ms * waits[retry - 1])
  expect rhythms_of(exact)[0].spread != :jittered

  jittered =
    in_whole_seconds((device, retry) => 1s + 1ms * waits[retry - 1] + jitter(9s, device, retry))
  expect rhythms_of(jittered)[0].spread == :jittered
}

test "whole seconds are too coarse only if every retry that shows jitter is exactly 1s wide" {
  rounded = Step { number: 1, devices: 50, median: 2s, middle_half: 1s }
  wider = Step { number: 2, devices: 50, median: 4s, middle_half: 2s }
  cases: List<(List<Step>, Spread)> = [
    ([rounded], :too_coarse),
    ([rounded, wider], :jittered),
    // These wider retries have no say in the verdict.
    ([rounded, Step { ..wider, may_be_mixed: true }], :too_coarse),
    ([rounded, Step { ..wider, devices: 4 }], :too_coarse),
    ([Step { ..rounded, may_be_mixed: true }], :unclear),
  ]
  (steps, spread) = each(cases)
  expect judge_spread(steps, is_in_whole_seconds: true) == spread
}
