import ./fixtures {
  all_members, analyze, at, attempt_row, calm_start, doubling, herd, jitter, row, several, small,
}

fn crowds_in(rows: [Text]) -> List<Crowd> { analyze(rows).crowds }
fn sizes(rows: [Text]) -> List<Int> { crowds_in(rows).map(crowd => crowd.count_devices()) }

fn lockstep(version: Str, devices: Int, start: Duration = 20s) -> List<Text> {
  herd(version, devices, 5, (_, retry) => doubling(retry), start)
}

test "devices in lockstep are a crowd, if there are enough of them" {
  [crowd] = crowds_in(lockstep("1.0", 10)) else panic("there's one crowd")
  expect crowd.beats == [21s, 23s, 27s, 35s, 51s].map(offset => at(offset))
  expect all_members(crowd).size == 10 and not crowd.scattered()
  expect sizes(lockstep("1.0", 9)).is_empty()
}

test "devices with jitter aren't a crowd, however many keep pace by chance" {
  base = each(4, 1)
  jittered =
    herd("2.0", 1000, 6, (device, retry) => jitter(doubling(retry) / base, device, retry), 20s)
  expect sizes(jittered + lockstep("1.0", 30)) == [30]
}

test "versions with the same backoff are one crowd, and those with another are their own" {
  fixed = herd("3.0", 12, 5, (_, retry) => if retry == 1 { 1s } else { 5s }, 20s)
  expect sizes(lockstep("1.0", 10) + lockstep("1.1", 15) + fixed).sorted() == [12, 25]
}

test "one version that's hit twice makes two crowds" {
  expect sizes(lockstep("1.0", 10) + lockstep("1.0", 15, start: 30s)) == [10, 15]
}

test "a crowd is found even if its retries run together into one wave" {
  found = analyze(herd("1.0", 20, 30, (_, _) => 500ms, 20s))
  expect found.waves.size == 1 and found.crowds.map(crowd => crowd.beats.size) == [30]
}

test "a crowd ends when its jitter starts" {
  rows = herd(
    "1.0",
    40,
    6,
    (device, retry) => if retry < 5 { 3s } else { jitter(1m, device, retry) },
    20s,
  )
  expect crowds_in(rows).map(crowd => (crowd.beats.size, crowd.scattered())) == [(4, true)]
}

test "a device is a member for as long as it keeps pace" {
  start = "20 disconnect, 21 auto, 23 auto"
  [crowd] = crowds_in(
    several(20, "a", "{start}, 27 auto, 35 auto")
      + several(2, "connects", "{start}, 27 auto, 28 catchup")
      + several(1, "late", "{start}, 27 auto, 45 auto")
      + several(1, "strays early", "{start}, 31 auto, 35 auto")
  ) else panic("there's one crowd")
  expect all_members(crowd).map(member => member.times.size) == List.filled(20, 4) + [3, 3, 3]
}

test "two attempts together aren't a crowd, and nor are people who open the app" {
  expect sizes(several(20, "a", "20 disconnect, 21 auto, 25 auto")).is_empty()
  expect sizes(several(20, "a", "20 disconnect, 21 user, 25 user, 29 user")).is_empty()
}

test "devices that connect and are cut off again start afresh, as a second crowd" {
  first = "20 disconnect, 21 auto, 23 auto, 27 auto, 28 catchup"
  crowds = crowds_in(several(10, "a", "{first}, 40 disconnect, 41 auto, 43 auto, 47 auto"))
  expect crowds.map(crowd => (crowd.beats[0], crowd.beats.size)) == [(at(21s), 3), (at(41s), 3)]
}

test "a crowd holds while three quarters of it wait within a window of each other" {
  (keeping, wait, beats) = each((5, "36", 4), (4, "36", 3), (5, "36.001", 3))
  start = "20 disconnect, 21 auto, 23 auto, 27 auto"
  crowds = crowds_in(
    several(keeping, "a", "{start}, 35 auto")
      + several(25, "b", "{start}, {wait} auto")
      + several(10, "c", "{start}, 50 auto")
  )
  expect crowds.map(crowd => (crowd.beats.size, crowd.scattered())) == [(beats, beats == 3)]
}

test "a crowd has only scattered if a crowd's worth of it were still retrying" {
  (others, scattered) = each((5, true), (4, false))
  start = "20 disconnect, 21 auto, 23 auto, 27 auto"
  crowds = crowds_in(
    several(5, "a", "{start}, 35 auto")
      + several(others, "b", "{start}, 50 auto")
      + several(1, "c", start)
  )
  expect crowds.map(crowd => crowd.scattered()) == [scattered]
}

test "two versions are one crowd if three of their beats are within a window" {
  (last, expected) = each(("28", 1), ("28.001", 2))
  rows = several(10, "a", "20 disconnect, 21 auto, 23 auto, 27 auto", "1.0")
    + several(10, "b", "20 disconnect, 21 auto, 23 auto, {last} auto", "2.0")
  expect crowds_in(rows).size == expected
}

test "a version that falls in with a crowd's later beats joins it" {
  beats = each("25.2 auto, 29.2 auto, 33.2 auto", "24.8 auto, 28.8 auto, 32.8 auto")
  rows = several(10, "a", "20 disconnect, 21 auto, 25 auto, 29 auto, 33 auto", "1.0")
    + several(10, "b", "20 disconnect, {beats}", "2.0")
  expect sizes(rows) == [20]
}

test "devices that only fall into step at their second retry are a crowd" {
  // The server holds each first retry, and then refuses them all at once.
  rows = [21, 22, 23, 24].flat_map(first => {
    several(10, "{first}-", "20 disconnect, {first} auto, 30 refusal, 32 auto, 36 auto, 44 auto")
  })

  expect crowds_in(rows).map(crowd => (all_members(crowd).size, crowd.beats))
    == [(40, [at(32s), at(36s), at(44s)])]
}

type Few = Int where 0 <= it <= 3
type Beats = Int where 3 <= it <= 6

test "each run of attempts in step is a crowd, whatever came before it" (runs: [(Few, Beats); 2]) {
  // All of them are in one wave, and then they take turns at being apart and in step.
  var rows = several(20, "d", "20 disconnect, 21 auto"), now = 21s, expected = List<List<Moment>>()
  for (apart, beats) in runs {
    for _ in 0..=apart {
      for device in 0..20 {
        rows.push(attempt_row(now + 1s + jitter(30s, device, now.seconds()), "d{device}", "1.0"))
      }

      now += 40s
    }

    times = List.filled_by(beats, beat => now + 5s * beat)
    for time in times {
      for device in 0..20 { rows.push(attempt_row(time, "d{device}", "1.0")) }
    }

    expected.push(times.map(time => at(time)))
    now += 5s * beats
  }

  expect crowds_in(rows).map(crowd => (all_members(crowd).size, copy crowd.beats))
    == expected.map(beats => (20, copy beats))
}

type FirstBeat = Int where 0 <= it <= 1
type LastBeat = Int where 4 <= it <= 6

// Ten devices on one version make the attempts `first..=last` of a beat that all versions share.
// Then they scatter, or get in.
type Script { first: FirstBeat, last: LastBeat, scatters: Bool }

fn group_rows(version: Str, group: Script, gap: Duration) -> List<Text> {
  var rows = List<Text>()
  for device in 0..10 {
    name = "{version}/{device}"
    for beat in group.first..=group.last { rows.push(attempt_row(20s + gap * beat, name, version)) }
    end = 20s + gap * group.last
    rows.push(
      if group.scatters {
        attempt_row(end + 10s + 3s * device, name, version)
      } else {
        row(end, name, "catchup")
      }
    )
  }

  rows
}

test "groups in step are joined, unless one scatters while the other keeps together" (
  groups: [Script; 4],
) {
  gap = each(4s, 700ms)
  rows = List.filled_by(groups.size, version => group_rows("{version}", groups[version], gap))
  crowds = crowds_in(calm_start() + rows.join([]))
  expect crowds.sum(crowd => all_members(crowd).size) == 40

  // A group that scattered made its crowd's last attempt.
  for crowd in crowds {
    for joined in crowd.groups {
      group = groups[joined.version]
      if group.scatters { expect crowd.beats.last() == at(20s + gap * group.last) }
    }
  }

  // Nothing else keeps two crowds apart.
  by_end = crowds.sorted_by(crowd => crowd.beats[crowd.beats.size - 1])
  for next in 1..by_end.size {
    shorter = by_end[next - 1]
    expect shorter.beats.last() != by_end[next].beats.last()
    expect shorter.groups.any(joined => groups[joined.version].scatters)
  }
}

// Returns the rows of devices that begin `apart` from each other, from 20s on. They all wait alike,
// and each attempt is refused.
fn staggered(version: Str, devices: Int, apart: Duration, waits: [Duration]) -> List<Text> {
  var rows = calm_start()
  for device in 0..devices {
    var now = 20s + apart * device
    for wait in [0s] + waits {
      now += wait
      rows.push(attempt_row(now, "{version}/{device}", version))
      rows.push(row(now + 50ms, "{version}/{device}", "refusal"))
    }
  }

  rows
}

test "devices that are spread evenly over their whole wait are no crowd" {
  found = analyze(staggered("1.0", 2000, 15ms, [30s, 30s, 30s, 30s]))
  expect found.waves.size == 1 and found.crowds.is_empty()
}

type Devices = Int where 2 <= it <= 60
type Pause = Int where 1 <= it <= 12

test "devices that wait alike are a crowd just if they come in a bunch" (
  devices: Devices,
  pauses: [Pause; 3],
) {
  // Four begin in each second, and all have tried before any tries again.
  waits = pauses[..].map(pause => 250ms * devices + 1s * pause)
  found = analyze(staggered("1.0", devices, 250ms, waits), small)
  middle_half = 250ms * ((devices * 3).ceil_div(4) - devices.ceil_div(4))
  is_bunch = middle_half <= 1s or waits.any(wait => middle_half * 3 <= wait)
  expected: List<Int> = if is_bunch { [devices] } else { [] }
  expect found.crowds.map(crowd => all_members(crowd).size) == expected
}

test "a group whose middle half is just a window is a crowd, however short its waits" {
  (apart, crowds) = each((250ms, 1), (251ms, 0))
  expect analyze(staggered("1.0", 8, apart, [2s, 2s]), small).crowds.size == crowds
}

test "each version's group is judged before any are joined" {
  // These have the same beats as the middle of the steady ones.
  bunch = several(10, "b", "35 auto, 65 auto, 95 auto", "2.0")
  expect sizes(staggered("1.0", 2000, 15ms, [30s, 30s]) + bunch) == [10]
}

test "a steady load becomes a crowd when a stalled server brings it together" {
  rows =
    staggered("1.0", 600, 50ms, [30s, 30s]) + several(600, "1.0/", "120 auto, 150 auto, 180 auto")
  expect crowds_in(rows).map(crowd => (all_members(crowd).size, crowd.beats))
    == [(600, [at(120s), at(150s), at(180s)])]
}
