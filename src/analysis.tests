// These tests put generated logs through every stage, and look at what's printed.
import csv
import random
import time
import ./attempts { Retry }
import ./details
import ./events { Device, Event }
import ./fixtures {
  Settings, analyze, at, attempt_row, calm_start, drawn_rows, log_of, row, rows_that_count, several,
  small, story, without_fractions,
}
import ./report

type Word = disconnect | auto | user | refusal | catchup | heartbeat
type Few = Int where 0 <= it <= 3
type Pause = Int where 0 <= it <= 8

// Up to four devices do one thing together, a pause after whatever came before.
type Happening { word: Word, first_device: Few, more_devices: Few, version: Few, pause: Pause }

fn rows_of(happenings: [Happening]) -> List<Text> {
  var rows = calm_start(), now = 0s
  for happening in happenings {
    now += 500ms * happening.pause
    for device in happening.first_device..=happening.first_device + happening.more_devices {
      rows.push(match happening.word {
        :auto | :user =>
          attempt_row(now, "d{device}", "v{happening.version / 3}", happening.word.name)
        else => row(now, "d{device}", happening.word.name)
      })
    }
  }

  rows
}

// These logs are only seconds long, so recoveries and silences have to be short too.
const brisk = Settings { ..small, stable: 2s, silence: 3s }

fn episode_list(found: Analysis) -> Text {
  var listed = List<u8>()
  details.write_episodes(found, bytes => listed.extend(bytes))
  listed.utf8_lossy()
}

fn everything_printed(found: Analysis) -> Text {
  report.overview(found) + episode_list(found) + (details.device_paths(found, "d3") else "")
}

test "the order of the rows makes no difference" (happenings: List<Happening>, seed: u8) {
  rows = rows_of(happenings)
  var shuffled = copy rows, rng = random.new(seed)
  rng.shuffle(edit shuffled)
  expect everything_printed(analyze(shuffled, brisk)) == everything_printed(analyze(rows, brisk))
}

// Returns the rows, and then about a third of them again, some more than once.
fn with_repeats(rows: [Text], seed: Int) -> List<Text> {
  var rng = random.new(seed)
  rows + List.filled_by(rows.size / 3 + 1, _ => copy rows[rng.below(rows.size)])
}

test "unless a log is in whole seconds, giving any of its rows again changes no answer" (
  seed: Int,
) {
  // One fraction is enough, even in a disconnect row that's then ignored.
  rows = each(drawn_rows(seed), flapping_rows(seed))
    + story("odd", "3.000001 {each("heartbeat", "disconnect")}")
  expect everything_printed(analyze(with_repeats(rows, seed), brisk))
    == everything_printed(analyze(rows, brisk))
}

test "in whole seconds, every row counts" (seed: Int) {
  rows = with_repeats(flapping_rows(seed), seed)
  found = analyze(rows, brisk)
  expect report.overview(found).starts_with("{rows.size} events")
  expect found.journeys.sum(journey => journey.attempts.size)
    == rows.count(text => text.contains(",attempt,"))
}

test "each device's episodes have all of its attempts, once" (happenings: List<Happening>) {
  rows = rows_of(happenings)
  listed = csv.rows(episode_list(analyze(rows, brisk)), ',')
  for device in 0..7 {
    own = listed.filter(cells => cells[0] == "d{device}")
    expect own.sum(cells => cells[4].to_int() else panic("that's a count"))
      == rows_that_count(rows).count(text => text.contains(",d{device},attempt,"))
  }
}

test "any window gives a report" (happenings: List<Happening>, window: Duration) {
  if window > 0s {
    expect not everything_printed(analyze(rows_of(happenings), Settings { ..brisk, window }))
      .is_empty()
  }
}

test "times that are thousands of years apart give a report" {
  var rows = List<Text>()
  for device in 0..5 {
    for year in ["0000", "0001", "5000", "9999"] {
      rows.push("{year}-01-01T00:00:00Z,d{device},attempt,v,auto")
    }
  }

  expect everything_printed(analyze(rows, brisk)).contains("5 episodes, with 20 attempts")
}

test "names from the log can't send control codes to the terminal" {
  var rows = calm_start()
  for device in 0..5 {
    for at in [5s, 8s, 11s] { rows.push(attempt_row(at, "\u{1b}d{device}", "\u{1b}[2J")) }
  }

  found = analyze(rows, brisk)
  expect found.crowds.size == 1 and not report.overview(found).contains("\u{1b}")
  expect details.device_paths(found, "\u{1b}d0") is some(text) and not text.contains("\u{1b}")
}

// A slow model of the rule in README.md.
fn plainly_shows_lateness(own: [Event]) -> Bool {
  for position, event in own {
    next = own[position..].first_where(later => later.kind is not :disconnect) else continue
    if event.kind is :disconnect and next.kind is :heartbeat and next.at > event.at { return true }
  }

  false
}

// Up to six devices, whose rows are mostly disconnects and heartbeats, and often have the same
// time.
fn flapping_rows(seed: Int) -> List<Text> {
  words = [
    "disconnect", "disconnect", "heartbeat", "heartbeat", "auto", "user", "refusal", "catchup",
  ]
  var rng = random.new(seed), rows = List<Text>()
  for _ in 0..=rng.below(80) {
    rows.append(story("d{rng.below(6)}", "{rng.below(10)} {words[rng.below(words.size)]}"))
  }

  rows
}

fn report_sections(found: Analysis) -> Text {
  report.overview(found).cut_text("\n\n").1 else panic("a blank line ends the heading")
}

test "disconnect rows are all believed, or all ignored with a notice, as a plain model says" (
  seed: Int,
) {
  rows = flapping_rows(seed)
  found = analyze(rows, brisk)
  var expected = log_of(rows), notice = ""
  late = expected.devices.count(device => plainly_shows_lateness(device.events))
  if late >= 2 {
    notice = "Disconnect rows are ignored, since they came late for {late} devices."
    for edit device in expected.devices {
      device = Device(device.name, device.events.filter(event => event.kind is not :disconnect))
    }
  }

  expect found.log == expected
  overview = report.overview(found)
  expect overview.starts_with("{rows.size} event") and overview.lines()[2] == notice
}

test "a log with late disconnect rows gives the findings of one that has none" (seed: Int) {
  // These two show lateness, and their heartbeats begin and end both logs.
  rows = several(2, "late", "0 heartbeat, 5 disconnect, 10 heartbeat") + flapping_rows(seed)
  found = analyze(rows, brisk)
  without = analyze(rows.filter(text => not text.contains(",disconnect,")), brisk)
  expect report_sections(found) == report_sections(without)
  expect episode_list(found) == episode_list(without)
}

type Second = Int where 1 <= it <= 20

// A device that's cut off just after 0s, and stays connected once it's back.
type Survivor { back_at: Second, logged_at: Second }

test "after one fault, all who stay back recover, however late their losses are logged" (
  survivors: List<Survivor>,
) {
  // The first two make sure that a crowd's worth show lateness.
  all = List.filled(2, Survivor { back_at: 1, logged_at: 2 }) + survivors
  var rows = List<Text>()
  for index, survivor in all {
    back = Int(survivor.back_at)
    name = index.zero_pad(6)
    rows.append(story(name, "0 heartbeat, {back} auto, {back} catchup, {back + 3} heartbeat"))
    rows.append(story(name, "{survivor.logged_at} disconnect"))
  }

  found = analyze(rows, brisk)
  expect found.journeys.map(journey => journey.recovered_at)
    == all.map(survivor => some(at(1s * survivor.back_at + 2s)))
  expect found.faults.size <= 1 and found.knockovers.is_empty()
}

// A connection that lasts some tenths of a second, with a heartbeat this long before it's cut. The
// device's next attempt comes `wait` seconds after that.
type Tenths = Int where 0 <= it <= 25
type Session { lasts: Tenths, last_heartbeat: Tenths?, wait: Second }

test "in whole seconds too, each connection that's cut is one logged loss" (
  sessions: List<Session>,
) {
  var rows = story("a", "0 heartbeat, 1 disconnect"), now = 2s, cuts: List<Moment> = [at(1s)]
  for session in sessions {
    // The catch-up is in a later second than the attempt.
    cut = now + 1s + 100ms * session.lasts
    rows += [attempt_row(now, "a", "1.0"), row(now + 1s, "a", "catchup")]
    if session.last_heartbeat is some(tenths) {
      rows.push(row(max(cut - 100ms * tenths, now + 1s), "a", "heartbeat"))
    }

    rows.push(row(cut, "a", "disconnect"))
    cuts.push(at(1s * cut.seconds()))
    now = cut + 1s * session.wait
  }

  found = analyze(without_fractions(rows), brisk)
  expect found.journeys.flat_map(
    journey => journey.losses.map(loss => (loss.is_logged, loss.latest))
  ) == cuts.map(cut => (true, cut))
}

test "a server that closes each connection as it refuses it hasn't fallen again" {
  refused = "21 auto, 21.1 refusal, 21.1 disconnect, 23.1 auto, 23.2 refusal, 23.2 disconnect"
  found = analyze(several(2, "a", "20 disconnect, {refused}"), brisk)
  expect found.faults.size == 1 and found.knockovers.is_empty()
  expect found.waves.map(wave => (wave.connected, wave.refused)) == [(0, 2), (0, 2)]
}

type Millis = Int where 0 <= it <= 2

// A retry that's refused `answered` later, and whose connection is closed `closed` after that.
type Refused { wait: Second, answered: Millis, closed: Millis }

test "logging that refused connections were closed changes nothing in the report" (
  retries: List<Refused>,
) {
  var plain = List<Text>(), closings = List<Text>()
  for device in ["a", "b"] {
    var now = 10s
    plain.push(row(now, device, "disconnect"))
    for retry in retries {
      now += 1s * retry.wait
      plain.push(attempt_row(now, device, "1.0"))
      now += 1ms * retry.answered
      plain.push(row(now, device, "refusal"))
      closings.push(row(now + 1ms * retry.closed, device, "disconnect"))
    }
  }

  // A delay runs from the closing, so the rhythms may differ by that much.
  (found, expected) = (analyze(plain + closings, brisk), analyze(plain, brisk))
  expect report_sections(found).cut_text("RETRY").0 == report_sections(expected).cut_text("RETRY").0
  for index, attempt in found.journeys[0].attempts {
    closed = retries.get(index - 1)?.closed else 0
    expect attempt.retry
      == Retry { number: index + 1, delay: 1s * retries[index].wait - 1ms * closed, is_sure: true }
  }
}

test "a closing that begins a stretch sets no delay for the attempt that it came after" {
  rows = story("a", "1 auto, 1 refusal, 1 disconnect, 3 auto, 3 refusal, 3 disconnect, 7 auto")
  found = analyze(rows, brisk, Stretch { from: at(2s) })
  expect found.journeys[0].attempts.map(attempt => attempt.retry?.delay) == [none, some(4s)]
}

fn time_of(line: Str) -> Moment {
  time.parse(line.cut(',').0) else panic("a row begins with one")
}

// A stretch that begins at one of the rows, and ends at another or just after its start.
fn drawn_stretch(rows: [Text], seed: Int) -> (Moment, Moment) {
  var rng = random.stream(seed, 1)
  times = List.filled_by(2, _ => time_of(rows[rng.below(rows.size)])).sorted()
  (times[0], max(times[1], times[0] + 1us))
}

test "a stretch of a log with no disconnect rows gives what cutting the file by hand does" (
  seed: Int,
) {
  // The fractions keep both logs from being in whole seconds.
  rows = (drawn_rows(seed) + story("new", "22 auto, 24 auto", "0.9"))
    .filter(text => not text.contains(",disconnect,"))
    .map(text => text.replace("00Z,", "01Z,"))
  (from, until) = drawn_stretch(rows, seed)
  expect everything_printed(analyze(rows, brisk, Stretch { from, until }))
    == everything_printed(analyze(rows.filter(text => from <= time_of(text) < until), brisk))
}

test "nothing that's found in a stretch has an event from outside it" (seed: Int) {
  rows = each(drawn_rows(seed), flapping_rows(seed))
  (from, until) = drawn_stretch(rows, seed)
  found = analyze(rows, brisk, Stretch { from, until })
  inside = rows_that_count(rows).filter(text => from <= time_of(text) < until)
  expect report.overview(found).starts_with("{inside.size} event")
  expect found.journeys.sum(journey => journey.attempts.size)
    == inside.count(text => text.contains(",attempt,"))

  times = found.journeys.map(journey => journey.began)
    + found.journeys.filter_map(journey => journey.recovered_at)
    + found.journeys.flat_map(journey => journey.losses.map(loss => loss.earliest))
    + found.faults.map(fault => fault.burst.start)
    + found.faults.filter_map(fault => fault.last_held)
    + found.waves.map(wave => wave.burst.start)
    + found.crowds.flat_map(crowd => copy crowd.beats)
  expect times.all(moment => from <= moment < until)
}

// Each logged loss, by its device's name and its time.
fn logged_losses(found: Analysis) -> List<(Text, Moment)> {
  found.journeys.flat_map(journey => {
    name = found.log.devices[journey.device].name
    journey.losses.filter(loss => loss.is_logged).map(loss => (copy name, loss.latest))
  })
}

test "a stretch's disconnect rows are losses just if they are in the whole log" (seed: Int) {
  // With no heartbeats, no row is ignored.
  rows = flapping_rows(seed).map(text => text.replace("heartbeat", "refusal"))
  (from, until) = drawn_stretch(rows, seed)
  expect logged_losses(analyze(rows, brisk, Stretch { from, until }))
    == logged_losses(analyze(rows, brisk)).filter(loss => from <= loss.1 < until)
}

test "a stretch that takes in the whole log gives the same answer as none" (seed: Int) {
  rows = each(drawn_rows(seed), flapping_rows(seed))
  log = log_of(rows)
  stretch = Stretch { from: log.start - each(0s, 1h), until: log.end + each(1us, 1h) }
  expect everything_printed(analyze(rows, brisk, stretch))
    == everything_printed(analyze(rows, brisk))
}

test "a stretch's disconnect rows are ignored just if the whole log's are" (seed: Int) {
  rows = flapping_rows(seed)
  (from, until) = drawn_stretch(rows, seed)
  expect analyze(rows, brisk, Stretch { from, until }).ignored?.late_devices
    == analyze(rows, brisk).ignored?.late_devices
}

test "a fraction outside a stretch is enough to keep its repeats from counting" (seed: Int) {
  rows = flapping_rows(seed) + story("odd", "10.5 heartbeat")
  stretch = Stretch { until: at(10s) }
  expect everything_printed(analyze(with_repeats(rows, seed), brisk, stretch))
    == everything_printed(analyze(rows, brisk, stretch))
}

// The claims stop at the Analysis, so the last two tests check that what's printed agrees with it.

test "every output gives the recoveries and the attempts that were found" (seed: Int) {
  found = analyze(drawn_rows(seed), Settings { ..small, stable: 500ms })
  expected = found.journeys.map(journey => {
    recovered_at = journey.recovered_at.map(time => "{time}") else ""
    name = found.log.devices[journey.device].name
    (copy name, "{journey.attempts.size}", journey.recovered_at is not none, recovered_at)
  })

  listed = csv.rows(episode_list(found), ',')
  expect listed[1..].map(
    cells => (copy cells[0], copy cells[4], cells[6] == "recovered", copy cells[7])
  ) == expected

  recovered = expected.count(episode => episode.2)
  attempts = found.journeys.sum(journey => journey.attempts.size)
  overview = report.overview(found)
  expect overview.contains(", with {attempts} attempts\n")
  expect overview.lines()
      .filter(line => line.ends_with("  recovered"))
      .map(line => copy line.trim())
    == if recovered == 0 { List<Text>() } else { ["{recovered}  recovered"] }

  for index, device in found.log.devices {
    own = found.journeys.filter(journey => journey.device == index)
    paths = details.device_paths(found, device.name) else panic("it's in the log")
    expect paths.count("): recovered after")
      == own.count(journey => journey.recovered_at is not none)
    expect paths.count("  attempt  ") == device.events.count(event => event.kind is :attempt(_, _))
    expect paths.count(", retry ")
      == own.sum(journey => journey.attempts.count(attempt => attempt.retry is not none))
  }
}

test "the report gives each knock-over with the wave, the crowds and the numbers that were found" (
  seed: Int,
) {
  found = analyze(drawn_rows(seed), small)
  lines = report_sections(found).cut_text("\n\n").0.lines()
  var next = 1
  for blamed in found.knockovers {
    expect lines[next].starts_with("  D{blamed.fault + 1} at ")
    expect lines[next].ends_with(
      " after W{blamed.wave + 1} began to bring {blamed.devices} recovering devices."
    )
    for index, (crowd, devices) in blamed.crowds {
      expect lines[next + 1 + index].starts_with("      {devices} were from crowd C{crowd + 1} (")
    }

    next += 1 + max(blamed.crowds.size, 1)
  }

  expect lines.size == max(next, 2)
}
