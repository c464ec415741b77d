// These tests compare a replay's tables with those of a slow, plain model.
import random
import ./faults
import ./fixtures { analyze, attempt_row, calm_start, herd, row, several, small }
import ./report { overview }

// Devices on three versions lose their connections at about 10s, and some do so again. The times
// are in quarters of a second, so that there are plenty of ties.
fn drawn_outage(seed: Int) -> List<Text> {
  var rng = random.new(seed)
  var rows = calm_start() + several(2, "first", "10 disconnect, 11 auto", "v0")
  for device in 0..9 {
    (name, version) = ("d{rng.below(100)}-{device}", "v{rng.below(3)}")
    var now = 10s + 250ms * rng.below(6)
    rows.push(row(5s, name, "heartbeat"))
    if rng.below(4) > 0 { rows.push(row(now, name, "disconnect")) }
    for _ in 0..rng.below(6) {
      now += 250ms * (1 + rng.below(8))
      rows.push(attempt_row(now, name, version, if rng.below(8) == 0 { "user" } else { "auto" }))
      now += 250ms * rng.below(3)
      answer = ["refusal", "refusal", "refusal", "disconnect", "catchup", ""][rng.below(6)]
      if answer != "" { rows.push(row(now, name, answer)) }
    }
  }

  rows
}

// `next` is the time of the device's start or next attempt, or none once it's done.
data Phone {
  name: Text,
  version: Text,
  next: Duration?,
  has_started: Bool = false,
  attempts: List<Duration> = [],
  got_in: Duration? = none,
}

// Returns the devices to replay for the first fault, and how many are left out.
fn model_phones(found: Analysis) -> (List<Phone>, Int) {
  var phones = List<Phone>(), left_out = 0
  for index, device in found.log.devices {
    losses = found.journeys
      .filter(journey => journey.device == index)
      .flat_map(journey => { journey.losses.map(loss => (loss, journey.episode.end)) })

    (loss, end) =
      losses.first_where(entry => faults.cause(found.faults, entry.0) == :fault(0)) else continue
    seen = found.faults[0].burst.start
    start = if loss.is_logged { device.events[loss.position].at } else { seen }
    versions = device.events[loss.position..end].filter_map(event => {
      if event.kind is :attempt(_, version) { copy found.log.versions[version] } else { none }
    })

    if versions.first() is some(version)
        and found.rhythms.any(rhythm => rhythm.version == version and rhythm.steps.size > 0) {
      phones.push(Phone { name: device.name, version, next: start - seen })
    } else {
      left_out += 1
    }
  }

  (phones, left_out)
}

fn model_refusal_times(found: Analysis) -> List<Duration> {
  var times = List<Duration>()
  for journey in found.journeys {
    for attempt in journey.attempts.filter(attempt => attempt.outcome is :refused) {
      later = found.log.devices[journey.device].events[attempt.position..]
      times.push(later.filter(event => event.kind is :refusal)[0].at - attempt.at)
    }
  }

  times
}

// These shares are exact as floats.
fn model_share(n: Int) -> F64 {
  if n == 0 { 0.0 } else { (F64(n % 2) + model_share(n / 2)) / 2.0 }
}

fn value_at(share: F64, times: [Duration]) -> Duration? {
  times.filter(time => F64(times.count(other => other <= time)) >= share * F64(times.size)).min()
}

fn model_wait(found: Analysis, version: Str, number: Int, share: F64, new: Backoff?) -> Duration {
  if new is some(backoff) {
    longest = min(F64(backoff.cap.micros()), F64(backoff.first.micros()) * 2.0.powi(number - 1))
    return 1us * ((share * longest).floor().to_int() else panic("it's under the cap"))
  }

  table = found.rhythms.filter(rhythm => rhythm.version == version)[0].steps
  steps = table.filter(step => {
    step.number == 1 or table.all(other => other.number == 1 or other.devices <= step.devices * 10)
  })

  step = steps.last_where(step => step.number <= number) else steps[0]
  value_at(share, step.delays) else panic("a measured retry has delays")
}

fn model_play(found: Analysis, server: Server, backoffs: Map<Text, Backoff>) -> List<Phone> {
  var phones = model_phones(found).0, waits_taken = Map<Text, Int>()
  refusal_times = model_refusal_times(found)
  loop {
    index = phones.find_min_by(phone => (phone.next is none, phone.next else 0s, phone.name[..]))
      else return phones
    now = phones[index].next else return phones
    recent = phones.count(phone => phone.got_in is some(at) and now - at < server.window)
    edit phone = phones[index]
    phone.next = none
    if phone.has_started {
      phone.attempts.push(now)
      is_full = server.admit is some(limit) and recent >= limit
      if now >= server.down and not is_full { phone.got_in = now }
      if phone.got_in is not none or phone.attempts.size == 1000 { continue }
    }

    waits_taken.increment(phone.version)
    share = model_share(waits_taken[phone.version])
    new = backoffs.get(phone.version)
    wait = model_wait(found, phone.version, phone.attempts.size + 1, share, new)
    refusal = if phone.has_started { value_at(share, refusal_times) else 0s } else { 0s }
    phone.next = now + wait + refusal
    phone.has_started = true
  }
}

fn model_row(name: Str, phones: [Phone], server: Server) -> Text {
  openings = Set.of(phones.flat_map(phone => phone.attempts.filter(at => at >= server.down)))
  peak = openings.keys()
      .map(from => {
        phones.count(phone => phone.attempts.any(at => from <= at < from + server.window))
      })
      .max()
    else 0

  times = phones.filter_map(phone => phone.got_in)
  shown: List<Text> = [50, 90, 100].map(percent => {
    enough = times.filter(time => times.count(at => at <= time) * 100 >= percent * phones.size)
    enough.min().map(time => length(time)) else "never"
  })

  attempts = phones.sum(phone => phone.attempts.size).with_commas()
  "{name} {phones.size} {attempts} {peak} {shown.join(" ")} {phones.size - times.size}"
}

fn model_table(title: Str, phones: [Phone], server: Server) -> List<Text> {
  var lines: List<Text> = ["", title, "devices attempts peak half in 90% in all in gave up"]
  for version in Set.of(phones.map(phone => phone.version)).keys().sorted() {
    lines.push(model_row(version, phones.filter(phone => phone.version == version), server))
  }

  lines + [model_row("all", phones, server)]
}

type Quarters = Int where 1 <= it <= 24
type Few = Int where 1 <= it <= 4

fn expect_as_modeled(found: Analysis, server: Server, backoffs: Map<Text, Backoff>) {
  lines = report(found, Plan { fault: "D1", server, backoffs })
    .lines()
    .map(line => line.words().list().join(" "))
  (phones, left_out) = model_phones(found)
  expect lines[0] == "Replay of D1: {phones.size} devices, and {left_out} left out"

  tables = model_table("WAITING AS LOGGED", model_play(found, server, Map()), server)
    + model_table("WITH THE NEW BACKOFF", model_play(found, server, backoffs), server)
  expect lines[lines.find("") else 0..] == tables
}

test "a replay's tables are those of a plain model" (
  seed: Int,
  down: Quarters,
  admit: Few?,
  window: Quarters,
  first: Quarters,
  growth: Few,
) {
  server = Server { down: 250ms * down, admit, window: 250ms * window }
  backoff = Backoff { first: 250ms * first, cap: 250ms * first * growth * growth }
  expect_as_modeled(analyze(drawn_outage(seed), small), server, Map.of_pairs([("v0", backoff)]))
}

test "they're the model's too where some devices give up, and others get in" {
  found = analyze(drawn_outage(each(1, 2)), small)
  server = Server { down: 1s, admit: 3, window: 20m }
  expect_as_modeled(found, server, Map.of_pairs([("v0", Backoff { first: 1us, cap: 3us })]))
}

// The usual devices make four retries, and two more then carry on with these further waits.
fn with_stuck(usual: Int, first: Quarters, factor: Few, further: [Quarters]) -> Analysis {
  waits = List.filled_by(4, retry => 250ms * first * factor.pow(retry))
    + further.map(wait => 250ms * wait)
  analyze(
    calm_start()
      + herd("v0", usual, 4, (_, retry) => waits[retry - 1], start: 10s)
      + herd("v0", 2, waits.size, (_, retry) => waits[retry - 1], start: 10.1s),
    small,
  )
}

fn growth_line(found: Analysis) -> Text {
  after = overview(found).cut_text("opening the app\n").1 else panic("a version is listed")
  after.lines()[0]
}

type Usual = Int where 19 <= it <= 30

test "whatever a few stuck devices go on to do, a version's growth and its replay are the same" (
  usual: Usual,
  first: Quarters,
  factor: Few,
  further: List<Quarters>,
) {
  (found, without) =
    (with_stuck(usual, first, factor, further), with_stuck(usual, first, factor, []))
  expect found.rhythms[0].steps.size == 4 + further.size
  expect growth_line(found) == growth_line(without)

  plan = Plan { fault: "D1", server: Server { down: 2m, admit: 3, window: 1s }, backoffs: Map() }
  expect report(found, plan) == report(without, plan)
}

test "a replay's tables are the model's whether or not the last retries are rare" {
  found = with_stuck(each(18, 19), 4, 2, [1, 9])
  server = Server { down: 30s, admit: 4, window: 1s }
  expect_as_modeled(found, server, Map.of_pairs([("v0", Backoff { first: 1s, cap: 9s })]))
}

test "times of thousands of years, or of a microsecond, still get an answer" {
  longest = 1us * (1 << 60)
  server = Server { down: each(1us, longest), admit: 1, window: each(1us, longest) }
  backoff = Backoff { first: each(1us, longest), cap: longest }
  found = analyze(several(2, "a", "10 disconnect, 11 auto") + calm_start(), small)
  plan = Plan { fault: "D1", server, backoffs: Map.of_pairs([("1.0", backoff)]) }
  expect report(found, plan).contains("WITH THE NEW BACKOFF")
}

test "a version's name can't send control codes to the terminal" {
  rows = several(2, "a", "10 disconnect, 11 auto", "\u{1b}[2J") + calm_start()
  plan = Plan { fault: "D1", server: Server { down: 1s, admit: none, window: 1s }, backoffs: Map() }
  text = report(analyze(rows, small), plan)
  expect text.contains("[2J") and not text.contains("\u{1b}")
}
