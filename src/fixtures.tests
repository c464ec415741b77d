// Helpers that write logs for the tests. Their times count from 09:00 on 8 January 2027.
import random
import ./analysis { Analysis }
import ./bursts { CrowdSize, Together, Window }
import ./crowds { Crowd, Member }
import ./episodes { Rules, Span }
import ./events { Log }
import ./reader { Reader }
import ./stretches { Stretch }

pub const header = "time,device,event,version,trigger"

pub fn at(offset: Duration) -> Moment { Moment.from_seconds(1_799_398_800) + offset }

pub fn row(offset: Duration, device: Str, event: Str) -> Text { "{at(offset)},{device},{event},," }

pub fn attempt_row(offset: Duration, device: Str, version: Str, trigger: Str = "auto") -> Text {
  "{at(offset)},{device},attempt,{version},{trigger}"
}

// Returns the rows for a story such as "0 disconnect, 1.5 auto, 2 refusal, 9 user". Each part has
// its time in seconds, and then an event, or the trigger of an attempt.
pub fn story(device: Str, parts: Str, version: Str = "1.0") -> List<Text> {
  parts.split(',').map(part => {
    (seconds, some(word)) = part.trim().cut(' ') else panic("a part has two words")
    offset = Duration.from_float_seconds(seconds.to_float() else panic("that's a number"))
      else panic("that's a duration")
    if word is "auto" | "user" { return attempt_row(offset, device, version, word) }
    row(offset, device, word)
  })
}

// Begins a log at 0s, with an idle device that has no trouble. What comes later then stands out
// against a calm past, where at the very start of a log a burst is judged by what follows it. This
// also keeps a drawn log from being empty.
pub fn calm_start() -> List<Text> { story("idle", "0 heartbeat") }

// Cuts each row's time down to a whole second, as from 09:00:01.750Z to 09:00:01Z.
pub fn without_fractions(rows: [Text]) -> List<Text> {
  rows.map(text => {
    (whole, some(fraction)) = text.cut('.') else panic("a row's time has a fraction")
    (_, some(cells)) = fraction.cut('Z') else panic("a row's time is in UTC")
    "{whole}Z{cells}"
  })
}

// A plain model of which rows count: a repeat doesn't, unless they're all in whole seconds.
pub fn rows_that_count(rows: [Text]) -> List<Text> {
  if rows.all(text => text.contains(".000Z,")) { rows } else { Set.of(rows).keys() }
}

pub fn csv_of(rows: [Text]) -> Text { "{header}\n{rows.join("\n")}\n" }

pub fn read_text(text: Str) -> Log {
  var reader = Reader.new()
  for line in text.lines() { reader.add_line(line) }
  reader.finish()
}

pub fn log_of(rows: [Text]) -> Log { read_text(csv_of(rows)) }

// Returns the rows of devices that are disconnected at `start`, and are then refused at each retry.
// `delay` is given the device's number and the retry's, which starts at 1.
pub fn herd(
  version: Str,
  devices: Int,
  retries: Int,
  delay: fn(Int, Int) -> Duration,
  start: Duration = 0s,
) -> List<Text> {
  var rows = List<Text>()
  for device in 0..devices {
    name = "{version}/{start}/{device}"
    var now = start
    rows.push(row(now, name, "disconnect"))
    for retry in 1..=retries {
      now += delay(device, retry)
      rows.push(attempt_row(now, name, version))
      rows.push(row(now, name, "refusal"))
    }
  }

  rows
}

// Returns 1s, 2s, 4s and so on.
pub fn doubling(retry: Int) -> Duration { 1s * 2.pow(retry - 1) }

// Returns a delay of up to `limit`, which is always the same for one device and retry.
pub fn jitter(limit: Duration, device: Int, retry: Int) -> Duration {
  var rng = random.stream(device, retry)
  Duration.from_ms(rng.below(limit.ms() + 1))
}

// Returns the rows of this many devices that all have the same story.
pub fn several(count: Size, prefix: Str, parts: Str, version: Str = "1.0") -> List<Text> {
  List.filled_by(count, number => story("{prefix}{number}", parts, version)).join([])
}

// The defaults are the command's.
pub data Settings {
  stable: Span = 60s,
  silence: Span = 90s,
  window: Window = 1s,
  min_crowd: CrowdSize = 10,
}

// Two devices make a crowd here, so that a small log has plenty to find.
pub const small = Settings { min_crowd: 2 }

pub fn analyze(
  rows: [Text],
  settings: Settings = Settings {},
  stretch: Stretch = Stretch {},
) -> Analysis {
  rules = Rules { stable: settings.stable, silence: settings.silence }
  together = Together { window: settings.window, min_crowd: settings.min_crowd }
  Analysis(log_of(rows), rules, together, lead: 5s, stretch: stretch)
}

pub fn all_members(crowd: Crowd) -> List<Member> {
  crowd.groups.flat_map(group => copy group.members)
}

pub fn seconds(tenths: Int) -> F64 { F64(tenths) / 10.0 }

// Devices follow one of three drawn scripts, so that they fall into faults, waves and crowds. They
// differ in how their trouble began, in where they join the script, and in the rows that they miss.
pub fn drawn_rows(seed: Int) -> List<Text> {
  var rng = random.new(seed), rows = calm_start()
  words = ["auto", "auto", "auto", "auto", "user", "refusal", "catchup", "heartbeat", "disconnect"]
  for script in 0..3 {
    var parts = List<Text>(), tenths = 200
    for _ in 0..12 {
      tenths += 5 * rng.below(5)
      parts.push("{seconds(tenths)} {words[rng.below(words.size)]}")
    }

    for device in 0..6 {
      alone = seconds(11 * (script * 6 + device))
      openings: List<List<Text>> = [[], ["19 heartbeat"], ["20 disconnect"], ["{alone} disconnect"]]
      own = openings[rng.below(openings.size)] + parts[rng.below(3)..].filter(_ => rng.below(8) > 0)
      for part in own { rows.append(story("d{script}-{device}", part)) }
    }
  }

  rows
}
