// The backoffs that a replay can try, and how they're written.
import time
import ./episodes { Span }

pub data Backoff { first: Span, cap: Span } where first <= cap

// The longest wait before the attempt with this number, which starts at 1.
pub fn Backoff.ceiling(self, number: Int) -> Duration {
  // Even a microsecond passes any cap once it has doubled 60 times.
  if number > 60 { @cap } else { min(@cap, @first * (1 << (number - 1))) }
}

pub table Flaw | words: Str {
  malformed    | "has to be VERSION=FIRST..CAP, such as 4.1=1s..30s"
  no_time      | "its times have to be more than 0s"
  above_cap    | "its first wait is above its cap"
  repeated     | "that version was given twice"
}

pub data BadBackoff { given: Text, flaw: Flaw }

// Reads texts such as 4.1=1s..30s, and returns each version's backoff.
pub fn parse_all(texts: [Text]) -> Map<Text, Backoff> {
  var by_version = Map<Text, Backoff>()
  for given in texts {
    (version, backoff) = parse(given) catch flaw { fail BadBackoff { given, flaw } }
    if by_version.has(version) { fail BadBackoff { given, flaw: :repeated } }
    by_version[version] = backoff
  }

  by_version
}

fn parse(text: Str) -> (Str, Backoff) {
  (version, some(range)) = text.cut_last('=') else fail Flaw.malformed
  (first_text, some(cap_text)) = range.cut_text("..") else fail Flaw.malformed

  // A third dot would pass for a decimal point, and turn a cap of 30s into .30s.
  if version.is_empty() or range.contains("...") { fail Flaw.malformed }
  (first, cap) = (parse_span(first_text), parse_span(cap_text))
  if first > cap { fail Flaw.above_cap }
  (version, Backoff { first, cap })
}

fn parse_span(text: Str) -> Span {
  duration = time.parse_duration(text) else fail Flaw.malformed
  Span.of(duration) else fail Flaw.no_time
}
