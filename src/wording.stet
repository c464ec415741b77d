// How the reports write counts, times and tables.
import printf
import time
import unicode { Align }

pub fn counted(count: Int, noun: Str) -> Text {
  "{count.with_commas()} {noun}{if count == 1 { "" } else { "s" }}"
}

// Keeps a name from the log from sending control codes to the terminal.
pub fn safe(name: Str) -> Text { printf.replace_control_chars(name) }

// Writes a measured length of time, to about three digits.
pub fn length(duration: Duration) -> Text {
  seconds = duration.float_seconds()
  if duration < 999500us { return "{(seconds * 1000.0).round()}ms" }
  places = if duration < 10s { 2 } else if duration < 100s { 1 } else { 0 }
  scale = F64(10.pow(places))
  "{(seconds * scale).round() / scale}s"
}

// Writes a time in UTC, with its date only if that isn't the day on which the log starts.
pub fn clock(at: Moment, log_start: Moment) -> Text {
  text = time.format_ms(at).trim_suffix("Z")
  text.trim_prefix("{time.date(log_start)}T")
}

// The names by which the reports refer to what they've listed, given its position.
pub fn fault_name(index: Size) -> Text { "D{index + 1}" }
pub fn wave_name(index: Size) -> Text { "W{index + 1}" }
pub fn crowd_name(index: Size) -> Text { "C{index + 1}" }

// Lists the first few items, and says how many more there are.
pub fn first_few(items: [Text], shown: Size) -> Text {
  text = items.first_items(shown).join(", ")
  if items.size > shown { "{text} and {items.size - shown} more" } else { text }
}

// Writes a percentage, which is only 0% for none and 100% for all.
pub fn share(part: Int, whole: Int) -> Text {
  require 0 <= part <= whole, whole > 0

  if part > 0 and part * 100 < whole { "<1%" } else { "{part * 100 / whole}%" }
}

// Writes the three largest shares of some counts, as in "a 75%, b 25%". After the first, it leaves
// out any that's under 5%.
pub fn shares(counts: [(Text, Int)]) -> Text {
  total = counts.sum(((_, count)) => count)
  ranked = counts.sorted_by(((name, count)) => (-count, name[..]))
  if ranked is [(name, _)] { return name }
  large = max(1, ranked.count(((_, count)) => count * 20 >= total))
  first_few(ranked[..large].map(((name, count)) => "{name} {share(count, total)}"), 3)
}

// Lines up the rows, and indents them.
pub fn columns(rows: [List<Text>], alignments: [Align], indent: Size = 2) -> Text {
  var text = ""
  for line in unicode.format_table(rows, alignments).lines() {
    text.add("{" ".repeat(indent)}{line.trim_end()}\n")
  }

  text
}

expect [1, 2000].map(count => counted(count, "wave")) == ["1 wave", "2,000 waves"]

expect [0s, 20400us, 1004ms, 2346ms, 61250ms, 2h].map(duration => length(duration))
  == ["0ms", "20ms", "1s", "2.35s", "61.3s", "7200s"]

expect length(999900us) == "1s"

expect [90m, 25h].map(offset => clock(Moment.epoch() + offset, Moment.epoch()))
  == ["01:30:00.000", "1970-01-02T01:00:00.000"]

expect [0, 1, 500, 999, 1000].map(part => share(part, 1000)) == ["0%", "<1%", "50%", "99%", "100%"]
expect shares([("a", 7)]) == "a" and shares([("a", 1), ("b", 49)]) == "b 98%"
expect shares([("d", 1), ("c", 1), ("a", 2), ("b", 6)]) == "b 60%, a 20%, c 10% and 1 more"
