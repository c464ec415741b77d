// Reads a CSV log a line at a time. Its rows may be in any order.
import csv
import time
import ./collector { Action, Collector, Row }
import ./events { Log, Trigger }

pub type Problem = bad_line(line: Int, reason: Text) | no_events

// Where each column is in a row.
type Columns { time: Size, device: Size, event: Size, version: Size, trigger: Size }

pub type Reader {
  rows: csv.LineReader,
  columns: Columns? = none,
  pub readonly collected: Collector = Collector.new(),
}

pub fn Reader.new() -> Reader {
  claim result.collected.rows.size == 0

  Reader { rows: csv.named_line_reader(',') }
}

pub fn Reader.add_line(edit self, line: [u8]) {
  // The line goes to the CSV reader once. If it ends a row, that row is kept or the call fails.
  claim csv.LineReader.add_line.calls.size == 1
  claim before csv.LineReader.add_line(_, given) { given == line }
  claim if succeeds { csv.LineReader.add_line never returned :invalid(_) }
  claim if succeeds and csv.LineReader.add_line returned :row {
    @columns is some(columns)
      and @collected.rows == old @collected.rows + [parse_row(@rows.row, columns)]
  } else {
    @collected.rows == old @collected.rows
  }

  // A failure names the line that the CSV reader gives.
  claim if fails Problem(problem) {
    problem is :bad_line(number, _) and (number == @rows.line or number == @rows.error_line())
  }

  match @rows.add_line(line) {
    :row => @add_row()
    :need_input => if @columns is none and not @rows.names.is_empty() { @read_header() }
    :invalid(kind) => fail @invalid_csv(kind)
  }
}

// Returns the log that the lines made up.
pub fn Reader.finish(take self) -> Log {
  claim if succeeds {
    collector.is_log_of(result, old @collected.rows) and result.is_spanned()
  }

  claim if succeeds {
    csv.LineReader.end called and not csv.LineReader.end returned :invalid(_)
  }

  if @rows.end() is :invalid(kind) { fail @invalid_csv(kind) }
  (take @collected).finish() else fail Problem.no_events
}

fn Reader.read_header(edit self) {
  if has_later_row(@rows.raw_lines()) { fail @problem(stray_quote) }
  @columns = Columns {
    time: @column("time"),
    device: @column("device"),
    event: @column("event"),
    version: @column("version"),
    trigger: @column("trigger"),
  }
}

fn Reader.column(self, name: Str) -> Size {
  @rows.names.find_where(each => each == name)
    else fail @problem("the header has no column called {name}")
}

fn Reader.add_row(edit self) {
  columns = @columns else panic("the header comes before any row")
  if has_several_rows(@rows.raw_lines()) { fail @problem(stray_quote) }
  row = parse_row(@rows.row, columns) catch flaw { fail @problem(flaw.reason) }
  @collected.add(row)
}

const stray_quote = "a quote here takes in the rows after it"

// A cell may have line breaks, but two stray quotes would make one cell of all the rows between
// them.
fn has_several_rows(lines: [u8]) -> Bool {
  lines.trim_end().has('\n') and lines.split('\n').filter(looks_like_row).size > 1
}

// So may a column's name, and there a single row is one too many.
fn has_later_row(header: [u8]) -> Bool {
  header.cut('\n').1 is some(later) and later.split('\n').any(looks_like_row)
}

fn looks_like_row(line: [u8]) -> Bool {
  cells = line.split(',').map(cell => cell.trim_chars(quote))
  cells.any(cell => time.parse(cell) is not none)
    and cells.any(cell => event_names.any(name => cell == name))
}

const quote = ascii_set("\"")
const event_names: List<Text> = ["disconnect", "attempt", "refusal", "catchup", "heartbeat"]

table Flaw    | reason: Str {
  bad_time    | "the time isn't like 2027-01-08T09:30:00.250Z"
  no_device   | "the device is blank"
  bad_event   | "the event isn't attempt, refusal, catchup, heartbeat or disconnect"
  bad_trigger | "an attempt's trigger has to be auto or user"
  no_version  | "an attempt needs a version"
}

// It's given nothing of the earlier rows, so their order can't matter here.
fn parse_row(cells: [Text], columns: Columns) -> Row {
  at = time.parse(cells[columns.time]) else fail Flaw.bad_time
  if cells[columns.device].is_empty() { fail Flaw.no_device }
  action: Action = match cells[columns.event] {
    "disconnect" => :disconnect
    "attempt" => parse_attempt(cells[columns.trigger], cells[columns.version])
    "refusal" => :refusal
    "catchup" => :catchup
    "heartbeat" => :heartbeat
    else => fail Flaw.bad_event
  }

  Row { device: cells[columns.device], at, action }
}

fn parse_attempt(trigger_name: Str, version: Str) -> Action {
  trigger = Trigger.from_name(trigger_name) else fail Flaw.bad_trigger
  if version.is_empty() { fail Flaw.no_version }
  :attempt(trigger, version)
}

fn Reader.problem(self, reason: Str) -> Problem { :bad_line(@rows.line, reason) }

fn Reader.invalid_csv(self, kind: csv.ErrorKind) -> Problem {
  // A stray quote in the header may only go wrong at a row's own quote.
  if @columns is none and @rows.error_line() > @rows.line and has_later_row(@rows.raw_lines()) {
    return @problem(stray_quote)
  }

  :bad_line(@rows.error_line(), "{kind.message()}")
}
