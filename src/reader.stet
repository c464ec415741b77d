// Reads a CSV log a line at a time. Its rows may be in any order.
import csv
import time
import ./events { Device, Event, Kind, Log, Trigger, Version }

pub type Problem = bad_line(line: Int, reason: Text) | no_events

// Where each column is in a row.
type Columns { time: Size, device: Size, event: Size, version: Size, trigger: Size }

pub type Reader {
  rows: csv.LineReader,
  columns: Columns? = none,
  events_by_device: Map<Text, List<Event>> = Map(),
  versions: Map<Text, Version> = Map(),
}

pub fn Reader.new() -> Reader { Reader { rows: csv.named_line_reader(',') } }

pub fn Reader.add_line(edit self, line: [u8]) {
  match @rows.add_line(line) {
    :row => @add_row()
    :need_input => if @columns is none and not @rows.names.is_empty() { @read_header() }
    :invalid(kind) => fail @invalid_csv(kind)
  }
}

// Returns the log that the lines made up.
pub fn Reader.finish(take self) -> Log {
  if @rows.end() is :invalid(kind) { fail @invalid_csv(kind) }

  // The versions are numbered again, so that the order of the rows leaves no trace.
  as_seen = @versions.keys()
  versions = as_seen.sorted()
  numbers = as_seen.map(name => versions.partition_point(other => other < name))
  var devices = List<Device>()
  for name, events in take @events_by_device {
    var own = events
    for edit event in own {
      if event.kind is :attempt(trigger, seen) { event.kind = :attempt(trigger, numbers[seen]) }
    }

    devices.push(Device(name, own))
  }

  devices.sort_by(device => device.name[..])
  start = devices.map(device => device.events[0].at).min() else fail Problem.no_events
  end = devices.map(device => device.events[device.events.size - 1].at).max()
    else fail Problem.no_events
  Log { devices, versions, start, end }
}

fn Reader.read_header(edit self) {
  @columns = Columns {
    time: @column("time"),
    device: @column("device"),
    event: @column("event"),
    version: @column("version"),
    trigger: @column("trigger"),
  }
}

fn Reader.column(self, name: Str) -> Size {
  @rows.names.find_where(each => each == name)
    else fail @problem("the header has no column called {name}")
}

fn Reader.add_row(edit self) {
  columns = @columns else panic("the header comes before any row")
  at = time.parse(@rows.row[columns.time])
    else fail @problem("the time isn't like 2027-01-08T09:30:00.250Z")
  if @rows.row[columns.device].is_empty() { fail @problem("the device is blank") }
  kind: Kind = match @rows.row[columns.event] {
    "disconnect" => :disconnect
    "attempt" => @read_attempt(columns)
    "refusal" => :refusal
    "catchup" => :catchup
    "heartbeat" => :heartbeat
    else => fail @problem("the event isn't attempt, refusal, catchup, heartbeat or disconnect")
  }

  @events_by_device.get_or_insert(@rows.row[columns.device], []).push(Event { at, kind })
}

fn Reader.read_attempt(edit self, columns: Columns) -> Kind {
  trigger = Trigger.from_name(@rows.row[columns.trigger])
    else fail @problem("an attempt's trigger has to be auto or user")
  name = @rows.row[columns.version]
  if name.is_empty() { fail @problem("an attempt needs a version") }
  next_version = @versions.size
  :attempt(trigger, @versions.get_or_insert(name, next_version))
}

fn Reader.problem(self, reason: Str) -> Problem { :bad_line(@rows.line, reason) }

fn Reader.invalid_csv(self, kind: csv.ErrorKind) -> Problem {
  :bad_line(@rows.error_line(), "{kind.message()}")
}
