// The command line, and all of the program's input and output.
import cli
import io
import system
import time
import unix { Stderr }
import ./analysis { Analysis }
import ./backoffs
import ./bursts { CrowdSize, Together, Window }
import ./details
import ./episodes { Rules, Span }
import ./events { Log }
import ./playback { Limit, Server }
import ./reader { Problem, Reader }
import ./replay { Plan, Unplayable }
import ./report
import ./stretches { Stretch }

// An option's time is read just as the log's are. As a Moment, it could be outside their years.
data Time { at: Moment }

Time is Shown {
  fn text(self) -> Text { "{@at}" }
}

Time is FromText {
  misfit = "has to be a time like 2027-01-08T09:30:00.250Z"

  fn read(text: Str) -> Time? { Time { at: try time.parse(text) } }
}

// Turns a chat connection log into recovery episodes, retry rhythms, waves and crowds.
data Options {
  file: cli.FileOrDash?,  // CSV with time, device, event, version and trigger (or standard input)
  device: Text?,  // show this device's path through each of its episodes
  episodes: Bool,  // list every episode as CSV
  from: Time?,  // take only the events at or after this time, such as 2027-01-08T14:00:00Z
  until: Time?,  // take only the events before this time
  // how long a device has to stay connected after catching up, to have recovered
  stable: Span = 60s,
  silence: Span = 90s,  // a connection counts as lost after this long without a heartbeat
  window: Window = 1s,  // devices act together if they act within this long of each other
  // the fewest devices that count as many, by default 10 or 0.5% if that is more
  crowd: CrowdSize?,
  lead: Span = 5s,      // a wave is blamed for a mass disconnection that comes within this long
  replay: Text?,        // replay the devices that this mass disconnection cut off
  down: Span?,          // in a replay, how long the server refuses everything
  admit: Limit?,        // in a replay, the most devices that the server lets in within a window
  backoff: List<Text>,  // in a replay, also try this backoff for a version, as in 4.1=1s..30s
}
  where device is none or not episodes, "give --device or --episodes, but not both",
    from is not some(start) or until is not some(end) or start.at < end.at,
    "--from has to be before --until",
    replay is none or device is none, "give --replay or --device, but not both",
    replay is none or not episodes, "give --replay or --episodes, but not both",
    replay is none or down is not none, "--replay needs --down",
    down is none or replay is not none, "--down needs --replay",
    admit is none or replay is not none, "--admit needs --replay",
    backoff.is_empty() or replay is not none, "--backoff needs --replay"

Options is cli.Cli {
  file as "FILE",
  device as "--device ID",
  from as "--from INSTANT",
  until as "--until INSTANT",
  crowd as "--crowd N",
  replay as "--replay D1",
  admit as "--admit N",
  backoff as "--backoff BACKOFF"
}

// Returns none unless a replay was asked for.
fn Options.plan(self) -> Plan? {
  Plan {
    fault: try @replay,
    server: Server { down: try @down, admit: @admit, window: @window },
    backoffs: backoffs.parse_all(@backoff),
  }
}

fn read_log(file: cli.FileOrDash?) -> Log {
  // There's only a log if all of the input was read, and no line of it was refused.
  claim if succeeds {
    io.Reader.each_line returned _ and Reader.add_line never failed
  }

  claim if succeeds {
    any Reader.finish(_) returned log { log == result }
  }

  claim if succeeds { result.is_spanned() }

  var reader = Reader.new()
  io.reader_or_stdin(file?.path()).each_line(line => {
    claim if succeeds {
      any Reader.add_line(_, given) returned _ { given == line }
    }

    reader.add_line(line)
  })

  reader.finish()
}

type UnknownDevice {}
type NoticeLost {}

fn show(found: Analysis, options: Options, plan: Plan?) {
  // Where rows are ignored, no episode is shown until the notice is on standard error.
  claim before details.device_paths(_, _) {
    if found.ignored is some(ignored) {
      any Stderr.write(text) returned :done { text == ignored.notice() }
    }
  }

  claim before details.write_episodes(_, _) {
    if found.ignored is some(ignored) {
      any Stderr.write(text) returned :done { text == ignored.notice() }
    }
  }

  claim before replay.report(_, _) {
    if found.ignored is some(ignored) {
      any Stderr.write(text) returned :done { text == ignored.notice() }
    }
  }

  // Whatever was asked for, the notice has been given in one way or the other.
  claim if succeeds and found.ignored is some(ignored) {
    (any Stderr.write(text) returned :done { text == ignored.notice() })
      or (io.printed() is some(out) and report.has_any_notice(out, found))
  }

  is_report = options.device is none and not options.episodes and plan is none
  if found.ignored is some(ignored) and not is_report {
    if Stderr.write(ignored.notice()) is not :done { fail NoticeLost {} }
  }

  io.with_stdout(add => {
    if options.device is some(name) {
      add(details.device_paths(found, name) else fail UnknownDevice {})
    } else if options.episodes {
      details.write_episodes(found, add)
    } else if plan is some(wanted) {
      add(replay.report(found, wanted))
    } else {
      add(report.overview(found))
    }
  })
}

// Prints the message on standard error, with any control characters escaped, and returns the code.
fn report_error(exit_code: u8, message: Str) -> u8 {
  io.report(exit_code, "stampede: {system.unquoted_line(message)}")
}

fn main() -> u8 {
  // The log that's analyzed is the one that was read, and one that can't be read ends the run.
  claim before Analysis.new(analyzed, _, _, _, _) {
    any read_log(_) returned whole { whole == analyzed }
  }

  claim if result == 0 { read_log never failed }

  // The stated times are the user's.
  claim before Analysis.new(_, used, _, lead, _) {
    any cli.read<Options>(_, _, _, _, _) returned given {
      used.stable == given.stable and used.silence == given.silence and lead == given.lead
    }
  }

  // So are the window and, if it's given, the size of a crowd.
  claim before Analysis.new(_, _, used, _, _) {
    any cli.read<Options>(_, _, _, _, _) returned given {
      used.window == given.window and used.crowd == (given.crowd else used.crowd)
    }
  }

  // So is the stretch.
  claim before Analysis.new(_, _, _, _, used) {
    any cli.read<Options>(_, _, _, _, _) returned given {
      used.from == given.from?.at and used.until == given.until?.at
    }
  }

  // There's only a replay with --replay, and its server is the one that the user described.
  claim before playback.play(_, server, _, _) {
    any cli.read<Options>(_, _, _, _, _) returned given {
      given.replay is not none
        and given.down == server.down
        and given.admit == server.admit
        and given.window == server.window
    }
  }

  // Findings only leave by way of `show`, and a run whose output was lost never ends with 0.
  claim never uses Stdout except [show, cli.read, cli.report]
  claim if result == 0 {
    after Analysis.new(_, _, _, _, _) returned _ { show returned _ }
  }

  options = cli.read<Options>("stampede") catch e { return cli.report(e) }
  plan = options.plan() catch bad {
    return report_error(2, "--backoff {bad.given}: {bad.flaw.words}")
  }

  stretch = Stretch { from: options.from?.at, until: options.until?.at }
  is_stretch_given = stretch != Stretch {}
  log = read_log(options.file) catch e {
    return match e {
      Problem(:bad_line(line, reason)) => report_error(1, "line {line}: {reason}")
      Problem(:no_events) if is_stretch_given => {
        report_error(1, "the log has no events, so the stretch has none")
      }
      Problem(:no_events) => report_error(1, "the log has no events")
      io.Error(reason) => report_error(2, "{reason}")
    }
  }

  devices = stretch.count_devices(log)
  if devices == 0 {
    return report_error(1, "the stretch has no events: the log is from {log.start} to {log.end}")
  }

  rules = Rules { stable: options.stable, silence: options.silence }
  crowd = options.crowd else bursts.usual_crowd(devices)
  together = Together { window: options.window, crowd }
  found = Analysis(log, rules, together, options.lead, stretch)
  show(found, options, plan) catch e {
    return match e {
      UnknownDevice(_) if is_stretch_given => report_error(1, "that device isn't in the stretch")
      UnknownDevice(_) => report_error(1, "that device isn't in the log")
      Unplayable(reason) => report_error(1, reason.words())
      NoticeLost(_) => report_error(3, "couldn't say that disconnect rows are ignored")
      io.Error(reason) => report_error(3, "the output is incomplete: {reason}")
    }
  }

  0
}
