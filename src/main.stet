// All of the program's input and output.
import cli
import io
import system
import unix { Stderr }
import ./analysis { Analysis }
import ./backoffs { BadBackoff }
import ./details
import ./events { Log }
import ./options { Options, View }
import ./playback
import ./reader { Problem, Reader }
import ./replay { Unplayable }
import ./report
import ./stretches { Stretch }

fn read_log(file: cli.FileOrDash?) -> Log {
  // There's only a log if all of the input was read, and no line of it was refused.
  claim if succeeds {
    io.Reader.each_line returned _ and Reader.add_line never failed
  }

  claim if succeeds {
    any Reader.finish(_) returned log { log == result }
  }

  claim if succeeds { result.is_spanned() }

  var reader = Reader.new()
  io.reader_or_stdin(file?.path()).each_line(line => {
    claim if succeeds {
      any Reader.add_line(_, given) returned _ { given == line }
    }

    reader.add_line(line)
  })

  reader.finish()
}

type Unreadable { reason: io.Error }
type EmptyStretch { log_start: Moment, log_end: Moment }
type UnknownDevice {}
type NoticeLost {}

fn analyze(take log: Log, options: Options) -> Analysis {
  proved require log.is_spanned()

  stretch = options.stretch()
  devices = stretch.count_devices(log)
  if devices == 0 { fail EmptyStretch { log_start: log.start, log_end: log.end } }
  Analysis(log, options.rules(), options.together(devices), options.lead, stretch)
}

// Whether the notice is on standard error by now, if any rows were ignored.
spec fn has_warned(found: Analysis) -> Bool {
  if found.ignored is some(ignored) {
    any Stderr.write(text) returned :done { text == ignored.notice() }
  }
}

fn show(found: Analysis, view: View) {
  // Only the report has the notice in it, so no other view is shown before the user is warned.
  claim before details.device_paths(_, _) { has_warned(found) }
  claim before details.write_episodes(_, _) { has_warned(found) }
  claim before replay.report(_, _) { has_warned(found) }

  // Whatever was asked for, the notice has been given in one way or the other.
  claim if succeeds {
    has_warned(found) or (io.printed() is some(out) and report.has_any_notice(out, found))
  }

  if found.ignored is some(ignored) and view is not :report {
    if Stderr.write(ignored.notice()) is not :done { fail NoticeLost {} }
  }

  io.with_stdout(add => match view {
    :report => add(report.overview(found))
    :device(name) => add(details.device_paths(found, name) else fail UnknownDevice {})
    :episodes => details.write_episodes(found, add)
    :replay(plan) => add(replay.report(found, plan))
  })
}

fn run(options: Options) {
  view = options.view()  // This comes first, so that a wrong backoff needn't wait for the log.
  log = read_log(options.file) catch io.Error(reason) { fail Unreadable { reason } }
  show(analyze(log, options), view)
}

// Gives each way that a run can fail its message, and returns the exit code.
fn run_and_report(options: Options) -> u8 {
  is_stretch_given = options.stretch() != Stretch {}
  run(options) catch e {
    return match e {
      BadBackoff(bad) => report_error(2, "--backoff {bad.given}: {bad.flaw.words}")
      Unreadable(input) => report_error(2, "{input.reason}")
      Problem(:bad_line(line, reason)) => report_error(1, "line {line}: {reason}")
      Problem(:no_events) if is_stretch_given => {
        report_error(1, "the log has no events, so the stretch has none")
      }
      Problem(:no_events) => report_error(1, "the log has no events")
      EmptyStretch { log_start, log_end } => {
        report_error(1, "the stretch has no events: the log is from {log_start} to {log_end}")
      }
      UnknownDevice(_) if is_stretch_given => report_error(1, "that device isn't in the stretch")
      UnknownDevice(_) => report_error(1, "that device isn't in the log")
      Unplayable(reason) => report_error(1, reason.words())
      NoticeLost(_) => report_error(3, "couldn't say that disconnect rows are ignored")
      io.Error(reason) => report_error(3, "the output is incomplete: {reason}")
    }
  }

  0
}

// Prints the message on standard error, with any control characters escaped, and returns the code.
fn report_error(exit_code: u8, message: Str) -> u8 {
  io.report(exit_code, "stampede: {system.unquoted_line(message)}")
}

fn main() -> u8 {
  // The log that's analyzed is the one that was read, and one that can't be read ends the run.
  claim before Analysis.new(analyzed, _, _, _, _) {
    any read_log(_) returned whole { whole == analyzed }
  }

  claim if result == 0 { read_log never failed }

  // The stated times are the user's.
  claim before Analysis.new(_, used, _, lead, _) {
    any cli.read<Options>(_, _, _, _, _) returned given {
      used.stable == given.stable and used.silence == given.silence and lead == given.lead
    }
  }

  // So are the window and, if it's given, the fewest devices in a crowd.
  claim before Analysis.new(_, _, used, _, _) {
    any cli.read<Options>(_, _, _, _, _) returned given {
      used.window == given.window and used.min_crowd == (given.min_crowd else used.min_crowd)
    }
  }

  // So is the stretch.
  claim before Analysis.new(_, _, _, _, used) {
    any cli.read<Options>(_, _, _, _, _) returned given {
      used.from == given.from?.at and used.until == given.until?.at
    }
  }

  // There's only a replay with --replay, and its server is the one that the user described.
  claim before playback.play(_, server, _, _) {
    any cli.read<Options>(_, _, _, _, _) returned given {
      given.replay is not none
        and given.down == server.down
        and given.admit == server.admit
        and given.window == server.window
    }
  }

  // Findings only leave by way of `show`, and a run whose output was lost never ends with 0.
  claim never uses Stdout except [show, cli.read, cli.report]
  claim if result == 0 {
    after Analysis.new(_, _, _, _, _) returned _ { show returned _ }
  }

  options = cli.read<Options>("stampede") catch e { return cli.report(e) }
  run_and_report(options)
}
