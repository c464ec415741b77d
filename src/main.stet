// All of the program's input and output.
import cli
import io
import system
import unix { Stderr }
import ./analysis { Analysis }
import ./details
import ./events { Log }
import ./options { Options, View }
import ./playback
import ./reader { Problem, Reader }
import ./replay { Unplayable }
import ./report

fn read_log(file: cli.FileOrDash?) -> Log {
  // There's only a log if all of the input was read, and no line of it was refused.
  claim if succeeds {
    io.Reader.each_line returned _ and Reader.add_line never failed
  }

  claim if succeeds {
    any Reader.finish(_) returned log { log == result }
  }

  claim if succeeds { result.is_spanned() }

  var reader = Reader.new()
  io.reader_or_stdin(file?.path()).each_line(line => {
    claim if succeeds {
      any Reader.add_line(_, given) returned _ { given == line }
    }

    reader.add_line(line)
  })

  reader.finish()
}

type UnknownDevice {}
type NoticeLost {}

// Whether the notice is on standard error by now, if any rows were ignored.
spec fn has_warned(found: Analysis) -> Bool {
  if found.ignored is some(ignored) {
    any Stderr.write(text) returned :done { text == ignored.notice() }
  }
}

fn show(found: Analysis, view: View) {
  // Only the report has the notice in it, so no other view is shown before the user is warned.
  claim before details.device_paths(_, _) { has_warned(found) }
  claim before details.write_episodes(_, _) { has_warned(found) }
  claim before replay.report(_, _) { has_warned(found) }

  // Whatever was asked for, the notice has been given in one way or the other.
  claim if succeeds {
    has_warned(found) or (io.printed() is some(out) and report.has_any_notice(out, found))
  }

  if found.ignored is some(ignored) and view is not :report {
    if Stderr.write(ignored.notice()) is not :done { fail NoticeLost {} }
  }

  io.with_stdout(add => match view {
    :report => add(report.overview(found))
    :device(name) => add(details.device_paths(found, name) else fail UnknownDevice {})
    :episodes => details.write_episodes(found, add)
    :replay(plan) => add(replay.report(found, plan))
  })
}

// Why a run stops. Each of main's steps words its own failures.
type Failure { exit_code: u8, message: Text }

fn Failure.new(exit_code: u8, take message: Text) -> Failure { Failure { exit_code, message } }

// Prints the message on standard error, with any control characters escaped, and returns the code.
fn Failure.report(self) -> u8 {
  io.report(@exit_code, "stampede: {system.unquoted_line(@message)}")
}

fn choose_view(options: Options) -> View {
  options.view() catch bad { fail Failure(2, "--backoff {bad.given}: {bad.flaw.words}") }
}

fn analyze(options: Options) -> Analysis {
  log = read_log(options.file) catch e {
    fail match e {
      Problem(:bad_line(line, reason)) => Failure(1, "line {line}: {reason}")
      Problem(:no_events) if options.has_stretch() => {
        Failure(1, "the log has no events, so the stretch has none")
      }
      Problem(:no_events) => Failure(1, "the log has no events")
      io.Error(reason) => Failure(2, "{reason}")
    }
  }

  stretch = options.stretch()
  devices = stretch.count_devices(log)
  if devices == 0 {
    fail Failure(1, "the stretch has no events: the log is from {log.start} to {log.end}")
  }

  Analysis(log, options.rules(), options.together(devices), options.lead, stretch)
}

fn answer(found: Analysis, view: View, options: Options) {
  show(found, view) catch e {
    fail match e {
      UnknownDevice(_) if options.has_stretch() => Failure(1, "that device isn't in the stretch")
      UnknownDevice(_) => Failure(1, "that device isn't in the log")
      Unplayable(reason) => Failure(1, reason.words())
      NoticeLost(_) => Failure(3, "couldn't say that disconnect rows are ignored")
      io.Error(reason) => Failure(3, "the output is incomplete: {reason}")
    }
  }
}

fn main() -> u8 {
  // The log that's analyzed is the one that was read, and one that can't be read ends the run.
  claim before Analysis.new(analyzed, _, _, _, _) {
    any read_log(_) returned whole { whole == analyzed }
  }

  claim if result == 0 { read_log never failed }

  // The stated times are the user's.
  claim before Analysis.new(_, used, _, lead, _) {
    any cli.read<Options>(_, _, _, _, _) returned given {
      used.stable == given.stable and used.silence == given.silence and lead == given.lead
    }
  }

  // So are the window and, if it's given, the fewest devices in a crowd.
  claim before Analysis.new(_, _, used, _, _) {
    any cli.read<Options>(_, _, _, _, _) returned given {
      used.window == given.window and used.min_crowd == (given.min_crowd else used.min_crowd)
    }
  }

  // So is the stretch.
  claim before Analysis.new(_, _, _, _, used) {
    any cli.read<Options>(_, _, _, _, _) returned given {
      used.from == given.from?.at and used.until == given.until?.at
    }
  }

  // There's only a replay with --replay, and its server is the one that the user described.
  claim before playback.play(_, server, _, _) {
    any cli.read<Options>(_, _, _, _, _) returned given {
      given.replay is not none
        and given.down == server.down
        and given.admit == server.admit
        and given.window == server.window
    }
  }

  // Findings only leave by way of `show`, and a run whose output was lost never ends with 0.
  claim never uses Stdout except [show, cli.read, cli.report]
  claim if result == 0 {
    after Analysis.new(_, _, _, _, _) returned _ { show returned _ }
  }

  options = cli.read<Options>("stampede") catch e { return cli.report(e) }
  view = choose_view(options) catch failure { return failure.report() }

  // The findings stay here, since no time is spent on freeing what main holds as it ends.
  found = analyze(options) catch failure { return failure.report() }
  answer(found, view, options) catch failure { return failure.report() }
  0
}
