// The command line, and the settings that it stands for.
import cli
import time
import ./backoffs
import ./bursts { CrowdSize, Together, Window }
import ./episodes { Rules, Span }
import ./playback { Limit, Server }
import ./replay { Plan }
import ./stretches { Stretch }

// An option's time is read just as the log's are. As a Moment, it could be outside their years.
pub data Time { at: Moment }

pub Time is Shown {
  fn text(self) -> Text { "{@at}" }
}

pub Time is FromText {
  misfit = "has to be a time like 2027-01-08T09:30:00.250Z"

  fn read(text: Str) -> Time? { Time { at: try time.parse(text) } }
}

// Turns a chat connection log into recovery episodes, retry rhythms, waves and crowds.
pub data Options {
  file: cli.FileOrDash?,  // CSV with time, device, event, version and trigger (or standard input)
  device: Text?,  // show this device's path through each of its episodes
  episodes: Bool,  // list every episode as CSV
  from: Time?,  // take only the events at or after this time, such as 2027-01-08T14:00:00Z
  until: Time?,  // take only the events before this time
  // how long a device has to stay connected after catching up, to have recovered
  stable: Span = 60s,
  silence: Span = 90s,  // a connection counts as lost after this long without a heartbeat
  window: Window = 1s,  // devices act together if they act within this long of each other
  // the fewest devices that count as many, by default 10 or 0.5% if that is more
  min_crowd: CrowdSize?,
  lead: Span = 5s,      // a wave is blamed for a mass disconnection that comes within this long
  replay: Text?,        // replay the devices that this mass disconnection cut off
  down: Span?,          // in a replay, how long the server refuses everything
  admit: Limit?,        // in a replay, the most devices that the server lets in within a window
  backoff: List<Text>,  // in a replay, also try this backoff for a version, as in 4.1=1s..30s
}
  where device is none or not episodes, "give --device or --episodes, but not both",
    from is not some(start) or until is not some(end) or start.at < end.at,
    "--from has to be before --until",
    replay is none or device is none, "give --replay or --device, but not both",
    replay is none or not episodes, "give --replay or --episodes, but not both",
    replay is none or down is not none, "--replay needs --down",
    down is none or replay is not none, "--down needs --replay",
    admit is none or replay is not none, "--admit needs --replay",
    backoff.is_empty() or replay is not none, "--backoff needs --replay"

pub Options is cli.Cli {
  file as "FILE",
  device as "--device ID",
  from as "--from INSTANT",
  until as "--until INSTANT",
  min_crowd as "--crowd N",
  replay as "--replay D1",
  admit as "--admit N",
  backoff as "--backoff BACKOFF"
}

// What the user asked to see.
pub type View = report | device(Text) | episodes | replay(Plan)

pub fn Options.view(self) -> View {
  if @device is some(name) { return :device(name) }
  if @episodes { return :episodes }
  fault = @replay else return :report
  down = @down else panic("--replay needs --down")
  server = Server { down, admit: @admit, window: @window }
  :replay(Plan { fault, server, backoffs: backoffs.parse_all(@backoff) })
}

pub fn Options.stretch(self) -> Stretch { Stretch { from: @from?.at, until: @until?.at } }

pub fn Options.has_stretch(self) -> Bool { @from is not none or @until is not none }

pub fn Options.rules(self) -> Rules { Rules { stable: @stable, silence: @silence } }

// `devices` is how many the stretch has.
pub fn Options.together(self, devices: Size) -> Together {
  Together { window: @window, min_crowd: @min_crowd else bursts.default_min_crowd(devices) }
}
