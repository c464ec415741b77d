// These tests run the real main on a simulated machine. They cover its input, options and exit
// codes, and those in command/ cover one subject each.
import server/scenarios { CommandResult, run_command, start_command }
import ./fixtures { attempt_row, csv_of, header, row, several, story }

// Runs a test's commands on a machine that has these rows in the file log.csv.
pub fn with_log(rows: [Text], scene: fn()) {
  scenarios.run(main, autostart: false, files: [("log.csv", csv_of(rows))], scene)
}

test "the log comes from a file or from standard input" with scenarios {
  rows = story("a", "0 disconnect, 1 auto")
  with_log(rows, () => {
    from_file = run_command("log.csv")
    expect from_file.exit_code == 0
    expect from_file.stdout.starts_with(
      "2 events from 1 device, 2027-01-08T09:00:00.000Z to 2027-01-08T09:00:01.000Z\n"
    )
    expect run_command(each("", "-"), input: csv_of(rows)) == from_file
  })
}

test "each failure has its message and exit code" with scenarios {
  with_log(story("a", "0 heartbeat") + story("", "1 heartbeat"), () => {
    expect run_command("log.csv")
      == CommandResult { exit_code: 1, stderr: "stampede: line 3: the device is blank\n" }
    expect run_command("", input: "")
      == CommandResult { exit_code: 1, stderr: "stampede: the log has no events\n" }
    expect run_command("x")
      == CommandResult { exit_code: 2, stderr: "stampede: \"x\": no such file or folder\n" }
  })
}

test "a stray quote in the header doesn't make rows vanish" with scenarios {
  input = """
    time,device,event,version,trigger,"model
    2027-01-08T09:00:00Z,a,attempt,1,auto,tablet 10"
    2027-01-08T09:00:02Z,b,attempt,1,auto,phone

    """
  with_log([], () => {
    stderr = "stampede: line 1: a quote here takes in the rows after it\n"
    expect run_command("", input: input) == CommandResult { exit_code: 1, stderr }
  })
}

// What may stand before a bad row. Blank lines aren't rows, and a row may take two lines.
table Filler | text: Str                               | lines: Int  | rows: Int {
  plain      | "2027-01-08T09:00:00Z,a,heartbeat,,,\n" | 1           | 1
  windows    | "2027-01-08T09:00:01Z,b,attempt,1.0,auto,\r\n" | 1    | 1
  two_lines  | "2027-01-08T09:00:02Z,a,refusal,,,\"so\nbusy\"\n" | 2 | 1
  blank      | "\n"                                    | 1           | 0
}

fn filled(fillers: [Filler]) -> Text { fillers.map(filler => copy filler.text).join("") }

test "every good row is counted, wherever it stands" (fillers: List<Filler>) with scenarios {
  // The last row has no line ending.
  input = "{header},note\n{filled(fillers)}2027-01-08T09:00:03Z,c,catchup,,,"
  with_log([], () => {
    rows = fillers.sum(filler => filler.rows) + 1
    expect run_command("", input: input).stdout.starts_with("{rows.with_commas()} event")
  })
}

const bad_rows: List<Text> = [
  "2027-02-30T09:00:00Z,a,heartbeat,,,",
  "2027-01-08T09:00:00,a,heartbeat,,,",
  "2027-01-08T09:00:00Z,a,heartbeat,,,,",
  "2027-01-08T09:00:00Z,a,attempt,1.0,au",
  "2027-01-08T09:00:00Z,a,attempt,1.0,User,",
  "2027-01-08T09:00:00Z,a,heartbeat,,,\r2027-01-08T09:00:01Z,a,heartbeat,,,",
  "2027-01-08T09:00:00Z,a,ping,,,\"two\nlines\"",
  "#2027-01-08T09:00:00Z,a,heartbeat,,,",
  "time,device,event,version,trigger,note",
  ",,,,,",
  " ",
]

test "a bad row stops every kind of run, wherever it stands" (
  before: List<Filler>,
  after: List<Filler>,
) with scenarios {
  line = before.sum(filler => filler.lines) + 2
  with_log([], () => {
    for index, bad_row in bad_rows {
      input = "{header},note\n{filled(before)}{bad_row}\n{filled(after)}"
      options = ["", "--episodes", "--device a"][(index + line) % 3]
      ran = run_command(options, input: input)
      expect ran.exit_code == 1 and ran.stdout == ""
      expect ran.stderr.starts_with("stampede: line {line}: ")
    }
  })
}

test "a reader that goes away ends the tool with 141" with scenarios {
  with_log(story("a", "0 heartbeat"), () => {
    process = start_command("log.csv")
    process.close_output()
    expect process.wait_for_exit(1m) == 141
  })
}

test "the report counts recoveries by the stated time" with scenarios {
  rows = story("a", "0 disconnect, 1 auto, 2 catchup, 32 heartbeat, 62 heartbeat")
    + story("b", "0 disconnect, 1 auto, 1 refusal, 9 user")
  with_log(rows, () => {
    expect run_command("log.csv").stdout.contains("""
      RECOVERY (caught up, and then connected for 60s)
        2 episodes, with 3 attempts
        1  recovered
        1  offline
        Of those that recovered, half took 62s or less, 90% took 62s or less, and the slowest took 62s.
      """)
    expect run_command("log.csv --stable 61s").stdout.contains("1  caught up, but not for long")
    expect run_command("log.csv --silence 29s").stdout.contains("1  connected, but not caught up")
    expect run_command("log.csv --stable 0s").exit_code == 2
  })
}

test "the options set what counts as a wave, and what it's blamed for" with scenarios {
  rows = several(3, "a", "20 disconnect, 25 auto, 28 disconnect")
    + story("b", "20 disconnect, 26.5 auto")
  with_log(rows, () => {
    expect run_command("log.csv").stdout.contains("WAVES\n  none\n")
    expect run_command("log.csv --crowd {Int.max_value()}").stdout.contains("WAVES\n  none\n")
    expect run_command("log.csv --crowd 3").stdout.contains(
      "D2 at 09:00:28.000 cut 3 connections, 3s after W1 began to bring 3 recovering devices.\n"
    )
    expect run_command("log.csv --crowd 3 --lead 2s").stdout.contains("No mass disconnection came")
    expect run_command("log.csv --crowd 3 --window 2s").stdout.contains("bring 4 recovering")
    expect run_command("log.csv {each("--crowd 1", "--window 0s", "--lead 0s")}").exit_code == 2
  })
}

fn small_outage() -> List<Text> {
  lockstep = "0 heartbeat, 21 auto, 21 refusal, 23 auto, 23 refusal, 27 auto"
  story(
    "ann",
    "{lockstep}, 27 refusal, 30 user, 30 refusal, 32 auto, 33 catchup, 95 heartbeat, 99 disconnect",
  )
    + story("bo", lockstep)
    + story("cy", "0 heartbeat")
}

test "--device shows one device's path" with scenarios {
  with_log(small_outage(), () => {
    expect run_command("log.csv --crowd 2 --device ann").stdout == """
      ann had 2 episodes

      From 2027-01-08T09:00:21.000Z (origin: D1; crowd: C1): recovered after 72s
                      lost its connection  D1, between 09:00:00.000 and 09:00:21.000
        09:00:21.000  attempt              version 1.0, retry 1, in W1
        09:00:21.000  refused
        09:00:23.000  attempt              version 1.0, retry 2 after 2s, in W2
        09:00:23.000  refused
        09:00:27.000  attempt              version 1.0, retry 3 after 4s, in W3
        09:00:27.000  refused
        09:00:30.000  attempt              version 1.0, the app was opened
        09:00:30.000  refused
        09:00:32.000  attempt              version 1.0, not counted in the rhythm
        09:00:33.000  caught up
        09:01:35.000  heartbeat

      From 2027-01-08T09:01:39.000Z (origin: isolated): offline
        09:01:39.000  disconnected  isolated

      """
    expect run_command("log.csv --device cy") == CommandResult { stdout: "cy had 0 episodes\n" }
    expect run_command("log.csv --device di")
      == CommandResult { exit_code: 1, stderr: "stampede: that device isn't in the log\n" }
    expect run_command("log.csv --device ann --episodes").exit_code == 2
  })
}

test "a time has its date only after the log's first day" with scenarios {
  with_log(small_outage() + story("ann", "86400 user"), () => {
    paths = run_command("log.csv --crowd 2 --device ann").stdout
    expect paths.contains("D1, between 09:00:00.000 and 09:00:21.000\n  09:00:21.000  attempt")
    expect paths.contains("\n  2027-01-09T09:00:00.000  attempt")
    expect run_command("log.csv --crowd 2").stdout.contains("together from 09:00:21.000,")
  })
}

test "--episodes lists every episode" with scenarios {
  with_log(small_outage(), () => {
    expect run_command("log.csv --crowd 2 --episodes").stdout == """
      device,version,began,origin,attempts,prompted,state,recovered,crowds
      ann,1.0,2027-01-08T09:00:21.000Z,D1,5,1,recovered,2027-01-08T09:01:33.000Z,C1
      ann,,2027-01-08T09:01:39.000Z,isolated,0,0,offline,,
      bo,1.0,2027-01-08T09:00:21.000Z,D1,3,0,offline,,C1

      """
  })
}

test "attempts are one only if they have the same instant, device, version and trigger"
    with scenarios {
  rows = story("ann", "1.25 auto, 1.25 auto, 1.25 auto, 1.25 user, 1.25 user", "4.1")
    + story("bob", "1.25 auto", "4.1")
    + story("bob", "1.25 auto", "4.2")
    + story("ann", "1.251 auto", "4.1")
  with_log(rows, () => {
    stdout = """
      device,version,began,origin,attempts,prompted,state,recovered,crowds
      ann,4.1,2027-01-08T09:00:01.250Z,unseen,3,1,offline,,
      bob,4.2,2027-01-08T09:00:01.250Z,unseen,2,0,offline,,

      """
    expect run_command("log.csv --episodes") == CommandResult { stdout }
  })
}

test "a loss that's logged after a fall belongs to the first one since its last sign of life"
    with scenarios {
  rows = ["a1", "a2", "a3"].flat_map(name => story(name, "25 heartbeat, 40 disconnect"))
    + ["b1", "b2", "b3"].flat_map(name => story(name, "35 heartbeat, 50 disconnect"))
    + story("alive", "40.001 heartbeat, 43 disconnect")
    + story("bare", "66 disconnect")
    + story("before", "20 heartbeat, 38 disconnect")
    + story("both", "30 catchup, 70 disconnect")
    + story("edge", "10 heartbeat, 45 disconnect")
    + story("same", "40 heartbeat, 54 disconnect")
    + story("second", "30 heartbeat, 45 heartbeat, 63 disconnect")
    + story("stale", "9.999 heartbeat, 47 disconnect")
  with_log(rows, () => {
    stdout = """
      device,version,began,origin,attempts,prompted,state,recovered,crowds
      a1,,2027-01-08T09:00:40.000Z,D1,0,0,offline,,
      a2,,2027-01-08T09:00:40.000Z,D1,0,0,offline,,
      a3,,2027-01-08T09:00:40.000Z,D1,0,0,offline,,
      alive,,2027-01-08T09:00:43.000Z,isolated,0,0,offline,,
      b1,,2027-01-08T09:00:50.000Z,D2,0,0,offline,,
      b2,,2027-01-08T09:00:50.000Z,D2,0,0,offline,,
      b3,,2027-01-08T09:00:50.000Z,D2,0,0,offline,,
      bare,,2027-01-08T09:01:06.000Z,isolated,0,0,offline,,
      before,,2027-01-08T09:00:38.000Z,isolated,0,0,offline,,
      both,,2027-01-08T09:01:10.000Z,D1,0,0,offline,,
      edge,,2027-01-08T09:00:45.000Z,D1,0,0,offline,,
      same,,2027-01-08T09:00:54.000Z,D1,0,0,offline,,
      second,,2027-01-08T09:01:03.000Z,D2,0,0,offline,,
      stale,,2027-01-08T09:00:47.000Z,isolated,0,0,offline,,

      """
    expect run_command("log.csv --crowd 3 --silence 30s --episodes") == CommandResult { stdout }
    expect run_command("log.csv --crowd 3 --silence 30s --device both").stdout
      .ends_with("(origin: D1): offline\n  09:01:10.000  disconnected  D1\n")
  })
}

// Version 1.0 always waits 2.5s, and 3.0 waits 2s. Version 2.0 has some jitter.
fn in_whole_seconds() -> List<Text> {
  story("a1", "0 disconnect, 2 auto, 2 refusal, 5 auto", "1.0")
    + story("a2", "2 disconnect, 4 auto, 4 refusal, 7 auto", "1.0")
    + story("a3", "4 disconnect, 7 auto, 7 refusal, 9 auto", "1.0")
    + story("a4", "6 disconnect, 9 auto, 9 refusal, 11 auto", "1.0")
    + story("a5", "8 disconnect, 11 auto, 11 refusal, 13 auto", "1.0")
    + story("b1", "20 disconnect, 21 auto, 21 refusal, 22 auto", "2.0")
    + story("b2", "22 disconnect, 23 auto, 23 refusal, 25 auto", "2.0")
    + story("b3", "24 disconnect, 26 auto, 26 refusal, 29 auto", "2.0")
    + story("b4", "26 disconnect, 28 auto, 28 refusal, 32 auto", "2.0")
    + story("b5", "28 disconnect, 30 auto, 30 refusal, 35 auto", "2.0")
    + story("c1", "40 disconnect, 42 auto, 42 refusal, 44 auto", "3.0")
    + story("c2", "42 disconnect, 44 auto, 44 refusal, 46 auto", "3.0")
    + story("c3", "44 disconnect, 46 auto, 46 refusal, 48 auto", "3.0")
    + story("c4", "46 disconnect, 48 auto, 48 refusal, 50 auto", "3.0")
    + story("c5", "48 disconnect, 50 auto, 50 refusal, 52 auto", "3.0")
    + story("zed", "55 user, 55 user", "3.0")
}

test "in whole seconds, rounding doesn't pass for jitter, and a repeat counts" with scenarios {
  with_log(in_whole_seconds().map(text => text.replace(".000Z", "Z")), () => {
    stdout = """
      62 events from 16 devices, 2027-01-08T09:00:00.000Z to 2027-01-08T09:00:55.000Z
      It takes 10 devices within 1s to make a mass disconnection, a wave or a crowd.

      KNOCKED OVER AGAIN
        No mass disconnection came just after a wave of recovering devices.

      RECOVERY (caught up, and then connected for 60s)
        16 episodes, with 32 attempts
        16  offline

      MASS DISCONNECTIONS
        none

      WAVES
        none

      CROWDS (devices that keep retrying together)
        none

      RETRY RHYTHMS (automatic retries only)
        Versions that never spread out: 3.0

        Version 1.0: may spread out, but whole seconds are too coarse to tell
          10 attempts, of which 0 came from opening the app
          waits 2.49s each time
          retry          1   2
          median delay  3s  2s
          middle half   1s  1s
          devices        5   5

        Version 2.0: spreads out
          10 attempts, of which 0 came from opening the app
          waits 2.2s each time
          retry          1   2
          median delay  2s  3s
          middle half   1s  2s
          devices        5   5

        Version 3.0: never spreads out
          12 attempts, of which 2 came from opening the app
          waits 2s each time
          retry           1    2
          median delay   2s   2s
          middle half   0ms  0ms
          devices         5    5

      """
    expect run_command("log.csv") == CommandResult { stdout }
  })
}

test "a log with one fraction in it isn't in whole seconds" with scenarios {
  with_log(in_whole_seconds() + story("idle", "30.001 heartbeat"), () => {
    stdout = """
      62 events from 17 devices, 2027-01-08T09:00:00.000Z to 2027-01-08T09:00:55.000Z
      It takes 10 devices within 1s to make a mass disconnection, a wave or a crowd.

      KNOCKED OVER AGAIN
        No mass disconnection came just after a wave of recovering devices.

      RECOVERY (caught up, and then connected for 60s)
        16 episodes, with 31 attempts
        16  offline

      MASS DISCONNECTIONS
        none

      WAVES
        none

      CROWDS (devices that keep retrying together)
        none

      RETRY RHYTHMS (automatic retries only)
        Versions that never spread out: 3.0

        Version 1.0: spreads out
          10 attempts, of which 0 came from opening the app
          waits 2.49s each time
          retry          1   2
          median delay  3s  2s
          middle half   1s  1s
          devices        5   5

        Version 2.0: spreads out
          10 attempts, of which 0 came from opening the app
          waits 2.2s each time
          retry          1   2
          median delay  2s  3s
          middle half   1s  2s
          devices        5   5

        Version 3.0: never spreads out
          11 attempts, of which 1 came from opening the app
          waits 2s each time
          retry           1    2
          median delay   2s   2s
          middle half   0ms  0ms
          devices         5    5

      """
    expect run_command("log.csv") == CommandResult { stdout }
  })
}

test "a group is no crowd if its middle half is wider than a third of its gap" with scenarios {
  // Each group's middle half is 2s.
  var rows = story("idle", "0 heartbeat")
  for (group, version, start, gap) in [("a", "5.0", 20s, 4s), ("b", "5.1", 60s, 6s)] {
    for device in 0..8 {
      for beat in 0..3 {
        time = start + 500ms * device + gap * beat
        rows.push(attempt_row(time, "{group}{device + 1}", version))
        rows.push(row(time + 50ms, "{group}{device + 1}", "refusal"))
      }
    }
  }

  with_log(rows, () => {
    stdout = """
      device,version,began,origin,attempts,prompted,state,recovered,crowds
      a1,5.0,2027-01-08T09:00:20.000Z,unseen,3,0,offline,,
      a2,5.0,2027-01-08T09:00:20.500Z,unseen,3,0,offline,,
      a3,5.0,2027-01-08T09:00:21.000Z,unseen,3,0,offline,,
      a4,5.0,2027-01-08T09:00:21.500Z,unseen,3,0,offline,,
      a5,5.0,2027-01-08T09:00:22.000Z,unseen,3,0,offline,,
      a6,5.0,2027-01-08T09:00:22.500Z,unseen,3,0,offline,,
      a7,5.0,2027-01-08T09:00:23.000Z,unseen,3,0,offline,,
      a8,5.0,2027-01-08T09:00:23.500Z,unseen,3,0,offline,,
      b1,5.1,2027-01-08T09:01:00.000Z,unseen,3,0,offline,,C1
      b2,5.1,2027-01-08T09:01:00.500Z,unseen,3,0,offline,,C1
      b3,5.1,2027-01-08T09:01:01.000Z,unseen,3,0,offline,,C1
      b4,5.1,2027-01-08T09:01:01.500Z,unseen,3,0,offline,,C1
      b5,5.1,2027-01-08T09:01:02.000Z,unseen,3,0,offline,,C1
      b6,5.1,2027-01-08T09:01:02.500Z,unseen,3,0,offline,,C1
      b7,5.1,2027-01-08T09:01:03.000Z,unseen,3,0,offline,,C1
      b8,5.1,2027-01-08T09:01:03.500Z,unseen,3,0,offline,,C1

      """
    expect run_command("log.csv --crowd 2 --episodes") == CommandResult { stdout }
  })
}

// Returns the rows of these devices, which all have the same story.
pub fn alike(devices: Str, parts: Str, version: Str) -> List<Text> {
  devices.words().map(device => story(device, parts, version)).join([])
}

// Nineteen devices double their waits, and two are stuck retrying every second.
fn with_stuck_devices() -> List<Text> {
  start = "30 heartbeat, 60 disconnect, 61 auto, 61.05 refusal"
  doubling = "63.05 auto, 63.1 refusal, 67.1 auto, 67.15 refusal, 75.15 auto, 75.45 catchup"
  stuck = "62.05 auto, 62.1 refusal, 63.1 auto, 63.15 refusal, 64.15 auto, 64.2 refusal, "
    + "65.2 auto, 65.25 refusal, 66.25 auto, 66.3 refusal, 67.3 auto, 67.35 refusal, "
    + "68.35 auto, 68.4 refusal"
  several(19, "p", "{start}, {doubling}", "4.1") + alike("x y", "{start}, {stuck}", "4.1")
}

test "rare retries are in a version's table, but play no part in its growth" with scenarios {
  with_log(with_stuck_devices(), () => {
    stdout = """
      226 events from 21 devices, 2027-01-08T09:00:30.000Z to 2027-01-08T09:01:15.450Z
      It takes 2 devices within 1s to make a mass disconnection, a wave or a crowd.

      KNOCKED OVER AGAIN
        No mass disconnection came just after a wave of recovering devices.

      RECOVERY (caught up, and then connected for 60s)
        21 episodes, with 92 attempts
        19  caught up, but not for long enough
         2  offline

      MASS DISCONNECTIONS
            seen at       connections lost  inferred  still recovering
        D1  09:01:00.000                21         0                 0

      WAVES (the peak is the most devices in 1s)
            at            lasted  devices  peak                got in  refused  origin  last cut by  versions
        W1  09:01:01.000   1.05s       21    21  ############      0%     100%  D1      D1           4.1
        W2  09:01:03.050    1.1s       21    21  ############      0%     100%  D1      D1           4.1
        W3  09:01:07.100      1s       21    21  ############      0%     100%  D1      D1           4.1
        W4  09:01:08.350      1s        2     2  ##                0%     100%  D1      D1           4.1
        W5  09:01:15.150      1s       19    19  ###########     100%       0%  D1      D1           4.1

      CROWDS (devices that keep retrying together)
        C1  19 devices on 4.1
            4 attempts together from 09:01:01.000, in W1, W2, W3, W5
        C2  2 devices on 4.1
            4 attempts together from 09:01:05.200, in W3, W4

      RETRY RHYTHMS (automatic retries only)
        Versions that never spread out: 4.1

        Version 4.1: never spreads out
          92 attempts, of which 0 came from opening the app
          waits 1s, growing x2 each time
          retry           1    2    3    4    5    6    7    8
          median delay   1s   2s   4s   8s   1s   1s   1s   1s
          middle half   0ms  0ms  0ms  0ms  0ms  0ms  0ms  0ms
          devices        21   21   21   21    2    2    2    2

      """
    expect run_command("log.csv --crowd 2") == CommandResult { stdout }
  })
}

test "a replay takes rare retries as not measured" with scenarios {
  with_log(with_stuck_devices(), () => {
    stdout = """
      Replay of D1: 21 devices, and 0 left out
      The server is down for 30s, and then lets in every device.

      WAITING AS LOGGED
             devices  attempts  peak  half in  90% in  all in  gave up
        4.1       21       134    13    31.3s   32.3s   37.4s        0
        all       21       134    13    31.3s   32.3s   37.4s        0

      """
    expect run_command("log.csv --crowd 2 --replay D1 --down 30s") == CommandResult { stdout }
  })
}

test "a heartbeat at the time of a disconnect shows that the connection outlasted a fall"
    with scenarios {
  rows = several(3, "a", "10 heartbeat, 20 disconnect")
    + story("b", "10 heartbeat, 30 heartbeat, 30 disconnect")
  with_log(rows, () => {
    expect run_command("log.csv --crowd 3 --device b").stdout
      .ends_with("(origin: isolated): offline\n  09:00:30.000  disconnected  isolated\n")
  })
}

test "a disconnect goes after a sign of life at its time, unless the connection then held"
    with scenarios {
  first = "0 heartbeat, 30 disconnect, 30 heartbeat, 42 auto, 43 catchup, 43 disconnect"
  second = "45 auto, 46 catchup, 46 disconnect, 76 heartbeat, 106 heartbeat"
  with_log(story("ann", "{first}, {second}", "4.1"), () => {
    stdout = """
      ann had 1 episode

      From 2027-01-08T09:00:30.000Z (origin: isolated): recovered after 76s
        09:00:30.000  disconnected  isolated
        09:00:42.000  attempt       version 4.1, retry 1 after 12s
        09:00:43.000  caught up
        09:00:43.000  disconnected  isolated
        09:00:45.000  attempt       version 4.1, retry 1 after 2s
        09:00:46.000  disconnected  isolated
        09:00:46.000  caught up
        09:01:16.000  heartbeat
        09:01:46.000  heartbeat

      """
    expect run_command("log.csv --device ann") == CommandResult { stdout }
  })
}
