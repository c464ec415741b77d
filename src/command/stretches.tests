// These tests run the command with --from and --until.
import server/scenarios { CommandResult, run_command }
import /src/fixtures { attempt_row, row, several, story }
import /src/main { with_log }
import ./lateness { back_before_its_disconnect, notice }

// An outage at 09:00, and another at 14:00.
fn two_outages() -> List<Text> {
  morning = [
    (30s, "disconnect"),
    (32s, "auto"),
    (32.05s, "refusal"),
    (34.05s, "auto"),
    (34.55s, "catchup"),
    (94.55s, "heartbeat"),
  ]
  afternoon = [
    (30s, "disconnect"),
    (31s, "auto"),
    (31.05s, "refusal"),
    (33.05s, "auto"),
    (33.1s, "refusal"),
    (37.1s, "auto"),
    (37.6s, "catchup"),
    (97.6s, "heartbeat"),
  ]
  outage_at(0s, "ann bob cat", morning) + outage_at(5h, "ann bob dan eve", afternoon)
}

// After a heartbeat, each device goes through these steps 100ms later than the one before.
fn outage_at(start: Duration, devices: Str, steps: [(Duration, Str)]) -> List<Text> {
  var rows = List<Text>()
  for index, device in devices.words().list() {
    rows.push(row(start + 5.25s + 1s * index, device, "heartbeat"))
    for (offset, word) in steps {
      at = start + offset + 100ms * index
      rows.push(if word == "auto" { attempt_row(at, device, "4.1") } else { row(at, device, word) })
    }
  }

  rows
}

test "--from leaves the morning's outage out of the report" with scenarios {
  with_log(two_outages(), () => {
    stdout = """
      36 events from 4 devices, 2027-01-08T14:00:05.250Z to 2027-01-08T14:01:37.900Z
      It takes 3 devices within 1s to make a mass disconnection, a wave or a crowd.

      KNOCKED OVER AGAIN
        No mass disconnection came just after a wave of recovering devices.

      RECOVERY (caught up, and then connected for 60s)
        4 episodes, with 12 attempts
        4  recovered
        Of those that recovered, half took 67.6s or less, 90% took 67.6s or less, and the slowest took 67.6s.

      MASS DISCONNECTIONS
            seen at       connections lost  inferred  still recovering
        D1  14:00:30.000                 4         0                 0

      WAVES (the peak is the most devices in 1s)
            at            lasted  devices  peak                got in  refused  origin  last cut by  versions
        W1  14:00:31.000      1s        4     4  ############      0%     100%  D1      D1           4.1
        W2  14:00:33.050      1s        4     4  ############      0%     100%  D1      D1           4.1
        W3  14:00:37.100      1s        4     4  ############    100%       0%  D1      D1           4.1

      CROWDS (devices that keep retrying together)
        C1  4 devices on 4.1
            3 attempts together from 14:00:31.100, in W1, W2, W3

      RETRY RHYTHMS (automatic retries only)
        Versions that never spread out: 4.1

        Version 4.1: never spreads out
          12 attempts, of which 0 came from opening the app
          waits 1s, growing x2 each time
          retry           1    2    3
          median delay   1s   2s   4s
          middle half   0ms  0ms  0ms
          devices         4    4    4

      """
    expect run_command("log.csv --crowd 3 --from 2027-01-08T14:00:00Z") == CommandResult { stdout }
  })
}

test "an episode that's unfinished at --until has the state that it would at a log's end"
    with scenarios {
  with_log(two_outages(), () => {
    stdout = """
      device,version,began,origin,attempts,prompted,state,recovered,crowds
      ann,4.1,2027-01-08T09:00:30.000Z,D1,2,0,recovered,2027-01-08T09:01:34.550Z,
      bob,4.1,2027-01-08T09:00:30.100Z,D1,2,0,settling,,
      cat,4.1,2027-01-08T09:00:30.200Z,D1,2,0,settling,,

      """
    expect run_command("log.csv --crowd 3 --episodes --until 2027-01-08T09:01:34.650Z")
      == CommandResult { stdout }
  })
}

test "a device that's already retrying at --from is unseen" with scenarios {
  with_log(two_outages(), () => {
    stdout = """
      device,version,began,origin,attempts,prompted,state,recovered,crowds
      ann,4.1,2027-01-08T14:00:37.100Z,unseen,1,0,recovered,2027-01-08T14:01:37.600Z,
      bob,4.1,2027-01-08T14:00:33.150Z,unseen,2,0,recovered,2027-01-08T14:01:37.700Z,
      dan,4.1,2027-01-08T14:00:33.250Z,unseen,2,0,recovered,2027-01-08T14:01:37.800Z,
      eve,4.1,2027-01-08T14:00:33.350Z,unseen,2,0,recovered,2027-01-08T14:01:37.900Z,

      """
    stretch = "--from 2027-01-08T15:00:33.150+01:00 --until 2027-01-08T09:10:00-05:00"
    expect run_command("log.csv --crowd 3 --episodes {stretch}") == CommandResult { stdout }
  })
}

test "a device is unseen even if the stretch begins as its refused connection is closed"
    with scenarios {
  // The rows that have one time go as disconnect, attempt, refusal.
  parts = each(
    "9.9 auto, 9.99 refusal, 10 disconnect",
    "9.9 auto, 10 refusal, 10 disconnect",
    "8 auto, 8 refusal, 8 disconnect, 10 user, 10 refusal, 10 disconnect",
  )
  rows =
    several(3, "a", "5 disconnect, {parts}, 12 auto") + story("got in", "9.9 auto, 11.5 disconnect")
  with_log(rows, () => {
    command = "log.csv --crowd 3 --from 2027-01-08T09:00:10Z"
    listed = run_command("{command} --episodes").stdout.lines()[1..]
    expect listed.map(line => copy line.split(',').list()[3])
      == ["unseen", "unseen", "unseen", "isolated"]
    expect run_command(command).stdout.contains("MASS DISCONNECTIONS\n  none\n")
  })
}

test "the rows just outside a stretch say what its disconnect rows are" with scenarios {
  rows = [
    ("ann", "5 disconnect, 9.9 auto, 9.99 refusal, 10 disconnect, 12 auto"),
    ("bob", "5 disconnect, 9.9 auto, 10.1 refusal, 10.1 disconnect, 12 auto"),
    ("cy", "9.9 auto, 11.5 disconnect"),
    ("di", "20 heartbeat, 30 heartbeat, 30 disconnect, 50 heartbeat"),
    ("ed", "20 heartbeat, 30 heartbeat, 30 disconnect, 50 auto"),
  ].flat_map(((device, parts)) => story(device, parts, "4.1"))
  with_log(rows, () => {
    stdout = """
      device,version,began,origin,attempts,prompted,state,recovered,crowds
      ann,4.1,2027-01-08T09:00:10.000Z,unseen,1,0,offline,,
      bob,4.1,2027-01-08T09:00:10.100Z,unseen,1,0,offline,,
      cy,,2027-01-08T09:00:11.500Z,isolated,0,0,offline,,
      di,,2027-01-08T09:00:30.000Z,isolated,0,0,behind,,
      ed,,2027-01-08T09:00:30.000Z,isolated,0,0,offline,,

      """
    stretch = "--from 2027-01-08T09:00:10Z --until 2027-01-08T09:00:40Z"
    expect run_command("log.csv --episodes {stretch}") == CommandResult { stdout }
  })
}

test "--replay D1 is the stretch's first fault" with scenarios {
  with_log(two_outages(), () => {
    stdout = """
      Replay of D1: 4 devices, and 0 left out
      The server is down for 5s, and then lets in every device.

      WAITING AS LOGGED
             devices  attempts  peak  half in  90% in  all in  gave up
        4.1        4        12     4     7.2s    7.4s    7.4s        0
        all        4        12     4     7.2s    7.4s    7.4s        0

      """
    expect run_command("log.csv --crowd 3 --replay D1 --down 5s --from 2027-01-08T12:00:00Z")
      == CommandResult { stdout }
  })
}

test "a stretch has to have events, and so does a --device in it" with scenarios {
  with_log(two_outages(), () => {
    stderr = "stampede: the stretch has no events: "
      + "the log is from 2027-01-08T09:00:05.250Z to 2027-01-08T14:01:37.900Z\n"
    expect run_command("log.csv --from 2027-01-08T10:00:00Z --until 2027-01-08T11:00:00Z")
      == CommandResult { exit_code: 1, stderr }
    expect run_command("--from 2027-01-08T10:00:00Z", input: "") == CommandResult {
      exit_code: 1,
      stderr: "stampede: the log has no events, so the stretch has none\n",
    }

    expect run_command("log.csv --device cat --from 2027-01-08T12:00:00Z")
      == CommandResult { exit_code: 1, stderr: "stampede: that device isn't in the stretch\n" }
    expect run_command("log.csv --device ann --from 2027-01-08T12:00:00Z").stdout
      .starts_with("ann had 1 episode\n\nFrom 2027-01-08T14:00:30.000Z")
  })
}

test "a wrong time for a stretch is named, before the log is read" with scenarios {
  (unreadable, backward) =
    ("has to be a time like 2027-01-08T09:30:00.250Z", "--from has to be before --until")
  (options, message): (Str, Text) = each(
    ("--until 14:10", "--until {unreadable}"),
    ("--from 2027-01-08T14:00:00 --until 2027-01-08T15:00:00Z", "--from {unreadable}"),
    ("--from 0000-01-01T00:00:00+01:00", "--from {unreadable}"),
    ("--from 2027-01-08T10:00:00+01:00 --until 2027-01-08T09:00:00Z", backward),
    ("--from 2027-01-08T09:00:01Z --until 2027-01-08T09:00:00Z", backward),
    ("--from 2027-01-08T09:00:00Z --until 2027-01-08T09:00:00.0000009Z", backward),
  )
  with_log([], () => {
    expect run_command("log.csv {options}")
      == CommandResult { exit_code: 2, stderr: "stampede: {message} (see --help)\n" }
  })
}

test "the default --crowd goes by the stretch's devices" with scenarios {
  with_log(several(2200, "a", "0 heartbeat") + several(200, "b", "1 heartbeat"), () => {
    for (options, min_crowd) in [
      ("", 12),
      ("--until 2027-01-08T09:00:01Z", 11),
      ("--from 2027-01-08T09:00:01Z", 10),
    ] {
      expect run_command("log.csv {options}").stdout.contains("\nIt takes {min_crowd} devices")
    }
  })
}

test "a bad row outside the stretch still stops the run" with scenarios {
  with_log(story("a", "0 heartbeat") + story("", "1 heartbeat"), () => {
    expect run_command("log.csv --until 2027-01-08T09:00:01Z")
      == CommandResult { exit_code: 1, stderr: "stampede: line 3: the device is blank\n" }
  })
}

test "late rows are ignored even if the stretch ends before they're exposed" with scenarios {
  with_log(back_before_its_disconnect(["ann", "bob", "cy"]), () => {
    stdout = """
      device,version,began,origin,attempts,prompted,state,recovered,crowds
      ann,4.1,2027-01-08T09:00:20.000Z,D1,3,0,settling,,C1
      bob,4.1,2027-01-08T09:00:20.000Z,D1,3,0,settling,,C1
      cy,4.1,2027-01-08T09:00:20.000Z,D1,3,0,settling,,C1

      """
    command = "log.csv --crowd 3 --until 2027-01-08T09:00:40Z"
    expect run_command("{command} --episodes") == CommandResult { stdout, stderr: notice(3) }

    // This stretch has nothing but those rows.
    overview = run_command("{command} --from 2027-01-08T09:00:30Z").stdout
    expect overview.starts_with("3 events from 3 devices, 2027-01-08T09:00:30.000Z to ")
    expect overview.contains(notice(3)) and overview.contains("MASS DISCONNECTIONS\n  none\n")
  })
}
