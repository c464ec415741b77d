// These tests run the command with --replay.
import server/scenarios { CommandResult, run_command }
import /src/fixtures { several, story }
import /src/main { with_log }
import ./lateness { notice }

fn knocked_over() -> List<Text> {
  first = "10 disconnect, 11 auto, 11.1 refusal, 13.1 auto, 13.2 refusal, 17.2 auto, 17.5 catchup"
  second = "18 disconnect, 19 auto, 19.1 refusal, 21.1 auto, 21.5 catchup"
  several(4, "phone", "0 heartbeat, {first}, {second}", "4.1")
}

test "--replay plays a fault's devices with their logged waits" with scenarios {
  with_log(knocked_over(), () => {
    stdout = """
      Replay of D2: 4 devices, and 0 left out
      The server is down for 20s, and then lets in every device.

      WAITING AS LOGGED
             devices  attempts  peak  half in  90% in  all in  gave up
        4.1        4        28     4    23.6s   23.6s   23.6s        0
        all        4        28     4    23.6s   23.6s   23.6s        0

      """
    expect run_command("log.csv --crowd 3 --replay D2 --down 20s") == CommandResult { stdout }
  })
}

test "--admit limits how many get in within a window" with scenarios {
  parts = "0 heartbeat, 10 disconnect, 10.5 auto, 11 auto, 11.5 auto, 11.7 catchup"
  with_log(several(5, "phone", parts, "3.9"), () => {
    stdout = """
      Replay of D1: 5 devices, and 0 left out
      The server is down for 2s, and then lets in at most 2 devices in any 1s.

      WAITING AS LOGGED
             devices  attempts  peak  half in  90% in  all in  gave up
        3.9        5        28     5       3s      4s      4s        0
        all        5        28     5       3s      4s      4s        0

      """
    command = "log.csv --crowd 3 --replay D1 --down 2s --admit 2"
    expect run_command(command) == CommandResult { stdout }
    expect run_command("{command} --window 1.5s").stdout.contains("""
      at most 2 devices in any 1.5s.

      WAITING AS LOGGED
             devices  attempts  peak  half in  90% in  all in  gave up
        3.9        5        32     5     3.5s      5s      5s        0
      """)
  })
}

test "a replay of inferred losses says that disconnect rows are ignored" with scenarios {
  (start, end) = ("0 heartbeat", "18 catchup, 30 disconnect, 40 heartbeat")
  rows = story(
    "ann",
    "{start}, 11 auto, 11.1 refusal, 13.1 auto, 13.2 refusal, 17.2 auto, {end}",
    "4.1",
  )
    + story(
      "bo",
      "{start}, 11.1 auto, 11.2 refusal, 13.2 auto, 13.3 refusal, 17.3 auto, {end}",
      "4.1",
    )
    + story(
      "cy",
      "{start}, 11.2 auto, 11.3 refusal, 13.3 auto, 13.4 refusal, 17.4 auto, {end}",
      "4.1",
    )
  with_log(rows, () => {
    stdout = """
      Replay of D1: 3 devices, and 0 left out
      The server is down for 3s, and then lets in every device.

      WAITING AS LOGGED
             devices  attempts  peak  half in  90% in  all in  gave up
        4.1        3         6     3     4.1s    4.1s    4.1s        0
        all        3         6     3     4.1s    4.1s    4.1s        0

      """
    expect run_command("log.csv --crowd 3 --replay D1 --down 3s")
      == CommandResult { stdout, stderr: notice(3) }

    // The ignored rows may be why a fault isn't listed.
    missing = run_command("log.csv --crowd 3 --replay D2 --down 3s")
    expect missing.exit_code == 1 and missing.stderr.starts_with(notice(3))
  })
}

test "a replay's times are never if too many devices gave up" with scenarios {
  rows = several(2, "a", "0 heartbeat, 10 disconnect, 10.5 auto, 11 auto, 11.2 catchup", "1.0")
    + several(3, "b", "0 heartbeat, 10 disconnect, 17 auto, 24 auto, 24.2 catchup", "2.0")
  with_log(rows, () => {
    stdout = """
      Replay of D1: 5 devices, and 0 left out
      The server is down for 600s, and then lets in every device.

      WAITING AS LOGGED
             devices  attempts  peak  half in  90% in  all in  gave up
        1.0        2     2,000     0    never   never   never        2
        2.0        3       258     3     602s    602s    602s        0
        all        5     2,258     3     602s   never   never        2

      """
    expect run_command("log.csv --crowd 2 --replay D1 --down 10m") == CommandResult { stdout }
  })
}

test "a replay needs a fault that's listed, and somebody to replay" with scenarios {
  with_log(several(3, "a", "0 heartbeat, 10 disconnect") + story("a0", "11 auto"), () => {
    for name in ["D2", "D0", "D01", "d1", "1"] {
      stderr = "stampede: --replay {name}: the report lists no such mass disconnection\n"
      expect run_command("log.csv --crowd 3 --replay {name} --down 1s")
        == CommandResult { exit_code: 1, stderr }
    }

    ran = run_command("log.csv --crowd 3 --replay D1 --down 1s")
    expect ran.exit_code == 1 and ran.stdout == ""
    expect ran.stderr.starts_with("stampede: --replay D1: there's nobody to replay")
  })
}

test "a wrong option for a replay is named, before the log is read" with scenarios {
  (options, message) = each(
    ("--replay D1", "--replay needs --down"),
    ("--replay D1 --down 1s --device ann", "give --replay or --device, but not both"),
    ("--replay D1 --down 1s --episodes", "give --replay or --episodes, but not both"),
    ("--down 1s", "--down needs --replay"),
    ("--admit 1", "--admit needs --replay"),
    ("--backoff 4.1=1s..2s", "--backoff needs --replay"),
    ("--replay D1 --down 0s", "--down: has to be more than 0s"),
    ("--replay D1 --down 1s --admit 0", "--admit must be at least 1"),
  )
  with_log([], () => {
    expect run_command("log.csv {options}")
      == CommandResult { exit_code: 2, stderr: "stampede: {message} (see --help)\n" }
  })
}

test "a replay gives the log's own peak just if the next fault is blamed on a wave" with scenarios {
  // D2 is seen at 18s, after four recovering devices came at 17.2s.
  rows = knocked_over()
    + story("opened", "17.3 user, 17.4 refusal, 17.5 auto")
    + story("too late", "18 auto")
    + several(3, "early", "13 auto")
    + several(3, "too early", "12.999 auto")
  with_log(rows, () => {
    command = "log.csv --crowd 3 --replay D1 --down 5s"
    for (options, line) in [
      ("", "In the log, D2 came after a peak of 7."),
      ("--lead 6s", "In the log, D2 came after a peak of 10."),
      ("--lead 1s", "In the log, D2 came after a peak of 5."),
      ("--lead 0.5s", ""),
    ] {
      expect run_command("{command} {options}").stdout.lines()[2] == line
    }
  })
}

test "a replay gives no peak for a knock-over after the next fault" with scenarios {
  with_log(knocked_over() + several(3, "a", "3 disconnect, 4 auto"), () => {
    expect run_command("log.csv --crowd 3 --replay D1 --down 5s").stdout.lines()[2] == ""
    expect run_command("log.csv --crowd 3 --replay D2 --down 5s").stdout.lines()[2]
      == "In the log, D3 came after a peak of 4."
  })
}

test "--backoff adds a table, with the same server" with scenarios {
  with_log(knocked_over(), () => {
    stdout = """
      Replay of D1: 4 devices, and 0 left out
      The server is down for 5s, and then lets in every device.
      In the log, D2 came after a peak of 4.

      WAITING AS LOGGED
             devices  attempts  peak  half in  90% in  all in  gave up
        4.1        4        12     4     7.2s    7.2s    7.2s        0
        all        4        12     4     7.2s    7.2s    7.2s        0

      WITH THE NEW BACKOFF
             devices  attempts  peak  half in  90% in  all in  gave up
        4.1        4        10     2     9.1s   12.7s   12.7s        0
        all        4        10     2     9.1s   12.7s   12.7s        0

      """
    expect run_command("log.csv --crowd 3 --replay D1 --down 5s --backoff 4.1=4s..16s")
      == CommandResult { stdout }
  })
}

fn mixed_outage() -> List<Text> {
  [
    ("ann", "10 disconnect, 10.2 auto, 10.3 refusal, 11.3 auto, 11.5 catchup", "4.2"),
    ("bo", "10.1 disconnect, 10.9 auto, 11 refusal, 13 auto, 13.5 catchup", "4.2"),
    ("cy", "10.2 disconnect, 10.7 auto, 11 refusal, 14 auto, 14.5 catchup", "4.2"),
    ("di", "10.3 disconnect, 10.4 user, 10.7 refusal, 10.8 auto, 11 catchup", "4.2"),
    ("ed", "10 disconnect, 14 auto, 14.5 catchup", "3.9"),
    ("flo", "10 disconnect, 14 auto, 14.5 catchup", "3.9"),
    ("gus", "25 disconnect, 29 auto, 29.5 catchup", "3.9"),
    ("hal", "10 disconnect, 11 auto, 11.5 catchup", "5.0"),
    ("ida", "10 disconnect", ""),
    ("jo", "20 heartbeat, 22 disconnect, 26 auto, 26.5 catchup", "3.9"),
  ].flat_map(((device, parts, version)) => story(device, "0 heartbeat, {parts}", version))
}

test "several versions can have a new backoff, and some devices are left out" with scenarios {
  with_log(mixed_outage(), () => {
    stdout = """
      Replay of D1: 7 devices, and 2 left out
      The server is down for 3s, and then lets in at most 1 device in any 1s.

      WAITING AS LOGGED
             devices  attempts  peak  half in  90% in  all in  gave up
        3.9        3         8     2    16.7s     19s     19s        0
        4.2        4        13     3     4.8s    7.4s    7.4s        0
        all        7        21     5     7.4s     19s     19s        0

      WITH THE NEW BACKOFF
             devices  attempts  peak  half in  90% in  all in  gave up
        3.9        3         7     2     5.4s   16.8s   16.8s        0
        4.2        4        14     3     6.6s   10.7s   10.7s        0
        all        7        21     4     6.6s   16.8s   16.8s        0

      """
    both = "--backoff 3.9=2s..4s --backoff 4.2=4s..4s"
    expect run_command("log.csv --crowd 3 --replay D1 --down 3s --admit 1 {both}")
      == CommandResult { stdout }
  })
}

test "a backoff's version has to be replayed" with scenarios {
  version = each("5.0", "6.0")
  with_log(mixed_outage(), () => {
    stderr = "stampede: --backoff {version}: no device on that version is replayed\n"
    expect run_command("log.csv --crowd 3 --replay D1 --down 3s --backoff {version}=1s..30s")
      == CommandResult { exit_code: 1, stderr }
  })
}

test "a wrong backoff is named" with scenarios {
  (given, reason) = each(
    ("4.1=30s..1s", "its first wait is above its cap"),
    ("4.1=0s..1s", "its times have to be more than 0s"),
    ("4.1=1s", "has to be VERSION=FIRST..CAP, such as 4.1=1s..30s"),
    ("3.9=1s..3s", "that version was given twice"),
  )
  with_log(knocked_over(), () => {
    command = "log.csv --crowd 3 --replay D1 --down 5s --backoff 3.9=1s..2s --backoff {given}"
    expect run_command(command)
      == CommandResult { exit_code: 2, stderr: "stampede: --backoff {given}: {reason}\n" }
  })
}
