// These tests run the real main on a simulated machine. They cover its input, options and exit
// codes, and those in command/ cover one subject each.
import server/scenarios { CommandResult, run_command, start_command }
import ./fixtures { csv_of, several, story }

// Runs a test's commands on a machine that has these rows in the file log.csv.
pub fn with_log(rows: [Text], scene: fn()) {
  scenarios.run(main, autostart: false, files: [("log.csv", csv_of(rows))], scene)
}

test "the log comes from a file or from standard input" with scenarios {
  rows = story("a", "0 disconnect, 1 auto")
  with_log(rows, () => {
    from_file = run_command("log.csv")
    expect from_file.exit_code == 0
    expect from_file.stdout.starts_with(
      "2 events from 1 device, 2027-01-08T09:00:00.000Z to 2027-01-08T09:00:01.000Z\n"
    )
    expect run_command(each("", "-"), input: csv_of(rows)) == from_file
  })
}

test "each failure has its message and exit code" with scenarios {
  with_log(story("a", "0 heartbeat") + story("", "1 heartbeat"), () => {
    expect run_command("log.csv")
      == CommandResult { exit_code: 1, stderr: "stampede: line 3: the device is blank\n" }
    expect run_command("", input: "")
      == CommandResult { exit_code: 1, stderr: "stampede: the log has no events\n" }
    expect run_command("x")
      == CommandResult { exit_code: 2, stderr: "stampede: \"x\": no such file or folder\n" }
  })
}

test "a --device has to be in the log" with scenarios {
  with_log(story("ann", "0 disconnect, 1 auto", "4.1"), () => {
    expect run_command("log.csv --device bob")
      == CommandResult { exit_code: 1, stderr: "stampede: that device isn't in the log\n" }
  })
}

test "a reader that goes away ends the tool with 141" with scenarios {
  with_log(story("a", "0 heartbeat"), () => {
    process = start_command("log.csv")
    process.close_output()
    expect process.wait_for_exit(1m) == 141
  })
}

test "the report counts recoveries by the stated time" with scenarios {
  rows = story("a", "0 disconnect, 1 auto, 2 catchup, 32 heartbeat, 62 heartbeat")
    + story("b", "0 disconnect, 1 auto, 1 refusal, 9 user")
  with_log(rows, () => {
    expect run_command("log.csv").stdout.contains("""
      RECOVERY (caught up, and then connected for 60s)
        2 episodes, with 3 attempts
        1  recovered
        1  offline
        Of those that recovered, half took 62s or less, 90% took 62s or less, and the slowest took 62s.
      """)
    expect run_command("log.csv --stable 61s").stdout.contains("1  caught up, but not for long")
    expect run_command("log.csv --silence 29s").stdout.contains("1  connected, but not caught up")
    expect run_command("log.csv --stable 0s").exit_code == 2
  })
}

test "--episodes goes by --stable too" with scenarios {
  rows = story("ann", "0 disconnect, 1 auto, 2 catchup, 32 heartbeat", "4.1")
    + story("bob", "0 disconnect, 1 auto, 2 catchup, 31.999 heartbeat", "4.1")
    + story("cy", "0 disconnect, 1 auto, 2 heartbeat, 32 heartbeat", "4.1")
    + story("di", "0 disconnect, 1 user, 2 catchup, 32 disconnect", "4.1")
  with_log(rows, () => {
    stdout = """
      device,version,began,origin,attempts,prompted,state,recovered,crowds
      ann,4.1,2027-01-08T09:00:00.000Z,isolated,1,0,recovered,2027-01-08T09:00:32.000Z,
      bob,4.1,2027-01-08T09:00:00.000Z,isolated,1,0,settling,,
      cy,4.1,2027-01-08T09:00:00.000Z,isolated,1,0,behind,,
      di,4.1,2027-01-08T09:00:00.000Z,isolated,1,1,offline,,

      """
    expect run_command("log.csv --stable 30s --episodes") == CommandResult { stdout }
  })
}

test "the options set what counts as a wave, and what it's blamed for" with scenarios {
  rows = several(3, "a", "20 disconnect, 25 auto, 28 disconnect")
    + story("b", "20 disconnect, 26.5 auto")
  with_log(rows, () => {
    expect run_command("log.csv").stdout.contains("WAVES\n  none\n")
    expect run_command("log.csv --crowd {Int.max_value()}").stdout.contains("WAVES\n  none\n")
    expect run_command("log.csv --crowd 3").stdout.contains(
      "D2 at 09:00:28.000 cut 3 connections, 3s after W1 began to bring 3 recovering devices.\n"
    )
    expect run_command("log.csv --crowd 3 --lead 2s").stdout.contains("No mass disconnection came")
    expect run_command("log.csv --crowd 3 --window 2s").stdout.contains("bring 4 recovering")
    expect run_command("log.csv {each("--crowd 1", "--window 0s", "--lead 0s")}").exit_code == 2
  })
}

test "--window and --lead can be wider than their defaults" with scenarios {
  rows = story("ann", "0 heartbeat, 20 disconnect, 25 auto, 25.2 catchup, 33 disconnect", "4.1")
    + story("bob", "0 heartbeat, 20.8 disconnect, 25.8 auto, 26 catchup, 33 disconnect", "4.1")
    + story("cy", "0 heartbeat, 21.6 disconnect, 26.6 auto, 26.8 catchup, 33 disconnect", "4.1")
  with_log(rows, () => {
    stdout = """
      15 events from 3 devices, 2027-01-08T09:00:00.000Z to 2027-01-08T09:00:33.000Z
      It takes 3 devices within 2s to make a mass disconnection, a wave or a crowd.

      KNOCKED OVER AGAIN
        D2 at 09:00:33.000 cut 3 connections, 8s after W1 began to bring 3 recovering devices.
            No crowd had been retrying together.

      RECOVERY (caught up, and then connected for 60s)
        3 episodes, with 3 attempts
        3  offline

      MASS DISCONNECTIONS
            seen at       connections lost  inferred  still recovering
        D1  09:00:20.000                 3         0                 0
        D2  09:00:33.000                 3         0                 3

      WAVES (the peak is the most devices in 2s)
            at            lasted  devices  peak                got in  refused  origin  last cut by  versions
        W1  09:00:25.000      2s        3     3  ############    100%       0%  D1      D1           4.1

      CROWDS (devices that keep retrying together)
        none

      RETRY RHYTHMS (automatic retries only)
        Versions that never spread out: none

        Version 4.1: too few retries to say whether it spreads out
          3 attempts, of which 0 came from opening the app
          too few retries to say how its delays grow
          retry           1
          median delay   5s
          middle half   0ms
          devices         3

      """
    expect run_command("log.csv --crowd 3 --window 2s --lead 8s") == CommandResult { stdout }
  })
}
