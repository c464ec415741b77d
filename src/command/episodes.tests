// These tests run the command to show episodes, and the losses in them.
import server/scenarios { CommandResult, run_command }
import /src/fixtures { several, story }
import /src/main { with_log }

fn small_outage() -> List<Text> {
  lockstep = "0 heartbeat, 21 auto, 21 refusal, 23 auto, 23 refusal, 27 auto"
  story(
    "ann",
    "{lockstep}, 27 refusal, 30 user, 30 refusal, 32 auto, 33 catchup, 95 heartbeat, 99 disconnect",
  )
    + story("bo", lockstep)
    + story("cy", "0 heartbeat")
}

test "--device shows one device's path" with scenarios {
  with_log(small_outage(), () => {
    expect run_command("log.csv --crowd 2 --device ann").stdout == """
      ann had 2 episodes

      From 2027-01-08T09:00:21.000Z (origin: D1; crowd: C1): recovered after 72s
                      lost its connection  D1, between 09:00:00.000 and 09:00:21.000
        09:00:21.000  attempt              version 1.0, retry 1, in W1
        09:00:21.000  refused
        09:00:23.000  attempt              version 1.0, retry 2 after 2s, in W2
        09:00:23.000  refused
        09:00:27.000  attempt              version 1.0, retry 3 after 4s, in W3
        09:00:27.000  refused
        09:00:30.000  attempt              version 1.0, the app was opened
        09:00:30.000  refused
        09:00:32.000  attempt              version 1.0, not counted in the rhythm
        09:00:33.000  caught up
        09:01:35.000  heartbeat

      From 2027-01-08T09:01:39.000Z (origin: isolated): offline
        09:01:39.000  disconnected  isolated

      """
    expect run_command("log.csv --device cy") == CommandResult { stdout: "cy had 0 episodes\n" }
    expect run_command("log.csv --device di")
      == CommandResult { exit_code: 1, stderr: "stampede: that device isn't in the log\n" }
    expect run_command("log.csv --device ann --episodes").exit_code == 2
  })
}

test "a time has its date only after the log's first day" with scenarios {
  with_log(small_outage() + story("ann", "86400 user"), () => {
    paths = run_command("log.csv --crowd 2 --device ann").stdout
    expect paths.contains("D1, between 09:00:00.000 and 09:00:21.000\n  09:00:21.000  attempt")
    expect paths.contains("\n  2027-01-09T09:00:00.000  attempt")
    expect run_command("log.csv --crowd 2").stdout.contains("together from 09:00:21.000,")
  })
}

test "--episodes lists every episode" with scenarios {
  with_log(small_outage(), () => {
    expect run_command("log.csv --crowd 2 --episodes").stdout == """
      device,version,began,origin,attempts,prompted,state,recovered,crowds
      ann,1.0,2027-01-08T09:00:21.000Z,D1,5,1,recovered,2027-01-08T09:01:33.000Z,C1
      ann,,2027-01-08T09:01:39.000Z,isolated,0,0,offline,,
      bo,1.0,2027-01-08T09:00:21.000Z,D1,3,0,offline,,C1

      """
  })
}

test "a loss that's logged after a fault belongs to the first one since its last sign of life"
    with scenarios {
  rows = ["a1", "a2", "a3"].flat_map(name => story(name, "25 heartbeat, 40 disconnect"))
    + ["b1", "b2", "b3"].flat_map(name => story(name, "35 heartbeat, 50 disconnect"))
    + story("alive", "40.001 heartbeat, 43 disconnect")
    + story("bare", "66 disconnect")
    + story("before", "20 heartbeat, 38 disconnect")
    + story("both", "30 catchup, 70 disconnect")
    + story("edge", "10 heartbeat, 45 disconnect")
    + story("same", "40 heartbeat, 54 disconnect")
    + story("second", "30 heartbeat, 45 heartbeat, 63 disconnect")
    + story("stale", "9.999 heartbeat, 47 disconnect")
  with_log(rows, () => {
    stdout = """
      device,version,began,origin,attempts,prompted,state,recovered,crowds
      a1,,2027-01-08T09:00:40.000Z,D1,0,0,offline,,
      a2,,2027-01-08T09:00:40.000Z,D1,0,0,offline,,
      a3,,2027-01-08T09:00:40.000Z,D1,0,0,offline,,
      alive,,2027-01-08T09:00:43.000Z,isolated,0,0,offline,,
      b1,,2027-01-08T09:00:50.000Z,D2,0,0,offline,,
      b2,,2027-01-08T09:00:50.000Z,D2,0,0,offline,,
      b3,,2027-01-08T09:00:50.000Z,D2,0,0,offline,,
      bare,,2027-01-08T09:01:06.000Z,isolated,0,0,offline,,
      before,,2027-01-08T09:00:38.000Z,isolated,0,0,offline,,
      both,,2027-01-08T09:01:10.000Z,D1,0,0,offline,,
      edge,,2027-01-08T09:00:45.000Z,D1,0,0,offline,,
      same,,2027-01-08T09:00:54.000Z,D1,0,0,offline,,
      second,,2027-01-08T09:01:03.000Z,D2,0,0,offline,,
      stale,,2027-01-08T09:00:47.000Z,isolated,0,0,offline,,

      """
    expect run_command("log.csv --crowd 3 --silence 30s --episodes") == CommandResult { stdout }
    expect run_command("log.csv --crowd 3 --silence 30s --device both").stdout
      .ends_with("(origin: D1): offline\n  09:01:10.000  disconnected  D1\n")
  })
}

test "a heartbeat at the time of a disconnect shows that the connection outlasted a fault"
    with scenarios {
  rows = several(3, "a", "10 heartbeat, 20 disconnect")
    + story("b", "10 heartbeat, 30 heartbeat, 30 disconnect")
  with_log(rows, () => {
    expect run_command("log.csv --crowd 3 --device b").stdout
      .ends_with("(origin: isolated): offline\n  09:00:30.000  disconnected  isolated\n")
  })
}

test "a disconnect goes after a sign of life at its time, unless the connection then held"
    with scenarios {
  first = "0 heartbeat, 30 disconnect, 30 heartbeat, 42 auto, 43 catchup, 43 disconnect"
  second = "45 auto, 46 catchup, 46 disconnect, 76 heartbeat, 106 heartbeat"
  with_log(story("ann", "{first}, {second}", "4.1"), () => {
    stdout = """
      ann had 1 episode

      From 2027-01-08T09:00:30.000Z (origin: isolated): recovered after 76s
        09:00:30.000  disconnected  isolated
        09:00:42.000  attempt       version 4.1, retry 1 after 12s
        09:00:43.000  caught up
        09:00:43.000  disconnected  isolated
        09:00:45.000  attempt       version 4.1, retry 1 after 2s
        09:00:46.000  disconnected  isolated
        09:00:46.000  caught up
        09:01:16.000  heartbeat
        09:01:46.000  heartbeat

      """
    expect run_command("log.csv --device ann") == CommandResult { stdout }
  })
}

test "a refused connection's closing is no loss, whether it stands before the refusal or after"
    with scenarios {
  parts = [
    "0 heartbeat, 10 disconnect",
    "11 auto, 11.1 refusal, 11.1 disconnect",
    "13.1 auto, 13.2 refusal, 13.3 disconnect",
    "17.3 auto, 17.3 refusal, 17.3 disconnect",
    "20 user, 20.1 refusal, 22 auto, 22.5 catchup, 82.5 heartbeat",
  ]
  rows = story("ann", parts.join(", "), "4.1")
  with_log(rows, () => {
    stdout = """
      ann had 1 episode

      From 2027-01-08T09:00:10.000Z (origin: isolated): recovered after 72.5s
        09:00:10.000  disconnected  isolated
        09:00:11.000  attempt       version 4.1, retry 1 after 1s
        09:00:11.100  disconnected
        09:00:11.100  refused
        09:00:13.100  attempt       version 4.1, retry 2 after 2s
        09:00:13.200  refused
        09:00:13.300  disconnected
        09:00:17.300  disconnected
        09:00:17.300  attempt       version 4.1, retry 3 after 4s
        09:00:17.300  refused
        09:00:20.000  attempt       version 4.1, the app was opened
        09:00:20.100  refused
        09:00:22.000  attempt       version 4.1, not counted in the rhythm
        09:00:22.500  caught up
        09:01:22.500  heartbeat

      """
    expect run_command("log.csv --device ann") == CommandResult { stdout }
  })
}
