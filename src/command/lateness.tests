// These tests run the command on logs whose disconnect rows came late.
import server/scenarios { CommandResult, run_command }
import /src/fixtures { story }
import /src/main { with_log }

// The old connection's disconnect row comes at 30s, when the device is already back.
pub fn back_before_its_disconnect(devices: [Str]) -> List<Text> {
  parts = "0 heartbeat, 20 auto, 20.1 refusal, 22.1 auto, 22.2 refusal, 26.2 auto, 27 catchup, "
    + "30 disconnect, 57 heartbeat, 87 heartbeat"
  devices.flat_map(device => story(device, parts, "4.1"))
}

pub fn notice(devices: Int) -> Text {
  "Disconnect rows are ignored, since they came late for {devices} devices.\n"
}

test "late disconnect rows don't undo recoveries or make a second fault" with scenarios {
  with_log(back_before_its_disconnect(["ann", "bob", "cy"]), () => {
    stdout = """
      30 events from 3 devices, 2027-01-08T09:00:00.000Z to 2027-01-08T09:01:27.000Z
      It takes 3 devices within 1s to make a mass disconnection, a wave or a crowd.
      Disconnect rows are ignored, since they came late for 3 devices.

      KNOCKED OVER AGAIN
        No mass disconnection came just after a wave of recovering devices.

      RECOVERY (caught up, and then connected for 60s)
        3 episodes, with 9 attempts
        3  recovered
        Of those that recovered, half took 67s or less, 90% took 67s or less, and the slowest took 67s.

      MASS DISCONNECTIONS
            seen at       connections lost  inferred  still recovering
        D1  09:00:20.000                 3         3                 0

      WAVES (the peak is the most devices in 1s)
            at            lasted  devices  peak                got in  refused  origin  last cut by  versions
        W1  09:00:20.000      1s        3     3  ############      0%     100%  D1      D1           4.1
        W2  09:00:22.100      1s        3     3  ############      0%     100%  D1      D1           4.1
        W3  09:00:26.200      1s        3     3  ############    100%       0%  D1      D1           4.1

      CROWDS (devices that keep retrying together)
        C1  3 devices on 4.1
            3 attempts together from 09:00:20.000, in W1, W2, W3

      RETRY RHYTHMS (automatic retries only)
        Versions that never spread out: 4.1

        Version 4.1: never spreads out
          9 attempts, of which 0 came from opening the app
          too few retries to say how its delays grow
          retry           2    3
          median delay   2s   4s
          middle half   0ms  0ms
          devices         3    3

      """
    expect run_command("log.csv --crowd 3") == CommandResult { stdout }
  })
}

test "--device doesn't list ignored rows" with scenarios {
  with_log(back_before_its_disconnect(["ann", "bob", "cy"]), () => {
    stdout = """
      ann had 1 episode

      From 2027-01-08T09:00:20.000Z (origin: D1; crowd: C1): recovered after 67s
                      lost its connection  D1, between 09:00:00.000 and 09:00:20.000
        09:00:20.000  attempt              version 4.1, retry 1, in W1
        09:00:20.100  refused
        09:00:22.100  attempt              version 4.1, retry 2 after 2s, in W2
        09:00:22.200  refused
        09:00:26.200  attempt              version 4.1, retry 3 after 4s, in W3
        09:00:27.000  caught up
        09:00:57.000  heartbeat
        09:01:27.000  heartbeat

      """
    expect run_command("log.csv --crowd 3 --device ann")
      == CommandResult { stdout, stderr: notice(3) }
  })
}

test "disconnect rows are believed if under a crowd's worth of devices show lateness"
    with scenarios {
  // Only ann and bob show it, though ann does so twice.
  rows = back_before_its_disconnect(["ann", "bob"])
    + story("ann", "88 disconnect, 89 heartbeat")
    + story("cy", "0 heartbeat, 30 disconnect, 30 heartbeat, 60 heartbeat")
    + story("di", "0 heartbeat, 20 disconnect, 27 catchup, 57 heartbeat, 87 heartbeat")
    + story("ed", "0 heartbeat, 40 disconnect, 41 auto, 70 heartbeat", "4.1")
  with_log(rows, () => {
    stdout = """
      device,version,began,origin,attempts,prompted,state,recovered,crowds
      ann,4.1,2027-01-08T09:00:20.000Z,D1,3,0,behind,,
      bob,4.1,2027-01-08T09:00:20.000Z,D1,3,0,behind,,
      cy,,2027-01-08T09:00:30.000Z,D2,0,0,behind,,
      di,,2027-01-08T09:00:20.000Z,D1,0,0,recovered,2027-01-08T09:01:27.000Z,
      ed,4.1,2027-01-08T09:00:40.000Z,D1,1,0,behind,,

      """
    expect run_command("log.csv --crowd 3 --episodes") == CommandResult { stdout }
  })
}

test "every disconnect row is ignored, even those of devices that show no lateness" with scenarios {
  rows = back_before_its_disconnect(["ann", "bob", "cy"])
    + story("cy", "31 disconnect")
    + story("di", "0 heartbeat, 19 disconnect, 20 auto, 21 catchup, 51 heartbeat", "4.1")
    + story("di", "60 disconnect, 62 user, 63 catchup, 85 heartbeat", "4.1")
    + story("ed", "1 heartbeat, 31 disconnect")
  with_log(rows, () => {
    stdout = """
      device,version,began,origin,attempts,prompted,state,recovered,crowds
      ann,4.1,2027-01-08T09:00:20.000Z,D1,3,0,recovered,2027-01-08T09:01:27.000Z,C1
      bob,4.1,2027-01-08T09:00:20.000Z,D1,3,0,recovered,2027-01-08T09:01:27.000Z,C1
      cy,4.1,2027-01-08T09:00:20.000Z,D1,3,0,recovered,2027-01-08T09:01:27.000Z,C1
      di,4.1,2027-01-08T09:00:20.000Z,D1,2,1,settling,,

      """
    expect run_command("log.csv --crowd 3 --episodes")
      == CommandResult { stdout, stderr: notice(3) }
  })
}

test "an ignored row can still be the end of the log" with scenarios {
  parts = "0 heartbeat, 20 auto, 21 catchup, 30 disconnect, 51 heartbeat"
  rows = story("ann", parts, "4.1") + story("bob", parts, "4.1") + story("cy", "142 disconnect")
  with_log(rows, () => {
    stdout = """
      device,version,began,origin,attempts,prompted,state,recovered,crowds
      ann,4.1,2027-01-08T09:00:20.000Z,D1,1,0,offline,,
      bob,4.1,2027-01-08T09:00:20.000Z,D1,1,0,offline,,

      """
    expect run_command("log.csv --crowd 2 --episodes")
      == CommandResult { stdout, stderr: notice(2) }
  })
}

test "a device whose rows are all ignored is still in the log" with scenarios {
  rows = back_before_its_disconnect(["ann", "bob", "cy"]) + story("di", "30 disconnect")
  with_log(rows, () => {
    expect run_command("log.csv --crowd 3 --device di")
      == CommandResult { stdout: "di had 0 episodes\n", stderr: notice(3) }
  })
}
