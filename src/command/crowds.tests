// These tests run the command on devices that retry together.
import server/scenarios { CommandResult, run_command }
import /src/fixtures { attempt_row, calm_start, row, several, story }
import /src/main { with_log }

test "a group is no crowd if its middle half is wider than a third of its gap" with scenarios {
  // Each group's middle half is 2s.
  var rows = calm_start()
  for (group, version, start, gap) in [("a", "5.0", 20s, 4s), ("b", "5.1", 60s, 6s)] {
    for device in 0..8 {
      for beat in 0..3 {
        time = start + 500ms * device + gap * beat
        rows.push(attempt_row(time, "{group}{device + 1}", version))
        rows.push(row(time + 50ms, "{group}{device + 1}", "refusal"))
      }
    }
  }

  with_log(rows, () => {
    stdout = """
      device,version,began,origin,attempts,prompted,state,recovered,crowds
      a1,5.0,2027-01-08T09:00:20.000Z,unseen,3,0,offline,,
      a2,5.0,2027-01-08T09:00:20.500Z,unseen,3,0,offline,,
      a3,5.0,2027-01-08T09:00:21.000Z,unseen,3,0,offline,,
      a4,5.0,2027-01-08T09:00:21.500Z,unseen,3,0,offline,,
      a5,5.0,2027-01-08T09:00:22.000Z,unseen,3,0,offline,,
      a6,5.0,2027-01-08T09:00:22.500Z,unseen,3,0,offline,,
      a7,5.0,2027-01-08T09:00:23.000Z,unseen,3,0,offline,,
      a8,5.0,2027-01-08T09:00:23.500Z,unseen,3,0,offline,,
      b1,5.1,2027-01-08T09:01:00.000Z,unseen,3,0,offline,,C1
      b2,5.1,2027-01-08T09:01:00.500Z,unseen,3,0,offline,,C1
      b3,5.1,2027-01-08T09:01:01.000Z,unseen,3,0,offline,,C1
      b4,5.1,2027-01-08T09:01:01.500Z,unseen,3,0,offline,,C1
      b5,5.1,2027-01-08T09:01:02.000Z,unseen,3,0,offline,,C1
      b6,5.1,2027-01-08T09:01:02.500Z,unseen,3,0,offline,,C1
      b7,5.1,2027-01-08T09:01:03.000Z,unseen,3,0,offline,,C1
      b8,5.1,2027-01-08T09:01:03.500Z,unseen,3,0,offline,,C1

      """
    expect run_command("log.csv --crowd 2 --episodes") == CommandResult { stdout }
  })
}

test "a group that scatters as another gets in joins it, but keeps out one that goes on"
    with scenarios {
  gets_in = "20 disconnect, 21 auto, 21 refusal, 23 auto, 23 refusal, 27 auto, 27.5 catchup"
  scatters =
    "20.1 disconnect, 21.1 auto, 21.1 refusal, 23.1 auto, 23.1 refusal, 27.1 auto, 27.1 refusal"
  goes_on = "20.2 disconnect, 21.2 auto, 21.2 refusal, 23.2 auto, 23.2 refusal, 27.2 auto, "
    + "27.2 refusal, 35.2 auto, 35.5 catchup"
  rows = several(3, "a", "0 heartbeat, {gets_in}", "4.0")
    + story("b0", "0 heartbeat, {scatters}, 87.1 auto, 87.5 catchup", "4.1")
    + story("b1", "0 heartbeat, {scatters}, 92.1 auto, 92.5 catchup", "4.1")
    + story("b2", "0 heartbeat, {scatters}, 97.1 auto, 97.5 catchup", "4.1")
    + several(3, "c", "0 heartbeat, {goes_on}", "4.2")
  with_log(rows, () => {
    stdout = """
      84 events from 9 devices, 2027-01-08T09:00:00.000Z to 2027-01-08T09:01:37.500Z
      It takes 3 devices within 1s to make a mass disconnection, a wave or a crowd.

      KNOCKED OVER AGAIN
        No mass disconnection came just after a wave of recovering devices.

      RECOVERY (caught up, and then connected for 60s)
        9 episodes, with 33 attempts
        9  caught up, but not for long enough

      MASS DISCONNECTIONS
            seen at       connections lost  inferred  still recovering
        D1  09:00:20.000                 9         0                 0

      WAVES (the peak is the most devices in 1s)
            at            lasted  devices  peak                got in  refused  origin  last cut by  versions
        W1  09:00:21.000      1s        9     9  ############      0%     100%  D1      D1           4.0 33%, 4.1 33%, 4.2 33%
        W2  09:00:23.000      1s        9     9  ############      0%     100%  D1      D1           4.0 33%, 4.1 33%, 4.2 33%
        W3  09:00:27.000      1s        9     9  ############     33%      66%  D1      D1           4.0 33%, 4.1 33%, 4.2 33%
        W4  09:00:35.200      1s        3     3  ####            100%       0%  D1      D1           4.2

      CROWDS (devices that keep retrying together)
        C1  6 devices on 4.0 50%, 4.1 50%
            3 attempts together from 09:00:21.000, in W1, W2, W3
        C2  3 devices on 4.2
            4 attempts together from 09:00:21.200, in W1, W2, W3, W4

      RETRY RHYTHMS (automatic retries only)
        Versions that never spread out: 4.0, 4.2

        Version 4.0: never spreads out
          9 attempts, of which 0 came from opening the app
          waits 1s, growing x2 each time
          retry           1    2    3
          median delay   1s   2s   4s
          middle half   0ms  0ms  0ms
          devices         3    3    3

        Version 4.1: spreads out
          12 attempts, of which 0 came from opening the app
          follows no usual backoff
          retry           1    2    3    4
          median delay   1s   2s   4s  65s
          middle half   0ms  0ms  0ms  10s
          devices         3    3    3    3

        Version 4.2: never spreads out
          12 attempts, of which 0 came from opening the app
          waits 1s, growing x2 each time
          retry           1    2    3    4
          median delay   1s   2s   4s   8s
          middle half   0ms  0ms  0ms  0ms
          devices         3    3    3    3

      """
    expect run_command("log.csv --crowd 3") == CommandResult { stdout }
  })
}
