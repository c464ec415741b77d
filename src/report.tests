// These tests compare whole reports, on logs in which three devices make a crowd.
import ./fixtures { Settings, analyze, calm_start, herd, several, story }

fn report_of(rows: [Text]) -> Text { overview(analyze(rows, Settings { min_crowd: 3 })) }

// The server falls once, after 5s. The log begins too late for a's last heartbeats.
fn one_fault() -> List<Text> {
  several(3, "a", "10 auto, 10.05 refusal", "4.1")
    + several(3, "b", "5 heartbeat, 10.5 auto, 10.55 refusal", "4.1")
}

test "a server that fell once wasn't knocked over again" {
  expect report_of(one_fault()) == """
    15 events from 6 devices, 2027-01-08T09:00:05.000Z to 2027-01-08T09:00:10.550Z
    It takes 3 devices within 1s to make a mass disconnection, a wave or a crowd.

    KNOCKED OVER AGAIN
      No mass disconnection came just after a wave of recovering devices.

    RECOVERY (caught up, and then connected for 60s)
      6 episodes, with 6 attempts
      6  offline

    MASS DISCONNECTIONS
          seen at       connections lost  inferred  still recovering
      D1  09:00:10.500                 3         3                 0

    WAVES (the peak is the most devices in 1s)
          at            lasted  devices  peak                got in  refused  origin              last cut by         versions
      W1  09:00:10.000      1s        6     6  ############      0%     100%  D1 50%, unseen 50%  D1 50%, unseen 50%  4.1

    CROWDS (devices that keep retrying together)
      none

    RETRY RHYTHMS (automatic retries only)
      Versions that never spread out: none

      Version 4.1: too few retries to say whether it spreads out
        6 attempts, of which 0 came from opening the app

    """
}

test "a late disconnect row, or a connection that wasn't cut, doesn't show that the server held" {
  others = story("late", "4 heartbeat, 10.6 disconnect") + story("up", "10.2 heartbeat")
  expect report_of(one_fault() + others) == """
    18 events from 8 devices, 2027-01-08T09:00:04.000Z to 2027-01-08T09:00:10.600Z
    It takes 3 devices within 1s to make a mass disconnection, a wave or a crowd.

    KNOCKED OVER AGAIN
      No mass disconnection came just after a wave of recovering devices.

    RECOVERY (caught up, and then connected for 60s)
      7 episodes, with 6 attempts
      7  offline

    MASS DISCONNECTIONS
          seen at       connections lost  inferred  still recovering
      D1  09:00:10.500                 4         3                 0

    WAVES (the peak is the most devices in 1s)
          at            lasted  devices  peak                got in  refused  origin              last cut by         versions
      W1  09:00:10.000      1s        6     6  ############      0%     100%  D1 50%, unseen 50%  D1 50%, unseen 50%  4.1

    CROWDS (devices that keep retrying together)
      none

    RETRY RHYTHMS (automatic retries only)
      Versions that never spread out: none

      Version 4.1: too few retries to say whether it spreads out
        6 attempts, of which 0 came from opening the app

    """
}

// The log begins after a fault, and these devices are still retrying.
fn already_retrying() -> List<Text> {
  calm_start()
    + several(3, "a", "1 auto, 1.05 refusal, 3 auto, 3.05 refusal, 7 auto, 7.05 refusal", "4.1")
}

test "a second fault is blamed on its wave, though the log begins after the first" {
  cut = several(3, "b", "5 heartbeat, 8.5 auto, 8.55 refusal", "4.2")
  expect report_of(already_retrying() + cut) == """
    28 events from 7 devices, 2027-01-08T09:00:00.000Z to 2027-01-08T09:00:08.550Z
    It takes 3 devices within 1s to make a mass disconnection, a wave or a crowd.

    KNOCKED OVER AGAIN
      D1 at 09:00:08.500 cut 3 connections, 1.5s after W3 began to bring 3 recovering devices.
          3 were from crowd C1 (3 devices on 4.1).

    RECOVERY (caught up, and then connected for 60s)
      6 episodes, with 12 attempts
      6  offline

    MASS DISCONNECTIONS
          seen at       connections lost  inferred  still recovering
      D1  09:00:08.500                 3         3                 0

    WAVES (the peak is the most devices in 1s)
          at            lasted  devices  peak                got in  refused  origin              last cut by         versions
      W1  09:00:01.000      1s        3     3  ############      0%     100%  unseen              unseen              4.1
      W2  09:00:03.000      1s        3     3  ############      0%     100%  unseen              unseen              4.1
      W3  09:00:07.000      2s        6     3  ############      0%     100%  D1 50%, unseen 50%  D1 50%, unseen 50%  4.1 50%, 4.2 50%

    CROWDS (devices that keep retrying together)
      C1  3 devices on 4.1
          3 attempts together from 09:00:01.000, in W1, W2, W3

    RETRY RHYTHMS (automatic retries only)
      Versions that never spread out: 4.1

      Version 4.1: never spreads out
        9 attempts, of which 0 came from opening the app
        too few retries to say how its delays grow
        retry             2      3
        median delay  1.95s  3.95s
        middle half     0ms    0ms
        devices           3      3

      Version 4.2: too few retries to say whether it spreads out
        3 attempts, of which 0 came from opening the app

    """
}

test "overlapping exports don't hide the crowd that knocked the server over" {
  rows = already_retrying() + several(3, "b", "5 heartbeat, 8.5 auto, 8.55 refusal", "4.2")

  // A repeat may write its time another way, or fill in a cell that isn't used.
  again = ["2027-01-08T10:00:03+01:00,a0,attempt,4.1,auto"]
    + story("a1", "3 auto", "4.1")
    + story("a2", "3 auto", "4.1")
    + several(3, "a", "3.05 refusal")
    + several(2, "b", "5 heartbeat")
    + ["2027-01-08T09:00:05.000Z,b2,heartbeat,4.2,"]
  expect report_of(rows + again).contains("3 were from crowd C1")
  expect report_of(rows + again) == report_of(rows)
}

test "an unseen episode counts only if it began before the server last held a connection" {
  cut = several(2, "b", "2 heartbeat, 8.5 auto, 8.55 refusal", "4.2")
    + story("last", "5 heartbeat, 8.5 auto, 8.55 refusal", "4.2")
  newcomers = story("before", "4.999 auto, 5.05 refusal, 7.1 auto, 7.15 refusal", "3.9")
    + story("tied", "5 auto, 5.05 refusal, 7.1 auto, 7.15 refusal", "3.9")
    + story("after", "7.2 auto, 7.25 refusal", "3.9")
  expect report_of(already_retrying() + cut + newcomers) == """
    38 events from 10 devices, 2027-01-08T09:00:00.000Z to 2027-01-08T09:00:08.550Z
    It takes 3 devices within 1s to make a mass disconnection, a wave or a crowd.

    KNOCKED OVER AGAIN
      D1 at 09:00:08.500 cut 3 connections, 1.5s after W3 began to bring 4 recovering devices.
          3 were from crowd C1 (3 devices on 4.1).

    RECOVERY (caught up, and then connected for 60s)
      9 episodes, with 17 attempts
      9  offline

    MASS DISCONNECTIONS
          seen at       connections lost  inferred  still recovering
      D1  09:00:08.500                 3         3                 0

    WAVES (the peak is the most devices in 1s)
          at            lasted  devices  peak                got in  refused  origin  last cut by  versions
      W1  09:00:01.000      1s        3     3  ######            0%     100%  unseen  unseen       4.1
      W2  09:00:03.000      1s        3     3  ######            0%     100%  unseen  unseen       4.1
      W3  09:00:07.000      1s        6     6  ############      0%     100%  unseen  unseen       3.9 50%, 4.1 50%
      W4  09:00:08.500      1s        3     3  ######            0%     100%  D1      D1           4.2

    CROWDS (devices that keep retrying together)
      C1  3 devices on 4.1
          3 attempts together from 09:00:01.000, in W1, W2, W3

    RETRY RHYTHMS (automatic retries only)
      Versions that never spread out: 4.1

      Version 3.9: too few retries to say whether it spreads out
        5 attempts, of which 0 came from opening the app

      Version 4.1: never spreads out
        9 attempts, of which 0 came from opening the app
        too few retries to say how its delays grow
        retry             2      3
        median delay  1.95s  3.95s
        middle half     0ms    0ms
        devices           3      3

      Version 4.2: too few retries to say whether it spreads out
        3 attempts, of which 0 came from opening the app

    """
}

test "a crowd's number leaves out the members whose episodes began with isolated losses" {
  retries = "21 auto, 21.05 refusal, 23 auto, 23.05 refusal, 27 auto, 27.05 refusal"
  rows = calm_start()
    + story("x1", "4 disconnect, {retries}", "4.1")
    + story("x2", "8 disconnect, {retries}", "4.1")
    + several(3, "a", "20 disconnect, {retries}", "4.1")
    + several(3, "b", "25 heartbeat, 28.5 disconnect")
  expect report_of(rows) == """
    42 events from 9 devices, 2027-01-08T09:00:00.000Z to 2027-01-08T09:00:28.500Z
    It takes 3 devices within 1s to make a mass disconnection, a wave or a crowd.

    KNOCKED OVER AGAIN
      D2 at 09:00:28.500 cut 3 connections, 1.5s after W3 began to bring 3 recovering devices.
          3 were from crowd C1 (5 devices on 4.1).

    RECOVERY (caught up, and then connected for 60s)
      8 episodes, with 15 attempts
      8  offline

    MASS DISCONNECTIONS
          seen at       connections lost  inferred  still recovering
      D1  09:00:20.000                 3         0                 0
      D2  09:00:28.500                 3         0                 0

    WAVES (the peak is the most devices in 1s)
          at            lasted  devices  peak                got in  refused  origin                last cut by           versions
      W1  09:00:21.000      1s        5     5  ############      0%     100%  D1 60%, isolated 40%  D1 60%, isolated 40%  4.1
      W2  09:00:23.000      1s        5     5  ############      0%     100%  D1 60%, isolated 40%  D1 60%, isolated 40%  4.1
      W3  09:00:27.000      1s        5     5  ############      0%     100%  D1 60%, isolated 40%  D1 60%, isolated 40%  4.1

    CROWDS (devices that keep retrying together)
      C1  5 devices on 4.1
          3 attempts together from 09:00:21.000, in W1, W2, W3

    RETRY RHYTHMS (automatic retries only)
      Versions that never spread out: none

      Version 4.1: spreads out
        15 attempts, of which 0 came from opening the app
        waits 963ms, growing x2.03 each time
        retry           1      2      3
        median delay   1s  1.95s  3.95s
        middle half   12s    0ms    0ms
        devices         5      5      5

    """
}

test "a smaller wave just after a larger one is listed, but a smaller fault isn't" {
  rows = calm_start()
    + several(9, "a", "10 disconnect, 20 auto, 20.05 refusal", "4.1")
    + several(3, "b", "11.5 disconnect, 21.5 auto, 21.55 refusal", "3.9")
  expect report_of(rows) == """
    37 events from 13 devices, 2027-01-08T09:00:00.000Z to 2027-01-08T09:00:21.550Z
    It takes 3 devices within 1s to make a mass disconnection, a wave or a crowd.

    KNOCKED OVER AGAIN
      No mass disconnection came just after a wave of recovering devices.

    RECOVERY (caught up, and then connected for 60s)
      12 episodes, with 12 attempts
      12  offline

    MASS DISCONNECTIONS
          seen at       connections lost  inferred  still recovering
      D1  09:00:10.000                 9         0                 0

    WAVES (the peak is the most devices in 1s)
          at            lasted  devices  peak                got in  refused  origin    last cut by  versions
      W1  09:00:20.000      1s        9     9  ############      0%     100%  D1        D1           4.1
      W2  09:00:21.500      1s        3     3  ####              0%     100%  isolated  isolated     3.9

    CROWDS (devices that keep retrying together)
      none

    RETRY RHYTHMS (automatic retries only)
      Versions that never spread out: none

      Version 3.9: too few retries to say whether it spreads out
        3 attempts, of which 0 came from opening the app
        too few retries to say how its delays grow
        retry           1
        median delay  10s
        middle half   0ms
        devices         3

      Version 4.1: too few retries to say whether it spreads out
        9 attempts, of which 0 came from opening the app
        too few retries to say how its delays grow
        retry           1
        median delay  10s
        middle half   0ms
        devices         9

    """
}

test "a fault's slower victims count as recovering when they knock the server over" {
  retry = "40 auto, 40.05 refusal"
  rows = several(3, "a", "5 heartbeat, 20 disconnect")
    + story("t1", "10 heartbeat, 24 disconnect, {retry}", "4.1")
    + story("t2", "12 heartbeat, 27 disconnect, {retry}", "4.1")
    + story("t3", "14 heartbeat, 30 disconnect, {retry}", "4.1")
    + several(3, "b", "35 heartbeat, 41.5 disconnect")
  expect report_of(rows) == """
    24 events from 9 devices, 2027-01-08T09:00:05.000Z to 2027-01-08T09:00:41.500Z
    It takes 3 devices within 1s to make a mass disconnection, a wave or a crowd.

    KNOCKED OVER AGAIN
      D2 at 09:00:41.500 cut 3 connections, 1.5s after W1 began to bring 3 recovering devices.
          No crowd had been retrying together.

    RECOVERY (caught up, and then connected for 60s)
      9 episodes, with 3 attempts
      9  offline

    MASS DISCONNECTIONS
          seen at       connections lost  inferred  still recovering
      D1  09:00:20.000                 6         0                 0
      D2  09:00:41.500                 3         0                 0

    WAVES (the peak is the most devices in 1s)
          at            lasted  devices  peak                got in  refused  origin  last cut by  versions
      W1  09:00:40.000      1s        3     3  ############      0%     100%  D1      D1           4.1

    CROWDS (devices that keep retrying together)
      none

    RETRY RHYTHMS (automatic retries only)
      Versions that never spread out: none

      Version 4.1: spreads out
        3 attempts, of which 0 came from opening the app
        too few retries to say how its delays grow
        retry           1
        median delay  13s
        middle half    6s
        devices         3

    """
}

test "a version's table stops at ten retries, and then says how many more there are" {
  (retries, ending) = each((10, " 10"), (11, " 10  (1 more)"))
  table = report_of(herd("1.0", 3, retries, (_, _) => 2s)).lines()
  expect table.any(line => line.starts_with("    retry ") and line.ends_with(ending))
}

test "a backoff that carries on after a short connection doesn't pass for jitter" {
  start = "30 heartbeat, 60 disconnect, 61 auto, 61.05 refusal, 63.05 auto, 63.1 refusal, 67.1 auto"
  rows = several(3, "cut", "{start}, 67.6 disconnect, 75.6 auto, 75.9 catchup", "4.1")
    + several(3, "refused", "{start}, 67.15 refusal, 75.15 auto, 75.45 catchup", "4.1")
  expect report_of(rows) == """
    60 events from 6 devices, 2027-01-08T09:00:30.000Z to 2027-01-08T09:01:15.900Z
    It takes 3 devices within 1s to make a mass disconnection, a wave or a crowd.

    KNOCKED OVER AGAIN
      D2 at 09:01:07.600 cut 3 connections, 500ms after W3 began to bring 6 recovering devices.
          6 were from crowd C1 (6 devices on 4.1).

    RECOVERY (caught up, and then connected for 60s)
      6 episodes, with 24 attempts
      6  caught up, but not for long enough

    MASS DISCONNECTIONS
          seen at       connections lost  inferred  still recovering
      D1  09:01:00.000                 6         0                 0
      D2  09:01:07.600                 3         0                 3

    WAVES (the peak is the most devices in 1s)
          at            lasted  devices  peak                got in  refused  origin  last cut by     versions
      W1  09:01:01.000      1s        6     6  ############      0%     100%  D1      D1              4.1
      W2  09:01:03.050      1s        6     6  ############      0%     100%  D1      D1              4.1
      W3  09:01:07.100      1s        6     6  ############     50%      50%  D1      D1              4.1
      W4  09:01:15.150      1s        6     6  ############    100%       0%  D1      D1 50%, D2 50%  4.1

    CROWDS (devices that keep retrying together)
      C1  6 devices on 4.1
          4 attempts together from 09:01:01.000, in W1, W2, W3, W4

    RETRY RHYTHMS (automatic retries only)
      Versions that never spread out: 4.1

      Version 4.1: never spreads out
        24 attempts, of which 0 came from opening the app
        waits 1s, growing x2 each time
        retry           1    2    3    4
        median delay   1s   2s   4s   8s
        middle half   0ms  0ms  0ms  0ms
        devices         6    6    6    3

    """
}

test "a retry that's only seen after relapses is kept, but as doubtful" {
  start = "30 heartbeat, 60 disconnect, 61 auto, 61.05 refusal, 63.05 auto, 63.55 disconnect"
  afresh = "64.55 auto, 64.6 refusal, 66.6 auto, 66.65 refusal, 70.65 auto, 70.95 catchup"
  carried_on = "67.55 auto, 67.6 refusal, 75.6 auto, 75.65 refusal, 91.65 auto, 91.95 catchup"
  rows =
    several(3, "a", "{start}, {afresh}", "4.1") + several(3, "b", "{start}, {carried_on}", "4.1")
  expect report_of(rows) == """
    72 events from 6 devices, 2027-01-08T09:00:30.000Z to 2027-01-08T09:01:31.950Z
    It takes 3 devices within 1s to make a mass disconnection, a wave or a crowd.

    KNOCKED OVER AGAIN
      D2 at 09:01:03.550 cut 6 connections, 500ms after W2 began to bring 6 recovering devices.
          No crowd had been retrying together.

    RECOVERY (caught up, and then connected for 60s)
      6 episodes, with 30 attempts
      6  caught up, but not for long enough

    MASS DISCONNECTIONS
          seen at       connections lost  inferred  still recovering
      D1  09:01:00.000                 6         0                 0
      D2  09:01:03.550                 6         0                 6

    WAVES (the peak is the most devices in 1s)
          at            lasted  devices  peak                got in  refused  origin  last cut by  versions
      W1  09:01:01.000      1s        6     6  ############      0%     100%  D1      D1           4.1
      W2  09:01:03.050      2s        6     6  ############     66%      33%  D1      D1           4.1
      W3  09:01:06.600      1s        6     6  ############      0%     100%  D1      D2           4.1
      W4  09:01:10.650      1s        3     3  ######          100%       0%  D1      D2           4.1
      W5  09:01:15.600      1s        3     3  ######            0%     100%  D1      D2           4.1
      W6  09:01:31.650      1s        3     3  ######          100%       0%  D1      D2           4.1

    CROWDS (devices that keep retrying together)
      C1  3 devices on 4.1
          3 attempts together from 09:01:04.550, in W2, W3, W4
      C2  3 devices on 4.1
          3 attempts together from 09:01:07.550, in W3, W5, W6

    RETRY RHYTHMS (automatic retries only)
      Versions that never spread out: none

      Version 4.1: may spread out, but the log doesn't show which retry is which
        30 attempts, of which 0 came from opening the app
        waits 1s, growing x2 each time
        retry           1    2    3
        median delay   1s   2s   4s
        middle half   0ms  0ms  12s
        devices         6    6    6

    """
}

test "a knock-over isn't put down to a version that had left the crowd" {
  start = "30 heartbeat, 60.1 disconnect, 61.1 auto, 61.15 refusal, 63.15 auto, 63.2 refusal"
  fourth = "{start}, 67.2 auto, 67.25 refusal, 75.25 auto"
  var rows = several(
    3,
    "a",
    "{fourth}, 75.3 refusal, 91.3 auto, 91.6 catchup, 92 disconnect",
    "4.1",
  ) + several(3, "b", "{fourth}, 75.55 catchup, 92 disconnect", "4.0")
  early = "30 heartbeat, 60 disconnect, 61 auto, 61.05 refusal, 63.05 auto, 63.1 refusal, 67.1 auto"
  for back in 97..=127 by 5 {
    rows += story("c{back}", "{early}, 67.15 refusal, {back}.15 auto, {back}.45 catchup", "4.2")
  }

  expect report_of(rows) == """
    142 events from 13 devices, 2027-01-08T09:00:30.000Z to 2027-01-08T09:02:07.450Z
    It takes 3 devices within 1s to make a mass disconnection, a wave or a crowd.

    KNOCKED OVER AGAIN
      D2 at 09:01:32.000 cut 6 connections, 700ms after W5 began to bring 3 recovering devices.
          3 were from crowd C2 (6 devices on 4.0 50%, 4.1 50%).

    RECOVERY (caught up, and then connected for 60s)
      13 episodes, with 55 attempts
      7  caught up, but not for long enough
      6  offline

    MASS DISCONNECTIONS
          seen at       connections lost  inferred  still recovering
      D1  09:01:00.000                13         0                 0
      D2  09:01:32.000                 6         0                 6

    WAVES (the peak is the most devices in 1s)
          at            lasted  devices  peak                got in  refused  origin  last cut by  versions
      W1  09:01:01.000      1s       13    13  ############      0%     100%  D1      D1           4.2 53%, 4.0 23%, 4.1 23%
      W2  09:01:03.050      1s       13    13  ############      0%     100%  D1      D1           4.2 53%, 4.0 23%, 4.1 23%
      W3  09:01:07.100      1s       13    13  ############      0%     100%  D1      D1           4.2 53%, 4.0 23%, 4.1 23%
      W4  09:01:15.250      1s        6     6  ######           50%      50%  D1      D1           4.0 50%, 4.1 50%
      W5  09:01:31.300      1s        3     3  ###             100%       0%  D1      D1           4.1

    CROWDS (devices that keep retrying together)
      C1  7 devices on 4.2
          3 attempts together from 09:01:01.000, in W1, W2, W3, and then it scattered
      C2  6 devices on 4.0 50%, 4.1 50%
          5 attempts together from 09:01:01.100, in W1, W2, W3, W4, W5

    RETRY RHYTHMS (automatic retries only)
      Versions that never spread out: 4.0, 4.1

      Version 4.0: never spreads out
        12 attempts, of which 0 came from opening the app
        waits 1s, growing x2 each time
        retry           1    2    3    4
        median delay   1s   2s   4s   8s
        middle half   0ms  0ms  0ms  0ms
        devices         3    3    3    3

      Version 4.1: never spreads out
        15 attempts, of which 0 came from opening the app
        waits 1s, growing x2 each time
        retry           1    2    3    4    5
        median delay   1s   2s   4s   8s  16s
        middle half   0ms  0ms  0ms  0ms  0ms
        devices         3    3    3    3    3

      Version 4.2: spreads out
        28 attempts, of which 0 came from opening the app
        follows no usual backoff
        retry           1    2    3    4
        median delay   1s   2s   4s  45s
        middle half   0ms  0ms  0ms  20s
        devices         7    7    7    7

    """
}

test "a heartbeat in the same second as a disconnect doesn't make one loss two" {
  rows = several(3, "a", "40 heartbeat, 60 disconnect, 70 auto, 71 catchup", "4.0")
    + several(3, "b", "61 disconnect, 61 heartbeat, 73 auto, 74 catchup", "4.1")
  expect report_of(rows) == """
    24 events from 6 devices, 2027-01-08T09:00:40.000Z to 2027-01-08T09:01:14.000Z
    It takes 3 devices within 1s to make a mass disconnection, a wave or a crowd.

    KNOCKED OVER AGAIN
      No mass disconnection came just after a wave of recovering devices.

    RECOVERY (caught up, and then connected for 60s)
      6 episodes, with 6 attempts
      6  caught up, but not for long enough

    MASS DISCONNECTIONS
          seen at       connections lost  inferred  still recovering
      D1  09:01:00.000                 6         0                 0

    WAVES (the peak is the most devices in 1s)
          at            lasted  devices  peak                got in  refused  origin  last cut by  versions
      W1  09:01:10.000      1s        3     3  ############    100%       0%  D1      D1           4.0
      W2  09:01:13.000      1s        3     3  ############    100%       0%  D1      D1           4.1

    CROWDS (devices that keep retrying together)
      none

    RETRY RHYTHMS (automatic retries only)
      Versions that never spread out: none

      Version 4.0: too few retries to say whether it spreads out
        3 attempts, of which 0 came from opening the app
        too few retries to say how its delays grow
        retry           1
        median delay  10s
        middle half   0ms
        devices         3

      Version 4.1: too few retries to say whether it spreads out
        3 attempts, of which 0 came from opening the app
        too few retries to say how its delays grow
        retry           1
        median delay  12s
        middle half   0ms
        devices         3

    """
}
