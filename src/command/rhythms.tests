// These tests run the command to show each version's rhythm.
import server/scenarios { CommandResult, run_command }
import /src/fixtures { doubling, herd, several, story, without_fractions }
import /src/main { with_log }

// Version 1.0 always waits 2.5s, and 3.0 waits 2s. Version 2.0 has some jitter.
fn rounded_waits() -> List<Text> {
  story("a1", "0 disconnect, 2 auto, 2 refusal, 5 auto", "1.0")
    + story("a2", "2 disconnect, 4 auto, 4 refusal, 7 auto", "1.0")
    + story("a3", "4 disconnect, 7 auto, 7 refusal, 9 auto", "1.0")
    + story("a4", "6 disconnect, 9 auto, 9 refusal, 11 auto", "1.0")
    + story("a5", "8 disconnect, 11 auto, 11 refusal, 13 auto", "1.0")
    + story("b1", "20 disconnect, 21 auto, 21 refusal, 22 auto", "2.0")
    + story("b2", "22 disconnect, 23 auto, 23 refusal, 25 auto", "2.0")
    + story("b3", "24 disconnect, 26 auto, 26 refusal, 29 auto", "2.0")
    + story("b4", "26 disconnect, 28 auto, 28 refusal, 32 auto", "2.0")
    + story("b5", "28 disconnect, 30 auto, 30 refusal, 35 auto", "2.0")
    + story("c1", "40 disconnect, 42 auto, 42 refusal, 44 auto", "3.0")
    + story("c2", "42 disconnect, 44 auto, 44 refusal, 46 auto", "3.0")
    + story("c3", "44 disconnect, 46 auto, 46 refusal, 48 auto", "3.0")
    + story("c4", "46 disconnect, 48 auto, 48 refusal, 50 auto", "3.0")
    + story("c5", "48 disconnect, 50 auto, 50 refusal, 52 auto", "3.0")
    + story("zed", "55 user, 55 user", "3.0")
}

const rounded_report = """
  62 events from 16 devices, 2027-01-08T09:00:00.000Z to 2027-01-08T09:00:55.000Z
  It takes 10 devices within 1s to make a mass disconnection, a wave or a crowd.

  KNOCKED OVER AGAIN
    No mass disconnection came just after a wave of recovering devices.

  RECOVERY (caught up, and then connected for 60s)
    16 episodes, with 32 attempts
    16  offline

  MASS DISCONNECTIONS
    none

  WAVES
    none

  CROWDS (devices that keep retrying together)
    none

  RETRY RHYTHMS (automatic retries only)
    Versions that never spread out: 3.0

    Version 1.0: may spread out, but whole seconds are too coarse to tell
      10 attempts, of which 0 came from opening the app
      waits 2.49s each time
      retry          1   2
      median delay  3s  2s
      middle half   1s  1s
      devices        5   5

    Version 2.0: spreads out
      10 attempts, of which 0 came from opening the app
      waits 2.2s each time
      retry          1   2
      median delay  2s  3s
      middle half   1s  2s
      devices        5   5

    Version 3.0: never spreads out
      12 attempts, of which 2 came from opening the app
      waits 2s each time
      retry           1    2
      median delay   2s   2s
      middle half   0ms  0ms
      devices         5    5

  """

test "in whole seconds, rounding doesn't pass for jitter, and a repeat counts" with scenarios {
  with_log(without_fractions(rounded_waits()), () => {
    expect run_command("log.csv") == CommandResult { stdout: rounded_report }
  })
}

test "a log with one fraction in it isn't in whole seconds" with scenarios {
  with_log(rounded_waits() + story("odd", "30.001 heartbeat"), () => {
    // There's one more device, zed's repeat no longer counts, and rounding passes for jitter.
    stdout = rounded_report
      .replace("62 events from 16 devices", "62 events from 17 devices")
      .replace("with 32 attempts", "with 31 attempts")
      .replace("12 attempts, of which 2", "11 attempts, of which 1")
      .replace("may spread out, but whole seconds are too coarse to tell", "spreads out")
    expect run_command("log.csv") == CommandResult { stdout }
  })
}

// Nineteen devices double their waits, and two are stuck retrying every second.
fn with_stuck_devices() -> List<Text> {
  start = "30 heartbeat, 60 disconnect, 61 auto, 61.05 refusal"
  doubling = "63.05 auto, 63.1 refusal, 67.1 auto, 67.15 refusal, 75.15 auto, 75.45 catchup"
  stuck = "62.05 auto, 62.1 refusal, 63.1 auto, 63.15 refusal, 64.15 auto, 64.2 refusal, "
    + "65.2 auto, 65.25 refusal, 66.25 auto, 66.3 refusal, 67.3 auto, 67.35 refusal, "
    + "68.35 auto, 68.4 refusal"
  several(19, "p", "{start}, {doubling}", "4.1") + several(2, "stuck", "{start}, {stuck}", "4.1")
}

test "rare retries are in a version's table, but play no part in its growth" with scenarios {
  with_log(with_stuck_devices(), () => {
    stdout = """
      226 events from 21 devices, 2027-01-08T09:00:30.000Z to 2027-01-08T09:01:15.450Z
      It takes 2 devices within 1s to make a mass disconnection, a wave or a crowd.

      KNOCKED OVER AGAIN
        No mass disconnection came just after a wave of recovering devices.

      RECOVERY (caught up, and then connected for 60s)
        21 episodes, with 92 attempts
        19  caught up, but not for long enough
         2  offline

      MASS DISCONNECTIONS
            seen at       connections lost  inferred  still recovering
        D1  09:01:00.000                21         0                 0

      WAVES (the peak is the most devices in 1s)
            at            lasted  devices  peak                got in  refused  origin  last cut by  versions
        W1  09:01:01.000   1.05s       21    21  ############      0%     100%  D1      D1           4.1
        W2  09:01:03.050    1.1s       21    21  ############      0%     100%  D1      D1           4.1
        W3  09:01:07.100      1s       21    21  ############      0%     100%  D1      D1           4.1
        W4  09:01:08.350      1s        2     2  ##                0%     100%  D1      D1           4.1
        W5  09:01:15.150      1s       19    19  ###########     100%       0%  D1      D1           4.1

      CROWDS (devices that keep retrying together)
        C1  19 devices on 4.1
            4 attempts together from 09:01:01.000, in W1, W2, W3, W5
        C2  2 devices on 4.1
            4 attempts together from 09:01:05.200, in W3, W4

      RETRY RHYTHMS (automatic retries only)
        Versions that never spread out: 4.1

        Version 4.1: never spreads out
          92 attempts, of which 0 came from opening the app
          waits 1s, growing x2 each time
          retry           1    2    3    4    5    6    7    8
          median delay   1s   2s   4s   8s   1s   1s   1s   1s
          middle half   0ms  0ms  0ms  0ms  0ms  0ms  0ms  0ms
          devices        21   21   21   21    2    2    2    2

      """
    expect run_command("log.csv --crowd 2") == CommandResult { stdout }
  })
}

// README.md gives this limit.
test "the line on growth leaves out a cap that only rare retries reach" with scenarios {
  capped = herd("4.1", 5, 7, (_, retry) => min(doubling(retry), 16s), start: 1s)
  (others, growth) = each((45, "each time, up to 16s\n"), (46, "each time\n"))
  with_log(capped + herd("4.1", others, 4, (_, retry) => doubling(retry)), () => {
    expect run_command("log.csv").stdout.contains("waits 1s, growing x2 {growth}")
  })
}

test "a replay takes rare retries as not measured" with scenarios {
  with_log(with_stuck_devices(), () => {
    stdout = """
      Replay of D1: 21 devices, and 0 left out
      The server is down for 30s, and then lets in every device.

      WAITING AS LOGGED
             devices  attempts  peak  half in  90% in  all in  gave up
        4.1       21       134    13    31.3s   32.3s   37.4s        0
        all       21       134    13    31.3s   32.3s   37.4s        0

      """
    expect run_command("log.csv --crowd 2 --replay D1 --down 30s") == CommandResult { stdout }
  })
}

test "many first retries keep later ones out of the verdict on spreading, but not out of growth"
    with scenarios {
  rows = List
      .filled_by(19, n => story("a{n}", "{3 * n} disconnect, {3 * n + 1} auto", "4.1"))
      .join([])
    + story("b0", "60 disconnect, 61 auto, 61 refusal, 63 auto, 63 refusal, 67 auto", "4.1")
    + story("b1", "70 disconnect, 71 auto, 71 refusal, 73 auto, 73 refusal, 77 auto", "4.1")
    + story("c0", "80 auto, 82 auto, 86 auto", "4.2")
    + story("c1", "90.5 auto, 92.5 auto, 96.5 auto", "4.2")
  with_log(rows, () => {
    stdout = """
      56 events from 23 devices, 2027-01-08T09:00:00.000Z to 2027-01-08T09:01:36.500Z
      It takes 2 devices within 1s to make a mass disconnection, a wave or a crowd.

      KNOCKED OVER AGAIN
        No mass disconnection came just after a wave of recovering devices.

      RECOVERY (caught up, and then connected for 60s)
        23 episodes, with 31 attempts
        23  offline

      MASS DISCONNECTIONS
        none

      WAVES
        none

      CROWDS (devices that keep retrying together)
        none

      RETRY RHYTHMS (automatic retries only)
        Versions that never spread out: 4.2

        Version 4.1: too few retries to say whether it spreads out
          25 attempts, of which 0 came from opening the app
          waits 1s, growing x2 each time
          retry           1    2    3
          median delay   1s   2s   4s
          middle half   0ms  0ms  0ms
          devices        21    2    2

        Version 4.2: never spreads out
          6 attempts, of which 0 came from opening the app
          too few retries to say how its delays grow
          retry           2    3
          median delay   2s   4s
          middle half   0ms  0ms
          devices         2    2

      """
    expect run_command("log.csv --crowd 2") == CommandResult { stdout }
  })
}
