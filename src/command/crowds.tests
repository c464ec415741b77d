// These tests run the command on devices that retry together.
import server/scenarios { CommandResult, run_command }
import /src/fixtures { attempt_row, row, story }
import /src/main { with_log }

test "a group is no crowd if its middle half is wider than a third of its gap" with scenarios {
  // Each group's middle half is 2s.
  var rows = story("idle", "0 heartbeat")
  for (group, version, start, gap) in [("a", "5.0", 20s, 4s), ("b", "5.1", 60s, 6s)] {
    for device in 0..8 {
      for beat in 0..3 {
        time = start + 500ms * device + gap * beat
        rows.push(attempt_row(time, "{group}{device + 1}", version))
        rows.push(row(time + 50ms, "{group}{device + 1}", "refusal"))
      }
    }
  }

  with_log(rows, () => {
    stdout = """
      device,version,began,origin,attempts,prompted,state,recovered,crowds
      a1,5.0,2027-01-08T09:00:20.000Z,unseen,3,0,offline,,
      a2,5.0,2027-01-08T09:00:20.500Z,unseen,3,0,offline,,
      a3,5.0,2027-01-08T09:00:21.000Z,unseen,3,0,offline,,
      a4,5.0,2027-01-08T09:00:21.500Z,unseen,3,0,offline,,
      a5,5.0,2027-01-08T09:00:22.000Z,unseen,3,0,offline,,
      a6,5.0,2027-01-08T09:00:22.500Z,unseen,3,0,offline,,
      a7,5.0,2027-01-08T09:00:23.000Z,unseen,3,0,offline,,
      a8,5.0,2027-01-08T09:00:23.500Z,unseen,3,0,offline,,
      b1,5.1,2027-01-08T09:01:00.000Z,unseen,3,0,offline,,C1
      b2,5.1,2027-01-08T09:01:00.500Z,unseen,3,0,offline,,C1
      b3,5.1,2027-01-08T09:01:01.000Z,unseen,3,0,offline,,C1
      b4,5.1,2027-01-08T09:01:01.500Z,unseen,3,0,offline,,C1
      b5,5.1,2027-01-08T09:01:02.000Z,unseen,3,0,offline,,C1
      b6,5.1,2027-01-08T09:01:02.500Z,unseen,3,0,offline,,C1
      b7,5.1,2027-01-08T09:01:03.000Z,unseen,3,0,offline,,C1
      b8,5.1,2027-01-08T09:01:03.500Z,unseen,3,0,offline,,C1

      """
    expect run_command("log.csv --crowd 2 --episodes") == CommandResult { stdout }
  })
}
