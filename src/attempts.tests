import ./fixtures { log_of, story }

fn attempts_of(rows: [Text]) -> List<Attempt> {
  device = log_of(rows).devices[0]
  in_episode(device, Episode { first: 0, end: device.events.size, recovery: none })
}

// Describes each attempt as its retry number and delay, or as "-" if it isn't part of the rhythm.
fn retries(rows: [Text]) -> Text {
  attempts_of(rows)
    .map(attempt => {
      retry = attempt.retry else return "-"
      if retry.delay is some(delay) { "{retry.number}:{delay}" } else { "{retry.number}:?" }
    })
    .join(" ")
}

test "a delay runs from the last failure, or from an attempt that had no answer" {
  expect retries(story("a", "0 disconnect, 1 auto, 2 refusal, 4 auto, 9 auto")) == "1:1s 2:2s 3:5s"
}

test "the first delay is unknown if the disconnection wasn't logged" {
  expect retries(story("a", "0 heartbeat, 9 auto, 10 refusal, 12 auto")) == "1:? 2:2s"
  expect retries(story("a", "9 auto, 10 refusal, 12 auto")) == "1:? 2:2s"
}

test "the count starts again after a connection" {
  expect retries(story("a", "0 auto, 2 auto, 3 catchup, 5 disconnect, 6 auto")) == "1:? 2:2s 1:1s"
  expect retries(story("a", "0 auto, 2 auto, 5 disconnect, 6 auto")) == "1:? 2:2s 1:1s"
  expect retries(story("a", "0 auto, 1 refusal, 2 disconnect, 4 auto")) == "1:? 2:2s"
}

test "once someone opens the app, nothing counts until the device has connected" {
  expect retries(story("a", "0 auto, 1 user, 2 refusal, 3 auto, 4 catchup, 5 disconnect, 7 auto"))
    == "1:? - - 1:2s"
}

test "an upgrade or a missing attempt loses the count" {
  expect retries(story("a", "0 auto, 2 auto") + story("a", "6 auto", "2.0")) == "1:? 2:2s -"
  expect retries(story("a", "0 auto, 1 refusal, 3 refusal, 7 auto")) == "1:? -"
}

test "an attempt's outcome is whatever came next" {
  attempts = attempts_of(story("a", "0 auto, 1 user, 2 refusal, 3 auto, 4 heartbeat, 5 auto"))
  expect attempts.map(attempt => attempt.outcome.name).join(" ")
    == "unanswered refused connected unanswered"
}
