import ./fixtures { at, log_of, story }

fn journeys_of(rows: [Text]) -> List<Journey> {
  rebuild(log_of(rows), Rules { stable: 60s, silence: 45s })
}

fn loss_times(parts: Str) -> List<(Moment, Moment)> {
  journeys_of(story("a", parts))[0].losses.map(loss => (loss.earliest, loss.latest))
}

test "a disconnection that wasn't logged lies between the last sign of life and the next attempt" {
  expect loss_times("0 heartbeat, 7 disconnect, 9 auto") == [(at(7s), at(7s))]
  expect loss_times("0 heartbeat, 9 auto") == [(at(0s), at(9s))]
  expect loss_times("0 heartbeat, 900 auto") == [(at(0s), at(45s))]
}

test "a failed attempt isn't a loss" {
  expect loss_times("0 auto, 1 refusal, 2 disconnect, 3 auto, 4 auto").is_empty()
}

test "an episode that was under way when the log began has no first loss" {
  journey = journeys_of(story("a", "5 auto, 6 catchup, 8 disconnect"))[0]
  expect journey.losses.size == 1 and journey.first_loss() is none and journey.began == at(5s)
}

test "the time to recover includes a relapse and the stated time" {
  parts =
    "0 disconnect, 1 auto, 2 catchup, 8 disconnect, 9 auto, 10 catchup, 50 heartbeat, 90 heartbeat"
  [journey] = journeys_of(story("a", parts)) else panic("a relapse is part of the episode")
  expect journey.state == :recovered and journey.time_to_recover() == 70s
  expect journey.attempts.size == 2 and journey.losses.size == 2
}

test "an unfinished episode has the state that it was in when the log ended" {
  (parts, state) = each(
    ("0 auto, 70 catchup, 90 heartbeat", State.settling),
    ("0 auto, 90 heartbeat", State.behind),
    ("0 auto, 1 catchup, 90 heartbeat", State.behind),
    ("0 auto, 55 catchup", State.settling),
    ("0 auto, 54.999 catchup", State.offline),
    ("0 auto, 1 catchup", State.offline),
    ("0 auto, 70 catchup, 90 disconnect", State.offline),
  )
  journey = journeys_of(story("a", parts) + story("b", "100 heartbeat"))[0]
  expect journey.state == state and journey.recovered_at is none
}
