import ./fixtures { analyze, small, story }

fn step(number: Int, delays: [Duration]) -> Step {
  Step { number, devices: delays.size, median: delays[0], middle_half: 0s, delays }
}

test "the shares are 1, 2, 3 and so on in binary, mirrored about the point" {
  expect List.filled_by(8, index => nth_share(index + 1)).map(share => (share.part, share.whole))
    == [(1, 2), (1, 4), (3, 4), (1, 8), (5, 8), (3, 8), (7, 8), (1, 16)]
  expect nth_share((1 << 40) + 1) == Share { part: (1 << 40) + 1, whole: 1 << 41 }
}

test "a wait is the smallest delay that at least its share are at or below" {
  steps = [step(1, [1s, 2s, 3s, 4s])]
  var waits = Waits(steps, [])
  expect List.filled_by(8, _ => waits.next(1)) == [2s, 1s, 3s, 1s, 3s, 2s, 4s, 1s]
}

test "a retry that isn't measured waits as the nearest earlier one does, or else as the first" {
  steps = [step(2, [2s]), step(3, [3s]), step(6, [6s])]
  var waits = Waits(steps, [])
  expect [1, 2, 3, 5, 6, 1000].map(number => waits.next(number)) == [2s, 2s, 3s, 3s, 6s, 6s]
}

test "after a refusal, a wait also has the refusal's time at the same share" {
  (steps, refusals) = ([step(1, [1s, 2s, 3s, 4s])], [10ms, 20ms, 30ms, 40ms])
  var waits = Waits(steps, refusals)
  expect [1, 2, 2, 1, 3].map(number => waits.next(number)) == [2s, 1010ms, 3030ms, 1s, 3030ms]
}

test "every refused attempt's time counts, even if someone prompted it" {
  found = analyze(
    story("a", "0 disconnect, 1 auto, 1.5 refusal, 2 user, 2.25 refusal, 3 auto, 5 auto, 6 catchup")
      + story("b", "1 auto, 3 disconnect, 3 refusal, 4 refusal", version: "2.0")
      + story("c", "1 auto, 1 refusal"),
    small,
  )
  expect refusal_times(found.journeys, found.log) == [0s, 250ms, 500ms, 2s]
}

test "with a new backoff, a wait is its share of the ceiling, and then the refusal's time" {
  (steps, refusals) = ([step(1, [1h])], [10ms, 20ms, 30ms, 40ms])
  var waits = Waits(steps, refusals, Backoff { first: 4s, cap: 20s })
  expect [1, 2, 3, 4, 1000].map(number => waits.next(number))
    == [2s, 2010ms, 12030ms, 2510ms, 12530ms]
}

test "a share of a time is rounded down to a microsecond, however long the time" {
  expect [1, 2, 3].map(n => nth_share(n).of(3us)) == [1us, 0s, 2us]
  expect nth_share(1023).of(1us * ((1 << 60) - 1)).micros() == (1023 << 50) - 1
}
