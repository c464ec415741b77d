import ./fixtures { doubling, jitter }
import ./stats { percentile }

// Describes the growth of delays that have no jitter, given in milliseconds.
fn growth_of(delays: [Int], first: Int = 1) -> Text {
  steps = List.filled_by(delays.size, index => {
    Step { number: first + index, devices: 100, median: 1ms * delays[index], middle_half: 0s }
  })

  infer(steps).words()
}

test "each usual kind of backoff is recognized" {
  expect growth_of([5000, 5000, 5000]) == "waits 5s each time"
  expect growth_of([1000, 2000, 4000, 8000]) == "waits 1s, growing x2 each time"
  expect growth_of([1000, 1500, 2250, 3375, 5063]) == "waits 1s, growing x1.5 each time"
  expect growth_of([2000, 5000, 8000, 11000]) == "waits 2s, growing by 3s each time"
}

test "a cap is found once the delays reach it" {
  expect growth_of([1000, 2000, 4000, 8000, 10000, 10000])
    == "waits 1s, growing x2 each time, up to 10s"
  expect growth_of([1000, 2000, 4000, 4000, 4000]) == "waits 1s, growing x2 each time, up to 4s"
  expect growth_of([1000, 2000, 3000, 4000, 4000]) == "waits 1s, growing by 1s each time, up to 4s"
}

test "the first retry may be special, or not measured" {
  expect growth_of([0, 5000, 5000, 5000]) == "waits 5s each time, from retry 2"
  expect growth_of([0, 2000, 4000, 8000, 16000]) == "waits 2s, growing x2 each time, from retry 2"
  expect growth_of([2000, 4000, 8000], first: 2) == "waits 2s, growing x2 each time, from retry 2"
}

test "no rule is made up for delays that follow none" {
  expect growth_of([1000, 9000, 2000, 30000, 4000]) == "follows no usual backoff"
  expect growth_of([8000, 4000, 2000, 1000]) == "follows no usual backoff"
  expect growth_of([0, 10610843071]) == "too few retries to say how its delays grow"
  few: List<Int> = each([], [1000], [1000, 2000])
  expect growth_of(few) == "too few retries to say how its delays grow"
}

test "doubling and its cap show through full jitter" {
  seed = each(0..20)
  steps = List.filled_by(9, index => {
    limit = min(doubling(index + 1), 30s)
    delays = List.filled_by(300, device => jitter(limit, seed * 300 + device, index)).sorted()
    middle_half = percentile(delays, 75) - percentile(delays, 25)
    Step { number: index + 1, devices: 300, median: percentile(delays, 50), middle_half }
  })

  :curve(curve) = infer(steps) else panic("these delays follow a rule")
  expect curve.shape is :exponential(factor) and 1.8 < factor < 2.2
  expect curve.cap is some(cap) and 13s < cap < 17s
}

// A log's times span at most 10,000 years.
type Micros = Int where 0 <= it <= 320_000_000_000_000_000

test "any delays get an answer" (measured: List<(u8, Micros, Micros)>) {
  var steps = List<Step>(), number = 0
  for (skipped, median, middle_half) in measured {
    number += 1 + Int(skipped)
    steps.push(Step { number, devices: 5, median: 1us * median, middle_half: 1us * middle_half })
  }

  expect not infer(steps).words().contains("NaN")
}
