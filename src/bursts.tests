import random
import ./fixtures { at }

// Returns the times of this many devices, spread evenly.
fn evenly(count: Int, start: Duration, length: Duration) -> List<Duration> {
  List.filled_by(count, i => start + length * i / count)
}

fn marks_at(times: [Duration]) -> List<Mark> {
  List.filled_by(times.size, device => Mark { device, at: at(times[device]) })
}

// Each test is tried with the pause that waves have, and the one that faults have.
fn either_pause() -> Duration { each(0s, 1s) }

fn bursts_in(times: [Duration]) -> List<Burst> {
  find(marks_at(times), at(0s), Together { window: 1s, min_crowd: 10 }, either_pause())
}

// Returns when each burst starts, to the nearest tenth of a second.
fn starts(times: [Duration]) -> List<Duration> {
  bursts_in(times).map(burst => (burst.start - at(0s) + 50ms).round_down(100ms))
}

test "a burst needs a crowd within one window, wherever the clock's seconds fall" {
  start = each(0s, 20s, 20700ms)
  expect bursts_in(evenly(10, start, 500ms)) == [Burst { start: at(start), end: at(start + 1s) }]
  expect most_devices(marks_at(evenly(10, start, 500ms)), 1s) == 10
  expect starts(evenly(9, start, 500ms)).is_empty()
  expect starts(evenly(50, start, 10s)).is_empty()
}

test "one device in a tight loop is no burst" {
  marks = evenly(500, 20s, 1s).map(time => Mark { device: 0, at: at(time) })
  expect find(marks, at(0s), Together { window: 1s, min_crowd: 2 }, either_pause()).is_empty()
}

test "a steady background is no burst, even at the start of the log" {
  per_second = each(1, 3, 8, 30, 200)
  var rng = random.new(per_second)
  expect starts(List.filled_by(per_second * 200, _ => 1ms * rng.below(200_000))).is_empty()
}

test "a burst on a background starts when its crowd does" {
  expect starts(evenly(6000, 0s, 60s) + evenly(400, 30s, 200ms)) == [30s]
  expect starts([29100ms] + evenly(40, 30s, 200ms)) == [30s]
}

test "each return of a crowd is its own burst" {
  times = [1s, 3s, 7s, 15s].flat_map(start => evenly(50, start, 300ms))
  expect starts(times) == [1s, 3s, 7s, 15s]
}

test "a long surge is one burst, with its stragglers" {
  times = evenly(160, 20s, 5300ms)
  [burst] = bursts_in(times) else panic("there's one burst")
  expect times.all(time => burst.covers(at(time)))
}

test "a spike is told apart from the surge that it rises out of" {
  expect starts(evenly(3000, 20s, 30s) + evenly(150, 30500ms, 200ms)) == [20s, 30500ms]
}

test "the slow tail of a burst isn't another" {
  expect starts(evenly(1000, 20s, 500ms) + evenly(2000, 20s, 20s)) == [20s]
}

test "bursts are in order and apart" (groups: List<(u8, u8, u8)>) {
  times = groups.flat_map(((count, start, length)) => evenly(count, 100ms * start, 50ms * length))
  found = bursts_in(times)
  for index, burst in found {
    expect burst.start < burst.end and covering(found, burst.start) == index
    expect covering(found, burst.end) != index
    if index > 0 { expect found[index - 1].end <= burst.start }
  }
}

test "a surge that begins just after the log does is a burst" {
  expect starts(evenly(3000, 500ms, 30s)) == [500ms]
}

test "a large log's background can creep up without making a burst" {
  times = List.filled_by(30, second => evenly(12 * second, 1s * second, 1s)).join([])
  marks = List.filled_by(times.size, device => Mark { device, at: at(times[device]) })
  together = Together { window: 1s, min_crowd: default_min_crowd(1_000_000) }
  expect find(marks, at(0s), together, either_pause()).is_empty()
  expect [1, 2000, 4000].map(devices => Int(default_min_crowd(devices))) == [10, 10, 20]
}

// Returns each burst's start, length and peak, given how many devices act on each second from 20s.
fn bursts_of_counts(counts: [Size]) -> List<(Duration, Duration, Int)> {
  times = List.filled_by(counts.size, i => List.filled(counts[i], 20s + 1s * i)).join([])
  bursts_in(times).map(burst => {
    peak = most_devices(marks_at(times).filter(mark => burst.covers(mark.at)), 1s)
    (burst.start - at(0s), (burst.end - burst.start).round_down(1s), peak)
  })
}

test "a burst's peak is its busiest window, and it ends at a third of that" {
  expect bursts_of_counts([20, 30, 15]) == [(20s, 3s, 30)]
  expect bursts_of_counts([45, 16]) == [(20s, 2s, 45)]
  expect bursts_of_counts([45, 15]) == [(20s, 1s, 45)]
}

test "a burst rises out of another at twice its level plus a crowd, once that has settled" {
  expect bursts_of_counts([10, 10, 10, 30]) == [(20s, 3s, 10), (23s, 1s, 30)]
  expect bursts_of_counts([10, 10, 10, 29]) == [(20s, 4s, 29)]
  expect bursts_of_counts([10, 10, 30]) == [(20s, 3s, 30)]
}

test "a stray device long before doesn't hide a bare crowd" {
  expect starts([5s] + evenly(10, 20s, 500ms)) == [20s]
}
