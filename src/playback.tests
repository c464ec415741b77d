// Plays devices that always wait the same time.
fn fates_of(starts: [Elapsed], wait: Elapsed, down: Span, admit: Limit? = none) -> List<Fate> {
  play(starts, Server { down, admit, window: 1s }, (_, _) => wait, (_, _) => {})
}

test "the server lets devices in from the instant that it's back" {
  expect fates_of([0s], 1s, down: 3s) == [Fate { device: 0, attempts: 3, got_in: 3s }]
  expect fates_of([0s], 1s, down: 3s + 1us) == [Fate { device: 0, attempts: 4, got_in: 4s }]
}

test "a device waits before its first attempt, even if the server is back by then" {
  expect fates_of([9s], 1s, down: 3s) == [Fate { device: 0, attempts: 1, got_in: 10s }]
}

test "a place is free again exactly a window after it was taken" {
  (late, attempts, got_in) = each((1s, 1, 6s), (1s - 1us, 2, 11s - 1us))
  expect fates_of([0s, 500ms, late], 5s, down: 1s, admit: 2)[2]
    == Fate { device: 2, attempts, got_in }
}

test "devices go in order of time, and then of their position" {
  expect fates_of([1s, 1s, 0s, 1s], 1s, down: 1s, admit: 1).map(fate => fate.device) == [2, 0, 1, 3]
}

test "a device gives up at its thousandth refusal" {
  expect fates_of([0s], 1s, down: 1000s) == [Fate { device: 0, attempts: 1000, got_in: 1000s }]
  expect fates_of([0s], each(1s, 0s), down: 1001s)
    == [Fate { device: 0, attempts: 1000, got_in: none }]
}

test "a device that doesn't wait goes on before the next one starts, and its last refusal ends it" {
  var asked = List<(Size, Int)>(), attempts = 0
  server = Server { down: 1s, admit: none, window: 1s }
  _ = play(
    [0s, 0s],
    server,
    (device, number) => {
      asked.push((device, number))
      0s
    },
    (_, _) => { attempts += 1 },
  )

  expect attempts == 2000 and asked.size == 2000 and asked[999..1001] == [(0, 1000), (1, 1)]
}
