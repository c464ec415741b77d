// Devices 0 to 2 are on version 0, and 3 and 4 on version 1.
const versions: List<Version> = [0, 0, 0, 1, 1]

fn peaks_of(hits: [Hit]) -> List<Int> {
  var peaks = Peaks(versions, 2, 1s)
  for hit in hits {
    peaks.add(hit.device, hit.at)
    expect peaks.recent.size <= 2 * versions.size
  }

  (peaks.by_version + [peaks.all]).map(tally => tally.peak)
}

test "attempts that are exactly a window apart aren't in one window" {
  expect peaks_of([Hit { device: 0, at: 0s }, Hit { device: 3, at: 1s }]) == [1, 1, 1]
  expect peaks_of([Hit { device: 0, at: 1us }, Hit { device: 3, at: 1s }]) == [1, 1, 2]
}

test "a device in a tight loop counts once, and until a window after its last attempt" {
  looping = List.filled_by(100, index => Hit { device: 0, at: 1ms * index })
  expect peaks_of(looping + [Hit { device: 1, at: 1098ms }]) == [2, 0, 2]
  expect peaks_of(looping + [Hit { device: 1, at: 1099ms }]) == [1, 0, 1]
}

type Device = Int where 0 <= it <= 4
type Pause = Int where 0 <= it <= 5

test "the peaks are those that trying every window gives" (attempts: List<(Device, Pause)>) {
  unit = each(10ms, 250ms)
  var hits = List<Hit>(), now = 0s
  for (device, pause) in attempts {
    now += unit * pause
    hits.push(Hit { device, at: now })
  }

  expected = [(0, 2), (3, 4), (0, 4)].map(((low, high)) => {
    own = hits.filter(hit => low <= hit.device <= high)
    own
        .map(first => {
          Set.of(own.filter(hit => first.at <= hit.at < first.at + 1s).map(hit => hit.device)).size
        })
        .max()
      else 0
  })

  expect peaks_of(hits) == expected
}
