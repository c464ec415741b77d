import ./fixtures { Settings, analyze, at, calm_start, drawn_rows, seconds, several, small, story }

test "each wave counts its devices, its attempts and their outcomes" {
  found = analyze(
    several(10, "a", "20 disconnect, 21 auto, 21.1 refusal, 21.2 auto, 30 auto, 30.5 catchup")
      + story("b", "30.1 user", "2.0")
      + story("c", "25 auto")
  )
  expect found.waves.map(wave => wave.burst.start) == [at(21s), at(30s)]
  expect found.waves.map(wave => (wave.devices, wave.attempts, wave.connected, wave.refused))
    == [(10, 20, 0, 10), (11, 11, 10, 0)]
  expect found.waves[1].versions == Map.of_pairs([(Version(0), 10), (Version(1), 1)])
}

test "a wave's origin is where its episodes began, and not the latest fault" {
  found = analyze(
    several(15, "a", "20 disconnect, 21 auto, 21 refusal, 60 auto")
      + several(10, "b", "50 disconnect, 60 auto")
      + story("c", "60 auto")
  )
  origins: List<(Origin, Int)> = [(:fault(0), 15), (:fault(1), 10), (:unseen, 1)]
  expect found.waves.size == 2 and found.waves[1].origins == Map.of_pairs(origins)
}

test "after a relapse, a wave also shows what cut its devices off last" {
  relapse = each("30 disconnect, 31 auto", "31 auto")
  wave =
    analyze(several(10, "a", "0 heartbeat, 20 disconnect, 21 auto, 22 catchup, {relapse}")).waves[1]
  expect wave.origins == Map.of_pairs([(Origin.fault(0), 10)])
  expect wave.last_losses == Map.of_pairs([(Origin.fault(1), 10)])
}

test "a wave's counts are those of the rows in it, and it's never blamed for more" (seed: Int) {
  found = analyze(drawn_rows(seed), Settings { ..small, stable: each(500ms, 60s) })
  for index, wave in found.waves {
    made = found.log.devices.map(device => {
      device.events.count(event => event.kind is :attempt(_, _) and wave.burst.covers(event.at))
    })

    expect wave.attempts == made.sum() and wave.devices == made.count(attempts => attempts > 0)
    expect wave.origins.values().sum() == wave.devices
    expect found.knockovers.all(blamed => blamed.wave != index or blamed.devices <= wave.devices)
  }
}

test "a wave's peak is its busiest second, wherever that falls in it" {
  rows = ["20", "20.4", "20.9", "21.1"].flat_map(time => several(10, "{time}-", "{time} auto"))
  found = analyze(calm_start() + rows + several(20, "late", "21.2 auto"))
  expect found.waves.map(wave => wave.peak) == [50]
}

test "a wave's peak is the most devices that any window of it has" (seed: Int) {
  found = analyze(drawn_rows(seed), small)
  for wave in found.waves {
    times = found.log.devices.map(device => {
      device.events
        .filter(event => event.kind is :attempt(_, _) and wave.burst.covers(event.at))
        .map(event => event.at)
    })

    counts = times.join([]).map(from => times.count(own => own.any(at => from <= at < from + 1s)))
    expect wave.peak == counts.max()
  }
}

type Group = Int where 10 <= it <= 99
type Tenths = Int where 0 <= it <= 25

test "a group that retries at once is in a wave, unless those before it make too much background" (
  groups: [(Group, Tenths); 4],
) {
  var rows = calm_start(), tenths = 200, arrivals = List<(Moment, Int)>()
  for index, (size, pause) in groups {
    tenths += pause
    rows.append(several(size, "g{index}-", "{seconds(tenths)} auto"))
    arrivals.push((at(100ms * tenths), size))
  }

  waves = analyze(rows).waves.map(wave => wave.burst)
  for (time, size) in arrivals {
    last = waves.last_where(wave => wave.start <= time) else panic("the first group is a wave")

    // A wave's first window is never background, but what comes after that may be.
    background = arrivals.filter(other => last.start + 1s <= other.0 < time).sum(other => other.1)
    expect last.covers(time) or size < 2 * background + 10
  }
}

test "a crowd's worth is in a wave, however soon it follows a larger one" {
  time = seconds(each(200..=230))
  rows = calm_start() + several(99, "a", "20 auto") + several(10, "b", "{time} auto")
  expect analyze(rows).waves.sum(wave => wave.devices) == 109
}
