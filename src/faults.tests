import ./fixtures { Settings, analyze, at, calm_start, seconds, several, small, story }

test "devices that are cut off together share a fault, and others don't" {
  found = analyze(
    several(12, "a", "20 disconnect, 21 auto")
      + several(10, "b", "50 disconnect")
      + story("c", "35 disconnect")
      + story("d", "21 auto")
  )
  expect found.faults.map(fault => (fault.burst.start, fault.losses, fault.logged))
    == [(at(20s), 12, 12), (at(50s), 10, 10)]
  origins: List<Origin> = [:fault(0), :fault(1), :isolated, :unseen]
  expect [0, 12, 22, 23].map(index => origin(found.faults, found.journeys[index])) == origins
}

test "versions that notice one fault at different times are traced to it" {
  found = analyze(
    several(10, "a", "0 heartbeat, 21 auto")
      + several(30, "b", "5 heartbeat, 30 auto")
      + story("c", "10 heartbeat, 45 user")
  )
  expect found.faults.map(fault => (fault.burst.start, fault.losses, fault.logged))
    == [(at(21s), 41, 0)]
  expect found.journeys.all(journey => origin(found.faults, journey) == :fault(0))
}

test "a device that was seen alive after a fault isn't traced to it" {
  found = analyze(several(10, "a", "0 heartbeat, 21 auto") + story("b", "25 heartbeat, 30 auto"))
  expect origin(found.faults, found.journeys[10]) == :isolated
}

test "a relapse is a second fault, but its episodes keep their origin" {
  parts = each(
    "0 heartbeat, 20 disconnect, 21 auto, 22 catchup, 30 disconnect, 31 auto",
    "0 heartbeat, 21 auto, 22 catchup, 31 auto",
  )
  found = analyze(several(10, "a", parts))
  expect found.faults.map(fault => (fault.losses, fault.relapses)) == [(10, 0), (10, 10)]
  expect found.journeys.all(journey => origin(found.faults, journey) == :fault(0))
}

test "a fault was last held at the latest sign of life on a connection that it cut" {
  cases: List<(Text, Duration?)> = [
    ("5 heartbeat, 8 catchup, 21 auto", 8s),
    ("5 heartbeat, 20.5 disconnect", 5s),
    // Those from when the fault was seen are passed over.
    ("5 heartbeat, 20 heartbeat, 20.2 heartbeat, 20.5 disconnect", 5s),
    ("20 heartbeat, 20.5 disconnect", none),
    // These were on an earlier connection, a later one, and one that wasn't cut.
    ("5 heartbeat, 8 auto, 20 disconnect", none),
    ("20 disconnect, 21 auto, 22 catchup", none),
    ("5 heartbeat, 25 heartbeat", none),
  ]
  (parts, last_held) = each(cases)
  [fault] = analyze(several(10, "a", "20 disconnect") + story("b", parts)).faults
    else panic("the server fell once")
  expect fault.last_held == last_held.map(offset => at(offset))
}

test "a burst is a new fault only if most of its devices were still connected after the last" {
  (alive, expected) = each((10, 1), (11, 2))
  found = analyze(
    several(10, "a", "20 disconnect")
      + several(10, "quiet", "5 heartbeat, 30 auto")
      + several(alive, "alive", "25 heartbeat, 30 auto")
      // These were last seen before the second burst, but aren't part of it.
      + several(5, "slow", "1 heartbeat, 60 auto")
  )
  expect found.faults.size == expected
}

test "a fault that ends a calm stretch is found, though losses stay as common after it" {
  rows =
    List.filled_by(15, second => several(10, "a{second}-", "{20 + second} disconnect")).join([])
  expect analyze(story("b", "0 heartbeat") + rows).faults.map(fault => fault.burst.start)
    == [at(20s)]
}

test "a fault has a crowd's worth of devices" {
  // The first of the ten isn't left out, though the other nine came closer together.
  found = analyze(story("b", "19.1 disconnect") + several(9, "a", "20 disconnect"))
  expect found.faults.map(fault => fault.losses) == [10]

  // Four of the second ten only show the first fault late.
  later = several(4, "quiet", "5 heartbeat, 30 auto") + several(6, "alive", "25 heartbeat, 30 auto")
  expect analyze(several(10, "a", "20 disconnect") + later).faults.size == 1
}

// A device that's last seen alive at some tenth of a second, and is found gone a while later.
type Lost { alive: Tenths, gone: Tenths, is_logged: Bool }
type Tenths = Int where 0 <= it <= 60

test "no fault or wave has fewer devices than a crowd" (losses: List<Lost>) {
  var rows = calm_start()
  for index, lost in losses {
    word = if lost.is_logged { "disconnect" } else { "auto" }
    (alive, gone) = (seconds(lost.alive), seconds(lost.alive + 1 + lost.gone))
    rows.append(story("d{index}", "{alive} heartbeat, {gone} {word}"))
  }

  found = analyze(rows, small)
  expect found.faults.all(fault => fault.losses >= found.together.min_crowd)
  expect found.waves.all(wave => wave.peak >= found.together.min_crowd)
}

test "a fault that takes some seconds isn't seen again when its last victims retry" {
  rows = several(100, "quick", "5 heartbeat, 21 auto")
    + several(100, "slow", "5 heartbeat, 32 auto")
    + several(15, "cut last", "22.5 heartbeat, 32.5 auto")
  found = analyze(rows)
  expect found.faults.size == 1 and found.knockovers.is_empty()
}

test "a loss that may date from the last fault doesn't make another, even on a new connection" {
  found = analyze(several(10, "a", "0 heartbeat, 21 auto, 21 catchup, 32 auto"))
  expect found.faults.map(fault => fault.losses) == [20]
}

type Second = Int where 0 <= it <= 20
type Word = heartbeat | catchup | auto

// A device with one row, and then a disconnect row some seconds later.
type Straggler { word: Word, at: Second, wait: Second }

fn with_stragglers(fault_times: [Second], stragglers: [Straggler]) -> List<Text> {
  var rows = calm_start()
  for index, time in fault_times {
    rows.append(several(3, "fault{index}-", "{time} disconnect"))
  }

  for index, slow in stragglers {
    rows.append(story("s{index}", "{slow.at} {slow.word}, {slow.at + slow.wait}.5 disconnect"))
  }

  rows
}

const short_silence = Settings { silence: 8s, min_crowd: 3 }

// A slow model of the rule in README.md, for a device whose last row is its only disconnect.
fn plain_cause(faults: [Fault], events: [Event]) -> Origin {
  closed = events[events.size - 1].at
  if faults.find_where(fault => fault.burst.covers(closed)) is some(index) { return :fault(index) }
  [Event { at: alive, kind: :heartbeat | :catchup }, _] = events else return :isolated
  first = faults.find_where(fault => {
    fault.burst.start >= alive and fault.burst.start - alive <= 8s and fault.burst.start <= closed
  })

  :fault(first else return :isolated)
}

test "every logged loss belongs to the fault that a plain model says, and counts toward it" (
  fault_times: [Second; 2],
  stragglers: List<Straggler>,
) {
  found = analyze(with_stragglers(fault_times, stragglers), short_silence)
  expected = found.journeys.map(
    journey => plain_cause(found.faults, found.log.devices[journey.device].events)
  )
  expect found.journeys.map(journey => cause(found.faults, journey.losses[0])) == expected
  for index, fault in found.faults {
    expect fault.losses == expected.count(own => own == :fault(index))
      and fault.logged == fault.losses
  }
}

test "the signs of life before logged losses move no fault, and no episode's start" (
  fault_times: [Second; 2],
  stragglers: List<Straggler>,
) {
  rows = with_stragglers(fault_times, stragglers)
  found = analyze(rows, short_silence)
  trouble = rows.filter(text => not text.contains(",heartbeat,") and not text.contains(",catchup,"))
  without = analyze(calm_start() + trouble, short_silence)

  expect found.faults.map(fault => fault.burst) == without.faults.map(fault => fault.burst)
  expect found.journeys.map(journey => journey.began)
    == without.journeys.map(journey => journey.began)
}
