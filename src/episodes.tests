import ./events { Kind }
import ./fixtures { at, log_of, story }

const usual = Rules { stable: 60s, silence: 45s }

fn episodes_of(parts: Str) -> List<Episode> {
  split(log_of(story("a", parts)).devices[0].events, usual)
}

fn recovers(parts: Str) -> Bool { episodes_of(parts)[0].recovery is not none }

test "a device recovers the stated time after it catches up, and no sooner" {
  expect recovers("0 auto, 1 catchup, 31 heartbeat, 61 heartbeat")
  expect not recovers("0 auto, 1 catchup, 31 heartbeat, 60.999 heartbeat")
  expect not recovers("0 auto, 1 heartbeat, 31 catchup, 61 heartbeat")
}

test "heartbeats alone aren't a recovery, and nor is a catch-up alone" {
  expect not recovers("0 auto, 1 heartbeat, 31 heartbeat, 61 heartbeat, 91 heartbeat")
  expect not recovers("0 auto, 1 catchup")
}

test "any trouble during the stated time calls for a new catch-up" {
  trouble = each("disconnect", "refusal", "auto", "user")
  before = "0 auto, 1 catchup, 20 {trouble}, 31 heartbeat, 61 heartbeat"
  expect not recovers(before)
  expect episodes_of("{before}, 70 catchup, 100 heartbeat, 130 heartbeat")
    == [Episode { first: 0, end: 8, recovery: Recovery { catchup: 5, confirmation: 7 } }]
}

test "a long silence doesn't count as staying connected" {
  expect recovers("0 auto, 1 catchup, 46 heartbeat, 91 heartbeat")
  expect not recovers("0 auto, 1 catchup, 46.001 heartbeat, 91 heartbeat, 121 heartbeat")
}

test "a second catch-up doesn't restart the clock" {
  expect recovers("0 auto, 1 catchup, 31 catchup, 61 heartbeat")
}

test "trouble after a recovery begins a new episode" {
  episodes =
    episodes_of("0 heartbeat, 1 auto, 2 catchup, 32 heartbeat, 62 heartbeat, 92 heartbeat, 93 auto")
  expect episodes.map(episode => (episode.first, episode.end)) == [(1, 5), (6, 7)]
  expect episodes_of("0 catchup, 30 heartbeat").is_empty()
}

// Tries every pair of events, in the spec's words.
fn plain_confirmation(events: [Event], first: Int) -> Int? {
  for last in first..events.size {
    for catchup in first..=last {
      var has_held =
        events[catchup].kind is :catchup and events[last].at >= events[catchup].at + 60s
      for i in catchup + 1..=last {
        if events[i].kind is not :heartbeat | :catchup { has_held = false }
        if events[i].at > events[i - 1].at + 45s { has_held = false }
      }

      if has_held { return last }
    }
  }

  none
}

table Gap | length: Duration {
  instant | 0s
  short   | 15s
  usual   | 30s
  longest | 45s
  silent  | 46s
}

test "episodes match a plain search" (steps: List<(Gap, Kind?)>) {
  var events = List<Event>(), now = at(0s)
  for (gap, kind) in steps {
    now += gap.length
    events.push(Event { at: now, kind: kind else :catchup })
  }

  var expected = List<(Int, Int, Bool)>(), done = 0
  for i, event in events {
    if i < done or event.kind is :heartbeat | :catchup { continue }
    last = plain_confirmation(events, i)
    done = (last else events.size - 1) + 1
    expected.push((i, done, last is not none))
  }

  found = split(events, usual)
  expect found.map(episode => (Int(episode.first), Int(episode.end), episode.recovery is not none))
    == expected
}
