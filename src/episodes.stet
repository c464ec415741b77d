// Splits a device's events into recovery episodes. An episode begins with the first sign of
// trouble, and ends only when the device has recovered.
import ./events { Event, is_in_time_order }

pub type Span = Duration where it > 0s, "has to be more than 0s"

pub data Rules {
  stable: Span,   // how long a device has to stay connected after it catches up
  silence: Span,  // the longest that a working connection goes without a sign of life
}

// The positions of the catch-up, and of the event that showed that the connection had then held.
pub data Recovery { catchup: Size, confirmation: Size }

// An episode has the events in `first..end`.
pub data Episode { first: Size, end: Size, recovery: Recovery? }

// Whether the device caught up at one position, and was still connected at another, the stated
// time later, with no attempt, refusal, disconnection or long silence in between.
pub spec fn shows_recovery(events: [Event], catchup: Int, confirmation: Int, rules: Rules) -> Bool {
  0 <= catchup <= confirmation < events.size
    and events[catchup].kind is :catchup
    and stays_connected(events, catchup, confirmation, rules)
    and events[confirmation].at - events[catchup].at >= rules.stable
}

spec fn stays_connected(events: [Event], from: Int, to: Int, rules: Rules) -> Bool {
  0 <= from and to < events.size and every i in from + 1..to + 1 {
    events[i].kind is :heartbeat | :catchup and events[i].at - events[i - 1].at <= rules.silence
  }
}

// Whether this is the first recovery that the events show after the position `first`. None stands
// for there being no recovery at all.
pub spec fn is_first_recovery(found: Recovery?, events: [Event], first: Int, rules: Rules) -> Bool {
  every confirmation in first + 1..events.size {
    every catchup in first + 1..confirmation + 1 {
      if shows_recovery(events, catchup, confirmation, rules) {
        found is some(recovery)
          and recovery.catchup <= catchup
          and recovery.confirmation <= confirmation
      }
    }
  }
}

pub fn split(events: [Event], rules: Rules) -> List<Episode> {
  proved require is_in_time_order(events)

  // Every attempt, refusal and disconnection is in an episode, and no two episodes overlap.
  claim every i, event in events {
    if event.kind is not :heartbeat | :catchup {
      any episode in result { episode.first <= i < episode.end }
    }
  }

  claim every later in 0..result.size {
    every earlier in 0..later { result[earlier].end <= result[later].first }
  }

  claim every episode in result {
    episode.first < episode.end <= events.size
      and events[episode.first].kind is not :heartbeat | :catchup
  }

  // An episode begins with the device's first event, or just after a sign of life.
  claim every episode in result {
    episode.first == 0 or events[episode.first - 1].kind is :heartbeat | :catchup
  }

  // An episode is marked as recovered only if its own events show that. One that isn't runs to the
  // end of the log.
  claim every episode in result {
    if episode.recovery is some(recovery) {
      shows_recovery(events, recovery.catchup, recovery.confirmation, rules)
        and episode.first < recovery.catchup
        and episode.end == recovery.confirmation + 1
    } else {
      episode.end == events.size
    }
  }

  // No recovery is missed, or put later than it was.
  claim every episode in result {
    is_first_recovery(episode.recovery, events, episode.first, rules)
  }

  var episodes = List<Episode>(), next = 0
  while next < events.size {
    if events[next].kind.is_sign_of_life() {
      next += 1
      continue
    }

    recovery = first_recovery(events, next, rules)
    end = if recovery is some(found) { found.confirmation + 1 } else { events.size }
    episodes.push(Episode { first: next, end, recovery })
    next = end
  }

  episodes
}

// Returns the first recovery after the position `first`.
fn first_recovery(events: [Event], first: Size, rules: Rules) -> Recovery? {
  proved require is_in_time_order(events)

  claim if result is some(found) {
    found.catchup > first and shows_recovery(events, found.catchup, found.confirmation, rules)
  }

  claim is_first_recovery(result, events, first, rules)

  var caught_up: Size? = none
  for i in first + 1..events.size {
    invariant if caught_up is some(catchup) {
      first < catchup < i
        and events[catchup].kind is :catchup
        and stays_connected(events, catchup, i - 1, rules)
    }

    invariant every catchup in first + 1..i {
      if events[catchup].kind is :catchup and stays_connected(events, catchup, i - 1, rules) {
        caught_up is some(earliest) and earliest <= catchup
      }
    }

    event = events[i]
    if not event.kind.is_sign_of_life() or event.at - events[i - 1].at > rules.silence {
      caught_up = none
    }

    if caught_up is none and event.kind is :catchup { caught_up = i }
    if caught_up is some(catchup) and event.at - events[catchup].at >= rules.stable {
      return Recovery { catchup, confirmation: i }
    }
  }

  none
}
