// Follows the attempts in one episode: how each one ended, and which of them show the app's own
// rhythm.
import ./closings
import ./episodes { Episode }
import ./events { Device, Event, Kind, Trigger, Version }

pub type Outcome = connected | refused | unanswered

// An attempt that the app's timer alone decided on. `number` is 1 for the first after a connection
// is lost. `delay` is the wait since the last failure, if the log shows when that was.
// `is_sure` is false once an earlier retry has had no answer. That one may have timed out, which
// adds to the delay, or got in for a moment, which restarts the app's count.
pub data Retry { number: Int, delay: Duration?, is_sure: Bool }

pub type Attempt {
  pub readonly position: Size,  // in the device's events
  pub readonly at: Moment,
  pub readonly trigger: Trigger,
  pub readonly version: Version,
  pub readonly outcome: Outcome,
  pub readonly retry: Retry?,
}
  claim @retry is none or @trigger is :auto

// How many automatic retries the app has made since it was last connected, as far as we can tell.
type Streak = fresh | counting(retries: Int, version: Version, is_sure: Bool) | unknown

// Whether the attempt is the event at its position.
pub spec fn Attempt.is_row_of(self, events: [Event]) -> Bool {
  events.get(@position) is some(event)
    and event.at == @at
    and event.kind == :attempt(@trigger, @version)
}

// Whether the device connected again after each time that someone opened the app in `from..to`.
pub spec fn is_untouched(events: [Event], from: Int, to: Int) -> Bool {
  0 <= from and to <= events.size and every opened in from..to {
    if events[opened].kind is :attempt(:user, _) {
      any later in opened + 1..to { events[later].kind is :heartbeat | :catchup | :disconnect }
    }
  }
}

pub fn in_episode(device: Device, episode: Episode) -> List<Attempt> {
  require episode.first <= episode.end <= device.events.size

  spec events = device.events

  // Each of the episode's attempts is listed once, in order.
  claim result.map(attempt => Int(attempt.position))
    == range_list(episode.first, episode.end).filter(i => events[i].kind is :attempt(_, _))

  claim every attempt in result { attempt.is_row_of(events) }

  // An attempt that someone prompted is never a Retry. Nor is any that follows it before the device
  // connects, since opening the app may have reset its timer.
  claim every attempt in result {
    if attempt.retry is not none {
      attempt.position < events.size
        and events[attempt.position].kind is :attempt(:auto, _)
        and is_untouched(events, episode.first, attempt.position)
    }
  }

  // A delay runs from the event just before, or from a refusal or a disconnect just before that. So
  // it can't reach back to an attempt that was prompted.
  claim every attempt in result {
    if attempt.retry?.delay is some(delay) {
      skipped = Int(closings.find_at(device, attempt.position - 1) is some(:early))
      events.get(attempt.position - 1 - skipped) is some(previous)
        and delay == attempt.at - previous.at
        and (skipped == 0 or previous.kind is :refusal | :disconnect)
    }
  }

  var attempts = List<Attempt>(), streak = Streak.fresh
  for position in episode.first..episode.end {
    invariant streak is :unknown or is_untouched(events, episode.first, position)

    if closings.is_closing(device, position) { continue }
    event = device.events[position]
    previous = closings.event_before(device, position)
    streak = streak.after(event.kind, previous?.kind)
    :attempt(trigger, version) = event.kind else continue
    var retry: Retry? = none
    if streak is :counting(number, _, is_sure) {
      retry = Retry { number, delay: delay_after(previous, event.at), is_sure }
    }

    outcome = outcome_before(closings.event_after(device, position)?.kind)
    attempts.push(Attempt { position, at: event.at, trigger, version, outcome, retry })
  }

  attempts
}

// It's never given a closing, so a disconnect shows that the device had been connected.
fn Streak.after(self, kind: Kind, previous: Kind?) -> Streak {
  match kind {
    :heartbeat | :catchup | :disconnect => :fresh
    // A refusal with no attempt means that the log is missing one.
    :refusal => if previous is some(:attempt(_, _)) { self } else { :unknown }
    :attempt(:user, _) => :unknown
    :attempt(:auto, version) => match self {
      :fresh => :counting(1, version, true)
      :counting(retries, same, is_sure) if same == version => {
        :counting(retries + 1, version, is_sure and previous is not some(:attempt(_, _)))
      }
      :counting(_, _, _) | :unknown => :unknown
    }
  }
}

// After a sign of life, the log doesn't say when the connection failed.
fn delay_after(previous: Event?, at: Moment) -> Duration? {
  failure = try previous
  if failure.kind.is_sign_of_life() { none } else { at - failure.at }
}

fn outcome_before(next: Kind?) -> Outcome {
  match next else return :unanswered {
    :heartbeat | :catchup | :disconnect => :connected
    :refusal => :refused
    :attempt(_, _) => :unanswered
  }
}
