// Rebuilds every device's paths back to a usable connection.
part proofs/history

import ./attempts { Attempt }
import ./closings
import ./episodes { Episode, Rules }
import ./events { Device, Event, Log, is_in_time_order }

// Where an episode stood when the log ended.
pub table State | words: Str {
  recovered     | "recovered"
  settling      | "caught up, but not for long enough"
  behind        | "connected, but not caught up"
  offline       | "offline"
}

// The time from a connection's last sign of life to the row that shows it lost, or to the end of
// the longest silence if that's sooner. It may have been cut at any point in that time.
pub data Lull { from: Moment, to: Moment }

// A loss is a lost connection, which ended at some time from `earliest` to `latest`. They're the
// same if the disconnection was logged, though it may then have gone unnoticed during its `lull`.
// `position` is the event that showed it.
pub type Loss {
  pub readonly position: Size,
  pub readonly earliest: Moment,
  pub readonly latest: Moment,
  pub readonly is_logged: Bool,
  pub readonly lull: Lull? = none,
}
  claim @earliest <= @latest

// Whether the event at `position` is in the unbroken run of heartbeats and catch-ups that this loss
// ended.
pub spec fn Loss.was_alive_at(self, events: [Event], position: Int) -> Bool {
  0 <= position < @position <= events.size
    and every i in position..@position { events[i].kind is :heartbeat | :catchup }
}

// The time of the lost connection's last heartbeat or catch-up before `limit`. `events` are its
// device's, and those of an earlier connection don't count.
pub fn Loss.last_sign_of_life(self, events: [Event], limit: Moment) -> Moment? {
  proved require is_in_time_order(events)

  claim if result is some(at) {
    at < limit
      and any position, event in events { @was_alive_at(events, position) and event.at == at }
  }

  claim every position, event in events {
    if @was_alive_at(events, position) and event.at < limit {
      result is some(at) and event.at <= at
    }
  }

  for event in reverse events[..@position] {
    if not event.kind.is_sign_of_life() { break }
    if event.at < limit { return event.at }
  }

  none
}

// One episode of one device, with all that happened in it.
pub data Journey {
  device: Size,  // a position in `Log.devices`
  episode: Episode,
  began: Moment,
  attempts: List<Attempt>,
  losses: List<Loss>,
  state: State,
  recovered_at: Moment?,
}

// The loss that began this episode, unless the log begins after that.
pub fn Journey.first_loss(self) -> Loss? {
  claim if result is some(loss) { @losses.has(loss) and loss.position == @episode.first }

  loss = try @losses.first()
  if loss.position == @episode.first { loss } else { none }
}

// The loss that this attempt was trying to get over.
pub fn Journey.loss_before(self, attempt: Attempt) -> Loss? {
  try @losses.get(@losses.partition_point(loss => loss.position <= attempt.position) - 1)
}

pub fn Journey.time_to_recover(self) -> Duration? { (try @recovered_at) - @began }

spec fn Journey.has_attempt(self, device: Int, position: Int) -> Bool {
  @device == device and any attempt in @attempts { attempt.position == position }
}

// A journey is only called recovered, or given a time of recovery, if the device's events show it.
// It ends there, and otherwise runs to the end of them.
spec fn is_recovery_earned(journey: Journey, events: [Event], rules: Rules) -> Bool {
  if journey.episode.recovery is some(recovery) {
    episodes.shows_recovery(events, recovery.catchup, recovery.confirmation, rules)
      and journey.episode.first < recovery.catchup
      and journey.episode.end == recovery.confirmation + 1
      and journey.state is :recovered
      and journey.recovered_at == events[recovery.catchup].at + rules.stable
  } else {
    journey.episode.end == events.size
      and journey.state is not :recovered
      and journey.recovered_at is none
  }
}

// Each journey is called recovered exactly if its device's events show that, and as soon as they
// do.
pub spec fn are_recoveries_right(journeys: [Journey], log: Log, rules: Rules) -> Bool {
  every journey in journeys {
    log.devices.get(journey.device) is some(device)
      and is_recovery_earned(journey, device.events, rules)
      and episodes.is_first_recovery(
        journey.episode.recovery, device.events, journey.episode.first, rules,
      )
  }
}

// The journeys are in order of device, and a device's don't overlap. So none is listed twice.
pub spec fn are_in_order(journeys: [Journey]) -> Bool {
  every later in 0..journeys.size {
    every earlier in 0..later {
      (journeys[earlier].device, journeys[earlier].episode.end)
        <= (journeys[later].device, journeys[later].episode.first)
    }
  }
}

// A journey lists each of the attempts in its episode once, as the log has it.
spec fn lists_its_attempts(journey: Journey, events: [Event]) -> Bool {
  journey.episode.first < journey.episode.end <= events.size
    and journey.attempts.map(attempt => Int(attempt.position))
      == range_list(journey.episode.first, journey.episode.end)
        .filter(i => events[i].kind is :attempt(_, _))
    and every attempt in journey.attempts { attempt.is_row_of(events) }
}

pub spec fn are_attempts_listed(journeys: [Journey], log: Log) -> Bool {
  every journey in journeys {
    log.devices.get(journey.device) is some(device) and lists_its_attempts(journey, device.events)
  }
}

pub spec fn has_each_attempt_once(journeys: [Journey], log: Log) -> Bool {
  every index, device in log.devices {
    every position, event in device.events {
      if event.kind is :attempt(_, _) {
        journeys.count(journey => journey.has_attempt(index, position)) == 1
      }
    }
  }
}

// Whether every attempt, refusal and disconnection of this device is in one of the journeys.
spec fn cover_trouble(journeys: [Journey], device: Int, events: [Event]) -> Bool {
  every position, event in events {
    if event.kind is not :heartbeat | :catchup {
      any journey in journeys {
        journey.device == device and journey.episode.first <= position < journey.episode.end
      }
    }
  }
}

// No attempt is a Retry if someone has opened the app since the device was last connected, even in
// an earlier episode.
pub spec fn are_retries_unprompted(journey: Journey, events: [Event]) -> Bool {
  every attempt in journey.attempts {
    attempt.retry is none or attempts.is_untouched(events, 0, attempt.position + 1)
  }
}

// A logged loss has the time of its disconnect row, and a lull exactly if the row before is a sign
// of life. It never comes just after a refusal or another such row. An inferred one lies between a
// sign of life and the attempt or refusal that came next.
spec fn Loss.is_shown_by(self, events: [Event], rules: Rules) -> Bool {
  events.get(@position) is some(event)
    and if @is_logged {
      event.kind is :disconnect
        and (@position == 0 or events[@position - 1].kind is not :refusal | :disconnect)
        and @earliest == event.at
        and @latest == event.at
        and (@lull is not none) == @was_alive_at(events, @position - 1)
        and if @lull is some(lull) {
          lull.from == events[@position - 1].at
            and lull.to == min(event.at, lull.from + rules.silence)
        }
    } else {
      event.kind is :attempt(_, _) | :refusal
        and @lull is none
        and @was_alive_at(events, @position - 1)
        and @earliest == events[@position - 1].at
        and @latest <= event.at
    }
}

// Whether a device's first row is an attempt, a refusal, or a disconnect that the row before the
// stretch shows to be no loss.
spec fn begins_retrying(device: Device) -> Bool {
  device.events.first() is some(event) and match event.kind {
    :attempt(_, _) | :refusal => true
    :disconnect => device.earlier is some(:refusal | :disconnect)
      or (device.earlier is some(:attempt(_, _))
        and device.events.get(1) == Event { at: event.at, kind: :refusal })
    :catchup | :heartbeat => false
  }
}

// A journey begins with a loss, unless it begins with the device's very first row and
// the device was already retrying.
pub spec fn is_trouble_shown(journey: Journey, device: Device, rules: Rules) -> Bool {
  (every loss in journey.losses { loss.is_shown_by(device.events, rules) })
    and if journey.first_loss() is some(loss) {
      journey.began == loss.latest and not (journey.episode.first == 0 and begins_retrying(device))
    } else {
      journey.episode.first == 0
        and begins_retrying(device)
        and journey.began == device.events[0].at
    }
}

// Whether the device made an attempt, was refused or showed life at a later time, after this loss
// and before the row that shows the next.
spec fn Loss.is_apart_from(self, next: Loss, events: [Event]) -> Bool {
  any between in @position + 1..next.position {
    events.get(between) is some(event)
      and (event.kind is :attempt(_, _) | :refusal
        or (event.kind is :heartbeat | :catchup and event.at > @latest))
  }
}

// No logged loss is counted again, in its own episode or a later one.
pub spec fn are_losses_apart(journeys: [Journey], log: Log) -> Bool {
  every journey in journeys {
    log.devices.get(journey.device) is some(device) and every other in journeys {
      every loss in journey.losses {
        every next in other.losses {
          if other.device == journey.device and loss.is_logged and loss.position < next.position {
            loss.is_apart_from(next, device.events)
          }
        }
      }
    }
  }
}

pub fn rebuild(log: Log, rules: Rules) -> List<Journey> {
  claim are_recoveries_right(result, log, rules)
  claim are_in_order(result) and are_attempts_listed(result, log)
  claim has_each_attempt_once(result, log)
  claim are_losses_apart(result, log)

  claim every journey in result {
    are_retries_unprompted(journey, log.devices[journey.device].events)
  }

  claim every journey in result {
    is_trouble_shown(journey, log.devices[journey.device], rules)
  }

  var journeys = List<Journey>()
  for device, each_device in log.devices {
    invariant every journey in journeys { journey.device < device }
    invariant every done in 0..device { cover_trouble(journeys, done, log.devices[done].events) }

    own = episodes.split(each_device.events, rules)
    spec before = journeys
    for index, episode in own {
      invariant journeys.size == before.size + index and journeys[..before.size] == before
      invariant every i in before.size..journeys.size {
        journeys[i].device == device and journeys[i].episode == own[i - before.size]
      }

      invariant every i in 0..index { journeys[before.size + i].episode == own[i] }
      invariant are_attempts_listed(journeys, log)
      invariant are_recoveries_right(journeys, log, rules)

      journeys.push(follow(device, each_device, episode, log.end, rules))
    }
  }

  prove every index, device in log.devices {
    every position, event in device.events {
      if event.kind is :attempt(_, _) {
        journeys.count(journey => journey.has_attempt(index, position)) == 1
      }
    }
  } by {
    attempt_is_in_one(journeys, log, index, position)
  }

  proof losses_are_apart(journeys, log, rules)
  journeys
}

// `index` is the device's position in `Log.devices`.
fn follow(index: Size, device: Device, episode: Episode, log_end: Moment, rules: Rules) -> Journey {
  require episode.first < episode.end <= device.events.size
  proved require device.events[episode.first].kind is not :heartbeat | :catchup
  proved require episode.first == 0
    or device.events[episode.first - 1].kind is :heartbeat | :catchup

  claim result.device == index and result.episode == episode
  claim lists_its_attempts(result, device.events) and is_trouble_shown(result, device, rules)
  claim are_retries_unprompted(result, device.events)

  var losses = List<Loss>()
  opening = loss_shown_by(device, episode.first, rules)
  for position in episode.first..episode.end {
    invariant if position > episode.first and opening is some(loss) {
      losses.first() == loss
    } else {
      every loss in losses { episode.first < loss.position < position }
    }

    if loss_shown_by(device, position, rules) is some(loss) { losses.push(loss) }
  }

  events = device.events
  Journey {
    device: index,
    episode,
    began: opening?.latest else events[episode.first].at,
    attempts: attempts.in_episode(device, episode),
    losses,
    state: final_state(events, episode, log_end, rules),
    recovered_at: episode.recovery.map(recovery => events[recovery.catchup].at + rules.stable),
  }
}

fn loss_shown_by(device: Device, position: Size, rules: Rules) -> Loss? {
  claim if result is some(loss) {
    loss.position == position and loss.is_shown_by(device.events, rules)
  }

  // Trouble shows a loss if it follows a sign of life, or begins the rows of a device that wasn't
  // already retrying.
  claim if device.events[position].kind is not :heartbeat | :catchup {
    if position == 0 {
      (result is none) == begins_retrying(device)
    } else {
      result is not none or device.events[position - 1].kind is not :heartbeat | :catchup
    }
  }

  event = device.events[position]
  match event.kind {
    :heartbeat | :catchup => none
    :disconnect => {
      if closings.is_closing(device, position) { return none }
      lull = lull_before(device.events, position, rules)
      Loss { position, earliest: event.at, latest: event.at, is_logged: true, lull }
    }
    :attempt(_, _) | :refusal => {
      lull = try lull_before(device.events, position, rules)
      Loss { position, earliest: lull.from, latest: lull.to, is_logged: false }
    }
  }
}

fn lull_before(events: [Event], position: Size, rules: Rules) -> Lull? {
  previous = try events.get(position - 1)
  if not previous.kind.is_sign_of_life() { return none }
  Lull { from: previous.at, to: min(events[position].at, previous.at + rules.silence) }
}

fn final_state(events: [Event], episode: Episode, log_end: Moment, rules: Rules) -> State {
  claim (result is :recovered) == (episode.recovery is not none)

  if episode.recovery is not none { return :recovered }

  // Walk back from the end of the log, for as long as the connection was alive.
  var state = State.offline, alive_until = log_end
  for event in reverse events[episode.first..episode.end] {
    if not event.kind.is_sign_of_life() or alive_until - event.at > rules.silence { break }
    if event.kind is :catchup { return :settling }
    state = :behind
    alive_until = event.at
  }

  state
}
