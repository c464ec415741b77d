// Rebuilds every device's paths back to a usable connection.
import ./attempts { Attempt }
import ./episodes { Episode, Rules }
import ./events { Event, Log }

// Where an episode stood when the log ended.
pub table State | words: Str {
  recovered     | "recovered"
  settling      | "caught up, but not for long enough"
  behind        | "connected, but not caught up"
  offline       | "offline"
}

// A lost connection, which ended at some time from `earliest` to `latest`. They're the same if the
// disconnection was logged. `position` is the event that showed it.
pub data Drop { position: Size, earliest: Moment, latest: Moment, is_logged: Bool }

// The time of the lost connection's last heartbeat or catch-up before `limit`. `events` are its
// device's, and those of an earlier connection don't count.
pub fn Drop.last_sign_of_life(self, events: [Event], limit: Moment) -> Moment? {
  for event in reverse events[..@position] {
    if not event.kind.is_sign_of_life() { break }
    if event.at < limit { return event.at }
  }

  none
}

// One episode of one device, with all that happened in it.
pub data Journey {
  device: Size,  // a position in `Log.devices`
  episode: Episode,
  began: Moment,
  attempts: List<Attempt>,
  drops: List<Drop>,
  state: State,
  recovered_at: Moment?,
}

// The lost connection that began this episode, unless the log begins after that.
pub fn Journey.first_drop(self) -> Drop? {
  drop = try @drops.first()
  if drop.position == @episode.first { drop } else { none }
}

// The lost connection that this attempt was trying to get back.
pub fn Journey.drop_before(self, attempt: Attempt) -> Drop? {
  try @drops.get(@drops.partition_point(drop => drop.position <= attempt.position) - 1)
}

pub fn Journey.time_to_recover(self) -> Duration? { (try @recovered_at) - @began }

// A journey is only called recovered, or given a time of recovery, if the device's events show it.
spec fn is_recovery_earned(journey: Journey, events: [Event], rules: Rules) -> Bool {
  if journey.episode.recovery is some(recovery) {
    episodes.shows_recovery(events, recovery.catchup, recovery.confirmation, rules)
      and journey.episode.first < recovery.catchup
      and journey.state is :recovered
      and journey.recovered_at == events[recovery.catchup].at + rules.stable
  } else {
    journey.state is not :recovered and journey.recovered_at is none
  }
}

// Each journey is called recovered exactly if its device's events show that, and as soon as they
// do.
pub spec fn are_recoveries_right(journeys: [Journey], log: Log, rules: Rules) -> Bool {
  every journey in journeys {
    log.devices.get(journey.device) is some(device)
      and is_recovery_earned(journey, device.events, rules)
      and episodes.is_first_recovery(
        journey.episode.recovery, device.events, journey.episode.first, rules,
      )
  }
}

// Returns the journeys in order of device, and each device's in order of time.
pub fn rebuild(log: Log, rules: Rules) -> List<Journey> {
  claim are_recoveries_right(result, log, rules)

  var journeys = List<Journey>()
  for device, each_device in log.devices {
    events = each_device.events
    for episode in episodes.split(events, rules) {
      var drops = List<Drop>()
      for position in episode.first..episode.end {
        if drop_shown_by(events, position, rules) is some(drop) { drops.push(drop) }
      }

      journeys.push(Journey {
        device,
        episode,
        began: drop_shown_by(events, episode.first, rules)?.latest else events[episode.first].at,
        attempts: attempts.in_episode(events, episode),
        drops,
        state: final_state(events, episode, log.end, rules),
        recovered_at: episode.recovery.map(recovery => events[recovery.catchup].at + rules.stable),
      })
    }
  }

  journeys
}

fn drop_shown_by(events: [Event], position: Size, rules: Rules) -> Drop? {
  event = events[position]
  match event.kind {
    :heartbeat | :catchup => none
    :disconnect => {
      if events.get(position - 1)?.kind is some(:refusal | :disconnect) { return none }
      Drop { position, earliest: event.at, latest: event.at, is_logged: true }
    }
    :attempt(_, _) | :refusal => {
      previous = try events.get(position - 1)
      if not previous.kind.is_sign_of_life() { return none }
      latest = min(event.at, previous.at + rules.silence)
      Drop { position, earliest: previous.at, latest, is_logged: false }
    }
  }
}

fn final_state(events: [Event], episode: Episode, log_end: Moment, rules: Rules) -> State {
  claim (result is :recovered) == (episode.recovery is not none)

  if episode.recovery is not none { return :recovered }

  // Walk back from the end of the log, for as long as the connection was alive.
  var state = State.offline, alive_until = log_end
  for event in reverse events[episode.first..episode.end] {
    if not event.kind.is_sign_of_life() or alive_until - event.at > rules.silence { break }
    if event.kind is :catchup { return :settling }
    state = :behind
    alive_until = event.at
  }

  state
}
