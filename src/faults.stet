// Finds the faults, where many devices lost their connections at once, and says which one each
// episode began with.
import ./bursts { Burst, Mark, Together }
import ./events { Event, Log }
import ./history { Loss, Journey }
import ./wording { fault_name }

// `burst` is when its losses showed in the log. Of them, `logged` had a disconnect row,
// and `relapses` were on devices that hadn't yet recovered from earlier trouble. `last_held` is
// their latest heartbeat or catch-up before the burst, so the fault itself came no sooner.
pub data Fault {
  burst: Burst,
  losses: Int = 0,
  logged: Int = 0,
  relapses: Int = 0,
  last_held: Moment? = none,
}

// What an episode began with. `isolated` is a loss that was part of no fault, and
// `unseen` means that the log doesn't show one.
pub type Origin = fault(Size) | isolated | unseen

pub fn Origin.words(self) -> Text {
  match self {
    :fault(index) => fault_name(index)
    :isolated => "isolated"
    :unseen => "unseen"
  }
}

pub spec fn bursts_of(faults: [Fault]) -> [Burst] { faults.map(fault => fault.burst) }

// Whether the fault at `index` is the first to begin while the connection may have been lost, or
// one that was under way all that time.
spec fn coincides_with(loss: Loss, seen: [Burst], index: Int) -> Bool {
  seen.get(index) is some(burst)
    and burst.start <= loss.latest
    and (loss.earliest <= burst.start or loss.latest < burst.end)
    and (loss.earliest > burst.start
      or every earlier in 0..index { seen[earlier].start < loss.earliest })
}

// Whether a loss belongs to the fault at `index`, given when each fault was seen. A logged one that
// coincides with none belongs to the first that was seen in its lull.
pub spec fn was_cut_by(loss: Loss, seen: [Burst], index: Int) -> Bool {
  coincides_with(loss, seen, index)
    or (loss.lull is some(lull)
      and seen.get(index) is some(burst)
      and lull.from <= burst.start <= lull.to
      and (every earlier in 0..index { seen[earlier].start < lull.from })
      and every other in 0..seen.size { not coincides_with(loss, seen, other) })
}

// Whether a connection that this fault cut had a heartbeat or a catch-up at this time, before the
// fault was seen.
pub spec fn was_held_at(
  at: Moment,
  journeys: [Journey],
  log: Log,
  seen: [Burst],
  index: Int,
) -> Bool {
  any journey in journeys {
    any loss in journey.losses {
      was_cut_by(loss, seen, index)
        and at < seen[index].start
        and log.devices.get(journey.device) is some(device)
        and any position, event in device.events {
          loss.was_alive_at(device.events, position) and event.at == at
        }
    }
  }
}

// No fault is said to have held at a time when the log doesn't show that it did.
pub spec fn are_holds_shown(faults: [Fault], journeys: [Journey], log: Log) -> Bool {
  every index, fault in faults {
    if fault.last_held is some(at) { was_held_at(at, journeys, log, bursts_of(faults), index) }
  }
}

// Whether each fault's `last_held` takes in every sign of life on this lost connection.
spec fn takes_in(faults: [Fault], loss: Loss, events: [Event]) -> Bool {
  every index, fault in faults {
    every position, event in events {
      if was_cut_by(loss, bursts_of(faults), index)
          and loss.was_alive_at(events, position)
          and event.at < fault.burst.start {
        fault.last_held is some(held) and event.at <= held
      }
    }
  }
}

// Nor does the log show that any held later than that.
pub spec fn are_holds_latest(faults: [Fault], journeys: [Journey], log: Log) -> Bool {
  every journey in journeys {
    log.devices.get(journey.device) is some(device)
      and every loss in journey.losses { takes_in(faults, loss, device.events) }
  }
}

pub fn find(journeys: [Journey], log: Log, together: Together) -> List<Fault> {
  claim bursts.are_in_order(bursts_of(result))
  claim are_holds_shown(result, journeys, log)
  claim are_holds_latest(result, journeys, log)

  marks = journeys.flat_map(journey => {
    journey.losses.map(loss => Mark { device: journey.device, at: loss.latest })
  })

  losses = losses_in(journeys)
  var faults = List<Fault>()
  for burst in bursts_of_losses(marks, log.start, together) {
    invariant bursts.are_in_order(bursts_of(faults))

    new = new_fault(burst, losses, faults, together) else continue
    if faults.last() is some(last) and new.start < last.burst.end { continue }
    faults.push(Fault { burst: new })
  }

  spec seen = bursts_of(faults)
  for done, journey in journeys {
    invariant bursts_of(faults) == seen and are_holds_shown(faults, journeys, log)

    events = log.devices[journey.device].events
    for next, loss in journey.losses {
      invariant are_holds_latest(faults, journeys[..done], log)
      invariant every earlier in journey.losses[..next] { takes_in(faults, earlier, events) }
      invariant bursts_of(faults) == seen and are_holds_shown(faults, journeys, log)

      edit fault = faults[explaining(faults, loss) else continue]
      fault.losses += 1
      if loss.is_logged { fault.logged += 1 }
      if loss.position != journey.episode.first { fault.relapses += 1 }
      if loss.last_sign_of_life(events, fault.burst.start) is some(at) {
        fault.last_held = max(at, fault.last_held else at)
      }
    }
  }

  faults
}

pub fn origin(faults: [Fault], journey: Journey) -> Origin { cause(faults, journey.first_loss()) }

pub fn cause(faults: [Fault], lost: Loss?) -> Origin {
  loss = lost else return :unseen
  :fault(explaining(faults, loss) else return :isolated)
}

// Passes over the window after each burst, or a slow fault would more often be seen as two.
fn bursts_of_losses(marks: [Mark], from: Moment, together: Together) -> List<Burst> {
  bursts.find(marks, from, together, pause: together.window)
}

// A loss, apart from its journey. `opened` is the time of the attempt that made the connection, if
// that's in the same episode.
type DeviceLoss { device: Size, loss: Loss, opened: Moment? }

// Returns every loss, in order of when it showed.
fn losses_in(journeys: [Journey]) -> List<DeviceLoss> {
  var losses = List<DeviceLoss>()
  for journey in journeys {
    for loss in journey.losses {
      before = journey.attempts.partition_point(attempt => attempt.position < loss.position)
      opened = journey.attempts.get(before - 1)?.at
      losses.push(DeviceLoss { device: journey.device, loss, opened })
    }
  }

  losses.sort_by_int(entry => entry.loss.latest.micros())
  losses
}

fn shown_between(losses: [DeviceLoss], start: Moment, end: Moment) -> [DeviceLoss] {
  first = losses.partition_point(entry => entry.loss.latest < start)
  losses[first..losses.partition_point(entry => entry.loss.latest < end)]
}

// Where disconnections aren't logged, one fault shows as a burst for each version's first retry.
// So a burst is only a new fault if most of its devices, and a crowd's worth, were still connected
// after the earlier ones. But those retries may themselves bring the server down, so there may be
// one behind them. Lulls play no part, or a second fault would pass for the first one's tail.
fn new_fault(burst: Burst, losses: [DeviceLoss], earlier: [Fault], together: Together) -> Burst? {
  claim if result is some(new) { new == burst or new.start < new.end }

  shown = shown_between(losses, burst.start, burst.end)
  own = shown.count(entry => coinciding(earlier, entry.loss) is none)
  if shown.size - own >= together.min_crowd
      and earlier.last() is some(last)
      and fault_behind(burst, losses, last.burst, together) is some(hidden) {
    return hidden
  }

  if own >= together.min_crowd and own * 2 > shown.size { burst } else { none }
}

// Looks in this burst, and the window after it, for one of the losses that the last fault can't
// have caused. A heartbeat since that fault isn't enough, since a fault may take some seconds.
fn fault_behind(burst: Burst, losses: [DeviceLoss], last: Burst, together: Together) -> Burst? {
  margin = together.window * bursts.background_windows
  from = max(burst.start - margin, last.start)
  var marks = List<Mark>()
  for DeviceLoss { device, loss, opened } in shown_between(losses, from, burst.end + margin) {
    is_reopened = opened is some(at) and at >= last.start
    if loss.earliest > last.start and (loss.is_logged or is_reopened) {
      marks.push(Mark { device, at: loss.latest })
    }
  }

  marks.sort_by_int(mark => mark.device)
  try bursts_of_losses(marks, from, together).first_where(found => {
    max(burst.start, last.end) <= found.start < burst.end + together.window
  })
}

// Returns the fault that this loss belongs to. Some devices take a while to notice a fault.
fn explaining(faults: [Fault], loss: Loss) -> Size? {
  claim if bursts.are_in_order(bursts_of(faults)) {
    every index in 0..faults.size {
      (result == index) == was_cut_by(loss, bursts_of(faults), index)
    }
  }

  if coinciding(faults, loss) is some(index) { return index }
  lull = try loss.lull
  next = faults.partition_point(fault => fault.burst.start < lull.from)
  if (try faults.get(next)).burst.start <= lull.to { next } else { none }
}

// Returns the first fault that began while this connection may have been lost, or else the one
// that was under way when the loss showed.
fn coinciding(faults: [Fault], loss: Loss) -> Size? {
  claim if bursts.are_in_order(bursts_of(faults)) {
    every index in 0..faults.size {
      (result == index) == coincides_with(loss, bursts_of(faults), index)
    }
  }

  next = faults.partition_point(fault => fault.burst.start < loss.earliest)
  if faults.get(next) is some(fault) and fault.burst.start <= loss.latest { return next }
  if (try faults.get(next - 1)).burst.covers(loss.latest) { next - 1 } else { none }
}
