// Finds the faults, where many devices lost their connections at once, and says which one each
// episode began with.
import ./bursts { Burst, Mark, Together }
import ./events { Event, Log }
import ./history { Drop, Journey }
import ./wording { fault_name }

// `burst` is when the lost connections showed in the log. Of them, `logged` had a disconnect row,
// and `relapses` were on devices that hadn't yet recovered from earlier trouble. `last_held` is
// their latest heartbeat or catch-up before the burst, so the fault itself came no sooner.
pub data Fault {
  burst: Burst,
  drops: Int = 0,
  logged: Int = 0,
  relapses: Int = 0,
  last_held: Moment? = none,
}

// What an episode began with. `isolated` is a lost connection that was part of no fault, and
// `unseen` means that the log doesn't show one.
pub type Origin = fault(Size) | isolated | unseen

pub fn Origin.words(self) -> Text {
  match self {
    :fault(index) => fault_name(index)
    :isolated => "isolated"
    :unseen => "unseen"
  }
}

pub spec fn bursts_of(faults: [Fault]) -> [Burst] { faults.map(fault => fault.burst) }

// Whether a loss belongs to the fault at `index`, given when each fault was seen. That's the first
// to begin while the connection may have been lost, or one that was under way all that time.
pub spec fn was_cut_by(drop: Drop, seen: [Burst], index: Int) -> Bool {
  seen.get(index) is some(burst)
    and burst.start <= drop.latest
    and (drop.earliest <= burst.start or drop.latest < burst.end)
    and (drop.earliest > burst.start
      or every earlier in 0..index { seen[earlier].start < drop.earliest })
}

// Whether a connection that this fault cut had a heartbeat or a catch-up at this time, before the
// fault was seen.
pub spec fn was_held_at(
  at: Moment,
  journeys: [Journey],
  log: Log,
  seen: [Burst],
  index: Int,
) -> Bool {
  any journey in journeys {
    any drop in journey.drops {
      was_cut_by(drop, seen, index)
        and at < seen[index].start
        and log.devices.get(journey.device) is some(device)
        and any position, event in device.events {
          drop.was_alive_at(device.events, position) and event.at == at
        }
    }
  }
}

// No fault is said to have held at a time when the log doesn't show that it did.
pub spec fn are_holds_shown(faults: [Fault], journeys: [Journey], log: Log) -> Bool {
  every index, fault in faults {
    if fault.last_held is some(at) { was_held_at(at, journeys, log, bursts_of(faults), index) }
  }
}

// Whether each fault's `last_held` takes in every sign of life on this lost connection.
spec fn takes_in(faults: [Fault], drop: Drop, events: [Event]) -> Bool {
  every index, fault in faults {
    every position, event in events {
      if was_cut_by(drop, bursts_of(faults), index)
          and drop.was_alive_at(events, position)
          and event.at < fault.burst.start {
        fault.last_held is some(held) and event.at <= held
      }
    }
  }
}

// Nor does the log show that any held later than that.
pub spec fn are_holds_latest(faults: [Fault], journeys: [Journey], log: Log) -> Bool {
  every journey in journeys {
    log.devices.get(journey.device) is some(device)
      and every drop in journey.drops { takes_in(faults, drop, device.events) }
  }
}

pub fn find(journeys: [Journey], log: Log, together: Together) -> List<Fault> {
  claim bursts.are_in_order(bursts_of(result))
  claim are_holds_shown(result, journeys, log)
  claim are_holds_latest(result, journeys, log)

  marks = journeys.flat_map(journey => {
    journey.drops.map(drop => Mark { device: journey.device, at: drop.latest })
  })

  drops = journeys.flat_map(journey => journey.drops).sorted_by(drop => drop.latest)
  var faults = List<Fault>()
  found = bursts.find(marks, log.start, together)
  for next, burst in found {
    invariant bursts.are_in_order(bursts_of(faults))
    invariant every fault in faults {
      fault.last_held is none and every later in found[next..] { fault.burst.end <= later.start }
    }

    if is_new_fault(burst, drops, faults, together.crowd) { faults.push(Fault { burst }) }
  }

  spec seen = bursts_of(faults)
  for done, journey in journeys {
    invariant bursts_of(faults) == seen and are_holds_shown(faults, journeys, log)

    events = log.devices[journey.device].events
    for next, drop in journey.drops {
      invariant are_holds_latest(faults, journeys[..done], log)
      invariant every earlier in journey.drops[..next] { takes_in(faults, earlier, events) }
      invariant bursts_of(faults) == seen and are_holds_shown(faults, journeys, log)

      edit fault = faults[explaining(faults, drop) else continue]
      fault.drops += 1
      if drop.is_logged { fault.logged += 1 }
      if drop.position != journey.episode.first { fault.relapses += 1 }
      if drop.last_sign_of_life(events, fault.burst.start) is some(at) {
        fault.last_held = max(at, fault.last_held else at)
      }
    }
  }

  faults
}

pub fn origin(faults: [Fault], journey: Journey) -> Origin { cause(faults, journey.first_drop()) }

pub fn cause(faults: [Fault], lost: Drop?) -> Origin {
  drop = lost else return :unseen
  :fault(explaining(faults, drop) else return :isolated)
}

// Where disconnections aren't logged, one fault shows as a burst for each version's first retry.
// So a burst is only a new fault if most of its devices, and a crowd's worth, were still connected
// after the earlier ones.
fn is_new_fault(burst: Burst, drops: [Drop], earlier: [Fault], crowd: Int) -> Bool {
  first = drops.partition_point(drop => drop.latest < burst.start)
  end = drops.partition_point(drop => drop.latest < burst.end)
  own = drops[first..end].count(drop => explaining(earlier, drop) is none)
  own >= crowd and own * 2 > end - first
}

// Returns the first fault that began while this connection may have been lost, or else the one
// that was under way when the loss showed.
fn explaining(faults: [Fault], drop: Drop) -> Size? {
  claim if bursts.are_in_order(bursts_of(faults)) {
    every index in 0..faults.size {
      (result == index) == was_cut_by(drop, bursts_of(faults), index)
    }
  }

  next = faults.partition_point(fault => fault.burst.start < drop.earliest)
  if faults.get(next) is some(fault) and fault.burst.start <= drop.latest { return next }
  if (try faults.get(next - 1)).burst.covers(drop.latest) { next - 1 } else { none }
}
