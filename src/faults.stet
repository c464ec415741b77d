// Finds the faults, where many devices lost their connections at once, and says which one each
// episode began with.
import ./bursts { Burst, Mark, Together }
import ./events { Log }
import ./history { Drop, Journey }
import ./wording { fault_name }

// `burst` is when the lost connections showed in the log. Of them, `logged` had a disconnect row,
// and `relapses` were on devices that hadn't yet recovered from earlier trouble. `last_held` is
// their latest heartbeat or catch-up before the burst, so the fault itself came no sooner.
pub data Fault {
  burst: Burst,
  drops: Int = 0,
  logged: Int = 0,
  relapses: Int = 0,
  last_held: Moment? = none,
}

// What an episode began with. `isolated` is a lost connection that was part of no fault, and
// `unseen` means that the log doesn't show one.
pub type Origin = fault(Size) | isolated | unseen

pub fn Origin.words(self) -> Text {
  match self {
    :fault(index) => fault_name(index)
    :isolated => "isolated"
    :unseen => "unseen"
  }
}

// Returns the faults in order of time.
pub fn find(journeys: [Journey], log: Log, together: Together) -> List<Fault> {
  marks = journeys.flat_map(journey => {
    journey.drops.map(drop => Mark { device: journey.device, at: drop.latest })
  })

  drops = journeys.flat_map(journey => journey.drops).sorted_by(drop => drop.latest)
  var faults = List<Fault>()
  for burst in bursts.find(marks, log.start, together) {
    if is_new_fault(burst, drops, faults) { faults.push(Fault { burst }) }
  }

  for journey in journeys {
    events = log.devices[journey.device].events
    for drop in journey.drops {
      edit fault = faults[explaining(faults, drop) else continue]
      fault.drops += 1
      if drop.is_logged { fault.logged += 1 }
      if drop.position != journey.episode.first { fault.relapses += 1 }
      if drop.last_sign_of_life(events, fault.burst.start) is some(at) {
        fault.last_held = max(at, fault.last_held else at)
      }
    }
  }

  faults
}

pub fn origin(faults: [Fault], journey: Journey) -> Origin { cause(faults, journey.first_drop()) }

pub fn cause(faults: [Fault], lost: Drop?) -> Origin {
  drop = lost else return :unseen
  :fault(explaining(faults, drop) else return :isolated)
}

// Where disconnections aren't logged, one fault shows as a burst for each version's first retry.
// So a burst is only a new fault if most of its devices were still connected after the earlier
// ones.
fn is_new_fault(burst: Burst, drops: [Drop], earlier: [Fault]) -> Bool {
  first = drops.partition_point(drop => drop.latest < burst.start)
  end = drops.partition_point(drop => drop.latest < burst.end)
  drops[first..end].count(drop => explaining(earlier, drop) is none) * 2 > end - first
}

// Returns the first fault that began while this connection may have been lost, or else the one
// that was under way when the loss showed.
fn explaining(faults: [Fault], drop: Drop) -> Size? {
  next = faults.partition_point(fault => fault.burst.start < drop.earliest)
  if faults.get(next) is some(fault) and fault.burst.start <= drop.latest { return next }
  if (try faults.get(next - 1)).burst.covers(drop.latest) { next - 1 } else { none }
}
