// Finds the waves, and the crowds in them, that knocked a recovering server over again.
import ./bursts { Burst, Together }
import ./crowds { Crowd }
import ./faults { Fault }
import ./history { Journey }

// A wave that hit the server just before a fault. `devices` counts those in it that were still
// getting over earlier trouble, and `crowds` gives the position of each crowd among them, with how
// many of those devices were its members.
pub data Knockover { fault: Size, wave: Size, devices: Int, crowds: List<(Size, Int)> }

// The fault that an episode began with, or the time of its first row if the log doesn't show how it
// began.
type Start = fault(Size) | unseen(Moment)

// An attempt, with the start of its episode.
type Arrival { at: Moment, device: Size, start: Start }

// `lead` is how long before a fault an attempt can be blamed for it.
pub fn find(
  journeys: [Journey],
  known_faults: [Fault],
  waves: [Burst],
  known_crowds: [Crowd],
  lead: Duration,
  together: Together,
) -> List<Knockover> {
  // A wave is only blamed for a fault that came after it began, and no more than `lead` after it
  // ended.
  claim every blamed in result {
    blamed.fault < known_faults.size
      and blamed.wave < waves.size
      and waves[blamed.wave].start < known_faults[blamed.fault].burst.start
      and known_faults[blamed.fault].burst.start - lead < waves[blamed.wave].end
  }

  // A crowd is named for a crowd's worth of devices, and never for more than the wave brought.
  claim every blamed in result {
    every (_, devices) in blamed.crowds { together.crowd <= devices <= blamed.devices }
  }

  arrivals = arrivals_in(journeys, known_faults)
  var knockovers = List<Knockover>()
  for fault, each_fault in known_faults {
    run_up = RunUp { start: each_fault.burst.start - lead, end: each_fault.burst.start }
    (wave, recovering) =
      heaviest_wave(arrivals, waves, fault, each_fault.last_held, run_up) else continue
    if recovering.size < together.crowd { continue }
    hit = run_up.within(waves[wave])
    knockovers.push(Knockover {
      fault,
      wave,
      devices: recovering.size,
      crowds: crowds_in(known_crowds, hit, recovering, together),
    })
  }

  knockovers
}

// Some time just before a fault.
type RunUp { start: Moment, end: Moment }

fn RunUp.within(self, wave: Burst) -> RunUp {
  RunUp { start: max(@start, wave.start), end: min(@end, wave.end) }
}

// Returns the wave that brought the most recovering devices during the run-up, and those devices.
fn heaviest_wave(
  arrivals: [Arrival],
  waves: [Burst],
  fault: Size,
  last_held: Moment?,
  run_up: RunUp,
) -> (Size, Set<Size>)? {
  claim if result is some((wave, _)) {
    wave < waves.size and waves[wave].start < run_up.end and run_up.start < waves[wave].end
  }

  var heaviest: (Size, Set<Size>)? = none
  for index in waves.partition_point(wave => wave.end <= run_up.start)..waves.size {
    hit = run_up.within(waves[index])
    if hit.start >= hit.end { break }
    first = arrivals.partition_point(arrival => arrival.at < hit.start)
    end = arrivals.partition_point(arrival => arrival.at < hit.end)
    recovering = arrivals[first..end].filter(arrival => arrival.began_before(fault, last_held))
    devices = Set.of(recovering.map(arrival => arrival.device))
    if heaviest is some((_, most)) and most.size > devices.size { continue }
    heaviest = (index, devices)
  }

  heaviest
}

// Whether this attempt's episode is known to have begun before the fault. An unseen one that began
// once the server had last held the fault's connections may be that fault's own doing.
fn Arrival.began_before(self, fault: Size, last_held: Moment?) -> Bool {
  match @start {
    :fault(origin) => origin < fault
    :unseen(began) => last_held is some(held) and began < held
  }
}

// Leaves out episodes that began with an isolated drop, since they don't show a server in trouble.
fn arrivals_in(journeys: [Journey], known_faults: [Fault]) -> List<Arrival> {
  var arrivals = List<Arrival>()
  for journey in journeys {
    start: Start = match faults.origin(known_faults, journey) {
      :fault(index) => :fault(index)
      :unseen => :unseen(journey.began)
      :isolated => continue
    }

    for attempt in journey.attempts {
      arrivals.push(Arrival { at: attempt.at, device: journey.device, start })
    }
  }

  arrivals.sort_by_int(arrival => arrival.at.micros())
  arrivals
}

// Returns the crowds that came in force during this time, the largest first. Only their members
// that are among the `recovering` devices count.
fn crowds_in(
  known_crowds: [Crowd],
  hit: RunUp,
  recovering: Set<Size>,
  together: Together,
) -> List<(Size, Int)> {
  var found = List<(Size, Int)>()
  for index, crowd in known_crowds {
    present = crowd.members.filter(member => member.times.any(at => hit.start <= at < hit.end))
    devices = recovering.intersection(Set.of(present.map(member => member.device))).size
    if devices >= together.crowd { found.push((index, devices)) }
  }

  found.sorted_by(((_, devices)) => -devices)
}
