// Finds the waves, and the crowds in them, that knocked a recovering server over again.
part proofs/blame

import ./bursts { Burst, Together }
import ./crowds { Crowd }
import ./faults { Fault }
import ./history { Journey }

// A wave that hit the server just before a fault. `devices` counts those in it that were still
// getting over earlier trouble, and `crowds` gives the position of each crowd among them, with how
// many of those devices were its members.
pub data Knockover { fault: Size, wave: Size, devices: Int, crowds: List<(Size, Int)> }

// The fault that an episode began with, or the time of its first row if the log doesn't show how it
// began.
type Start = fault(Size) | unseen(Moment)

// An attempt, with the start of its episode.
type Arrival { at: Moment, device: Size, start: Start }

// The rules for blame, in terms of what the earlier stages found.
pub spec data Evidence { journeys: [Journey], faults: [Fault], waves: [Burst], lead: Duration }

// Whether this time is in the wave, and within the lead before the fault was seen.
spec fn Evidence.is_in_run_up(self, fault: Int, wave: Int, at: Moment) -> Bool {
  @faults.get(fault) is some(next)
    and @waves.get(wave) is some(burst)
    and burst.start <= at < burst.end
    and next.burst.start - @lead <= at < next.burst.start
}

// Whether the episode began with an earlier fault or, if the log doesn't show how it began, while
// the server still held the connections that this fault cut.
spec fn Evidence.began_before(self, fault: Int, journey: Journey) -> Bool {
  if journey.first_loss() is some(loss) {
    any earlier in 0..fault { faults.was_cut_by(loss, faults.bursts_of(@faults), earlier) }
  } else {
    @faults.get(fault)?.last_held is some(held) and journey.began < held
  }
}

spec fn Evidence.is_recovering(self, fault: Int, wave: Int, device: Int) -> Bool {
  any journey in @journeys {
    journey.device == device
      and @began_before(fault, journey)
      and any attempt in journey.attempts { @is_in_run_up(fault, wave, attempt.at) }
  }
}

spec fn device_count(journeys: [Journey]) -> Int {
  claim result >= 0 and every journey in journeys { journey.device < result }

  last = journeys.last() else return 0
  max(device_count(journeys[..journeys.size - 1]), last.device + 1)
}

// How many recovering devices the wave brought just before the fault.
pub spec fn Evidence.brought(self, fault: Int, wave: Int) -> Int {
  range_list(0, device_count(@journeys)).count(device => @is_recovering(fault, wave, device))
}

// If any wave brought a crowd's worth, the fault is put down to one that brought most.
pub spec fn Evidence.is_explained(
  self,
  fault: Int,
  knockovers: [Knockover],
  min_crowd: Int,
) -> Bool {
  every wave in 0..@waves.size {
    @brought(fault, wave) < min_crowd or any blamed in knockovers {
      blamed.fault == fault and blamed.devices >= @brought(fault, wave)
    }
  }
}

// How many of those devices made their attempt along with this crowd.
spec fn Evidence.brought_by(self, fault: Int, wave: Int, crowd: Crowd) -> Int {
  range_list(0, device_count(@journeys)).count(device => {
    @is_recovering(fault, wave, device) and @came_with(fault, wave, device, crowd)
  })
}

spec fn Evidence.came_with(self, fault: Int, wave: Int, device: Int, crowd: Crowd) -> Bool {
  any group in crowd.groups {
    any member in group.members {
      member.device == device and any at in member.times { @is_in_run_up(fault, wave, at) }
    }
  }
}

// A crowd is named exactly if a crowd's worth of the recovering devices came with it, and its
// number is theirs.
pub spec fn Evidence.has_crowds_right(
  self,
  blamed: Knockover,
  known_crowds: [Crowd],
  min_crowd: Int,
) -> Bool {
  (every (index, devices) in blamed.crowds {
    known_crowds.get(index) is some(named)
      and devices == @brought_by(blamed.fault, blamed.wave, named)
      and devices >= min_crowd
  })
    and every index, other in known_crowds {
      @brought_by(blamed.fault, blamed.wave, other) < min_crowd
        or any (named, _) in blamed.crowds { named == index }
    }
}

// `lead` is how long before a fault an attempt can be blamed for it.
pub fn find(
  journeys: [Journey],
  known_faults: [Fault],
  waves: [Burst],
  known_crowds: [Crowd],
  lead: Duration,
  together: Together,
) -> List<Knockover> {
  proved require bursts.are_in_order(faults.bursts_of(known_faults)), bursts.are_in_order(waves)

  spec evidence = Evidence { journeys, faults: known_faults, waves, lead }

  // The number is that of the recovering devices, and there's a crowd's worth of them.
  claim every blamed in result {
    blamed.devices == evidence.brought(blamed.fault, blamed.wave)
      and blamed.devices >= together.min_crowd
  }

  // No knock-over is missed, and none is given twice.
  claim every fault in 0..known_faults.size {
    evidence.is_explained(fault, result, together.min_crowd)
  }

  claim result.all_distinct(blamed => blamed.fault)

  // A wave is only blamed for a fault that came after it began, and no more than `lead` after it
  // ended.
  claim every blamed in result {
    blamed.fault < known_faults.size
      and blamed.wave < waves.size
      and waves[blamed.wave].start < known_faults[blamed.fault].burst.start
      and known_faults[blamed.fault].burst.start - lead < waves[blamed.wave].end
  }

  // A crowd is named for a crowd's worth of devices, and never for more than the wave brought.
  claim every blamed in result {
    every (_, devices) in blamed.crowds { together.min_crowd <= devices <= blamed.devices }
  }

  claim every blamed in result {
    evidence.has_crowds_right(blamed, known_crowds, together.min_crowd)
  }

  arrivals = arrivals_in(journeys, known_faults)
  var knockovers = List<Knockover>()
  for fault, each_fault in known_faults {
    invariant every blamed in knockovers { blamed.fault < fault }
    invariant every earlier in 0..fault {
      evidence.is_explained(earlier, knockovers, together.min_crowd)
    }

    run_up = RunUp { start: each_fault.burst.start - lead, end: each_fault.burst.start }
    (wave, recovering) = heaviest_wave(
      arrivals,
      waves,
      fault,
      each_fault.last_held,
      run_up,
      proof_only(evidence),
    ) else continue
    if recovering.size < together.min_crowd { continue }
    hit = run_up.within(waves[wave])
    named = crowds_in(known_crowds, hit, recovering, together)
    prove every crowd in known_crowds {
      members_among(recovering, crowd, hit) == evidence.brought_by(fault, wave, crowd)
    } by {
      members_are_brought(evidence, fault, wave, hit, recovering, crowd)
    }

    knockovers.push(Knockover { fault, wave, devices: recovering.size, crowds: named })
  }

  knockovers
}

// Some time just before a fault.
type RunUp { start: Moment, end: Moment }

fn RunUp.within(self, wave: Burst) -> RunUp {
  RunUp { start: max(@start, wave.start), end: min(@end, wave.end) }
}

// Returns the wave that brought the most recovering devices during the run-up, and those devices.
fn heaviest_wave(
  arrivals: [Arrival],
  waves: [Burst],
  fault: Size,
  last_held: Moment?,
  run_up: RunUp,
  evidence: ProofOnly<Evidence>,
) -> (Size, Set<Size>)? {
  proved require evidence.is_search_for(fault, arrivals, last_held, run_up)
  proved require evidence.waves == waves, bursts.are_in_order(waves)

  claim if result is some((wave, devices)) {
    devices.size == evidence.brought(fault, wave) and every device: Size {
      devices.has(device) == evidence.is_recovering(fault, wave, device)
    }
  }

  claim every wave in 0..waves.size { evidence.brought(fault, wave) <= size_of(result) }

  claim if result is some((wave, _)) {
    wave < waves.size and waves[wave].start < run_up.end and run_up.start < waves[wave].end
  }

  var heaviest: (Size, Set<Size>)? = none
  for index in waves.partition_point(wave => wave.end <= run_up.start)..waves.size {
    invariant every wave in 0..index { evidence.brought(fault, wave) <= size_of(heaviest) }

    hit = run_up.within(waves[index])
    if hit.start >= hit.end { break }
    devices = recovering_during(hit, arrivals, fault, last_held)
    proof size_is_brought(evidence, arrivals, fault, index, run_up, devices)
    if heaviest is some((_, most)) and most.size > devices.size { continue }
    heaviest = (index, devices)
  }

  heaviest
}

fn recovering_during(
  hit: RunUp,
  arrivals: [Arrival],
  fault: Size,
  last_held: Moment?,
) -> Set<Size> {
  proved require arrivals.sorted((a, b) => a.at < b.at)

  claim are_counted(result, arrivals, fault, last_held, hit)

  first = arrivals.partition_point(arrival => arrival.at < hit.start)
  end = arrivals.partition_point(arrival => arrival.at < hit.end)
  recovering = arrivals[first..end].filter(arrival => arrival.began_before(fault, last_held))
  Set.of(recovering.map(arrival => arrival.device))
}

// Whether this attempt's episode is known to have begun before the fault. An unseen one that began
// once the server had last held the fault's connections may be that fault's own doing.
fn Arrival.began_before(self, fault: Size, last_held: Moment?) -> Bool {
  match @start {
    :fault(origin) => origin < fault
    :unseen(began) => last_held is some(held) and began < held
  }
}

// Leaves out episodes that began with an isolated loss, since they don't show a server in trouble.
fn arrivals_in(journeys: [Journey], known_faults: [Fault]) -> List<Arrival> {
  claim result.sorted((a, b) => a.at < b.at)
  claim every arrival in result { is_from_any(arrival, journeys, known_faults) }
  claim every journey in journeys { are_all_listed(journey, result, known_faults) }

  var arrivals = List<Arrival>()
  for journey in journeys {
    start: Start = match faults.origin(known_faults, journey) {
      :fault(index) => :fault(index)
      :unseen => :unseen(journey.began)
      :isolated => continue
    }

    for attempt in journey.attempts {
      arrivals.push(Arrival { at: attempt.at, device: journey.device, start })
    }
  }

  arrivals.sort_by_int(arrival => arrival.at.micros())
  arrivals
}

// Returns the crowds that came in force during this time, the largest first. Only their members
// that are among the `recovering` devices count.
fn crowds_in(
  known_crowds: [Crowd],
  hit: RunUp,
  recovering: Set<Size>,
  together: Together,
) -> List<(Size, Int)> {
  claim every (index, devices) in result {
    known_crowds.get(index) is some(crowd)
      and devices == members_among(recovering, crowd, hit)
      and together.min_crowd <= devices <= recovering.size
  }

  claim every index, crowd in known_crowds {
    members_among(recovering, crowd, hit) < together.min_crowd
      or any (named, _) in result { named == index }
  }

  var found = List<(Size, Int)>()
  for index, crowd in known_crowds {
    devices = count_members(crowd, hit, recovering)
    if devices >= together.min_crowd { found.push((index, devices)) }
  }

  found.sorted_by(((_, devices)) => -devices)
}

fn count_members(crowd: Crowd, hit: RunUp, recovering: Set<Size>) -> Int {
  claim result == members_among(recovering, crowd, hit)

  present = crowd.groups.flat_map(group => {
    group.members
      .filter(member => member.times.any(at => hit.start <= at < hit.end))
      .map(member => member.device)
  })

  devices = Set.of(present)
  prove every device: Size { devices.has(device) == is_present(device, crowd, hit) }
  both = recovering.intersection(devices)
  spec expected = recovering.keys().filter(device => is_present(device, crowd, hit))

  // Each of the two lists fits in the other, so they're the same size.
  proof pigeonhole(both.keys(), device => device, expected)
  proof pigeonhole(expected, device => device, both.keys())
  both.size
}
