// Ties the sorted list of arrivals, which blame searches, to the rules in terms of journeys.
part of blame

spec fn Arrival.is_in(self, journey: Journey, known_faults: [Fault]) -> Bool {
  @device == journey.device and match @start {
    :fault(index) => faults.origin(known_faults, journey) == :fault(index)
    :unseen(began) => faults.origin(known_faults, journey) is :unseen and began == journey.began
  }
}

spec fn is_from_any(arrival: Arrival, journeys: [Journey], known_faults: [Fault]) -> Bool {
  any journey in journeys {
    arrival.is_in(journey, known_faults)
      and any attempt in journey.attempts { attempt.at == arrival.at }
  }
}

spec fn are_all_listed(journey: Journey, arrivals: [Arrival], known_faults: [Fault]) -> Bool {
  faults.origin(known_faults, journey) is :isolated or every attempt in journey.attempts {
    any arrival in arrivals {
      arrival.is_in(journey, known_faults) and arrival.at == attempt.at
    }
  }
}

spec fn has_arrived(
  device: Int,
  arrivals: [Arrival],
  fault: Size,
  last_held: Moment?,
  hit: RunUp,
) -> Bool {
  any arrival in arrivals {
    arrival.device == device
      and hit.start <= arrival.at < hit.end
      and arrival.began_before(fault, last_held)
  }
}

spec fn are_counted(
  devices: Set<Size>,
  arrivals: [Arrival],
  fault: Size,
  last_held: Moment?,
  hit: RunUp,
) -> Bool {
  every device: Size {
    devices.has(device) == has_arrived(device, arrivals, fault, last_held, hit)
  }
}

// Whether these are the right arrivals and times to search, for the waves before this fault.
spec fn Evidence.is_search_for(
  self,
  fault: Int,
  arrivals: [Arrival],
  last_held: Moment?,
  run_up: RunUp,
) -> Bool {
  0 <= fault < @faults.size <= Size.max_items()
    and bursts.are_in_order(faults.bursts_of(@faults))
    and last_held == @faults[fault].last_held
    and run_up.end == @faults[fault].burst.start
    and run_up.start == run_up.end - @lead
    and arrivals.sorted((a, b) => a.at < b.at)
    and (every arrival in arrivals { is_from_any(arrival, @journeys, @faults) })
    and every journey in @journeys { are_all_listed(journey, arrivals, @faults) }
}

spec fn size_of(found: (Size, Set<Size>)?) -> Int {
  if found is some((_, devices)) { devices.size } else { 0 }
}

proof fn size_is_brought(
  evidence: Evidence,
  arrivals: [Arrival],
  fault: Size,
  wave: Size,
  run_up: RunUp,
  devices: Set<Size>,
) {
  require evidence.is_search_for(fault, arrivals, evidence.faults.get(fault)?.last_held, run_up)
  require wave < evidence.waves.size
  require are_counted(
    devices,
    arrivals,
    fault,
    evidence.faults[fault].last_held,
    run_up.within(evidence.waves[wave]),
  )

  claim every device: Size {
    devices.has(device) == evidence.is_recovering(fault, wave, device)
  }

  claim devices.size == evidence.brought(fault, wave)

  prove every device: Size {
    devices.has(device) == evidence.is_recovering(fault, wave, device)
  }

  size_is_count(
    devices.keys(),
    device_count(evidence.journeys),
    device => evidence.is_recovering(fault, wave, device),
  )
}

// A list of the numbers below `limit` that pass a test, each once, is as long as their count.
proof fn size_is_count(members: [Size], limit: Int, passes: fn(Int) -> Bool) {
  require limit >= 0, members.all_distinct(member => member)
  require every member in members { member < limit and passes(member) }
  require every number in 0..limit {
    not passes(number) or (number <= 1 << 56 and members.has(number))
  }

  claim members.size == range_list(0, limit).count(passes)

  spec passing = range_list(0, limit).filter(passes)
  spec listed = members.map(member => Int(member))
  prove every member in members { range_list(0, limit)[member] == member }
  pigeonhole(listed, number => number, passing)
  pigeonhole(passing, number => number, listed)
}

spec fn is_present(device: Int, crowd: Crowd, hit: RunUp) -> Bool {
  any group in crowd.groups {
    any member in group.members {
      member.device == device and any at in member.times { hit.start <= at < hit.end }
    }
  }
}

spec fn members_among(devices: Set<Size>, crowd: Crowd, hit: RunUp) -> Int {
  devices.keys().count(device => is_present(device, crowd, hit))
}

proof fn members_are_brought(
  evidence: Evidence,
  fault: Size,
  wave: Size,
  hit: RunUp,
  devices: Set<Size>,
  crowd: Crowd,
) {
  require every device: Size {
    devices.has(device) == evidence.is_recovering(fault, wave, device)
  }

  require every at: Moment {
    evidence.is_in_run_up(fault, wave, at) == (hit.start <= at < hit.end)
  }

  claim members_among(devices, crowd, hit) == evidence.brought_by(fault, wave, crowd)

  size_is_count(
    devices.keys().filter(device => is_present(device, crowd, hit)),
    device_count(evidence.journeys),
    device => evidence.is_recovering(fault, wave, device)
      and evidence.came_with(fault, wave, device, crowd),
  )
}
