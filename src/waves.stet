// Finds the waves of connection attempts, and says who was in each.
import ./attempts { Attempt }
import ./bursts { Burst, Mark, Together }
import ./events { Version }
import ./faults { Fault, Origin }
import ./history { Journey }

// `origins` and `versions` count devices, each by its first attempt in the wave.
pub data Wave {
  burst: Burst,
  devices: Int = 0,
  attempts: Int = 0,
  connected: Int = 0,
  refused: Int = 0,
  origins: Map<Origin, Int> = Map(),
  versions: Map<Version, Int> = Map(),
}

// Attempts that people prompted are included, since they load the server like any others.
pub fn find(
  journeys: [Journey],
  known_faults: [Fault],
  log_start: Moment,
  together: Together,
) -> List<Wave> {
  marks = journeys.flat_map(journey => {
    journey.attempts.map(attempt => Mark { device: journey.device, at: attempt.at })
  })

  found = bursts.find(marks, log_start, together)
  var waves = found.map(burst => Wave { burst })
  var counted: (Size, Size)? = none  // The last device and wave. A device's attempts come together.
  for journey in journeys {
    origin = faults.origin(known_faults, journey)
    for attempt in journey.attempts {
      index = bursts.covering(found, attempt.at) else continue
      waves[index].add_attempt(attempt)
      if counted != (journey.device, index) { waves[index].add_device(origin, attempt.version) }
      counted = (journey.device, index)
    }
  }

  waves
}

fn Wave.add_attempt(edit self, attempt: Attempt) {
  @attempts += 1
  match attempt.outcome {
    :connected => @connected += 1
    :refused => @refused += 1
    :unanswered => {}
  }
}

fn Wave.add_device(edit self, origin: Origin, version: Version) {
  @devices += 1
  @origins.increment(origin)
  @versions.increment(version)
}
