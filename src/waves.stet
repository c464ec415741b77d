// Finds the waves of connection attempts, and says who was in each.
import ./attempts { Attempt }
import ./bursts { Burst, Mark, Together }
import ./events { Version }
import ./faults { Fault, Origin }
import ./history { Journey }

// The maps count devices, each by its first attempt in the wave. `origins` has what their episodes
// began with, and `last_losses` has what cut them off most recently. `peak` is the most devices in
// any one window.
pub data Wave {
  burst: Burst,
  devices: Int = 0,
  peak: Int = 0,
  attempts: Int = 0,
  connected: Int = 0,
  refused: Int = 0,
  origins: Map<Origin, Int> = Map(),
  last_losses: Map<Origin, Int> = Map(),
  versions: Map<Version, Int> = Map(),
}

// Attempts that people prompted are included, since they load the server like any others.
pub fn find(
  journeys: [Journey],
  known_faults: [Fault],
  log_start: Moment,
  together: Together,
) -> List<Wave> {
  claim bursts.are_in_order(result.map(wave => wave.burst))

  marks = journeys.flat_map(journey => {
    journey.attempts.map(attempt => Mark { device: journey.device, at: attempt.at })
  })

  found = bursts.find(marks, log_start, together, pause: 0s)
  var waves = found.map(burst => Wave { burst }), hits = found.map(_ => List<Mark>())
  var counted: (Size, Size)? = none  // The last device and wave. A device's attempts come together.
  for journey in journeys {
    origin = faults.origin(known_faults, journey)
    for attempt in journey.attempts {
      index = bursts.covering(found, attempt.at) else continue
      waves[index].add_attempt(attempt)
      hits[index].push(Mark { device: journey.device, at: attempt.at })
      if counted == (journey.device, index) { continue }
      counted = (journey.device, index)
      last_loss = faults.cause(known_faults, journey.loss_before(attempt))
      waves[index].add_device(origin, last_loss, attempt.version)
    }
  }

  for index, own in hits {
    waves[index].peak = bursts.most_devices(own, together.window)
  }

  waves
}

fn Wave.add_attempt(edit self, attempt: Attempt) {
  @attempts += 1
  match attempt.outcome {
    :connected => @connected += 1
    :refused => @refused += 1
    :unanswered => {}
  }
}

fn Wave.add_device(edit self, origin: Origin, last_loss: Origin, version: Version) {
  @devices += 1
  @origins.increment(origin)
  @last_losses.increment(last_loss)
  @versions.increment(version)
}
