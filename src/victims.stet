// Picks the devices to replay for a fault.
import ./analysis { Analysis }
import ./events { Version }
import ./faults
import ./history { Loss, Journey }
import ./playback { Elapsed }

// `start` runs from when the fault was seen.
pub data Victim { start: Elapsed, version: Version }

// `replayed` is in order of the devices' names.
pub data Victims { replayed: List<Victim> = [], left_out: Int = 0 }

// Takes each device that lost a connection to this fault once, from its first such loss.
pub fn of(found: Analysis, fault: Size) -> Victims {
  var victims = Victims {}, last_device: Size? = none
  for journey in found.journeys {
    if last_device == journey.device { continue }  // A device's journeys come together.
    loss = journey.losses.first_where(loss => faults.cause(found.faults, loss) == :fault(fault))
      else continue
    last_device = journey.device
    if version_after(loss, journey) is some(version)
        and not found.rhythms[version].steps.is_empty() {
      start = if loss.is_logged { loss.latest - found.faults[fault].burst.start } else { 0s }
      victims.replayed.push(Victim { start, version })
    } else {
      victims.left_out += 1
    }
  }

  victims
}

// An inferred loss may have been shown by that very attempt.
fn version_after(loss: Loss, journey: Journey) -> Version? {
  (try journey.attempts.first_where(attempt => attempt.position >= loss.position)).version
}
