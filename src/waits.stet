// Says how long the devices in a replay wait before each attempt.
import ./backoffs { Backoff }
import ./closings
import ./events { Log }
import ./history { Journey }
import ./rhythm { Step }
import ./stats { at_share }

// One version's waits. They follow its measured `steps`, unless it has a new backoff.
// `refusal_times` is in order.
pub type Waits { steps: List<Step>, refusal_times: [Duration], backoff: Backoff?, taken: Size = 0 }

pub fn Waits.new(
  take steps: List<Step>,
  refusal_times: [Duration],
  backoff: Backoff? = none,
) -> Waits {
  Waits { steps, refusal_times, backoff }
}

// Returns the time from a device's start to its first attempt, or else from its last attempt, which
// was refused, to the one with this number. Each call takes the next share.
pub fn Waits.next(edit self, number: Int) -> Duration {
  @taken += 1
  share = nth_share(@taken)
  wait = if @backoff is some(backoff) {
    share.of(backoff.ceiling(number))
  } else {
    share.among(nearest_step(@steps, number).delays)
  }

  if number == 1 or @refusal_times.is_empty() { wait } else { wait + share.among(@refusal_times) }
}

// Returns how long each refused attempt in the log took to be refused, the quickest first.
pub fn refusal_times(journeys: [Journey], log: Log) -> List<Duration> {
  var times = List<Duration>()
  for journey in journeys {
    device = log.devices[journey.device]
    for attempt in journey.attempts {
      if attempt.outcome is not :refused { continue }
      refusal = closings.event_after(device, attempt.position) else panic("a refusal came next")
      times.push(refusal.at - attempt.at)
    }
  }

  times.sort_by_int(time => time.micros())
  times
}

// Returns this retry if it's measured, or the nearest earlier one that is, or else the first.
fn nearest_step(steps: [Step], number: Int) -> read Step {
  require not steps.is_empty()

  steps[max(steps.partition_point(step => step.number <= number) - 1, 0)]
}

data Share { part: Int, whole: Int }

// Returns n in binary, mirrored about the point. These shares stand in for random numbers: they
// spread out evenly, and they're the same in every run.
fn nth_share(n: Size) -> Share {
  require n >= 1

  bits = n.bit_width()
  Share { part: Int(u64(n).reverse_bits() >> (64 - bits)), whole: 1 << bits }
}

fn Share.among(self, sorted: [Duration]) -> Duration { at_share(sorted, @part, @whole) }

fn Share.of(self, whole: Duration) -> Duration {
  1us * (whole.micros().mul_div(@part, @whole, :floor) else panic("a share is less than 1"))
}
