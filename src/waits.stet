// Says how long the devices in a replay wait before each attempt.
import ./history { Journey }
import ./events { Log }
import ./rhythm { Step }
import ./stats { at_share }

// One version's waits. `steps` are its measured retries, and `refusal_times` is in order.
pub type Waits { steps: [Step], refusal_times: [Duration], taken: Size = 0 }

pub fn Waits.new(steps: [Step], refusal_times: [Duration]) -> Waits {
  Waits { steps, refusal_times }
}

// Returns the time from a device's start to its first attempt, or else from its last attempt, which
// was refused, to the one with this number. Each call takes the next share.
pub fn Waits.next(edit self, number: Int) -> Duration {
  @taken += 1
  share = nth_share(@taken)
  wait = share.among(nearest_step(@steps, number).delays)
  if number == 1 or @refusal_times.is_empty() { wait } else { wait + share.among(@refusal_times) }
}

// Returns how long each refused attempt in the log took to be refused, the quickest first.
pub fn refusal_times(journeys: [Journey], log: Log) -> List<Duration> {
  var times = List<Duration>()
  for journey in journeys {
    events = log.devices[journey.device].events
    for attempt in journey.attempts {
      // The next row is the refusal, or the closing of its connection at the very same time.
      if attempt.outcome is :refused { times.push(events[attempt.position + 1].at - attempt.at) }
    }
  }

  times.sort_by_int(time => time.micros())
  times
}

// Returns this retry if it's measured, or the nearest earlier one that is, or else the first.
fn nearest_step(steps: [Step], number: Int) -> read Step {
  require not steps.is_empty()

  steps[max(steps.partition_point(step => step.number <= number) - 1, 0)]
}

data Share { part: Int, whole: Int }

// Returns n in binary, mirrored about the point. These shares stand in for random numbers: they
// spread out evenly, and they're the same in every run.
fn nth_share(n: Size) -> Share {
  require n >= 1

  bits = n.bit_width()
  Share { part: Int(u64(n).reverse_bits() >> (64 - bits)), whole: 1 << bits }
}

fn Share.among(self, sorted: [Duration]) -> Duration { at_share(sorted, @part, @whole) }
