// Measures each version's delay before each automatic retry, and whether its devices spread out.
import ./bursts { CrowdSize }
import ./history { Journey }
import ./stats { percentile }

// The delays before one retry, such as the third. `middle_half` is the distance between the
// quartiles. Unlike the whole range, it isn't moved by a few phones that fell asleep.
pub data Step { number: Int, devices: Int, median: Duration, middle_half: Duration }

pub table Spread | words: Str {
  lockstep       | "never spreads out"
  jittered       | "spreads out"
  unknown        | "too few retries to say whether it spreads out"
}

pub data Rhythm { version: Text, attempts: Int, prompted: Int, steps: List<Step>, spread: Spread }

// A retry is only measured if this many devices made it, or a crowd did.
const enough_devices = 5

type Sample { number: Int, device: Size, delay: Duration, is_sure: Bool }
type Tally { attempts: Int = 0, prompted: Int = 0, samples: List<Sample> = [] }

// Returns each version's rhythm, in order of name.
pub fn infer(journeys: [Journey], versions: [Text], crowd: CrowdSize) -> List<Rhythm> {
  var tallies = versions.map(_ => Tally {})
  for journey in journeys {
    for attempt in journey.attempts {
      edit tally = tallies[attempt.version]
      tally.attempts += 1
      if attempt.trigger is :user { tally.prompted += 1 }
      if attempt.retry is some(retry) and retry.delay is some(delay) {
        sample = Sample {
          number: retry.number,
          device: journey.device,
          delay,
          is_sure: retry.is_sure,
        }

        tally.samples.push(sample)
      }
    }
  }

  var rhythms = List<Rhythm>()
  for version, tally in take tallies {
    steps = measure(best_evidence(take tally.samples), min(enough_devices, crowd))
    rhythms.push(Rhythm {
      version: versions[version],
      attempts: tally.attempts,
      prompted: tally.prompted,
      spread: judge_spread(steps),
      steps,
    })
  }

  rhythms.sorted_by(rhythm => rhythm.version[..])
}

// Keeps only the samples that are sure, unless the server was so silent that hardly any are. A
// first retry is always sure, so it says nothing about that.
fn best_evidence(take samples: List<Sample>) -> List<Sample> {
  later = samples.count(sample => sample.number > 1)
  sure = samples.count(sample => sample.number > 1 and sample.is_sure)
  if sure * 10 >= later { samples.retain(sample => sample.is_sure) }
  samples
}

// The samples are in order of device, and the sort keeps that order within each retry.
fn measure(take samples: List<Sample>, min_devices: Int) -> List<Step> {
  samples.sort_by_int(sample => sample.number)
  samples.chunks_by(sample => sample.number).filter_map(group => {
    devices = group.chunks_by(sample => sample.device).size
    if devices < min_devices { return none }
    delays = group.map(sample => sample.delay).sorted()
    Step {
      number: group[0].number,
      devices,
      median: percentile(delays, 50),
      middle_half: percentile(delays, 75) - percentile(delays, 25),
    }
  })
}

fn judge_spread(steps: [Step]) -> Spread {
  // The few devices that reach a late retry are often odd ones, so they don't get to decide.
  most_devices = steps.map(step => step.devices).max() else return :unknown
  common = steps.filter(step => step.devices * 10 >= most_devices)
  if common.any(step => step.has_jitter()) { return :jittered }

  // Many apps make their first retry at once, and only add jitter to later ones.
  if common.any(step => step.number > 1) { :lockstep } else { :unknown }
}

// Timers are a little noisy even when an app adds no jitter, and more so over a long delay.
fn Step.has_jitter(self) -> Bool { @middle_half > (@median / 20).clamp(100ms, 500ms) }
