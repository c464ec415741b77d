// Measures each version's delay before each automatic retry, and whether its devices spread out.
import ./attempts { Attempt }
import ./bursts { CrowdSize }
import ./history { Journey }
import ./stats { percentile }

// The delays before one retry, such as the third. `middle_half` is the distance between the
// quartiles. Unlike the whole range, it isn't moved by a few phones that fell asleep.
pub data Step { number: Int, devices: Int, median: Duration, middle_half: Duration }

pub table Spread | words: Str {
  lockstep       | "never spreads out"
  jittered       | "spreads out"
  unknown        | "too few retries to say whether it spreads out"
}

pub data Rhythm { version: Text, attempts: Int, prompted: Int, steps: List<Step>, spread: Spread }

// A retry is only measured if this many devices made it, or a crowd did.
const enough_devices = 5

type Sample { number: Int, device: Size, delay: Duration, is_sure: Bool }
type Tally { attempts: Int = 0, prompted: Int = 0, samples: List<Sample> = [] }

// The delays of a version's automatic retries. No attempt that someone prompted is among them.
spec fn automatic_samples(journeys: [Journey], version: Int) -> [Sample] {
  journeys.flat_map(journey => samples_of(journey.attempts, journey.device, version))
}

spec fn samples_of(attempts: [Attempt], device: Size, version: Int) -> [Sample] {
  attempts.flat_map(attempt => {
    if attempt.trigger is :auto
        and attempt.version == version
        and attempt.retry is some(retry)
        and retry.delay is some(delay) {
      [Sample { number: retry.number, device, delay, is_sure: retry.is_sure }]
    } else {
      []
    }
  })
}

// Whether a rhythm's steps, and its verdict on spreading out, come from the automatic retries of
// its version alone.
pub spec fn Rhythm.is_automatic(
  self,
  journeys: [Journey],
  versions: [Text],
  crowd: CrowdSize,
) -> Bool {
  any version, name in versions {
    name == @version and any samples: List<Sample> {
      samples == automatic_samples(journeys, version) and steps_from(samples, crowd) == @steps
    }
  } and judge_spread(@steps) == @spread
}

// Returns each version's rhythm, in order of name.
pub fn infer(journeys: [Journey], versions: [Text], crowd: CrowdSize) -> List<Rhythm> {
  claim result.size == versions.size
  claim every rhythm in result { rhythm.is_automatic(journeys, versions, crowd) }

  var rhythms = List<Rhythm>()
  for version, tally in take tally_versions(journeys, versions) {
    steps = steps_from(take tally.samples, crowd)
    rhythms.push(Rhythm {
      version: versions[version],
      attempts: tally.attempts,
      prompted: tally.prompted,
      spread: judge_spread(steps),
      steps,
    })
  }

  rhythms.sorted_by(rhythm => rhythm.version[..])
}

fn tally_versions(journeys: [Journey], versions: [Text]) -> List<Tally> {
  claim result.size == versions.size
  claim every version, tally in result { tally.samples == automatic_samples(journeys, version) }

  var tallies = versions.map(_ => Tally {})
  for done, journey in journeys {
    invariant every version, tally in tallies {
      tally.samples == automatic_samples(journeys[..done], version)
    }

    for seen, attempt in journey.attempts {
      invariant every version, tally in tallies {
        tally.samples
          == automatic_samples(journeys[..done], version)
            + samples_of(journey.attempts[..seen], journey.device, version)
      }

      edit tally = tallies[attempt.version]
      tally.attempts += 1
      if attempt.trigger is :user { tally.prompted += 1 }
      if attempt.retry is some(retry) and retry.delay is some(delay) {
        sample = Sample {
          number: retry.number,
          device: journey.device,
          delay,
          is_sure: retry.is_sure,
        }

        tally.samples.push(sample)
      }
    }
  }

  tallies
}

fn steps_from(take samples: List<Sample>, crowd: CrowdSize) -> List<Step> {
  measure(best_evidence(samples), min(enough_devices, crowd))
}

// Keeps only the samples that are sure, unless the server was so silent that hardly any are. A
// first retry is always sure, so it says nothing about that.
fn best_evidence(take samples: List<Sample>) -> List<Sample> {
  later = samples.count(sample => sample.number > 1)
  sure = samples.count(sample => sample.number > 1 and sample.is_sure)
  if sure * 10 >= later { samples.retain(sample => sample.is_sure) }
  samples
}

// The samples are in order of device, and the sort keeps that order within each retry.
fn measure(take samples: List<Sample>, min_devices: Int) -> List<Step> {
  samples.sort_by_int(sample => sample.number)
  samples.chunks_by(sample => sample.number).filter_map(group => {
    devices = group.chunks_by(sample => sample.device).size
    if devices < min_devices { return none }
    delays = group.map(sample => sample.delay).sorted()
    Step {
      number: group[0].number,
      devices,
      median: percentile(delays, 50),
      middle_half: percentile(delays, 75) - percentile(delays, 25),
    }
  })
}

fn judge_spread(steps: [Step]) -> Spread {
  // The few devices that reach a late retry are often odd ones, so they don't get to decide.
  most_devices = steps.map(step => step.devices).max() else return :unknown
  common = steps.filter(step => step.devices * 10 >= most_devices)
  if common.any(step => step.has_jitter()) { return :jittered }

  // Many apps make their first retry at once, and only add jitter to later ones.
  if common.any(step => step.number > 1) { :lockstep } else { :unknown }
}

// Timers are a little noisy even when an app adds no jitter, and more so over a long delay.
fn Step.has_jitter(self) -> Bool { @middle_half > (@median / 20).clamp(100ms, 500ms) }
