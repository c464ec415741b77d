// Measures each version's delay before each automatic retry, and whether its devices spread out.
part what_counts

import ./attempts { Attempt }
import ./bursts { CrowdSize }
import ./events { Log }
import ./history { Journey }
import ./stats { percentile }

// The delays before one retry, such as the third. `middle_half` is the distance between the
// quartiles. Unlike the whole range, it isn't moved by a few phones that fell asleep.
// `may_be_mixed` means that they could be the exact delays of several different retries.
pub data Step {
  number: Int,
  devices: Int,
  median: Duration,
  middle_half: Duration,
  may_be_mixed: Bool = false,
  delays: List<Duration> = [],  // the shortest first
}

pub table Spread | words: Str {
  lockstep       | "never spreads out"
  jittered       | "spreads out"
  unclear        | "may spread out, but the log doesn't show which retry is which"
  too_coarse     | "may spread out, but whole seconds are too coarse to tell"
  unknown        | "too few retries to say whether it spreads out"
}

pub data Rhythm { version: Text, attempts: Int, prompted: Int, steps: List<Step>, spread: Spread }

// What a retry was numbered from. Only after the loss that began an episode is that sure to be the
// app's own count.
type CountedFrom =
  | first_loss
  | relapse    // An app may reset its backoff only once a connection has held.
  | first_row  // The device may have made other retries before the log began.

fn counted_from(journey: Journey, attempt: Attempt) -> CountedFrom {
  loss = journey.loss_before(attempt) else return :first_row
  if loss.position == journey.episode.first { :first_loss } else { :relapse }
}

type Sample { number: Int, device: Size, delay: Duration, is_sure: Bool, from: CountedFrom }

fn Sample.is_doubtful(self) -> Bool { not @is_sure or @from is not :first_loss }

type Tally { attempts: Int = 0, prompted: Int = 0, samples: List<Sample> = [] }

// The delays of a version's automatic retries. No attempt that someone prompted is among them.
spec fn automatic_samples(journeys: [Journey], version: Int) -> [Sample] {
  journeys.flat_map(journey => samples_of(journey.attempts, journey, version))
}

spec fn samples_of(attempts: [Attempt], journey: Journey, version: Int) -> [Sample] {
  attempts.flat_map(attempt => {
    if attempt.trigger is :auto
        and attempt.version == version
        and attempt.retry is some(retry)
        and retry.delay is some(delay) {
      [
        Sample {
          number: retry.number,
          device: journey.device,
          delay,
          is_sure: retry.is_sure,
          from: counted_from(journey, attempt),
        },
      ]
    } else {
      []
    }
  })
}

// Whether a rhythm's steps, and its verdict on spreading out, come from the automatic retries of
// its version alone.
pub spec fn Rhythm.is_automatic(self, journeys: [Journey], log: Log, min_crowd: CrowdSize) -> Bool {
  any version, name in log.versions {
    name == @version and any samples: List<Sample> {
      samples == automatic_samples(journeys, version) and steps_from(samples, min_crowd) == @steps
    }
  } and judge_spread(@steps, log.is_in_whole_seconds) == @spread
}

// Returns a rhythm for each of `log.versions`, so a Version is also a position in the result.
pub fn infer(journeys: [Journey], log: Log, min_crowd: CrowdSize) -> List<Rhythm> {
  claim result.size == log.versions.size
  claim every version, rhythm in result { rhythm.version == log.versions[version] }
  claim every rhythm in result { rhythm.is_automatic(journeys, log, min_crowd) }

  var rhythms = List<Rhythm>()
  for version, tally in take tally_versions(journeys, log.versions) {
    steps = steps_from(take tally.samples, min_crowd)
    rhythms.push(Rhythm {
      version: log.versions[version],
      attempts: tally.attempts,
      prompted: tally.prompted,
      spread: judge_spread(steps, log.is_in_whole_seconds),
      steps,
    })
  }

  rhythms
}

fn tally_versions(journeys: [Journey], versions: [Text]) -> List<Tally> {
  claim result.size == versions.size
  claim every version, tally in result { tally.samples == automatic_samples(journeys, version) }

  var tallies = versions.map(_ => Tally {})
  for done, journey in journeys {
    invariant every version, tally in tallies {
      tally.samples == automatic_samples(journeys[..done], version)
    }

    for seen, attempt in journey.attempts {
      invariant every version, tally in tallies {
        tally.samples
          == automatic_samples(journeys[..done], version)
            + samples_of(journey.attempts[..seen], journey, version)
      }

      edit tally = tallies[attempt.version]
      tally.attempts += 1
      if attempt.trigger is :user { tally.prompted += 1 }
      if attempt.retry is some(retry) and retry.delay is some(delay) {
        sample = Sample {
          number: retry.number,
          device: journey.device,
          delay,
          is_sure: retry.is_sure,
          from: counted_from(journey, attempt),
        }

        tally.samples.push(sample)
      }
    }
  }

  tallies
}

// The samples are those of one retry, and come from this many `devices`.
fn measure(samples: [Sample], devices: Int, min_devices: Int) -> Step {
  delays = samples.map(sample => sample.delay).sorted()
  Step {
    number: samples[0].number,
    devices,
    median: percentile(delays, 50),
    middle_half: percentile(delays, 75) - percentile(delays, 25),
    may_be_mixed: samples.any(sample => sample.is_doubtful())
      and has_clump(delays, max(min_devices, delays.size.ceil_div(4))),
    delays,
  }
}

fn count_devices(samples: [Sample]) -> Int { samples.chunks_by(sample => sample.device).size }

// Whether this many of the sorted delays are the same, but for timer noise.
fn has_clump(delays: [Duration], size: Int) -> Bool {
  for last in size - 1..delays.size {
    if delays[last] - delays[last - size + 1] <= timer_noise(delays[last]) { return true }
  }

  false
}

fn judge_spread(steps: [Step], is_in_whole_seconds: Bool) -> Spread {
  deciding = steps_for_spread(steps)
  telling = deciding.filter(step => step.is_wide() and not step.may_be_mixed)
  if not telling.is_empty() {
    // Rounding alone makes a wait of 2.5s show as 2s and 3s.
    may_be_rounding = is_in_whole_seconds and telling.all(step => step.middle_half == 1s)
    return if may_be_rounding { :too_coarse } else { :jittered }
  }

  if deciding.any(step => step.is_wide()) { return :unclear }

  // Many apps make their first retry at once, and only add jitter to later ones.
  if deciding.any(step => step.number > 1) { :lockstep } else { :unknown }
}

fn Step.is_wide(self) -> Bool { @middle_half > timer_noise(@median) }

// Timers are a little noisy even when an app adds no jitter, and more so over a long delay.
fn timer_noise(delay: Duration) -> Duration { (delay / 20).clamp(100ms, 500ms) }
