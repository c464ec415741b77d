// Measures each version's delay before each automatic retry, and whether its devices spread out.
import ./attempts { Attempt }
import ./bursts { CrowdSize }
import ./events { Log }
import ./history { Journey }
import ./stats { percentile }

// The delays before one retry, such as the third. `middle_half` is the distance between the
// quartiles. Unlike the whole range, it isn't moved by a few phones that fell asleep.
// `may_be_mixed` means that they could be the exact delays of several different retries.
pub data Step {
  number: Int,
  devices: Int,
  median: Duration,
  middle_half: Duration,
  may_be_mixed: Bool = false,
  delays: List<Duration> = [],  // the shortest first
}

pub table Spread | words: Str {
  lockstep       | "never spreads out"
  jittered       | "spreads out"
  unclear        | "may spread out, but the log doesn't show which retry is which"
  too_coarse     | "may spread out, but whole seconds are too coarse to tell"
  unknown        | "too few retries to say whether it spreads out"
}

pub data Rhythm { version: Text, attempts: Int, prompted: Int, steps: List<Step>, spread: Spread }

// Leaves out the rare retries, which may be those of a few stuck devices. The first retry is never
// rare, and makes no other so, since most everyday losses need only that one.
pub fn Rhythm.usual_steps(self) -> List<Step> {
  most_devices = @steps.filter_map(step => if step.number > 1 { step.devices } else { none }).max()
  @steps.filter(step => step.number == 1 or step.devices * 10 >= (most_devices else 0))
}

// A retry is only measured if this many devices made it, or a crowd did.
const enough_devices = 5

// What a retry was numbered from. Only after the loss that began an episode is that sure to be the
// app's own count.
type CountedFrom =
  | first_loss
  | relapse    // An app may reset its backoff only once a connection has held.
  | first_row  // The device may have made other retries before the log began.

fn counted_from(journey: Journey, attempt: Attempt) -> CountedFrom {
  drop = journey.drop_before(attempt) else return :first_row
  if drop.position == journey.episode.first { :first_loss } else { :relapse }
}

type Sample { number: Int, device: Size, delay: Duration, is_sure: Bool, from: CountedFrom }

fn Sample.is_from_loss(self) -> Bool { @from is not :first_row }
fn Sample.is_doubtful(self) -> Bool { not @is_sure or @from is not :first_loss }

type Tally { attempts: Int = 0, prompted: Int = 0, samples: List<Sample> = [] }

// The delays of a version's automatic retries. No attempt that someone prompted is among them.
spec fn automatic_samples(journeys: [Journey], version: Int) -> [Sample] {
  journeys.flat_map(journey => samples_of(journey.attempts, journey, version))
}

spec fn samples_of(attempts: [Attempt], journey: Journey, version: Int) -> [Sample] {
  attempts.flat_map(attempt => {
    if attempt.trigger is :auto
        and attempt.version == version
        and attempt.retry is some(retry)
        and retry.delay is some(delay) {
      [
        Sample {
          number: retry.number,
          device: journey.device,
          delay,
          is_sure: retry.is_sure,
          from: counted_from(journey, attempt),
        },
      ]
    } else {
      []
    }
  })
}

// Whether a rhythm's steps, and its verdict on spreading out, come from the automatic retries of
// its version alone.
pub spec fn Rhythm.is_automatic(self, journeys: [Journey], log: Log, crowd: CrowdSize) -> Bool {
  any version, name in log.versions {
    name == @version and any samples: List<Sample> {
      samples == automatic_samples(journeys, version) and steps_from(samples, crowd) == @steps
    }
  } and judge_spread(@steps, log.is_in_whole_seconds) == @spread
}

// Returns each version's rhythm, in order of name.
pub fn infer(journeys: [Journey], log: Log, crowd: CrowdSize) -> List<Rhythm> {
  claim result.size == log.versions.size
  claim every rhythm in result { rhythm.is_automatic(journeys, log, crowd) }

  var rhythms = List<Rhythm>()
  for version, tally in take tally_versions(journeys, log.versions) {
    steps = steps_from(take tally.samples, crowd)
    rhythms.push(Rhythm {
      version: log.versions[version],
      attempts: tally.attempts,
      prompted: tally.prompted,
      spread: judge_spread(steps, log.is_in_whole_seconds),
      steps,
    })
  }

  rhythms.sorted_by(rhythm => rhythm.version[..])
}

fn tally_versions(journeys: [Journey], versions: [Text]) -> List<Tally> {
  claim result.size == versions.size
  claim every version, tally in result { tally.samples == automatic_samples(journeys, version) }

  var tallies = versions.map(_ => Tally {})
  for done, journey in journeys {
    invariant every version, tally in tallies {
      tally.samples == automatic_samples(journeys[..done], version)
    }

    for seen, attempt in journey.attempts {
      invariant every version, tally in tallies {
        tally.samples
          == automatic_samples(journeys[..done], version)
            + samples_of(journey.attempts[..seen], journey, version)
      }

      edit tally = tallies[attempt.version]
      tally.attempts += 1
      if attempt.trigger is :user { tally.prompted += 1 }
      if attempt.retry is some(retry) and retry.delay is some(delay) {
        sample = Sample {
          number: retry.number,
          device: journey.device,
          delay,
          is_sure: retry.is_sure,
          from: counted_from(journey, attempt),
        }

        tally.samples.push(sample)
      }
    }
  }

  tallies
}

fn steps_from(take samples: List<Sample>, crowd: CrowdSize) -> List<Step> {
  min_devices = min(enough_devices, crowd)
  measure(best_evidence(samples, min_devices), min_devices)
}

// Keeps only the sure samples that were numbered from a loss, unless the log began so late, or the
// server was so silent, that hardly any are. A first retry's always is, so it says nothing of that.
fn best_evidence(take samples: List<Sample>, min_devices: Int) -> List<Sample> {
  second_retries = samples.filter(sample => sample.number == 2 and sample.is_from_loss())
  if count_devices(second_retries) >= min_devices
      and are_plenty(samples, sample => sample.is_from_loss()) {
    samples.retain(sample => sample.is_from_loss())
  }

  if are_plenty(samples, sample => sample.is_sure) { samples.retain(sample => sample.is_sure) }
  samples
}

// Whether a tenth of the delays after the first retry are good ones.
fn are_plenty(samples: [Sample], is_good: fn(Sample) -> Bool) -> Bool {
  samples.count(sample => sample.number > 1 and is_good(sample)) * 10
    >= samples.count(sample => sample.number > 1)
}

// The samples are in order of device, and the sort keeps that order within each retry.
fn measure(take samples: List<Sample>, min_devices: Int) -> List<Step> {
  samples.sort_by_int(sample => sample.number)
  samples.chunks_by(sample => sample.number).filter_map(all => {
    group = without_relapses(all, min_devices)
    devices = count_devices(group)
    if devices < min_devices { return none }
    delays = group.map(sample => sample.delay).sorted()
    Step {
      number: group[0].number,
      devices,
      median: percentile(delays, 50),
      middle_half: percentile(delays, 75) - percentile(delays, 25),
      may_be_mixed: group.any(sample => sample.is_doubtful())
        and has_clump(delays, max(min_devices, delays.size.ceil_div(4))),
      delays,
    }
  })
}

// Leaves out one retry's delays after a relapse, unless too few came after a first loss.
fn without_relapses(samples: [Sample], min_devices: Int) -> List<Sample> {
  firsts = samples.filter(sample => sample.from is :first_loss)
  are_enough = count_devices(firsts) >= min_devices and firsts.size * 10 >= samples.size
  samples.filter(sample => sample.from is not :relapse or not are_enough)
}

fn count_devices(samples: [Sample]) -> Int { samples.chunks_by(sample => sample.device).size }

// Whether this many of the sorted delays are the same, but for timer noise.
fn has_clump(delays: [Duration], size: Int) -> Bool {
  for last in size - 1..delays.size {
    if delays[last] - delays[last - size + 1] <= timer_noise(delays[last]) { return true }
  }

  false
}

fn judge_spread(steps: [Step], is_in_whole_seconds: Bool) -> Spread {
  // The few devices that reach a late retry are often odd ones, so they don't get to decide.
  most_devices = steps.map(step => step.devices).max() else return :unknown
  common = steps.filter(step => step.devices * 10 >= most_devices)
  telling = common.filter(step => step.is_wide() and not step.may_be_mixed)
  if not telling.is_empty() {
    // Rounding alone makes a wait of 2.5s show as 2s and 3s.
    may_be_rounding = is_in_whole_seconds and telling.all(step => step.middle_half == 1s)
    return if may_be_rounding { :too_coarse } else { :jittered }
  }

  if common.any(step => step.is_wide()) { return :unclear }

  // Many apps make their first retry at once, and only add jitter to later ones.
  if common.any(step => step.number > 1) { :lockstep } else { :unknown }
}

fn Step.is_wide(self) -> Bool { @middle_half > timer_noise(@median) }

// Timers are a little noisy even when an app adds no jitter, and more so over a long delay.
fn timer_noise(delay: Duration) -> Duration { (delay / 20).clamp(100ms, 500ms) }
