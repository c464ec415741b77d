// Decides which of a version's delays are measured, and which measured retries each finding uses.
part of rhythm

// A retry is only measured if this many devices made it, or a crowd's worth did.
const enough_devices = 5

// The rules below all take anything under a tenth as too little to go by.
fn is_a_tenth_or_more(part: Int, whole: Int) -> Bool { part * 10 >= whole }

// Measures each retry that enough devices made. There are three kinds of doubtful delay, and each
// in turn is left out if there's enough to go by without it. The samples are in order of device.
fn steps_from(take samples: List<Sample>, min_crowd: CrowdSize) -> List<Step> {
  min_devices = min(enough_devices, min_crowd)
  if can_spare_first_rows(samples, min_devices) {
    samples.retain(sample => sample.from is not :first_row)
  }

  if can_spare_unsure(samples) { samples.retain(sample => sample.is_sure) }

  // Relapses are judged a retry at a time. The sort keeps each retry's samples in order of device.
  samples.sort_by_int(sample => sample.number)
  samples.chunks_by(sample => sample.number).filter_map(all => {
    skips_relapses = can_spare_relapses(all, min_devices)
    kept = all.filter(sample => not (skips_relapses and sample.from is :relapse))
    devices = count_devices(kept)
    if devices >= min_devices { measure(kept, devices, min_devices) } else { none }
  })
}

// Delays that were numbered from a first row are needed if the log began too late to show losses.
fn can_spare_first_rows(samples: [Sample], min_devices: Int) -> Bool {
  second_retries = samples.filter(sample => sample.number == 2 and sample.from is not :first_row)
  count_devices(second_retries) >= min_devices
    and has_enough_later(samples, sample => sample.from is not :first_row)
}

// Delays after an unanswered retry are needed if the server was so silent that few had an answer.
fn can_spare_unsure(samples: [Sample]) -> Bool {
  has_enough_later(samples, sample => sample.is_sure)
}

// Whether a tenth of the delays after the first retry are good ones. A first retry only has a delay
// if a disconnect row comes just before it, so it looks good however poor the rest of the log is.
fn has_enough_later(samples: [Sample], is_good: fn(Sample) -> Bool) -> Bool {
  good = samples.count(sample => sample.number > 1 and is_good(sample))
  is_a_tenth_or_more(good, samples.count(sample => sample.number > 1))
}

// One retry's delays after a relapse are needed if too few of its delays follow a first loss.
fn can_spare_relapses(samples: [Sample], min_devices: Int) -> Bool {
  firsts = samples.filter(sample => sample.from is :first_loss)
  count_devices(firsts) >= min_devices and is_a_tenth_or_more(firsts.size, samples.size)
}

// The few devices that reach a late retry are often odd ones, so the next two functions both leave
// out a retry that has under a tenth as many devices as the commonest. They differ over the first.

// The retries that decide whether a version spreads out. The first is held to the rule like any
// other, and may be the commonest.
fn steps_for_spread(steps: [Step]) -> List<Step> {
  most = steps.map(step => step.devices).max() else return []
  steps.filter(step => is_a_tenth_or_more(step.devices, most))
}

// The retries that aren't rare, which growth and replays go by. The first is never rare, and makes
// no other so, since most everyday losses need only that one.
pub fn Rhythm.steps_for_growth(self) -> List<Step> {
  most = @steps.filter_map(step => if step.number > 1 { step.devices } else { none }).max()
  @steps.filter(step => step.number == 1 or is_a_tenth_or_more(step.devices, most else 0))
}
