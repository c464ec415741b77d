// Finds the times when far more devices than usual did one thing at once. A burst of attempts is a
// wave, and a burst of losses is a fault.
import ./stats { percentile }

pub type Window = Duration where it > 0s, "has to be more than 0s"
pub type CrowdSize = Int where it >= 2

// Devices act together if at least `min_crowd` of them act within one `window`.
pub data Together { window: Window, min_crowd: CrowdSize }

// The fewest devices in a crowd, unless the user says. In a log of a million devices, hundreds lose
// their signal every second, and a small change in that rate shouldn't count as a burst.
pub fn default_min_crowd(devices: Size) -> CrowdSize { max(10, devices / 200) }

pub data Mark { device: Size, at: Moment }

// A burst covers `start..end`.
pub data Burst { start: Moment, end: Moment }

pub fn Burst.covers(self, at: Moment) -> Bool { @start <= at < @end }

// The background is measured over this many windows.
pub const background_windows = 10

// Each burst takes some time, and ends before the next begins.
pub spec fn are_in_order(bursts: [Burst]) -> Bool {
  every later, burst in bursts {
    burst.start < burst.end and every earlier in 0..later { bursts[earlier].end <= burst.start }
  }
}

// The marks have to be in order of device, and each device's in order of time. Once a burst has
// died down, `pause` is passed over before the next is looked for.
pub fn find(marks: [Mark], log_start: Moment, together: Together, pause: Duration) -> List<Burst> {
  claim are_in_order(result)

  if marks.size < together.min_crowd { return [] }

  window = together.window
  timeline = Timeline { times: one_per_window(marks, window).sorted(), window }
  var bursts = List<Burst>(), calm_since = log_start, next = 0
  while timeline.times.get(next) is some(at) {
    invariant are_in_order(bursts)
    invariant every burst in bursts {
      every i in next..timeline.times.size { burst.end <= timeline.times[i] }
    }

    // Doubling rules out noise in a busy log, and adding a crowd rules it out in a quiet one.
    threshold = 2 * timeline.background(calm_since, at, together.min_crowd) + together.min_crowd
    if timeline.count(at) < threshold {
      next += 1
      continue
    }

    onset = timeline.onset(at, threshold, together.min_crowd)
    (burst, calm) = timeline.follow(onset, threshold, together.min_crowd)
    bursts.push(burst)
    calm_since = calm
    next = timeline.position(max(burst.end, calm + pause))
  }

  bursts
}

// Returns the position of the burst that covers this time.
pub fn covering(bursts: [Burst], at: Moment) -> Size? {
  claim if result is some(index) {
    index < bursts.size and bursts[index].start <= at < bursts[index].end
  }

  index = bursts.partition_point(burst => burst.end <= at)
  if (try bursts.get(index)).covers(at) { index } else { none }
}

// Returns the most devices that acted within any one window. The marks are in order as for `find`.
pub fn most_devices(marks: [Mark], window: Window) -> Int {
  // A mark counts for a window from its time, but not while its device's last one still does.
  var starts = marks.map(mark => mark.at), ends = marks.map(mark => mark.at + window)
  for i in 1..marks.size {
    if marks[i].device == marks[i - 1].device { starts[i] = max(starts[i], ends[i - 1]) }
  }

  starts.sort_by_int(at => at.micros())
  ends.sort_by_int(at => at.micros())
  var ended = 0, most = 0
  for earlier, start in starts {
    while ends.get(ended) is some(end) and end <= start { ended += 1 }
    most = max(most, earlier + 1 - ended)
  }

  most
}

// Thins out the marks, so that one device in a tight loop can't pass for a crowd.
fn one_per_window(marks: [Mark], window: Window) -> List<Moment> {
  var times = List<Moment>(), kept: Mark? = none
  for mark in marks {
    if kept is some(last) and last.device == mark.device and mark.at - last.at < window { continue }
    times.push(mark.at)
    kept = mark
  }

  times
}

type Timeline { times: List<Moment>, window: Window }
  claim @times.sorted((a, b) => a < b)

fn Timeline.position(self, at: Moment) -> Int { @times.partition_point(time => time < at) }

fn Timeline.between(self, start: Moment, end: Moment) -> [Moment] {
  @times[@position(start)..@position(end)]
}

fn Timeline.count(self, start: Moment) -> Int { @between(start, start + @window).size }

// How many marks to expect in a window, going by the calm time just before this one.
fn Timeline.background(self, calm_since: Moment, at: Moment, min_crowd: CrowdSize) -> Int {
  claim result >= 0

  start = max(calm_since, at - @window * background_windows)
  if at - start >= @window {
    rate = F64(@between(start, at).size) / @windows_in(at - start)
    return rate.round().to_int() else panic("the rate is at most the number of marks")
  }

  // At the start of a log, or just after a burst, there's little past to go by, and a busy server
  // would look like a burst. So go by what follows, unless the log has been quiet for too long to
  // be that busy.
  following = List.filled_by(background_windows, i => @count(at + @window * (i + 1)))
  usual = percentile(following.sorted(), 50)
  was_quiet = @position(at) == 0 and F64(usual) * @windows_in(at - start) >= F64(min_crowd)
  if was_quiet { 0 } else { usual }
}

fn Timeline.windows_in(self, span: Duration) -> F64 {
  span.float_seconds() / @window.float_seconds()
}

// The first window to pass the threshold may only catch a burst with its far end. The burst begins
// at the mark from which the rest of that window is furthest ahead of the threshold's pace, so long
// as that leaves it a crowd.
fn Timeline.onset(self, start: Moment, threshold: Int, min_crowd: CrowdSize) -> Moment {
  claim result == start or start < result < start + @window

  times = @between(start, start + @window)
  var onset = start, best_lead = 0.0
  for skipped, time in times {
    lead = F64(threshold) * @windows_in(time - start) - F64(skipped)
    if lead > best_lead and @count(time) >= min_crowd { (onset, best_lead) = (time, lead) }
  }

  onset
}

// Follows a burst until it dies down, or another rises out of it. Also returns the time from which
// to measure the next burst's background.
fn Timeline.follow(self, start: Moment, threshold: Int, min_crowd: CrowdSize) -> (Burst, Moment) {
  claim result.0.start == start and result.0.end >= start + @window

  var counts: List<Int> = [@count(start)], peak = counts[0], end = start + @window
  loop {
    count = @count(end)
    if count < threshold or count * 3 <= peak {
      return (Burst { start, end: @tail_end(end, threshold) }, end)
    }

    // In its first windows, a burst may still be rising.
    if counts.size >= 3 and count >= counts.last_items(2).sum() + min_crowd {
      return (Burst { start, end }, end - @window * 2)
    }

    counts.push(count)
    peak = max(peak, count)
    end += @window
  }
}

// A burst spills into the window after its last, for as long as it keeps up the threshold's pace.
fn Timeline.tail_end(self, start: Moment, threshold: Int) -> Moment {
  claim result >= start

  var end = start
  for earlier, time in @between(start, start + @window) {
    if F64(threshold) * @windows_in(time - start) > F64(earlier + 1) { break }
    end = time + 1us
  }

  end
}
