// Groups the devices that keep retrying together: they come in a bunch, in one wave, and then wait
// as long as each other before each automatic retry.
//
// In a large log, many devices that have jitter still keep pace with each other by chance. They're
// only ever a small part of their version, so each version's devices are followed as one group,
// which counts only for as long as most of it stays together.
import ./attempts { Attempt }
import ./bursts { Burst, Together }
import ./events { Version }
import ./history { Journey }
import ./stats { percentile }

// The attempts that a device made along with its crowd. If its own version's group scattered,
// `scattered_after` is that group's last beat.
pub data Member {
  journey: Size,
  device: Size,
  version: Version,
  times: List<Moment>,
  scattered_after: Moment? = none,
}

// The members are in order of journey. `beats` has the median time of each of their attempts.
// `scattered` is false if they stayed together for as long as a crowd of them kept retrying. Where
// groups were joined, it goes by the first of those that lasted longest.
pub data Crowd { members: List<Member>, beats: List<Moment>, scattered: Bool }

const min_beats = 3

// A device that had two outages can be a member twice.
pub fn count_devices(members: [Member]) -> Int { members.chunks_by(member => member.device).size }

spec fn retried_at(journey: Journey, at: Moment) -> Bool {
  any attempt in journey.attempts {
    attempt.at == at and attempt.trigger is :auto and attempt.retry is not none
  }
}

// Whether each of the member's times is an automatic retry in its own journey.
spec fn Member.is_automatic(self, journeys: [Journey]) -> Bool {
  journeys.get(@journey) is some(journey)
    and journey.device == @device
    and @times.size >= 3
    and every at in @times { retried_at(journey, at) }
}

spec fn is_retry_time(journeys: [Journey], at: Moment) -> Bool {
  any journey in journeys { retried_at(journey, at) }
}

// Whether the crowd's members and its beats are made of automatic retries alone.
pub spec fn Crowd.is_automatic(self, journeys: [Journey]) -> Bool {
  (every member in @members { member.is_automatic(journeys) })
    and every beat in @beats { is_retry_time(journeys, beat) }
}

// Whether each member's group was still together at the crowd's last beat, or ended without
// scattering. Beats that are within a window of each other are the same.
pub spec fn Crowd.has_none_that_left(self, window: Duration) -> Bool {
  every member in @members {
    if member.scattered_after is some(at) { @beats.last() is some(last) and last - at <= window }
  }
}

// Returns the crowds in order of their first beat.
pub fn find(journeys: [Journey], waves: [Burst], together: Together) -> List<Crowd> {
  claim every crowd in result { crowd.is_automatic(journeys) }
  claim every crowd in result { crowd.has_none_that_left(together.window) }

  var found = List<Crowd>()
  for _, cohort in take cohorts(journeys, waves) {
    invariant every crowd in found { crowd.is_automatic(journeys) and crowd.is_one_group() }

    found.append(crowds_of(cohort, together, proof_only(journeys)))
  }

  found.sort_by(crowd => crowd.beats[0])
  var crowds = List<Crowd>()
  for crowd in take found {
    if crowds.find_last_where(earlier => is_in_step(earlier, crowd, together)) is some(index) {
      crowds[index].absorb(crowd)
    } else {
      crowds.push(crowd)
    }
  }

  for edit crowd in crowds { crowd.members.sort_by_int(member => member.journey) }

  crowds
}

// Devices of one version, whose retries first fell in this wave at the same point in their backoff.
type Cohort { wave: Size, version: Version, retry: Int }

// Gives each member all of its retries from that wave on, until it connected or was prompted.
fn cohorts(journeys: [Journey], waves: [Burst]) -> Map<Cohort, List<Member>> {
  claim every _, cohort in result {
    every member in cohort { member.is_automatic(journeys) }
  }

  var found = Map<Cohort, List<Member>>()
  for index, journey in journeys {
    var next = 0
    while journey.attempts.get(next) is some(attempt) {
      next += 1
      retry = attempt.retry else continue
      wave = bursts.covering(waves, attempt.at) else continue
      var times: List<Moment> = [attempt.at]
      while journey.attempts.get(next) is some(later) and is_repeat(later) {
        times.push(later.at)
        next += 1
      }

      if times.size < min_beats { continue }
      member = Member { journey: index, device: journey.device, version: attempt.version, times }
      found.get_or_insert(Cohort { wave, version: attempt.version, retry: retry.number }, [])
        .push(member)
    }
  }

  found
}

fn is_repeat(attempt: Attempt) -> Bool { attempt.retry is some(retry) and retry.number > 1 }

// A cohort may be a crowd from the start, or from any later retry that brings it together, as when
// a stalled server refuses all of it at once.
fn crowds_of(
  take cohort: List<Member>,
  together: Together,
  journeys: ProofOnly<[Journey]>,
) -> List<Crowd> {
  proved require every member in cohort { member.is_automatic(journeys) }

  claim every crowd in result { crowd.is_automatic(journeys) and crowd.is_one_group() }

  var found = List<Crowd>(), first: Size = 0
  while cohort.size >= together.crowd {
    if (first == 0 or is_together(cohort, first, together.window))
        and follow(cohort, first, together) is some(crowd) {
      first += crowd.beats.size
      found.push(crowd)
    } else {
      first += 1
    }

    cohort.retain(member => member.times.size >= first + min_beats)
  }

  found
}

// Whether three quarters of the cohort make this attempt within one window.
fn is_together(cohort: [Member], beat: Int, window: Duration) -> Bool {
  (_, most) = densest(cohort.map(member => member.times[beat] - cohort[0].times[beat]), window)
  most * 4 >= cohort.size * 3
}

spec fn Member.is_part_of(self, whole: Member) -> Bool {
  @journey == whole.journey
    and @device == whole.device
    and @times.size >= 3
    and every at in @times { whole.times.has(at) }
}

// Whether the members of one group, before any joining, all say how it ended.
spec fn Crowd.is_one_group(self) -> Bool {
  every member in @members {
    member.scattered_after == if @scattered { @beats.last() } else { none }
  }
}

// Follows a cohort from its attempt at `first`, leaving behind those that connect or stray.
fn follow(cohort: [Member], first: Size, together: Together) -> Crowd? {
  // The crowd has only the cohort's own members and times.
  claim if result is some(crowd) {
    every member in crowd.members {
      any whole in cohort { member.is_part_of(whole) }
    }
  }

  claim if result is some(crowd) {
    every beat in crowd.beats {
      any member in cohort { member.times.has(beat) }
    }
  }

  claim if result is some(crowd) { crowd.is_one_group() }

  var beats_kept = List.filled(cohort.size, 1)
  var current = List.filled_by(cohort.size, index => index)
  var beats: List<Moment> = [median_time(cohort, current, first)], scattered = false
  loop {
    beat = first + beats.size
    retrying = current.filter(index => beat < cohort[index].times.size)
    if retrying.is_empty() { break }
    current = keeping_pace(cohort, retrying, beat, together)
    if current.size * 4 < retrying.size * 3 {
      scattered = retrying.size >= together.crowd
      break
    }

    if current.chunks_by(index => cohort[index].device).size < together.crowd { break }
    for index in current { beats_kept[index] += 1 }
    beats.push(median_time(cohort, current, beat))
  }

  // Retries that come in quick succession are together only because they've had no time to part.
  if beats.size < min_beats or beats[beats.size - 1] - beats[0] < together.window * 2 {
    return none
  }

  scattered_after = if scattered { beats.last() } else { none }
  var members = List<Member>()
  for index, member in cohort {
    if beats_kept[index] < min_beats { continue }
    times = member.times[first..first + beats_kept[index]]
    members.push(Member { ..member, times, scattered_after })
  }

  if is_steady_load(members, beats.size, together.window) { return none }
  Crowd { members, beats, scattered }
}

// Devices that are spread over much of their longest wait never come in a bunch, however alike they
// wait. Spread evenly over all of it, their middle half would take up half.
fn is_steady_load(members: [Member], beats: Int, window: Duration) -> Bool {
  firsts = members.map(member => member.times[0]).sorted()
  middle_half = percentile(firsts, 75) - percentile(firsts, 25)
  if middle_half <= window { return false }
  for beat in 1..beats {
    gaps = members.filter_map(member => {
      if beat < member.times.size { member.gap_before(beat) } else { none }
    })

    if middle_half * 3 <= percentile(gaps.sorted(), 50) { return false }
  }

  true
}

// Returns the largest group whose waits before this beat are within one window of each other.
fn keeping_pace(cohort: [Member], retrying: [Int], beat: Int, together: Together) -> List<Int> {
  (shortest, _) = densest(retrying.map(index => cohort[index].gap_before(beat)), together.window)
  retrying.filter(index => shortest <= cohort[index].gap_before(beat) <= shortest + together.window)
}

// Returns the start of the window that has most of these lengths, and how many it has.
fn densest(take lengths: List<Duration>, window: Duration) -> (Duration, Int) {
  lengths.sort()
  var shortest = 0s, most = 0
  for rank, length in lengths {
    count = lengths.partition_point(other => other <= length + window) - rank
    if count > most { (shortest, most) = (length, count) }
  }

  (shortest, most)
}

fn Member.gap_before(self, beat: Int) -> Duration { @times[beat] - @times[beat - 1] }

fn median_time(cohort: [Member], current: [Int], beat: Int) -> Moment {
  claim any member in cohort { member.times.has(result) }

  percentile(current.map(index => cohort[index].times[beat]).sorted(), 50)
}

// Whether a group that starts no sooner has the same beats, for as long as both last, and neither
// goes on after any of the other has scattered. That joins versions which have the same backoff.
fn is_in_step(earlier: Crowd, later: Crowd, together: Together) -> Bool {
  beats = earlier.beats_from(later.beats[0])
  common = min(beats.size, later.beats.size)
  for i in 0..common {
    if (beats[i] - later.beats[i]).abs() > together.window { return false }
  }

  common >= min_beats
    and not (later.beats.size > common and earlier.has_scattered_group())
    and not (beats.size > common and later.has_scattered_group())
}

// `scattered` doesn't tell, since a group that scatters may have joined one that got in just then.
fn Crowd.has_scattered_group(self) -> Bool {
  @members.any(member => member.scattered_after is not none)
}

// Returns the beats from the one that's nearest to this time.
fn Crowd.beats_from(self, at: Moment) -> [Moment] {
  var next = @beats.partition_point(beat => beat < at)
  if next > 0 and next < @beats.size and at - @beats[next - 1] < @beats[next] - at { next -= 1 }
  @beats[next..]
}

fn Crowd.absorb(edit self, take other: Crowd) {
  claim @members == old @members + (old other).members
  claim every beat in @beats { (old @beats).has(beat) or (old other).beats.has(beat) }

  common = @beats_from(other.beats[0]).size
  if other.beats.size > common {
    @beats.extend(other.beats[common..])
    @scattered = other.scattered
  }

  @members.append(take other.members)
}
