// Groups the devices that keep retrying together: they come in a bunch, in one wave, and then wait
// as long as each other before each automatic retry.
//
// In a large log, many devices that have jitter still keep pace with each other by chance. They're
// only ever a small part of their version, so each version's devices are followed as one group,
// which counts only for as long as most of it stays together.
import ./attempts { Attempt }
import ./bursts { Burst, Together }
import ./events { Version }
import ./history { Journey }
import ./stats { percentile }

// The attempts that a device made along with its group.
pub data Member { journey: Size, device: Size, times: List<Moment> }

// One version's devices that kept together. The members are in order of journey, and `beats` has
// the median time of each of their attempts. `scattered` is false if they stayed together for as
// long as a crowd's worth of them kept retrying.
pub data Group { version: Version, members: List<Member>, beats: List<Moment>, scattered: Bool }

// Groups that are in step. `beats` has the first group's, and then those by which each later one
// outlasted the others. `longest` is the position of the first of the groups that lasted longest.
pub data Crowd { groups: List<Group>, beats: List<Moment>, longest: Size }

const min_beats = 3

// How the report says that the crowd ended. Another group may have scattered as this one got in.
pub fn Crowd.scattered(self) -> Bool { @groups[@longest].scattered }

// A device that had two outages can be a member twice.
pub fn Crowd.count_devices(self) -> Int {
  var devices = @groups.flat_map(group => group.members.map(member => member.device))
  devices.sort_by_int(device => device)
  devices.dedup()
  devices.size
}

spec fn retried_at(journey: Journey, at: Moment) -> Bool {
  any attempt in journey.attempts {
    attempt.at == at and attempt.trigger is :auto and attempt.retry is not none
  }
}

// Whether each of the member's times is an automatic retry in its own journey.
spec fn Member.is_automatic(self, journeys: [Journey]) -> Bool {
  journeys.get(@journey) is some(journey)
    and journey.device == @device
    and @times.size >= 3
    and every at in @times { retried_at(journey, at) }
}

spec fn is_retry_time(journeys: [Journey], at: Moment) -> Bool {
  any journey in journeys { retried_at(journey, at) }
}

spec fn Group.is_automatic(self, journeys: [Journey]) -> Bool {
  (every member in @members { member.is_automatic(journeys) })
    and every beat in @beats { is_retry_time(journeys, beat) }
}

// Whether the crowd's members and its beats are made of automatic retries alone.
pub spec fn Crowd.is_automatic(self, journeys: [Journey]) -> Bool {
  (every group in @groups { group.is_automatic(journeys) })
    and every beat in @beats { is_retry_time(journeys, beat) }
}

// Whether each group was still together at the crowd's last beat, or ended without scattering.
// Beats that are within a window of each other are the same.
pub spec fn Crowd.has_none_that_left(self, window: Duration) -> Bool {
  every group in @groups {
    if group.scattered and group.beats.last() is some(at) {
      @beats.last() is some(last) and last - at <= window
    }
  }
}

// Returns the crowds in order of their first beat.
pub fn find(journeys: [Journey], waves: [Burst], together: Together) -> List<Crowd> {
  claim every crowd in result { crowd.is_automatic(journeys) }
  claim every crowd in result { crowd.has_none_that_left(together.window) }

  var groups = List<Group>()
  for key, cohort in take cohorts(journeys, waves) {
    invariant every group in groups { group.is_automatic(journeys) }

    groups.append(groups_of(cohort, key.version, together, proof_only(journeys)))
  }

  groups.sort_by(group => group.beats[0])
  var crowds = List<Crowd>()
  for group in take groups {
    if crowds.find_last_where(crowd => crowd.is_in_step(group, together.window)) is some(index) {
      crowds[index].join(group)
    } else {
      crowds.push(Crowd { beats: group.beats, groups: [group], longest: 0 })
    }
  }

  crowds
}

// Devices of one version, whose retries first fell in this wave at the same point in their backoff.
type Cohort { wave: Size, version: Version, retry: Int }

// Gives each member all of its retries from that wave on, until it connected or was prompted.
fn cohorts(journeys: [Journey], waves: [Burst]) -> Map<Cohort, List<Member>> {
  claim every _, cohort in result {
    every member in cohort { member.is_automatic(journeys) }
  }

  var found = Map<Cohort, List<Member>>()
  for index, journey in journeys {
    var next = 0
    while journey.attempts.get(next) is some(attempt) {
      next += 1
      retry = attempt.retry else continue
      wave = bursts.covering(waves, attempt.at) else continue
      var times: List<Moment> = [attempt.at]
      while journey.attempts.get(next) is some(later) and is_repeat(later) {
        times.push(later.at)
        next += 1
      }

      if times.size < min_beats { continue }
      member = Member { journey: index, device: journey.device, times }
      found.get_or_insert(Cohort { wave, version: attempt.version, retry: retry.number }, [])
        .push(member)
    }
  }

  found
}

fn is_repeat(attempt: Attempt) -> Bool { attempt.retry is some(retry) and retry.number > 1 }

// A cohort may be a group from the start, or from any later retry that brings it together, as when
// a stalled server refuses all of it at once.
fn groups_of(
  take cohort: List<Member>,
  version: Version,
  together: Together,
  journeys: ProofOnly<[Journey]>,
) -> List<Group> {
  proved require every member in cohort { member.is_automatic(journeys) }

  claim every group in result { group.is_automatic(journeys) }

  var groups = List<Group>(), first: Size = 0
  while cohort.size >= together.min_crowd {
    if (first == 0 or is_together(cohort, first, together.window))
        and group_from(cohort, version, first, together) is some(group) {
      first += group.beats.size
      groups.push(group)
    } else {
      first += 1
    }

    cohort.retain(member => member.times.size >= first + min_beats)
  }

  groups
}

// Whether three quarters of the cohort make this attempt within one window.
fn is_together(cohort: [Member], beat: Int, window: Duration) -> Bool {
  (_, most) = densest(cohort.map(member => member.times[beat] - cohort[0].times[beat]), window)
  most * 4 >= cohort.size * 3
}

spec fn Member.is_part_of(self, whole: Member) -> Bool {
  @journey == whole.journey
    and @device == whole.device
    and @times.size >= 3
    and every at in @times { whole.times.has(at) }
}

// Returns the group that a cohort makes from its attempt at `first`, if it makes one.
fn group_from(cohort: [Member], version: Version, first: Size, together: Together) -> Group? {
  // The group has only the cohort's own members and times.
  claim if result is some(group) {
    every member in group.members {
      any whole in cohort { member.is_part_of(whole) }
    }
  }

  claim if result is some(group) {
    every beat in group.beats {
      any member in cohort { member.times.has(beat) }
    }
  }

  Trail { beats, beats_kept, scattered } = take follow(cohort, first, together)
  if is_too_brief(beats, together.window) { return none }
  members = members_of(cohort, first, beats_kept)
  if is_steady_load(members, beats.size, together.window) { return none }
  Group { version, members, beats, scattered }
}

// How long a cohort stayed together. `beats_kept` has how many of the beats each of it made.
type Trail { beats: List<Moment>, beats_kept: List<Int>, scattered: Bool }

// Follows a cohort from its attempt at `first`, leaving behind those that connect or stray.
fn follow(cohort: [Member], first: Size, together: Together) -> Trail {
  var beats_kept = List.filled(cohort.size, 1)
  var current = List.filled_by(cohort.size, index => index)
  var beats: List<Moment> = [median_time(cohort, current, first)], scattered = false
  loop {
    beat = first + beats.size
    retrying = current.filter(index => beat < cohort[index].times.size)
    if retrying.is_empty() { break }
    current = keeping_pace(cohort, retrying, beat, together)
    if current.size * 4 < retrying.size * 3 {
      scattered = retrying.size >= together.min_crowd
      break
    }

    if current.chunks_by(index => cohort[index].device).size < together.min_crowd { break }
    for index in current { beats_kept[index] += 1 }
    beats.push(median_time(cohort, current, beat))
  }

  Trail { beats, beats_kept, scattered }
}

// Retries that come in quick succession are together only because they've had no time to part.
fn is_too_brief(beats: [Moment], window: Duration) -> Bool {
  beats.size < min_beats or beats[beats.size - 1] - beats[0] < window * 2
}

// Returns those of the cohort that kept enough beats, each with just the times that it kept.
fn members_of(cohort: [Member], first: Size, beats_kept: [Int]) -> List<Member> {
  var members = List<Member>()
  for index, member in cohort {
    if beats_kept[index] < min_beats { continue }
    members.push(Member { ..member, times: member.times[first..first + beats_kept[index]] })
  }

  members
}

// Devices that are spread over much of their longest wait never come in a bunch, however alike they
// wait. Spread evenly over all of it, their middle half would take up half.
fn is_steady_load(members: [Member], beats: Int, window: Duration) -> Bool {
  firsts = members.map(member => member.times[0]).sorted()
  middle_half = percentile(firsts, 75) - percentile(firsts, 25)
  if middle_half <= window { return false }
  for beat in 1..beats {
    gaps = members.filter_map(member => {
      if beat < member.times.size { member.gap_before(beat) } else { none }
    })

    if middle_half * 3 <= percentile(gaps.sorted(), 50) { return false }
  }

  true
}

// Returns the largest group whose waits before this beat are within one window of each other.
fn keeping_pace(cohort: [Member], retrying: [Int], beat: Int, together: Together) -> List<Int> {
  (shortest, _) = densest(retrying.map(index => cohort[index].gap_before(beat)), together.window)
  retrying.filter(index => shortest <= cohort[index].gap_before(beat) <= shortest + together.window)
}

// Returns the start of the window that has most of these lengths, and how many it has.
fn densest(take lengths: List<Duration>, window: Duration) -> (Duration, Int) {
  lengths.sort()
  var shortest = 0s, most = 0
  for rank, length in lengths {
    count = lengths.partition_point(other => other <= length + window) - rank
    if count > most { (shortest, most) = (length, count) }
  }

  (shortest, most)
}

fn Member.gap_before(self, beat: Int) -> Duration { @times[beat] - @times[beat - 1] }

fn median_time(cohort: [Member], current: [Int], beat: Int) -> Moment {
  claim any member in cohort { member.times.has(result) }

  percentile(current.map(index => cohort[index].times[beat]).sorted(), 50)
}

// Whether a group that starts no sooner has the same beats, for as long as both last, and neither
// goes on after any of the other has scattered. That joins versions which have the same backoff.
fn Crowd.is_in_step(self, group: Group, window: Duration) -> Bool {
  beats = @beats_from(group.beats[0])
  common = min(beats.size, group.beats.size)
  for i in 0..common {
    if (beats[i] - group.beats[i]).abs() > window { return false }
  }

  common >= min_beats
    and not (group.beats.size > common and @groups.any(earlier => earlier.scattered))
    and not (beats.size > common and group.scattered)
}

// Returns the beats from the one that's nearest to this time.
fn Crowd.beats_from(self, at: Moment) -> [Moment] {
  var next = @beats.partition_point(beat => beat < at)
  if next > 0 and next < @beats.size and at - @beats[next - 1] < @beats[next] - at { next -= 1 }
  @beats[next..]
}

fn Crowd.join(edit self, take group: Group) {
  claim @groups == old @groups + [old group]
  claim every beat in @beats { (old @beats).has(beat) or (old group).beats.has(beat) }

  common = @beats_from(group.beats[0]).size
  if group.beats.size > common {
    @beats.extend(group.beats[common..])
    @longest = @groups.size
  }

  @groups.push(group)
}
