// Words the findings for an engineer at a terminal.
import unicode { Align }
import ./analysis { Analysis }
import ./bursts
import ./crowds { Crowd }
import ./faults { Origin }
import ./growth
import ./history { State }
import ./rhythm { Rhythm }
import ./stats { percentile }
import ./wording {
  clock, columns, counted, crowd_name, fault_name, first_few, length, safe, share, shares,
  wave_name,
}

// Where rows are ignored, the notice comes straight after the heading, before any finding.
pub spec fn has_any_notice(text: [u8], found: Analysis) -> Bool {
  if found.ignored is some(ignored) { (heading(found) + ignored.notice()).is_prefix_of(text) }
}

pub fn overview(found: Analysis) -> Text uses nothing {
  claim has_any_notice(result, found)

  notice = found.ignored.map(ignored => ignored.notice()) else ""
  sections = [
    knockover_section(found),
    recovery_section(found),
    fault_section(found),
    wave_section(found),
    crowd_section(found),
    rhythm_section(found),
  ]
  heading(found) + notice + "\n" + sections.join("\n")
}

fn heading(found: Analysis) -> Text {
  log = found.log
  events = log.devices.sum(device => device.events.size) + (found.ignored?.rows else 0)
  "{counted(events, "event")} from {counted(log.devices.size, "device")}, "
    + "{log.start} to {log.end}\n"
    + "It takes {counted(found.together.min_crowd, "device")} within {found.together.window} "
    + "to make a mass disconnection, a wave or a crowd.\n"
}

fn knockover_section(found: Analysis) -> Text {
  var text = "KNOCKED OVER AGAIN\n"
  if found.knockovers.is_empty() {
    text.add("  No mass disconnection came just after a wave of recovering devices.\n")
  }

  for knockover in found.knockovers {
    fault = found.faults[knockover.fault]
    gap = fault.burst.start - found.waves[knockover.wave].burst.start
    text.add("  {fault_name(knockover.fault)} at {clock(fault.burst.start, found.log.start)} ")
    text.add(
      "cut {counted(fault.losses, "connection")}, {length(gap)} after {wave_name(knockover.wave)} "
    )
    text.add("began to bring {counted(knockover.devices, "recovering device")}.\n")
    for (index, devices) in knockover.crowds {
      text.add("      {devices.with_commas()} were from crowd {crowd_name(index)} ")
      text.add("({describe_members(found, found.crowds[index])}).\n")
    }

    if knockover.crowds.is_empty() { text.add("      No crowd had been retrying together.\n") }
  }

  text
}

fn recovery_section(found: Analysis) -> Text {
  journeys = found.journeys
  attempts = journeys.sum(journey => journey.attempts.size)
  var text = "RECOVERY (caught up, and then connected for {found.rules.stable})\n"
  text.add("  {counted(journeys.size, "episode")}, with {counted(attempts, "attempt")}\n")

  var rows = List<List<Text>>()
  for state in State.all {
    count = journeys.count(journey => journey.state == state)
    if count > 0 { rows.push([count.with_commas(), state.words]) }
  }

  text.add(columns(rows, [:right]))
  times = journeys.filter_map(journey => journey.time_to_recover()).sorted()
  if not times.is_empty() {
    text.add("  Of those that recovered, half took {length(percentile(times, 50))} or less, ")
    text.add("90% took {length(percentile(times, 90))} or less, ")
    text.add("and the slowest took {length(percentile(times, 100))}.\n")
  }

  text
}

fn fault_section(found: Analysis) -> Text {
  if found.faults.is_empty() { return "MASS DISCONNECTIONS\n  none\n" }
  var rows: List<List<Text>> = [["", "seen at", "connections lost", "inferred", "still recovering"]]
  for index, fault in found.faults {
    rows.push([
      fault_name(index),
      clock(fault.burst.start, found.log.start),
      fault.losses.with_commas(),
      (fault.losses - fault.logged).with_commas(),
      fault.relapses.with_commas(),
    ])
  }

  "MASS DISCONNECTIONS\n" + columns(rows, [:left, :left, :right, :right, :right])
}

const bar_width = 12

fn wave_section(found: Analysis) -> Text {
  highest = found.waves.map(wave => wave.peak).max() else return "WAVES\n  none\n"
  var rows: List<List<Text>> = [
    [
      "", "at", "lasted", "devices", "peak", "", "got in", "refused", "origin", "last cut by",
      "versions",
    ],
  ]
  for index, wave in found.waves {
    rows.push([
      wave_name(index),
      clock(wave.burst.start, found.log.start),
      length(wave.burst.end - wave.burst.start),
      wave.devices.with_commas(),
      wave.peak.with_commas(),
      "#".repeat((wave.peak * bar_width).ceil_div(highest)),
      share(wave.connected, wave.attempts),
      share(wave.refused, wave.attempts),
      origin_shares(wave.origins),
      origin_shares(wave.last_losses),
      shares(wave.versions.map((version, count) => (found.log.versions[version], count))),
    ])
  }

  "WAVES (the peak is the most devices in {found.together.window})\n"
    + columns(rows, [:left, :left, :right, :right, :right, :left, :right, :right])
}

fn origin_shares(counts: Map<Origin, Int>) -> Text {
  shares(counts.map((origin, count) => (origin.words(), count)))
}

fn crowd_section(found: Analysis) -> Text {
  var text = "CROWDS (devices that keep retrying together)\n"
  if found.crowds.is_empty() { text.add("  none\n") }
  wave_bursts = found.waves.map(wave => wave.burst)
  for index, crowd in found.crowds {
    waves =
      crowd.beats.filter_map(beat => bursts.covering(wave_bursts, beat)).chunks_by(wave => wave)
    text.add("  {crowd_name(index)}  {describe_members(found, crowd)}\n")
    text.add(
      "      {crowd.beats.size} attempts together from {clock(crowd.beats[0], found.log.start)}"
    )
    if not waves.is_empty() {
      text.add(", in {first_few(waves.map(wave => wave_name(wave[0])), 10)}")
    }

    text.add(if crowd.scattered() { ", and then it scattered\n" } else { "\n" })
  }

  text
}

fn describe_members(found: Analysis, crowd: Crowd) -> Text {
  var versions = Map<Text, Int>()
  for group in crowd.groups {
    versions.get_or_insert(found.log.versions[group.version], 0) += group.members.size
  }

  devices = counted(crowd.count_devices(), "device")
  "{devices} on {safe(shares(versions.map((name, count) => (name, count))))}"
}

fn rhythm_section(found: Analysis) -> Text {
  var text = "RETRY RHYTHMS (automatic retries only)\n"
  lockstep = found.rhythms.filter(rhythm => rhythm.spread is :lockstep)
  names = if lockstep.is_empty() {
    "none"
  } else {
    lockstep.map(rhythm => rhythm.version).join(", ")
  }

  text.add("  Versions that never spread out: {safe(names)}\n")
  for rhythm in found.rhythms {
    // A version's attempts may all be outside the stretch.
    if rhythm.attempts > 0 { text.add("\n{describe_rhythm(rhythm)}") }
  }

  text
}

// The table of a version's delays stops here. Its later retries still count.
const steps_shown = 10

fn describe_rhythm(rhythm: Rhythm) -> Text {
  var text = "  Version {safe(rhythm.version)}: {rhythm.spread.words}\n"
  text.add("    {counted(rhythm.attempts, "attempt")}, ")
  text.add("of which {rhythm.prompted.with_commas()} came from opening the app\n")
  if rhythm.steps.is_empty() { return text }
  text.add("    {growth.infer(rhythm.steps_for_growth()).words()}\n")

  var rows: List<List<Text>> = [["retry"], ["median delay"], ["middle half"], ["devices"]]
  for step in rhythm.steps.first_items(steps_shown) {
    rows[0].push("{step.number}")
    rows[1].push(length(step.median))
    rows[2].push(length(step.middle_half))
    rows[3].push(step.devices.with_commas())
  }

  if rhythm.steps.size > steps_shown { rows[0].push("({rhythm.steps.size - steps_shown} more)") }
  text + columns(rows, [Align.left] + List.filled(steps_shown, Align.right), indent: 4)
}
