// Shows the episodes themselves: one device's for a person, or all of them as CSV.
import csv
import time
import ./analysis { Analysis }
import ./attempts { Attempt }
import ./bursts { Burst }
import ./faults
import ./history { Loss, Journey }
import ./wording { clock, columns, counted, crowd_name, length, safe, wave_name }

// Returns the device's path through each of its episodes, or none if it isn't in the log.
pub fn device_paths(found: Analysis, name: Str) -> Text? uses nothing {
  device = try found.log.devices.find_where(device => device.name == name)
  crowd_names = crowds_by_journey(found)
  waves = found.waves.map(wave => wave.burst)
  var paths = List<Text>()
  for index, journey in found.journeys {
    if journey.device != device { continue }
    paths.push("\n{heading(found, journey, crowd_names[index])}\n{path(found, journey, waves)}")
  }

  "{safe(name)} had {counted(paths.size, "episode")}\n{paths.join("")}"
}

fn heading(found: Analysis, journey: Journey, crowd_names: [Text]) -> Text {
  var text = "From {journey.began} (origin: {faults.origin(found.faults, journey).words()}"
  if not crowd_names.is_empty() { text.add("; crowd: {crowd_names.join(", ")}") }
  text.add("): {journey.state.words}")
  if journey.time_to_recover() is some(taken) { text.add(" after {length(taken)}") }
  text
}

fn path(found: Analysis, journey: Journey, waves: [Burst]) -> Text {
  events = found.log.devices[journey.device].events
  attempts = Map.of(journey.attempts, attempt => (attempt.position, attempt))
  losses = Map.of(journey.losses, loss => (loss.position, loss))
  var rows = List<List<Text>>()
  for position in journey.episode.first..journey.episode.end {
    event = events[position]
    if losses.get(position) is some(loss) and not loss.is_logged {
      rows.push(["", "lost its connection", inferred_loss(found, loss)])
    }

    (what, note): (Text, Text) = match event.kind {
      :attempt(_, _) => ("attempt", attempt_note(found, attempts[position], waves))
      :disconnect => ("disconnected", losses.get(position).map(loss => cause(found, loss)) else "")
      :refusal => ("refused", "")
      :catchup => ("caught up", "")
      :heartbeat => ("heartbeat", "")
    }

    rows.push([clock(event.at, found.log.start), what, note])
  }

  columns(rows, [])
}

fn cause(found: Analysis, loss: Loss) -> Text { faults.cause(found.faults, loss).words() }

fn inferred_loss(found: Analysis, loss: Loss) -> Text {
  start = found.log.start
  "{cause(found, loss)}, between {clock(loss.earliest, start)} and {clock(loss.latest, start)}"
}

fn attempt_note(found: Analysis, attempt: Attempt, waves: [Burst]) -> Text {
  var text = "version {found.log.versions[attempt.version]}, "
  if attempt.retry is some(retry) {
    text.add("retry {retry.number}")
    if retry.delay is some(delay) { text.add(" after {length(delay)}") }
  } else {
    text.add(
      if attempt.trigger is :user { "the app was opened" } else { "not counted in the rhythm" }
    )
  }

  if bursts.covering(waves, attempt.at) is some(wave) { text.add(", in {wave_name(wave)}") }
  text
}

// Passes `add` a header, and then a row for each episode.
pub fn write_episodes<E>(found: Analysis, add: fn([u8]) fails E) fails E uses nothing {
  crowd_names = crowds_by_journey(found)
  var out = csv.Writer.for_programs(',', line_ending: :lf)
  add("device,version,began,origin,attempts,prompted,state,recovered,crowds\n")
  for index, journey in found.journeys {
    out.write_row([
      found.log.devices[journey.device].name,
      journey.attempts.last().map(attempt => copy found.log.versions[attempt.version]) else "",
      time.format(journey.began),
      faults.origin(found.faults, journey).words(),
      "{journey.attempts.size}",
      "{journey.attempts.count(attempt => attempt.trigger is :user)}",
      journey.state.name,
      journey.recovered_at.map(at => time.format(at)) else "",
      crowd_names[index].join(" "),
    ])
    add(out.take_text())
  }
}

// Returns the names of the crowds that each journey was part of.
fn crowds_by_journey(found: Analysis) -> List<List<Text>> {
  var names = found.journeys.map(_ => List<Text>())
  for index, crowd in found.crowds {
    for group in crowd.groups {
      for member in group.members { names[member.journey].push_unique(crowd_name(index)) }
    }
  }

  names
}
