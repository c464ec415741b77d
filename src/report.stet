// Words the findings for an engineer at a terminal.
import ./analysis { Analysis }
import ./history { State }
import ./stats { percentile }
import ./wording { columns, counted, length }

pub fn overview(found: Analysis) -> Text {
  log = found.log
  events = log.devices.sum(device => device.events.size)
  heading = "{counted(events, "event")} from {counted(log.devices.size, "device")}, "
    + "{log.start} to {log.end}\n"
  [heading, recovery_section(found)].join("\n")
}

fn recovery_section(found: Analysis) -> Text {
  journeys = found.journeys
  attempts = journeys.sum(journey => journey.attempts.size)
  var text = "RECOVERY (caught up, and then connected for {found.rules.stable})\n"
  text.add("  {counted(journeys.size, "episode")}, with {counted(attempts, "attempt")}\n")

  var rows = List<List<Text>>()
  for state in State.all {
    count = journeys.count(journey => journey.state == state)
    if count > 0 { rows.push([count.with_commas(), state.words]) }
  }

  text.add(columns(rows, [:right]))
  times = journeys.filter_map(journey => journey.time_to_recover()).sorted()
  if not times.is_empty() {
    text.add("  Of those that recovered, half took {length(percentile(times, 50))} or less, ")
    text.add("90% took {length(percentile(times, 90))} or less, ")
    text.add("and the slowest took {length(percentile(times, 100))}.\n")
  }

  text
}
