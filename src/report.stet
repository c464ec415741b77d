// Words the findings for an engineer at a terminal.
import ./events { Log }

pub fn overview(log: Log) -> Text {
  events = log.devices.sum(device => device.events.size)
  "{events.with_noun("event", "events")} from {log.devices.size.with_noun("device", "devices")}, "
    + "{log.start} to {log.end}\n"
}
