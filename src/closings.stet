// Tells which disconnect rows are only closings. A server may log one as it closes a connection
// that it refused, when the device had none to lose. Every other disconnect row is a loss.
import ./events { Device, Event }

pub type Closing =
  | late   // It follows a refusal, or another disconnect row.
  | early  // It stands before its refusal, but only because they have the same time.

// Returns none if this row is a loss, or isn't a disconnect row at all.
pub fn find_at(device: Device, position: Int) -> Closing? {
  event = try device.events.get(position)
  if event.kind is not :disconnect { return none }
  refusal = Event { at: event.at, kind: :refusal }
  match try device.kind_before(position) {
    :attempt(_, _) if device.events.get(position + 1) == refusal => :early
    // If the refused attempt has that time too, it stands between the closing and the refusal.
    :refusal | :disconnect if device.events.get(position + 2) == refusal => :early
    :refusal | :disconnect => :late
    :attempt(_, _) | :catchup | :heartbeat => none
  }
}

pub fn is_closing(device: Device, position: Int) -> Bool { find_at(device, position) is not none }

// The events that really came before and after this one, which an early closing may hide.
pub fn event_before(device: Device, position: Int) -> Event? { neighbor(device, position, -1) }
pub fn event_after(device: Device, position: Int) -> Event? { neighbor(device, position, 1) }

fn neighbor(device: Device, position: Int, step: Int) -> Event? {
  next = position + step
  try device.events.get(if find_at(device, next) is some(:early) { next + step } else { next })
}
