import ./fixtures { at, log_of, story }

fn device_of(parts: Str) -> Device { log_of(story("a", parts)).devices[0] }

// Says what each of the device's disconnect rows is.
fn meanings(device: Device) -> Text {
  var words = List<Text>()
  for position, event in device.events {
    if event.kind is :disconnect { words.push(find_at(device, position)?.name else "loss") }
  }

  words.join(" ")
}

test "a disconnect row is a loss unless the device had no connection to lose" {
  (parts, expected) = each(
    ("1 disconnect", "loss"),
    ("0 heartbeat, 1 disconnect, 2 disconnect", "loss late"),
    ("0 auto, 1 disconnect, 2 refusal", "loss"),
    ("0 auto, 1 refusal, 2 disconnect", "late"),
    ("0 auto, 1 refusal, 1 disconnect", "early"),
    ("0 refusal, 1 auto, 1 refusal, 1 disconnect", "early"),
    // The device may have been connected until then.
    ("0 heartbeat, 1 auto, 1 refusal, 1 disconnect", "loss"),
    ("0 auto, 1 auto, 1 refusal, 1 disconnect", "loss"),
  )
  expect meanings(device_of(parts)) == expected
}

test "an attempt's neighbors pass over an early closing, but not a late one" {
  device = device_of("0 auto, 1 refusal, 1 disconnect, 2 disconnect, 3 auto")
  expect event_after(device, 0) == Event { at: at(1s), kind: :refusal }
  expect event_before(device, 4) == Event { at: at(2s), kind: :disconnect }

  tied = device_of("0 refusal, 1 auto, 1 refusal, 1 disconnect")
  expect event_before(tied, 2) == Event { at: at(0s), kind: :refusal }
}
