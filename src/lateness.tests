import ./fixtures { log_of, story }

test "lateness is a disconnect whose next other row is a strictly later heartbeat" {
  (parts, is_late) = each(
    ("1 disconnect, 1.001 heartbeat", true),
    ("1 disconnect, 9999 heartbeat", true),
    ("1 disconnect, 2 disconnect, 2 heartbeat", true),
    ("1 disconnect, 2 auto, 3 disconnect, 4 heartbeat", true),
    ("1 disconnect, 1 heartbeat, 2 disconnect, 2 heartbeat", true),
    ("1 disconnect, 1 heartbeat, 2 heartbeat", false),
    ("1 disconnect, 2 auto, 3 heartbeat", false),
    ("1 disconnect, 2 refusal, 3 heartbeat", false),
    ("1 disconnect, 2 heartbeat, 2 catchup", false),
    ("1 heartbeat, 2 heartbeat, 3 disconnect", false),
  )
  expect shows_lateness(log_of(story("a", parts)).devices[0].events) == is_late
}
