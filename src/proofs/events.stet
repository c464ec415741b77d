// Lemmas about the order of a device's events that have the same time.
part of events

// The order depends only on which events there are, and not on how they came or how often.
pub proof fn same_events_same_order(a: [Event], b: [Event]) {
  require have_same_events(a, b)

  claim every at: Moment { is_cut_last(a, at) == is_cut_last(b, at) }
  claim every x: Event {
    every y: Event { goes_before(x, y, a) == goes_before(x, y, b) }
  }
}

proof fn order_has_no_echo(events: [Event]) {
  require is_in_order(events)

  claim is_in_time_order(events) and has_no_echo(events)
}
