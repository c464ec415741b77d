// Lemmas that show that every attempt is listed in exactly one journey, and no loss twice.
part of history

proof fn attempt_is_in_one(journeys: [Journey], log: Log, device: Int, position: Int) {
  require are_in_order(journeys), are_attempts_listed(journeys, log)
  require 0 <= device < log.devices.size, 0 <= position < log.devices[device].events.size
  require cover_trouble(journeys, device, log.devices[device].events)
  require log.devices[device].events[position].kind is :attempt(_, _)

  claim journeys.count(journey => journey.has_attempt(device, position)) == 1

  prove every journey in journeys {
    journey.has_attempt(device, position)
      == (journey.device == device and journey.episode.first <= position < journey.episode.end)
  } by {
    if journey.device == device { lists_attempt(journey, log.devices[device].events, position) }
  }
}

proof fn lists_attempt(journey: Journey, events: [Event], position: Int) {
  require lists_its_attempts(journey, events)
  require 0 <= position < events.size, events[position].kind is :attempt(_, _)

  claim journey.has_attempt(journey.device, position)
    == (journey.episode.first <= position < journey.episode.end)

  spec all = range_list(journey.episode.first, journey.episode.end)
  if journey.episode.first <= position < journey.episode.end {
    prove all[position - journey.episode.first] == position
  }
}

proof fn losses_are_apart(journeys: [Journey], log: Log, rules: Rules) {
  require every journey in journeys {
    log.devices.get(journey.device) is some(device)
      and every loss in journey.losses { loss.is_shown_by(device.events, rules) }
  }

  claim are_losses_apart(journeys, log)
}
