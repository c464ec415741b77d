// Runs each stage of the analysis, and holds what they found.
import ./blame { Evidence, Knockover }
import ./bursts { Burst, Together }
import ./crowds { Crowd }
import ./episodes { Rules }
import ./events { Event, Log }
import ./faults { Fault }
import ./history { Journey }
import ./lateness { Ignored }
import ./rhythm { Rhythm }
import ./stretches { Stretch }
import ./waves { Wave }

// No other module can change the findings, so what `new` claims still holds when they're shown.
pub type Analysis {
  pub readonly log: Log,  // just the stretch, without any rows that were ignored
  pub readonly ignored: Ignored?,
  pub readonly rules: Rules,
  pub readonly together: Together,
  pub readonly lead: Duration,
  pub readonly journeys: List<Journey>,
  pub readonly rhythms: List<Rhythm>,  // by Version
  pub readonly faults: List<Fault>,
  pub readonly waves: List<Wave>,
  pub readonly crowds: List<Crowd>,
  pub readonly knockovers: List<Knockover>,
}

// `lead` is how long before a fault an attempt can be blamed for it. It uses no clock or random
// numbers, so the same Log always gives the same findings.
//
// The claims go in the order of NOTES.md's rules. Rule 4 is claimed in collector.stet, rules 5 and
// 9 in main.stet and reader.stet, rule 7 in stretches.stet, and rules 15 and 16 in playback.stet.
pub fn Analysis.new(
  take whole: Log,
  rules: Rules,
  together: Together,
  lead: Duration,
  stretch: Stretch = Stretch {},
) -> Analysis uses nothing {
  require stretch.count_devices(whole) > 0
  proved require whole.is_spanned()

  // Rule 1: a device is called recovered exactly if its events show that. Going by the clock alone,
  // it had no trouble in the stated time before then.
  claim history.are_recoveries_right(result.journeys, result.log, rules)
  claim every journey in result.journeys {
    was_calm_before_recovery(journey, result.log.devices[journey.device].events, rules)
  }

  // Rule 2: every attempt in the log is listed in exactly one journey.
  claim history.are_attempts_listed(result.journeys, result.log)
  claim history.has_each_attempt_once(result.journeys, result.log)

  // Rule 3: nothing that follows from someone opening the app counts toward a rhythm or a crowd.
  claim every journey in result.journeys {
    history.are_retries_unprompted(journey, result.log.devices[journey.device].events)
  }

  claim every each_rhythm in result.rhythms {
    each_rhythm.is_automatic(result.journeys, result.log, together.min_crowd)
  }

  claim every crowd in result.crowds { crowd.is_automatic(result.journeys) }

  // Rule 6: the log and its journeys, which make the faults and waves, are within the stretch.
  claim has_only_events_in(result.log, stretch)
  claim every journey in result.journeys { is_within(journey, stretch) }

  // Rule 8: disconnect rows are ignored just where a crowd's worth of devices show lateness, in the
  // stretch or not. They're then all taken out and counted, and every loss is an inferred one.
  spec late = (old whole).devices.count(device => lateness.has_late_row(device.events))
  claim if result.ignored is some(told) {
    told.late_devices == late and late >= together.min_crowd
  } else {
    late < together.min_crowd and result.log == stretch.part_of(old whole)
  }

  claim if result.ignored is some(told) {
    lateness.is_without_disconnects(result.log, stretch.part_of(old whole))
      and told.rows == stretch.part_of(old whole).devices
        .sum(device => device.events.count(event => event.kind is :disconnect))
  }

  claim if result.ignored is not none { has_no_disconnects(result.log) }
  claim if result.ignored is not none { are_all_losses_inferred(result.journeys) }

  // Rule 10: each loss is as its device's rows show it. Going by those rows alone, it's never put
  // down to a fault that was seen after it, or that its connection outlasted.
  claim every journey in result.journeys {
    history.is_trouble_shown(journey, result.log.devices[journey.device], rules)
  }

  claim every journey in result.journeys {
    events = result.log.devices[journey.device].events
    every loss in journey.losses {
      if faults.cause(result.faults, loss) is :fault(index) {
        could_have_cut(result.faults[index].burst, events, loss.position)
      }
    }
  }

  // Rule 11: a logged loss is never counted again.
  claim history.are_losses_apart(result.journeys, result.log)

  // Rule 12: no crowd includes a group that scattered before its last attempt together.
  claim every crowd in result.crowds { crowd.has_none_that_left(together.window) }

  // Rule 13: a wave is only blamed for a fault that was seen after it began, and only on the
  // strength of a crowd's worth of devices whose trouble began before that fault.
  spec evidence = Evidence {
    journeys: result.journeys,
    faults: result.faults,
    waves: result.waves.map(wave => wave.burst),
    lead,
  }

  claim every blamed in result.knockovers {
    result.waves[blamed.wave].burst.start < result.faults[blamed.fault].burst.start
      and blamed.devices == evidence.brought(blamed.fault, blamed.wave)
      and blamed.devices >= together.min_crowd
  }

  // Rule 13 relies on the faults being in order of time, and on `last_held` being the last time
  // that the log shows each one's connections alive.
  claim bursts.are_in_order(faults.bursts_of(result.faults))
  claim faults.are_holds_shown(result.faults, result.journeys, result.log)
  claim faults.are_holds_latest(result.faults, result.journeys, result.log)

  // Rule 13 isn't met by blaming nothing: no knock-over is missed, and the wave that's blamed is
  // one that brought most.
  claim every fault in 0..result.faults.size {
    evidence.is_explained(fault, result.knockovers, together.min_crowd)
  }

  // Rule 14: a crowd's number counts just those of its members that are among the wave's
  // recovering devices.
  claim every blamed in result.knockovers {
    evidence.has_crowds_right(blamed, result.crowds, together.min_crowd)
  }

  // The heartbeats that expose a stretch's late rows may come after its end.
  late_devices = lateness.count_late_devices(whole)
  var log = stretch.part_of(whole)
  ignored = lateness.ignore_late_disconnects(edit log, late_devices, together.min_crowd)
  journeys = history.rebuild(log, rules)
  rhythms = rhythm.infer(journeys, log, together.min_crowd)
  found_faults = faults.find(journeys, log, together)
  found_waves = waves.find(journeys, found_faults, log.start, together)
  wave_bursts = found_waves.map(wave => wave.burst)
  found_crowds = crowds.find(journeys, wave_bursts, together)
  knockovers = blame.find(journeys, found_faults, wave_bursts, found_crowds, lead, together)
  Analysis {
    log,
    ignored,
    rules,
    together,
    lead,
    journeys,
    rhythms,
    faults: found_faults,
    waves: found_waves,
    crowds: found_crowds,
    knockovers,
  }
}

// The rest of this file defines terms for those claims.

spec fn was_calm_before_recovery(journey: Journey, events: [Event], rules: Rules) -> Bool {
  if journey.recovered_at is some(recovered) {
    every event in events {
      if 0s < recovered - event.at < rules.stable { event.kind is :heartbeat | :catchup }
    }
  }
}

spec fn has_only_events_in(log: Log, stretch: Stretch) -> Bool {
  every device in log.devices {
    every event in device.events { stretch.covers(event.at) }
  }
}

spec fn is_within(journey: Journey, stretch: Stretch) -> Bool {
  stretch.covers(journey.began)
    and (every attempt in journey.attempts { stretch.covers(attempt.at) })
    and every loss in journey.losses {
      stretch.covers(loss.earliest) and stretch.covers(loss.latest)
    }
}

spec fn has_no_disconnects(log: Log) -> Bool {
  every device in log.devices {
    every event in device.events { event.kind is not :disconnect }
  }
}

spec fn are_all_losses_inferred(journeys: [Journey]) -> Bool {
  every journey in journeys {
    every loss in journey.losses { not loss.is_logged }
  }
}

// Whether the fault was seen no later than the row that shows a loss, and was over only after all
// of the device's earlier rows.
spec fn could_have_cut(fault: Burst, events: [Event], shown: Int) -> Bool {
  events.get(shown) is some(row)
    and fault.start <= row.at
    and every earlier in 0..shown { events[earlier].at < fault.end }
}
