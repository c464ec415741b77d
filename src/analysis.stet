// Runs each stage of the analysis, and holds what they found.
import ./blame { Knockover }
import ./bursts { Together }
import ./crowds { Crowd }
import ./episodes { Rules }
import ./events { Log }
import ./faults { Fault }
import ./history { Journey }
import ./lateness { Ignored }
import ./rhythm { Rhythm }
import ./waves { Wave }

pub data Analysis {
  log: Log,  // without any rows that were ignored
  ignored: Ignored?,
  rules: Rules,
  together: Together,
  journeys: List<Journey>,
  rhythms: List<Rhythm>,
  faults: List<Fault>,
  waves: List<Wave>,
  crowds: List<Crowd>,
  knockovers: List<Knockover>,
}

// `lead` is how long before a fault an attempt can be blamed for it.
pub fn Analysis.new(take log: Log, rules: Rules, together: Together, lead: Duration) -> Analysis {
  ignored = lateness.ignore_late_disconnects(edit log, together.crowd)
  journeys = history.rebuild(log, rules)
  rhythms = rhythm.infer(journeys, log.versions, together.crowd)
  found_faults = faults.find(journeys, log, together)
  found_waves = waves.find(journeys, found_faults, log.start, together)
  wave_bursts = found_waves.map(wave => wave.burst)
  found_crowds = crowds.find(journeys, wave_bursts, together)
  knockovers = blame.find(journeys, found_faults, wave_bursts, found_crowds, lead, together)
  Analysis {
    log,
    ignored,
    rules,
    together,
    journeys,
    rhythms,
    faults: found_faults,
    waves: found_waves,
    crowds: found_crowds,
    knockovers,
  }
}
