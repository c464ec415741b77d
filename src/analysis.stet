// Runs each stage of the analysis, and holds what they found.
import ./bursts { Together }
import ./episodes { Rules }
import ./events { Log }
import ./faults { Fault }
import ./history { Journey }
import ./rhythm { Rhythm }

pub data Analysis {
  log: Log,
  rules: Rules,
  together: Together,
  journeys: List<Journey>,
  rhythms: List<Rhythm>,
  faults: List<Fault>,
}

pub fn Analysis.new(take log: Log, rules: Rules, together: Together) -> Analysis {
  journeys = history.rebuild(log, rules)
  rhythms = rhythm.infer(journeys, log.versions)
  found_faults = faults.find(journeys, log.start, together)
  Analysis { log, rules, together, journeys, rhythms, faults: found_faults }
}
