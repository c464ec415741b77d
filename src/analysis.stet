// Runs each stage of the analysis, and holds what they found.
import ./episodes { Rules }
import ./events { Log }
import ./history { Journey }
import ./rhythm { Rhythm }

pub data Analysis { log: Log, rules: Rules, journeys: List<Journey>, rhythms: List<Rhythm> }

pub fn Analysis.new(take log: Log, rules: Rules) -> Analysis {
  journeys = history.rebuild(log, rules)
  rhythms = rhythm.infer(journeys, log.versions)
  Analysis { log, rules, journeys, rhythms }
}
