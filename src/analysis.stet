// Runs each stage of the analysis, and holds what they found.
import ./episodes { Rules }
import ./events { Log }
import ./history { Journey }

pub data Analysis { log: Log, rules: Rules, journeys: List<Journey> }

pub fn Analysis.new(take log: Log, rules: Rules) -> Analysis {
  journeys = history.rebuild(log, rules)
  Analysis { log, rules, journeys }
}
