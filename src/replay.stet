// Replays a fault's victims against a made-up server, and words how they fared.
import unicode { Align }
import ./analysis { Analysis }
import ./backoffs { Backoff }
import ./bursts { Mark }
import ./peaks { Peaks }
import ./playback { Fate, Server }
import ./stats { percentile }
import ./victims { Victim }
import ./waits { Waits }
import ./wording { columns, counted, fault_name, length }

// `fault` is a name from the report, such as D1. `backoffs` goes by the versions' names.
pub data Plan { fault: Text, server: Server, backoffs: Map<Text, Backoff> }

pub type Unplayable = not_listed(fault: Text) | nobody(fault: Text) | not_replayed(version: Text)

pub fn Unplayable.words(self) -> Text {
  match self {
    :not_listed(fault) => "--replay {fault}: the report lists no such mass disconnection"
    :nobody(fault) => {
      "--replay {fault}: there's nobody to replay, since none of its devices tried again on a "
        + "version with a measured retry"
    }
    :not_replayed(version) => "--backoff {version}: no device on that version is replayed"
  }
}

pub fn report(found: Analysis, plan: Plan) -> Text uses nothing {
  fault = List.filled_by(found.faults.size, index => fault_name(index)).find(plan.fault)
    else fail Unplayable.not_listed(plan.fault)
  cut_off = victims.of(found, fault)
  replayed = cut_off.replayed
  if replayed.is_empty() { fail Unplayable.nobody(plan.fault) }
  for version, _ in plan.backoffs {
    if not replayed.any(victim => found.log.versions[victim.version] == version) {
      fail Unplayable.not_replayed(version)
    }
  }

  var text = "Replay of {plan.fault}: {counted(replayed.size, "device")}, "
  text.add("and {cut_off.left_out.with_commas()} left out\n{describe_server(plan.server)}")
  if found.knockovers.any(blamed => blamed.fault == fault + 1) {
    peak = peak_before(found, found.faults[fault + 1].burst.start)
    text.add("In the log, {fault_name(fault + 1)} came after a peak of {peak.with_commas()}.\n")
  }

  refusal_times = waits.refusal_times(found.journeys, found.log)
  text.add("\nWAITING AS LOGGED\n")
  text.add(outcome_table(found, replayed, refusal_times, plan.server, Map()))
  if not plan.backoffs.is_empty() {
    text.add("\nWITH THE NEW BACKOFF\n")
    text.add(outcome_table(found, replayed, refusal_times, plan.server, plan.backoffs))
  }

  text
}

fn describe_server(server: Server) -> Text {
  admitted = server.admit.map(limit => "at most {counted(limit, "device")} in any {server.window}")
  "The server is down for {server.down}, and then lets in {admitted else "every device"}.\n"
}

// The log's own peak within the lead before this time, whoever made the attempts.
fn peak_before(found: Analysis, seen: Moment) -> Int {
  marks = found.journeys.flat_map(journey => {
    journey.attempts
      .filter(attempt => seen - found.lead <= attempt.at < seen)
      .map(attempt => Mark { device: journey.device, at: attempt.at })
  })

  bursts.most_devices(marks, found.together.window)
}

// Plays the devices once, and gives a row to each of their versions, and one to them all.
fn outcome_table(
  found: Analysis,
  replayed: [Victim],
  refusal_times: [Duration],
  server: Server,
  backoffs: Map<Text, Backoff>,
) -> Text {
  versions = replayed.map(victim => victim.version)
  var waits_by_version = found.rhythms.map(rhythm => {
    Waits(rhythm.steps_for_growth(), refusal_times, backoffs.get(rhythm.version))
  })

  var peaks = Peaks(versions, found.log.versions.size, server.window)
  fates = playback.play(
    replayed.map(victim => victim.start),
    server,
    (device, number) => waits_by_version[versions[device]].next(number),
    (device, at) => {
      if at >= server.down { peaks.add(device, at) }
    },
  )

  var rows: List<List<Text>> = [
    ["", "devices", "attempts", "peak", "half in", "90% in", "all in", "gave up"],
  ]
  by_version = fates.sorted_by(fate => versions[fate.device])
  for own in by_version.chunks_by(fate => versions[fate.device]) {
    version = versions[own[0].device]
    rows.push(outcome_row(found.log.versions[version], own, peaks.by_version[version].peak))
  }

  rows.push(outcome_row("all", fates, peaks.all.peak))
  columns(rows, [Align.left] + List.filled(7, Align.right))
}

fn outcome_row(name: Str, fates: [Fate], peak: Int) -> List<Text> {
  // Those that gave up go last, so a share that reaches them never got in.
  ranked = fates.sorted_by(fate => (fate.got_in is none, fate.got_in else 0s))
  times: List<Text> = [50, 90, 100].map(percent => {
    percentile(ranked, percent).got_in.map(at => length(at)) else "never"
  })

  counts = [fates.size, fates.sum(fate => fate.attempts), peak].map(count => count.with_commas())
  [copy name] + counts + times + [fates.count(fate => fate.got_in is none).with_commas()]
}
