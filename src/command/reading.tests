// These tests run the command on rows that are odd, repeated or wrong.
import server/scenarios { CommandResult, run_command }
import /src/fixtures { header, story }
import /src/main { with_log }

test "a stray quote in the header doesn't make rows vanish" with scenarios {
  input = """
    time,device,event,version,trigger,"model
    2027-01-08T09:00:00Z,a,attempt,1,auto,tablet 10"
    2027-01-08T09:00:02Z,b,attempt,1,auto,phone

    """
  with_log([], () => {
    stderr = "stampede: line 1: a quote here takes in the rows after it\n"
    expect run_command("", input: input) == CommandResult { exit_code: 1, stderr }
  })
}

test "nor do two stray quotes in the rows" with scenarios {
  rows = story("ann", "0 heartbeat")
    + story("\"bob", "1 heartbeat")
    + story("cy", "2 auto", "4.1")
    + story("di\"", "3 heartbeat")
  with_log(rows, () => {
    stderr = "stampede: line 3: a quote here takes in the rows after it\n"
    expect run_command("log.csv") == CommandResult { exit_code: 1, stderr }
  })
}

// What may stand before a bad row. Blank lines aren't rows, and a row may take two lines.
table Filler | text: Str                               | lines: Int  | rows: Int {
  plain      | "2027-01-08T09:00:00Z,a,heartbeat,,,\n" | 1           | 1
  windows    | "2027-01-08T09:00:01Z,b,attempt,1.0,auto,\r\n" | 1    | 1
  two_lines  | "2027-01-08T09:00:02Z,a,refusal,,,\"so\nbusy\"\n" | 2 | 1
  blank      | "\n"                                    | 1           | 0
}

fn filled(fillers: [Filler]) -> Text { fillers.map(filler => copy filler.text).join("") }

test "every good row is counted, wherever it stands" (fillers: List<Filler>) with scenarios {
  // The last row has no line ending.
  input = "{header},note\n{filled(fillers)}2027-01-08T09:00:03Z,c,catchup,,,"
  with_log([], () => {
    rows = fillers.sum(filler => filler.rows) + 1
    expect run_command("", input: input).stdout.starts_with("{rows.with_commas()} event")
  })
}

const bad_rows: List<Text> = [
  "2027-02-30T09:00:00Z,a,heartbeat,,,",
  "2027-01-08T09:00:00,a,heartbeat,,,",
  "2027-01-08T09:00:00Z,a,heartbeat,,,,",
  "2027-01-08T09:00:00Z,a,attempt,1.0,au",
  "2027-01-08T09:00:00Z,a,attempt,1.0,User,",
  "2027-01-08T09:00:00Z,a,heartbeat,,,\r2027-01-08T09:00:01Z,a,heartbeat,,,",
  "2027-01-08T09:00:00Z,a,ping,,,\"two\nlines\"",
  "#2027-01-08T09:00:00Z,a,heartbeat,,,",
  "time,device,event,version,trigger,note",
  ",,,,,",
  " ",
]

test "a bad row stops every kind of run, wherever it stands" (
  before: List<Filler>,
  after: List<Filler>,
) with scenarios {
  line = before.sum(filler => filler.lines) + 2
  with_log([], () => {
    for index, bad_row in bad_rows {
      input = "{header},note\n{filled(before)}{bad_row}\n{filled(after)}"
      options = ["", "--episodes", "--device a"][(index + line) % 3]
      ran = run_command(options, input: input)
      expect ran.exit_code == 1 and ran.stdout == ""
      expect ran.stderr.starts_with("stampede: line {line}: ")
    }
  })
}

test "attempts are one only if they have the same instant, device, version and trigger"
    with scenarios {
  rows = story("ann", "1.25 auto, 1.25 auto, 1.25 auto, 1.25 user, 1.25 user", "4.1")
    + story("bob", "1.25 auto", "4.1")
    + story("bob", "1.25 auto", "4.2")
    + story("ann", "1.251 auto", "4.1")
  with_log(rows, () => {
    stdout = """
      device,version,began,origin,attempts,prompted,state,recovered,crowds
      ann,4.1,2027-01-08T09:00:01.250Z,unseen,3,1,offline,,
      bob,4.2,2027-01-08T09:00:01.250Z,unseen,2,0,offline,,

      """
    expect run_command("log.csv --episodes") == CommandResult { stdout }
  })
}
