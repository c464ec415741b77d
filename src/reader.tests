import ./events { Device, Event, Kind }
import ./fixtures { at, csv_of, header, log_of, read_text, story }

test "rows are gathered by device, in order of time" {
  log = log_of(story("b", "5 heartbeat, 2 user") + story("a", "3 catchup"))
  expect log.devices.map(device => device.name) == ["a", "b"]
  expect log.devices[1].events
    == [Event { at: at(2s), kind: :attempt(:user, 0) }, Event { at: at(5s), kind: :heartbeat }]
  expect log.versions == ["1.0"] and log.start == at(2s) and log.end == at(5s)
}

test "events with the same time follow the order of a reconnection" {
  log = log_of(story("a", "1 heartbeat, 1 catchup, 1 refusal, 1 auto, 1 user, 1 disconnect"))
  expected: List<Kind> = [
    :disconnect,
    :attempt(:user, 0),
    :attempt(:auto, 0),
    :refusal,
    :catchup,
    :heartbeat,
  ]
  expect log.devices[0].events.map(event => event.kind) == expected
}

test "a disconnect goes after the signs of life at its time, with two exceptions" {
  (others, is_last) = each(
    ("0 auto", true),
    ("1 catchup, 1 disconnect", true),
    ("2 auto, 2 catchup", true),
    ("2 refusal, 2 heartbeat", true),
    ("2 disconnect, 2 heartbeat, 3 heartbeat", true),
    // The device also has an attempt or a refusal then.
    ("1 auto", false),
    ("1 user, 2 auto", false),
    ("1 refusal", false),
    // It has only signs of life at its next time.
    ("999 heartbeat", false),
    ("2 catchup, 2 heartbeat, 3 auto", false),
  )
  rows = story("a", "1 disconnect, 1 {each("heartbeat", "catchup")}, {others}")
    + story("b", each("1 auto, 1 auto", "1.5 heartbeat"))
  ties = log_of(rows).devices[0].events.filter(event => event.at == at(1s))
  expect (ties[0].kind is :disconnect) == not is_last
  expect (ties[ties.size - 1].kind is :disconnect) == is_last
}

test "versions are numbered in order of name, which also orders attempts that have the same time" {
  log = log_of(story("a", "1 auto", "c") + story("a", "1 auto", "a") + story("a", "0 auto", "b"))
  expected: List<Kind> = [:attempt(:auto, 1), :attempt(:auto, 0), :attempt(:auto, 2)]
  expect log.versions == ["a", "b", "c"]
  expect log.devices[0].events.map(event => event.kind) == expected
}

test "columns are found by name, and times may have an offset" {
  log = read_text(
    "trigger,region,event,device,version,time\n\nauto,eu,attempt,\"a,b\",2,2027-01-08T10:00:01+01:00"
  )
  expect log.devices == [Device("a,b", [Event { at: at(1s), kind: :attempt(:auto, 0) }])]
}

test "a row that can't be read stops the run, and its line is named" {
  now = "2027-01-08T09:00:00Z"
  (bad_row, reason) = each(
    ("09:00,a,heartbeat,,", "the time isn't like"),
    ("{now},,heartbeat,,", "the device is blank"),
    ("{now},a,ping,,", "the event isn't"),
    ("{now},a,attempt,1.0,", "trigger has to be auto or user"),
    ("{now},a,attempt,,auto", "needs a version"),
    ("{now},a,heartbeat", "cell"),
    ("{now},\"a,heartbeat,,", "quote"),
  )
  _ = log_of(story("a", "0 heartbeat") + [bad_row]) catch problem {
    expect problem is :bad_line(3, message) and message.contains(reason)
    return
  }

  expect false
}

test "a row can be up to 1 MiB, and has to be UTF-8" {
  start = "2027-01-08T09:00:00Z,a,heartbeat,,"
  expect log_of([start.pad_end((1 << 20) - 1, 'x')]).devices.size == 1
  expect log_of([start, start.pad_end((1 << 20) + 1, 'x')]) fails :bad_line(3, "a row is too long")

  var reader = Reader.new()
  reader.add_line(header)
  expect reader.add_line(concat([start, [0xff]])) fails :bad_line(2, "the data isn't valid UTF-8")
}

test "blank lines may come before the header" {
  expect read_text("\n\n" + csv_of(story("a", "0 heartbeat"))) == log_of(story("a", "0 heartbeat"))
}

test "a log needs its columns and at least one event" {
  expect read_text("time,device,event,version\n") fails :bad_line(
    1,
    "the header has no column called trigger",
  )
  expect read_text(each("", header)) fails :no_events
}

test "a damaged log is read in full or refused" (position: u16, new_byte: u8) {
  var input = csv_of(story("a", "0 disconnect, 1 auto, 2 catchup")).into_bytes()
  input[Int(position) % input.size] = new_byte
  var reader = Reader.new()
  for line in input.split('\n') {
    reader.add_line(line) catch _ { return }
  }

  log = reader.finish() catch _ { return }
  expect log.devices.sum(device => device.events.size) == 3
}

test "two stray quotes don't make rows vanish" {
  rows = story("\"a", "0 heartbeat") + story("b", "1 auto, 2 auto") + story("c\"", "3 heartbeat")
  expect log_of(rows) fails :bad_line(2, "a quote here takes in the rows after it")
}

// Returns the 30 cells of a header and four rows, which have a note as their first or last.
fn noted_cells(is_note_first: Bool) -> List<Text> {
  lines = [header] + story("a", "0 disconnect, 1 auto, 2 refusal, 3 user")
  lines.flat_map(line => {
    noted = if is_note_first { "note,{line}" } else { "{line},note" }
    noted.split(',').map(cell => copy cell)
  })
}

fn text_of(cells: [Text]) -> Text { cells.chunks(6).map(row => row.join(",")).join("\n") }

test "wherever stray quotes fall, every row is read or the run stops" {
  (opens, closes) = (each(0..30), each(0..30))
  var cells = noted_cells(each(false, true))
  cells[opens] = "\"{cells[opens]}"
  cells[closes] = "{cells[closes]}\""
  log = read_text(text_of(cells)) catch _ {
    expect opens != closes
    return
  }

  expect log.devices.sum(device => device.events.size) == 4
}

test "a header that takes in a row is named by its first line, wherever its quote ends" {
  (opens, closes) = (each(0..6), each(6..30))
  var cells = noted_cells(each(false, true))
  cells[opens] = "\"{cells[opens]}"
  cells[closes] = each("{cells[closes]}\"", "\"{cells[closes]}\"", "{cells[closes]}")
  expect read_text("\n{text_of(cells)}") fails :bad_line(2, _)
}

test "other line breaks in a column's name are fine" {
  name = each(
    "phone\nmodel",
    "seen at\n2027-01-08T09:00:00Z,or later",
    "last\nattempt,if any",
    "x,2027-01-08T09:00:00Z,attempt,\nand so on",
  )
  rows = story("a", "0 heartbeat")
  expect read_text("{header},\"{name}\"\n{rows[0]},") == log_of(rows)
}
