# The Reconnection Stampede

When a chat server fails, its clients all try to reconnect, and they can bring it down again just as
it recovers. `stampede` is a command that reads the service's connection log and shows how that
happened: which devices came back together, and which app versions never spread out their retries.
It can also replay the outage, so that you can try a fix on it.

Its report uses these words:
- A *loss* is a connection that a device lost.
- A *mass disconnection* is many losses at once, as when the server falls over. They're named D1, D2
  and so on.
- An *episode* is one device's path from the first sign of trouble until it has *recovered*, which
  means that it has caught up on its messages and then stayed connected for a minute (`--stable`). A
  further loss before then is a *relapse*, and is part of the same episode.
- A *wave* is a burst of attempts to connect, by far more devices than usual. They're named W1, W2
  and so on.
- A *crowd* is a set of devices that keep retrying at the same times as each other, wave after wave.
  They're named C1, C2 and so on.
- A version's *rhythm* is how long it waits before each automatic retry. It *spreads out* if those
  waits differ from one device to the next, as they do when the app adds jitter.

## A first run

You need `stet` to build the program, and Python 3 to make the example's log. From this folder, run:

    stet build -o tmp/stampede
    python3 examples/simulate.py > tmp/outage.csv    # a made-up outage, with 2,000 devices
    tmp/stampede tmp/outage.csv

Here are some lines of the report that it prints:

    KNOCKED OVER AGAIN
      D2 at 09:01:32.217 cut 1,289 connections, 1.06s after W7 began to bring 850 recovering devices.
          805 were from crowd C1 (859 devices on 4.1).

    WAVES (the peak is the most devices in 1s)
           at            lasted  devices   peak                got in  refused  origin  last cut by     versions
      W6   09:01:24.048   1.01s      330    328  ###             100%       0%  D1 98%  D1 99%          3.9 86%, 4.2 12%
      W7   09:01:31.155      2s    1,052    854  ########         44%      55%  D1 98%  D1 84%, D2 15%  4.1 79%, 4.2 20%
      W8   09:01:33.213   1.06s      882    861  ########          0%     100%  D1 98%  D2 96%          4.1 61%, 4.2 38%

    RETRY RHYTHMS (automatic retries only)
      Versions that never spread out: 3.9, 4.1

      Version 4.1: never spreads out
        waits 1.01s, growing x2 each time, up to 16s

So the server fell over a second time just after wave W7, and most of that wave was a crowd on
version 4.1, whose devices all wait alike. There are two other ways to look at the same log:

    tmp/stampede tmp/outage.csv --device phone-7     # one device's path
    tmp/stampede tmp/outage.csv --episodes           # every episode and its crowds, as CSV

## The log

The log is CSV, from a file or standard input. Rows and columns may be in any order, and other
columns are ignored. Sample it by device, so that a device's rows are all there.

    time,device,event,version,trigger
    2027-01-08T09:00:00.000Z,ann,disconnect,,
    2027-01-08T09:00:01.000Z,ann,attempt,4.1,auto
    2027-01-08T09:00:01.050Z,ann,refusal,,
    2027-01-08T09:00:02.400Z,ann,attempt,4.1,user
    2027-01-08T09:00:03.000Z,ann,catchup,,
    2027-01-08T09:01:03.000Z,ann,heartbeat,,

- `time` is RFC 3339, best with milliseconds.
- An `attempt` needs its app `version` and its `trigger`: `auto` for the app's own timer, or `user`
  if someone opened the app. Other rows don't need either.
- `refusal` means that the server turned an attempt away.
- `heartbeat` means that the connection was alive.
- `catchup` means that the device has finished fetching its missed messages.
- `disconnect` means that an open connection closed. Without these rows, losses are inferred.

## Options

| Option | Default | Meaning |
|-|-|-|
| `--from` | the log's start | Take only the events at or after this time |
| `--until` | past the log's end | Take only the events before this time |
| `--stable` | 60s | How long a device has to stay connected after it catches up, to have recovered |
| `--silence` | 90s | A connection counts as lost after this long without a heartbeat |
| `--window` | 1s | Devices act together if they act within this long of each other |
| `--crowd` | 10, or 0.5% of the devices if that's more | The fewest devices in a mass disconnection, a wave or a crowd. Lower it for a small log |
| `--lead` | 5s | A wave is blamed for a mass disconnection that comes within this long |

The program exits with 1 for a mistake in the log, an unknown device, no events between `--from` and
`--until`, or a replay that the log doesn't allow. It exits with 2 for a wrong option or a file that
can't be read, and with 3 if output was lost.

A million devices (23 million rows) take about 25 seconds and 2 GB of memory.

## Reading the report

- Times are in UTC.
- KNOCKED OVER AGAIN lists each mass disconnection that's blamed on the wave just before it.
- A wave's `origin` is the mass disconnection that began its devices' episodes. That's `isolated` if
  the loss was part of none, and `unseen` if the log doesn't show it. `last cut by` goes by their
  latest losses, so it differs after a relapse.
- Each version has a line on how its delays grow, and a table of its *measured* retries. Those are
  the ones that 5 devices made, or `--crowd` if that's fewer. The `middle half` is how far apart the
  middle half of a retry's delays are.
- Attempts that people prompted by opening the app count toward waves, but not rhythms or crowds.

Before you act on a report, read "Where the report can mislead" below.

## One stretch of the log

To look at one incident, give `--from`, `--until` or both. Each takes a time, written as the log's
are, and `--from` has to be the earlier. This leaves out the first time that the made-up server
fell:

    tmp/stampede tmp/outage.csv --from 2027-01-08T09:01:25Z --until 2027-01-08T09:03:00Z

The stretch has the events at or after `--from` and before `--until`. The report's first line counts
them and their devices, and the default `--crowd` goes by those devices. All that's listed is made
from them and numbered from 1, so here the second mass disconnection is D1. `--device`, `--episodes`
and `--replay` work on the stretch too. The exit code is 1 if it has no events, or none of the
`--device`'s.

A device that's already retrying when the stretch begins is `unseen`, and an episode that's
unfinished when it ends gets its state as at the end of a log. So leave some room on both sides.
Where losses are inferred, a mass disconnection is only seen if the stretch has the heartbeats
before it. "The finer rules" says how a stretch differs from a file that's cut by hand.

## Replaying an outage

To try a fix on the outage itself, name one of the report's mass disconnections:

    tmp/stampede tmp/outage.csv --replay D1 --down 20s --admit 100 --backoff 4.1=1s..30s

This replaces the report:

    Replay of D1: 1,996 devices, and 0 left out
    The server is down for 20s, and then lets in at most 100 devices in any 1s.
    In the log, D2 came after a peak of 854.

    WAITING AS LOGGED
           devices  attempts  peak  half in  90% in  all in  gave up
      3.9      293     1,029   293    48.3s   60.5s   60.6s        0
      4.1      908     8,418   908    95.6s    160s    176s        0
      4.2      795     3,991    78    29.2s   44.1s   79.1s        0
      all    1,996    13,438   935    47.3s    144s    176s        0

    WITH THE NEW BACKOFF
           devices  attempts  peak  half in  90% in  all in  gave up
      3.9      293     1,197   293    48.3s   60.5s   72.7s        0
      4.1      908     5,515    81    30.9s   43.9s   73.2s        0
      4.2      795     4,046    78    31.3s   44.8s   72.8s        0
      all    1,996    10,758   397      33s   48.3s   73.2s        0

| Option | Meaning |
|-|-|
| `--replay D1` | The mass disconnection to replay. It needs `--down`, and can't go with `--device` or `--episodes` |
| `--down 20s` | The server refuses everything for this long after the mass disconnection was seen |
| `--admit 100` | It then refuses a device if this many got in less than a `--window` earlier. By default there's no limit |
| `--backoff VERSION=FIRST..CAP` | Adds the second table, in which this version has a doubling backoff with full jitter. It may be given for several versions, and the others wait as logged |

`peak` is the most devices that make an attempt in any one window once the server is back. Times run
from when the mass disconnection was seen, and are `never` if too few got in. A device that's
refused 1,000 times gives up. If the next mass disconnection is blamed on a wave, the third line
gives the log's own peak, over all devices, within `--lead` before it.

**The devices.** Each device that lost a connection to that mass disconnection is replayed once,
from its first such loss. It starts at the disconnect row or, for an inferred loss, when the mass
disconnection was seen. Its version is that of its next attempt in that episode. With no such
attempt, or no measured retry for that version, it's left out. The exit code is 1 if the mass
disconnection isn't listed, there's nobody to replay, or a `--backoff` version isn't replayed.

**The waits.** A device waits before each attempt. Starts and attempts go in order of time, and then
of device name. In that order, each version's waits take the shares 1/2, 1/4, 3/4, 1/8, 5/8 and so
on, afresh for each table, so a replay always gives the same answer. The value *at a share* of some
times is the smallest that at least that share are at or below.
- As logged, the nth wait is the value at its share of the delays behind retry n in that version's
  rhythm. If that retry isn't measured, it's the nearest earlier one that is, or else the first. A
  rare retry (see "Relapses and rare retries") is taken as not measured.
- With `--backoff`, it's the share times the smaller of CAP and FIRST × 2^(n−1), rounded down to a
  microsecond.
- After a refusal, it also has the value at the same share of the times that the log's refused
  attempts took, if there are any. With a stretch, those are the ones in it.

A replay has these limits:
- Its numbers are the sample's. If the log has one device in a hundred, give `--admit` a hundredth
  of the real limit, and multiply the peaks by a hundred.
- Nobody opens the app.
- Logged waits stop growing at the last measured retry that isn't rare, though the real app's may
  go on.
- A lower peak doesn't promise that the server survives. In a replay it never falls again.
- Where a dead server logs no refusals, the logged waits include the app's timeout, but a new
  backoff lacks it. So its peak can be too low.
- It takes about a second for each million attempts in its tables. With a million devices, the
  example above has 840 million and takes 17 minutes, but with `--admit 50000` it takes 40 seconds.

## The finer rules

You won't need these for a first run. NOTES.md has the thresholds, and the rest of the rules.

### Repeated rows and whole seconds

Exports may overlap. Rows with the same instant, device and event, and for attempts the same version
and trigger, are one event everywhere, also in the report's first line. The exception is a log *in
whole seconds*, where no row's time has a fraction other than zero. There real attempts can look
alike, so repeats still count, and an overlap can hide a crowd.

Whole seconds also make a wait of 2.5s show as 2s and 3s. So in such a log, where "spreads out"
would rest only on retries whose middle half is exactly 1s, the report says "may spread out, but
whole seconds are too coarse to tell". That version isn't listed among those that never spread out.

### Rows that have the same time

A device's events with the same time go in this order: attempt (user, then auto), refusal, catchup,
heartbeat, disconnect. Attempts that still tie go by their version's name. So with heartbeats at 10s
and 30s and a disconnect at 30s, the connection outlasted a mass disconnection at 20s. But the
disconnect row goes first if the device also has an attempt or a refusal then, or has only
heartbeats or catch-ups at its next time. Lateness goes by this order too. Such ties are likeliest
in whole seconds.

### Late disconnect rows

A server may log a dead connection only at its idle timeout, when the device is already back. A
device *shows lateness* if, after one of its disconnect rows, its next row that isn't a disconnect
is a heartbeat with a strictly later time. If at least `--crowd` devices do, every disconnect row is
ignored, and the losses are inferred. The report's third line then says so, as it does for
`simulate.py --late-disconnects`:

    Disconnect rows are ignored, since they came late for 1,322 devices.

With `--device`, `--episodes` or `--replay`, that goes to standard error, and the exit code is still
0. Ignored rows still count toward the log's events, devices, start and end, but `--device` doesn't
list them.

The rule has three limits:
- Late rows that too few heartbeats expose are still believed, and can pass for a second mass
  disconnection.
- Where rows are ignored, a device that never tries again has no episode for that loss.
- Lateness outside a stretch counts, so a morning's late rows get the afternoon's ignored too.

### What a stretch takes from the rest of the log

A stretch differs from a file that's cut by hand in these ways:
- The whole log is read, so a bad row anywhere stops the run.
- Whether it's in whole seconds, and how many devices show lateness, go by the whole log. So late
  rows stay ignored even if the heartbeats that expose them are outside the stretch. That number of
  devices is held against the stretch's `--crowd`, and it's the one in the notice.
- A stretch has events even if they're all ignored rows, and so does a device in it.
- A disconnect row that only closes a refused connection is no loss, even as a device's first row in
  the stretch. An episode that begins with such a row is `unseen`.
- Where a disconnect row ties with a heartbeat or a catch-up, the device's next time decides their
  order even if it's after the stretch.
- The messages for an empty log and an unknown `--device` speak of the stretch, even if it takes in
  the whole log.

Nothing else outside a stretch counts. It runs from its first event to its last, and not from
`--from` to `--until`. A device's first row is its first in the stretch, even if someone opened the
app just before, and a version that has no attempt in it isn't listed.

### Devices that are slow to notice

Some devices take a while to notice that the server is gone. So take a disconnect row that comes
during no mass disconnection, and whose device's previous row is a heartbeat or a catch-up. That
loss belongs to the first mass disconnection seen at or after that sign of life, at most `--silence`
after it, and no later than the row. It counts like any other of its logged losses, but its episode
and its delays are still timed from the row.

### Relapses and rare retries

Some apps carry on with their backoff after a relapse. So a retry's delays after a relapse are left
out, if those after the loss that began an episode are enough to measure it, and are at least a
tenth of its delays. That's judged once NOTES.md's rules have left out any others. If they're kept,
the verdict may be that the version "may spread out".

A retry after the first is *rare* if it has under a tenth as many devices as the commonest retry
after the first. The table shows it, but the line on growth leaves it out.

### Groups and crowds

Each version's devices in a wave are followed as a *group*, which needs `--crowd` devices. A group
ends when fewer than three quarters of those that retry keep pace. It has then *scattered*, if
`--crowd` of it were still retrying.

Groups that retry at the same times are joined into one crowd. But a group that scatters while
another keeps together isn't joined to it. One that ends without scattering, as when it gets in,
still joins. If a group could join several crowds, it joins the last to begin before it. The report
says that a crowd scattered if the first of its groups that lasted longest did.

Devices that wait alike aren't a crowd if they're spread out, since that's a steady load. Take the
times of a group's first attempt together. It's no crowd if their middle half is wider than
`--window`, and also wider than a third of the longest median gap from one of its attempts together
to the next. Each version's group is judged before any are joined.

### Blame

A wave is blamed for a mass disconnection if, within `--lead` before it, the wave brought `--crowd`
recovering devices. If several did, the one that brought most is blamed. A device is *recovering* if
its episode began with an earlier mass disconnection.

An `unseen` device may be a victim of the very disconnection that's seen just after its attempt. So
it only counts as recovering if its episode began strictly before the server last held the
connections that were cut. That's their latest heartbeat or catch-up before the disconnection was
seen. If they have none, no `unseen` device counts.

## Where the report can mislead

None of these gives a warning. The limits of replays and of late disconnect rows are given above.

**In whole seconds:**
- A wave that gets in and fells the server within one second isn't blamed, and its losses are
  missed.
- Two retries in one second lose the crowd and all later delays, so a backoff from 250ms reads as
  "waits 0ms each time".
- Jitter of under a second, such as 15% of 5s, can read as "never spreads out", and make a crowd.

**A version with no jitter can "spread out" if:**
- A dead server logs no attempts, or phones lose their signal, as is likely in a day's export. The
  first retry that's logged is then taken for retry 1.
- Its timer runs from the attempt, and the time that refusals take varies.
- Only the disconnect rows are in whole seconds.
- What's counted as one retry, as after relapses, is so many of the app's own that no quarter of
  its delays are alike.

**A version's delays:**
- If the log begins after the server failed, a version's retries may have to be numbered from each
  device's first row. Its delays may then be those of later retries than it says.
- The line on growth leaves out a cap that only rare retries reach. So a backoff that stops at 16s
  can read as doubling with no limit, though the table may show the cap.
- A short wait with jitter can read as "growing x1 each time".
- An outage that hits under a tenth of the day's devices gets no verdict on spreading out.

**Mass disconnections and blame:**
- A log can't say how long a server takes to fall over. If that's slow, a connection that shows life
  after it begins can be `isolated`, and one mass disconnection can be seen as two.
- A smaller mass disconnection just after a larger one isn't listed, or a slow one would more often
  be seen as two.
- One outage is listed as several, and versions lose their verdicts, if a refused connection's
  disconnect row comes just before its refusal. So it is if a proxy accepts each attempt and closes
  it with no refusal row.
- Where losses are inferred, a blip hides an outage that comes before the next heartbeats. Most of
  its losses go to the blip, and the rest are `isolated`.
- With few heartbeats in the log, a real knock-over by `unseen` devices may go unreported.
- A leap second's rows are mixed with the next second's, which can make a loss that never was.

**Waves and crowds:**
- A wave may begin as soon as the last has ended. So a dying tail of jittered retries can begin a
  wave that runs two spikes together, as with `simulate.py 5000` at 09:01:33.
- Where only a slice of a thin, steady load makes a wave, that slice can still be a crowd. That was
  seen with 400 devices spread at random over 30 seconds, though not with 600 or 2,000.
- Refusals whose times vary by more than `--window` can hide a crowd.

**In a stretch:**
- One that begins during an outage numbers retries from its start, so it can get a rhythm wrong. It
  can also lose the guilty crowd.
- A short one changes a replay, since the waits stop growing at its last measured retry.

A run can also be slow. Its time grows with the square of the number of knock-overs, and a wide
`--window` slows it down where devices retry many times a second.

## What's proved, and what's tested

The numbers are those of the rules in NOTES.md. The proofs hold for any log and any options, in a
run that finishes. They don't show that it can't crash or run out of memory. From "Recovery" on,
they're about just the rows in the stretch, without any disconnect rows that are ignored. So if
someone opened the app just before `--from`, the retries that follow still count toward a rhythm.

**Reading (4 and 5).** It's proved that each line is passed to the CSV library, that each row
which it finds is either kept or stops the run, and that such a run doesn't exit with 0. The log
that's analyzed has each kept row once, with each device's in order of time, and it's the same
whatever order they came in. Unless it's in whole seconds, it has no repeats, and it's the same
however often each row was given. Nothing after that can use a clock or random numbers. Only tested:
splitting the input into lines, rows and cells, what each cell means, which rows are refused, the
order of rows that have the same time, and that the line in the message is the right one.

**Stretches (6 and 7).** It's proved that the log is cut down to exactly its events at or after
`--from` and before `--until`, and that every episode's beginning, attempts and lost connections lie
in that time. It's also proved that a stretch which takes in every event leaves the log as it is,
but only tested that the same answer is then printed. Only tested too: that mass disconnections and
waves are made from the stretch's events alone, how the two times are read, the default `--crowd`,
and whether a disconnect row at the stretch's start is a loss.

**Late disconnect rows (8 and 9).** It's proved that they're ignored exactly when at least
`--crowd` devices show lateness in the whole log. Every disconnect row is then taken out, nothing
else is, and every lost connection is an inferred one. Otherwise none is taken out. It's proved that
the report then has the notice straight after its heading, and that `--device`, `--episodes` and
`--replay` show nothing until the notice has been written to standard error. Its words after
"Disconnect rows are ignored" are only tested.

**Recovery (1).** It's proved that an episode is marked as recovered exactly if it has a catch-up,
and a sign of life at least `--stable` later, with no attempt, refusal, disconnection or long
silence between them. Its time of recovery is the first such catch-up plus `--stable`, and nothing
else ends an episode. Which of the other three states an unrecovered episode gets is only tested.

**Episodes (2).** It's proved that every attempt is listed in exactly one episode, once, with its
own time, trigger and version.

**Prompted retries (3).** It's proved that an attempt that someone prompted never gets a retry
number or a delay, and nor does any later one before the device's next catch-up, heartbeat or
disconnect. A version's table of delays, and whether it spreads out, are worked out from its
numbered retries alone. A crowd's attempts together are all numbered retries too. Only tested: that
the other retries get the right numbers, which delays and retries are left out, and the statistics
that are made of the rest. Prompted attempts do count toward waves, so they can affect which wave a
crowd is found in, or whether it's found.

**Losses (10 and 11).** It's proved that a loss is never put down to a mass disconnection that was
seen after the row that shows it, or that had ended by the device's previous row. Which one it
belongs to is proved too, also for devices that are slow to notice. It's proved that after a logged
loss, no later row of that device shows another until it has made an attempt, been refused or shown
life at a later time. Only tested: that every loss after an episode's first is noticed and listed
once, and the latest time of an inferred loss. It isn't proved that each loss is a real one.

**Blame (13 and 14).** It's proved that a wave is only blamed for a mass disconnection that was
seen after it began. Its number of recovering devices is exactly those that made an attempt in it,
within `--lead` before, in an episode that began with an earlier mass disconnection, or that began
unseen before the server last held. When the server last held is proved too. If any wave brought
`--crowd` such devices, one that brought most is blamed, and otherwise none is. A crowd is named
exactly if `--crowd` of those devices came with it, and its number counts just them. This all takes
the mass disconnections, waves and crowds as they were found. One may be seen later than it
happened, and a slow one may be seen as two, with its own victims blamed for the second. Only
tested: which of two equal waves is blamed, and the crowd's size and versions in brackets.

**Crowds (12).** It's proved that if a group in a crowd scattered, its last attempt together was at
most a `--window` before the crowd's. Only tested: that it was that very attempt where attempts come
closer than that, whether a group scattered, and that the other groups in step are joined.

**Replays (15 and 16).** It's proved that nobody gets in before `--down` has passed, and that no
window, wherever it begins, has more than `--admit` devices getting in. A replay always ends, and
each of its devices either gets in once or gives up at its thousandth attempt. The server is the one
that the options describe, and there's no replay without `--replay`. Only tested: that a device does
get in whenever the server is up and has room, which devices are replayed, their waits, and the
tables that are made of how they fared. On drawn outages, tests compare those tables with a slow,
plain model's.

**Everything else is only tested.** That includes the statistics that find mass disconnections,
waves, crowds and rhythms, a wave's own counts, and all that's printed, apart from the notice. On
drawn logs, tests compare the printed recoveries, attempts and knock-overs with those that were
found. test/outage.sh checks that the program finds what a simulated outage planted, and
slow/million.sh does so with a million devices. No real service's log has been tried.

## Working on the code

src/main.stet does all of the input and output, and src/analysis.stet runs each stage in turn. A
module's tests are beside it, and those that run the whole command are in src/main.tests and
src/command/. To check a change, run `stet prove --thorough` and `stet test --thorough --scripts`.

The code has one name for each idea. These are the ones that differ from the report's words:

| In the code | In the report |
|-|-|
| `Fault` | A mass disconnection |
| `Loss` | A connection lost |
| `Journey` | An episode, with all that happened in it. An `Episode` is only where it begins and ends |
| `Step` | A measured retry |
| `Curve` | The rule in a version's line on growth. A `Backoff` is what `--backoff` gives |
| `beats` | A crowd's attempts together |
| `min_crowd` | `--crowd`, which comments call "a crowd's worth" |
