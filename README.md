# The Reconnection Stampede

`stampede` reads a chat service's connection log, and rebuilds each device's path back to a usable
connection. It shows each wave of retries and the disconnection that it came from, the crowds that
knocked a recovering server over again, how each app version's retry delays grow, and the versions
that never spread out.

## Running it

    stet build -o tmp/stampede
    python3 examples/simulate.py > tmp/outage.csv    # a made-up outage, with 2,000 devices
    tmp/stampede tmp/outage.csv                      # the report
    tmp/stampede tmp/outage.csv --device phone-7     # one device's path
    tmp/stampede tmp/outage.csv --episodes           # every episode and its crowds, as CSV

Here are some lines of that report. D stands for a mass disconnection, W a wave and C a crowd.

    KNOCKED OVER AGAIN
      D2 at 09:01:32.217 cut 1,289 connections, 1.06s after W7 began to bring 850 recovering devices.
          805 were from crowd C1 (859 devices on 4.1).

    WAVES (the peak is the most devices in 1s)
           at            lasted  devices   peak                got in  refused  origin  last cut by     versions
      W6   09:01:24.048   1.01s      330    328  ####            100%       0%  D1 98%  D1 99%          3.9 86%, 4.2 12%
      W7   09:01:31.155      2s    1,052    854  #########        44%      55%  D1 98%  D1 84%, D2 15%  4.1 79%, 4.2 20%
      W8   09:01:33.213   1.06s      882    838  #########         0%     100%  D1 98%  D2 96%          4.1 61%, 4.2 38%

    RETRY RHYTHMS (automatic retries only)
      Versions that never spread out: 3.9, 4.1

      Version 4.1: never spreads out
        waits 1.01s, growing x2 each time, up to 16s

Times are in UTC. A wave's `origin` is the disconnection that began its devices' episodes. That's
`isolated` if few others dropped then, and `unseen` if the log doesn't show it. A version's
`middle half` is how far apart the middle half of its delays are.

An `unseen` device may be a victim of the very disconnection that's seen just after its attempt. So
under KNOCKED OVER AGAIN, it only counts as recovering if its episode began before the server last
held the connections that were cut, going by their heartbeats and catch-ups. With few heartbeats in
the log, a real knock-over by `unseen` devices may go unreported.

| Option | Default | Meaning |
|-|-|-|
| `--stable` | 60s | How long a device has to stay connected after it catches up, to have recovered |
| `--silence` | 90s | A connection counts as lost after this long without a heartbeat |
| `--window` | 1s | Devices act together if they act within this long of each other |
| `--crowd` | 10, or 0.5% of the devices if that's more | The fewest devices in a mass disconnection, a wave or a crowd. Lower it for a small log |
| `--lead` | 5s | A wave is blamed for a mass disconnection that comes within this long |

It exits with 1 for a mistake in the log or an unknown device, 2 for a wrong option or a file that
can't be read, and 3 if output was lost. A million devices (23 million rows) take about 25 seconds
and 2 GB of memory.

## The log

It's CSV, from a file or standard input. Rows and columns may be in any order, and other columns
are ignored. Sample it by device, so that a device's rows are all there.

    time,device,event,version,trigger
    2027-01-08T09:00:00.000Z,ann,disconnect,,
    2027-01-08T09:00:01.000Z,ann,attempt,4.1,auto
    2027-01-08T09:00:01.050Z,ann,refusal,,
    2027-01-08T09:00:02.400Z,ann,attempt,4.1,user
    2027-01-08T09:00:03.000Z,ann,catchup,,
    2027-01-08T09:01:03.000Z,ann,heartbeat,,

- `time` is RFC 3339, best with milliseconds.
- An `attempt` needs its app `version` and its `trigger`: `auto` for the app's own timer, or `user`
  if someone opened the app. Other rows don't need either.
- `catchup` means that the device has finished fetching its missed messages.
- `disconnect` means that an open connection closed. Without these rows, disconnections are inferred.

### Late disconnect rows

A server may log a dead connection only at its idle timeout, when the device is already back. A
device *shows lateness* if, after one of its disconnect rows, its next row that isn't a disconnect is
a heartbeat with a strictly later time. If at least `--crowd` devices do, every disconnect row is
ignored, and the losses are inferred. The report's third line then says so, as it does for
`simulate.py --late-disconnects`:

    Disconnect rows are ignored, since they came late for 1,322 devices.

With `--device` or `--episodes`, that goes to standard error, and the exit code is still 0. Ignored
rows still count toward the log's events, devices, start and end, but `--device` doesn't list them.

The rule has two limits:
- Late rows that too few heartbeats expose are still believed, and can pass for a second fall.
- Where rows are ignored, a device that never tries again has no episode for that loss.

## What's proved, and what's tested

Proved, for any list of a device's events, once any ignored disconnect rows are taken out:
- An episode is only marked as recovered if it has a catch-up, and a sign of life at least the
  stated time later, with no attempt, refusal, disconnection or long silence between them. That no
  recovery is missed is only tested, against a plain search.
- Every attempt falls in exactly one episode, and that episode's list of attempts has it once.
  Gathering those lists into the report is only tested.
- An attempt that someone prompted never gets a retry number or a delay, and nor does any later one
  in its episode before the next catch-up, heartbeat or disconnect. That the rhythm is worked out
  from those delays alone is only tested.

It's also proved that a wave is only blamed for a mass disconnection if it began before that was
seen, and ended less than `--lead` before. Which devices count as recovering, and the choice among
such waves, are only tested, against a plain model and on logs of one fall that begin anywhere.

It's proved that a crowd's number under KNOCKED OVER AGAIN is at least `--crowd`, and never more
than the wave's number of recovering devices. That it counts the right ones is only tested, against
the same model.

It's proved that disconnect rows are ignored exactly when at least `--crowd` devices show lateness,
and that the log is otherwise left as it is. Where they're ignored, none is left in the log, and
every lost connection is an inferred one. That the other rows are kept, and that the findings are
those of a log with no disconnect rows, is only tested, on drawn logs. It's proved that `--device`
and `--episodes` then show no episode until a write to standard error has succeeded. What that
notice says, and the report's third line, are only tested.

Everything else is only tested: reading and sorting the log, that the order of its rows makes no
difference, the statistics that find disconnections, waves, crowds and rhythms, and the wording.
test/outage.sh checks that they find what a simulated outage planted, and slow/million.sh does so
with a million devices. No real service's log has been tried. NOTES.md has the thresholds.
