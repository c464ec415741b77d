# Notes

## Open questions
None.

## Rules that must always hold
On this page, "a crowd's worth" is `--crowd` devices, and "a window" is `--window`.

1. No device is called recovered until it has caught up and then stayed connected for the stated
   time.
2. Every attempt in the log, or in its stretch, belongs to exactly one episode.
3. A retry that someone prompted by opening the app never counts toward a version's rhythm.
4. The same rows give the same answer, in whatever order they come. Unless the log is in whole
   seconds, they do so however often each is given.
5. A row that can't be read is never skipped, even outside a stretch: the run stops and names its
   line.
6. No episode, mass disconnection or wave has an event from outside the stretch.
7. A stretch that takes in the whole log gives the same answer as no stretch.
8. Where a crowd's worth of devices show lateness, no disconnect row begins an episode, undoes a
   recovery, sets a delay or counts toward a mass disconnection.
9. Disconnect rows are never ignored without the user being told.
10. A loss is never put down to a mass disconnection that was seen after it, or that its connection
    is known to have outlasted.
11. After a logged loss, a device has no other until it makes an attempt, is refused, or shows life
    at a later time.
12. No crowd includes a group that scattered before the crowd's last attempt together.
13. A wave is never blamed for a mass disconnection that came before it, or on the strength of
    devices that this same disconnection may have cut off, wherever the log begins. That goes by how
    their episodes began, and by the mass disconnections as they're listed.
14. Every device counted for a crowd under KNOCKED OVER AGAIN is one of the recovering devices in
    the line above it.
15. In a replay, nobody gets in while the server is down, and never more than `--admit` devices in
    any window.
16. Every replayed device gets in once or gives up.

## Other rules
README.md explains the terms, and has the rules on tied rows, stretches, relapses, rare retries and
joining groups.

### The log
- A log is about one server, or one pool.
- A row can be up to 1 MiB. Its time is read to the microsecond, and anything finer is dropped.
- Whether a log is in whole seconds goes by all of its rows, even disconnect rows that are ignored.
- A quoted cell may have line breaks. But if two of a row's lines each have a time and an event's
  name as cells, they're taken for rows that stray quotes ran together, and the run stops. So it
  does if any line of the header after its first has them, and the header's first line is named.
- Empty lines are passed over, but count toward line numbers.
- With `--device`, `--episodes` or `--replay`, the notice that disconnect rows are ignored comes
  before anything else. If it can't be written, nothing is shown and the exit code is 3.
- In the rules below, a disconnect row is one that isn't ignored.

### Episodes
- An episode begins with a disconnection, an attempt or a refusal. Silence alone doesn't begin one.
- Only a heartbeat or a catch-up shows that a connection held. A later disconnect row doesn't, since
  it may have been logged late. After any trouble or long silence, a new catch-up is needed.
- An attempt or a refusal straight after a sign of life shows a lost connection. It was lost between
  the two, and within `--silence` of the first. The episode is timed from the end of that range.
- A disconnect row just after a refusal is only that connection being closed, and no loss. So is one
  with the same time as a refusal, unless the device may have been connected until then.
- Otherwise an attempt got in if a catch-up, a heartbeat or a disconnect comes next.
- `--episodes` gives the version of an episode's last attempt, and cells just as the log has them.

### Rhythms
- A delay runs from the refusal or the disconnect before it, or from an attempt that had no answer.
  So a first retry has a delay only if the disconnection was logged, and jitter that an app adds
  only there can't be seen otherwise.
- Retries are numbered from 1 after each lost connection, or from a device's first row.
- After someone opens the app, the version changes or an attempt is missing from the log, no retry
  counts until the device connects, toward a rhythm or a crowd.
- Retries that follow an unanswered one are left out, unless they're over 90% of the version's
  delays after the first retry.
- So are retries that were numbered from a device's first row, which may have come after others.
  They're also kept if too few devices made a second retry after a lost connection to measure it.
- A version spreads out if, at any retry, the middle half of its delays is wider than 5% of their
  median. That limit is kept between 100ms and 500ms. For this verdict, a retry is ignored if it
  has under a tenth as many devices as the commonest, which may be the first. To say that it never
  spreads out takes a retry after the first.
- A delay that's kept is doubtful if it follows an unanswered retry or a relapse, or was numbered
  from a first row. If a retry has any such, and a quarter of its delays are within that limit of
  each other, they may be the exact delays of several retries. That quarter has to be enough to
  measure. If only such retries are wide, the report says that it *may* spread out, and doesn't list
  it among those that never do.
- Growth is fixed, linear or exponential, perhaps with a cap or a special first retry. It describes
  the median delays, which with full jitter are half of the app's own settings.

### Mass disconnections and waves
- Either one begins when a window has twice as many devices as the background, plus a crowd's worth.
  The background comes from up to ten windows before, since the last such burst, though what that
  burst took in after its last whole window counts. At the very start of a log, or within a window
  of the last wave's end, it comes from the ten after.
- It ends when it falls below that level or to a third of its peak, or another rises out of it. It
  lasts at least a window. With times in whole seconds, it may take in the next second's rows too.
- The window after a burst of losses is passed over, unless it carries that burst on.
- An inferred loss belongs to the first mass disconnection that was seen within its range of times.
- A loss that shows while a mass disconnection lasts can belong to it, even with a sign of life
  since it began. A connection has only outlasted it with one after its end.
- While mass disconnections are being found, a logged loss goes by the time of its row alone. So the
  slower victims of one count toward finding another.
- A burst of losses is only a new mass disconnection if most of them, and a crowd's worth, belong
  to no earlier one. But where a crowd's worth do belong to an earlier one, a new one is first
  looked for in that burst and the window after. Only logged losses count for that, and those of
  connections that were made since the last mass disconnection began.

### Blame
- Blame goes by timing, so an unrelated mass disconnection just after a wave is put down to that
  wave. A server that only refuses a wave hasn't been knocked over.
- A crowd's number under KNOCKED OVER AGAIN counts the recovering devices that made their attempt
  along with it, and the size in brackets is the whole crowd's. If no crowd is named, the report
  says that none had been retrying together, though CROWDS may list one.
- For when the server last held it, a connection has the unbroken run of heartbeats and catch-ups
  just before its loss, however far apart they are. Those of the device's earlier connections don't
  count.
- A device counts by how its episode began, even if it got back in and was cut off again. So where
  losses are inferred, its first retry after a second mass disconnection counts toward the blame, if
  it comes before that one is seen.

### Crowds
- A crowd is in one wave, and then makes at least two more automatic attempts together, over at
  least two windows. Its members' waits are within a window of each other.
- Whether a group is too spread out to be a crowd goes by the devices that would be its members, and
  not those that strayed before their third attempt. Each median gap is that of the members who
  made both attempts with it.
- A group is followed afresh from any later retry that three quarters of it make within a window,
  even if it was too spread out before.
- A device that connects and is cut off again starts afresh, and may join a second crowd.

### The report
- Percentages are rounded down. It lists up to three shares, and after the first, none under 5%.
- It shows a version's first ten measured retries, and a crowd's first ten waves.

### Replays
- A mass disconnection is named just as it's listed, so `d1` and `1` aren't listed, and exit with 1.
- A device's next attempt gives its version even if someone prompted it. For a loss that an attempt
  showed, it's that attempt.
- A device that gets in, or gives up, has no further wait, and so takes no further share.
- A wait can be zero. The attempt after it then comes before anything that a device with a later
  name does at that instant.
- The times that refused attempts took come from every version and every retry.
- An attempt that's exactly a window after another isn't in the same window.
- The log's own peak includes prompted attempts. It counts from exactly `--lead` before the next
  mass disconnection was seen, up to but not including that instant, as blame does.
- A backoff's version is all that comes before its last `=`.
- A replay's clock stops at about 36,000 years. Anything later is taken to happen then.
