# Reviews

## 2027-01-09, at 487e0b7

Two bugs were found. Neither is in `--from` or `--until`.

**Tried.** Odd CSV (a byte order mark, CR LF, stray quotes, a cut row, a second header, control
codes, years 0 and 9999) and odd option times. Simulated outages with 18 backoffs, with logged,
inferred, late and closing disconnect rows, in milliseconds and in whole seconds. `--from` and
`--until` moved through an outage in steps of half a second or less. About 77,000 small random logs
with extreme options and every view: none panicked, a stretch of the whole log changed no answer,
and without disconnect rows a stretch matched a file cut by hand. A million devices took 17 seconds
and 2 GB, and less with a stretch.

### Bug 1. A crowd is put down to a version that had left it
Version `old` always waits 1, 2, 4, 8, 16, 16… seconds. Version `new` has the same first three
waits, and then a wide jitter. Only the 40 `old` devices stay together, and knock the server over.

    import random
    random.seed(1)
    def row(t, d, e, v=""):
        print(f"2027-01-08T09:{int(t // 60):02}:{t % 60:06.3f}Z,{d},{e},{v},{v and 'auto'}")
    print("time,device,event,version,trigger")
    for d in range(1040):
        v, t = ("old" if d < 40 else "new"), 60
        row(30, d, "heartbeat"); row(t, d, "disconnect")
        for n in range(1, 99):
            t += min(2 ** (n - 1), 16) if v == "old" or n <= 3 else random.uniform(10, 200)
            row(t, d, "attempt", v)
            if t >= 110: row(t + .2, d, "catchup"); break
            row(t, d, "refusal")
        if t < 123.8: row(124, d, "disconnect")

**Right answer.** The crowd behind D2 is 40 devices on `old`, with 7 attempts together. The 1,000 on
`new` made 3 together and then scattered. NOTES.md ends a group when under three quarters keep pace,
and joins groups that "have the same beats". These share just three of seven.

**What it did.** It names only the innocent version, and says that all 1,040 kept together:

    D2 at 09:02:04.000 cut 107 connections, 1.01s after W7 began to bring 48 recovering devices.
        40 were from crowd C1 (1,040 devices on new 96%).

    C1  1,040 devices on new 96%
        7 attempts together from 09:01:01.000, in W1, W2, W3, W4, W5, W6, W7

It also happens with an ordinary fix, where `new` is `old` with 10% of jitter on every wait. With
1,000 devices on each, the crowd was "1,884 devices on old 50%, new 49%", with 7 attempts together.

### Bug 2. In whole seconds, one loss counts as two, and can make a false knock-over
The server falls once, within a second, and logs every disconnection at once. Every device gets in
at its first retry, and stays in.

    import random
    random.seed(1)
    def row(t, d, e, v=""):
        print(f"2027-01-08T09:{int(t // 60):02}:{int(t % 60):02}Z,{d},{e},{v},{v and 'auto'}")
    print("time,device,event,version,trigger")
    for d in range(2000):
        cut, t, wait = random.uniform(60.8, 61.8), random.uniform(0, 30), 12 if d % 4 else 10
        while t < cut: row(t, d, "heartbeat"); t += 30
        row(cut, d, "disconnect")
        row(cut + wait, d, "attempt", wait); row(cut + wait + 1, d, "catchup")

**Right answer.** One mass disconnection, with 2,000 connections lost, none inferred and none still
recovering, and no knock-over. Each device had one connection to lose. The program says just that
when the same rows have milliseconds.

**What it did.** It counts 2,033 losses, lists a second fall, and blames a wave for it:

    D2 at 09:01:13.000 cut 18 connections, 3s after W1 began to bring 795 recovering devices.

        seen at       connections lost  inferred  still recovering
    D1  09:01:00.000             2,015        15                15
    D2  09:01:13.000                18        18                18

Three rows show the double count. With a heartbeat and a disconnect at 09:00:30Z and an attempt at
09:00:42Z, `--device` lists "disconnected" and then "lost its connection", and the retry has no
delay. In `simulate.py`'s log, cut to whole seconds, D2 loses 1,351 connections and not 1,289.
README.md gives the order of such rows, which the owner has accepted, but not this result of it.

### Gaps for the owner to decide
Each follows from a written rule, and was tried. Unless it says so, there's no warning.
- **A dead server may log no attempts at all.** The first that's logged is then "retry 1", after the
  whole outage. In an hour's log with everyday losses and one 40s outage, two versions with no
  jitter both "spread out", and the list of those that never do was "none". README.md doesn't say
  that the log needs the attempts made while the server was down.
- **A refused connection's disconnect row may come just before its refusal.** At 1ms before, each
  counts as a loss. One outage was listed as 8 mass disconnections with 7 knock-overs, and no
  version was listed as never spreading out.
- **A stretch that begins during an outage can get a rhythm wrong.** In `simulate.py`'s log, 4.1
  doubles from 1s, with no jitter. With `--from` at 09:01:40 it "waits 16s each time, from retry
  2", and at 09:01:51.750 it "spreads out", on the strength of 8 devices. The report doesn't say
  that the retries were numbered from the stretch's start. One that follows an opening of the app
  just before the stretch is numbered too.
- **It can also lose the guilty crowd.** With `--no-disconnects`, and `--from` at 09:01:20 or at
  README.md's 09:01:25, the knock-over says "No crowd had been retrying together". The whole log
  names C1.
- **A short stretch changes a replay.** With `--until` at 09:01:10, `--replay D1 --down 20s` has all
  of 4.1 in after 23.8s and not 31.6s, and 4.2 peaks at 296 and not 75, since the waits stop
  growing.
- **A morning's late rows get the afternoon's ignored,** which is NOTES.md's open question. The
  afternoon's second fall then cut 977 connections and not 1,289. The notice is given.
- **Limits that README.md already gives, and that still hold.** Late rows that no heartbeat exposes
  turned two falls into six. An overlap in whole seconds hid the guilty crowd. A fall of 200
  devices, 1.5s after one of 1,000, wasn't listed.

### Also noticed
- A wait that's always drawn from 0 to 180ms was worded "waits 98ms, growing x1 each time".
- Time grows with the square of the number of knock-overs. With 200 devices, 1,000 of them took 1.5
  seconds, and 4,000 (8.8 million rows) took 34.
