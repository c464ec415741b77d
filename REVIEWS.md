# Reviews

Each review describes the program as it then was. Bugs 1, 2, 3, 7 and 8 have since been fixed. The
other bugs and the gaps stay, and README.md gives them as limits.

## 2027-01-09, at 487e0b7

Two bugs were found. Neither is in `--from` or `--until`.

**Tried.** Odd CSV (a byte order mark, CR LF, stray quotes, a cut row, a second header, control
codes, years 0 and 9999) and odd option times. Simulated outages with 18 backoffs, with logged,
inferred, late and closing disconnect rows, in milliseconds and in whole seconds. `--from` and
`--until` moved through an outage in steps of half a second or less. About 77,000 small random logs
with extreme options and every view: none panicked, a stretch of the whole log changed no answer,
and without disconnect rows a stretch matched a file cut by hand. A million devices took 17 seconds
and 2 GB, and less with a stretch.

### Bug 1. A crowd is put down to a version that had left it
Version `old` always waits 1, 2, 4, 8, 16, 16… seconds. Version `new` has the same first three
waits, and then a wide jitter. Only the 40 `old` devices stay together, and knock the server over.

    import random
    random.seed(1)
    def row(t, d, e, v=""):
        print(f"2027-01-08T09:{int(t // 60):02}:{t % 60:06.3f}Z,{d},{e},{v},{v and 'auto'}")
    print("time,device,event,version,trigger")
    for d in range(1040):
        v, t = ("old" if d < 40 else "new"), 60
        row(30, d, "heartbeat"); row(t, d, "disconnect")
        for n in range(1, 99):
            t += min(2 ** (n - 1), 16) if v == "old" or n <= 3 else random.uniform(10, 200)
            row(t, d, "attempt", v)
            if t >= 110: row(t + .2, d, "catchup"); break
            row(t, d, "refusal")
        if t < 123.8: row(124, d, "disconnect")

**Right answer.** The crowd behind D2 is 40 devices on `old`, with 7 attempts together. The 1,000 on
`new` made 3 together and then scattered. NOTES.md ends a group when under three quarters keep pace,
and joins groups that "have the same beats". These share just three of seven.

**What it did.** It names only the innocent version, and says that all 1,040 kept together:

    D2 at 09:02:04.000 cut 107 connections, 1.01s after W7 began to bring 48 recovering devices.
        40 were from crowd C1 (1,040 devices on new 96%).

    C1  1,040 devices on new 96%
        7 attempts together from 09:01:01.000, in W1, W2, W3, W4, W5, W6, W7

It also happens with an ordinary fix, where `new` is `old` with 10% of jitter on every wait. With
1,000 devices on each, the crowd was "1,884 devices on old 50%, new 49%", with 7 attempts together.

### Bug 2. In whole seconds, one loss counts as two, and can make a false knock-over
The server falls once, within a second, and logs every disconnection at once. Every device gets in
at its first retry, and stays in.

    import random
    random.seed(1)
    def row(t, d, e, v=""):
        print(f"2027-01-08T09:{int(t // 60):02}:{int(t % 60):02}Z,{d},{e},{v},{v and 'auto'}")
    print("time,device,event,version,trigger")
    for d in range(2000):
        cut, t, wait = random.uniform(60.8, 61.8), random.uniform(0, 30), 12 if d % 4 else 10
        while t < cut: row(t, d, "heartbeat"); t += 30
        row(cut, d, "disconnect")
        row(cut + wait, d, "attempt", wait); row(cut + wait + 1, d, "catchup")

**Right answer.** One mass disconnection, with 2,000 connections lost, none inferred and none still
recovering, and no knock-over. Each device had one connection to lose. The program says just that
when the same rows have milliseconds.

**What it did.** It counts 2,033 losses, lists a second fall, and blames a wave for it:

    D2 at 09:01:13.000 cut 18 connections, 3s after W1 began to bring 795 recovering devices.

        seen at       connections lost  inferred  still recovering
    D1  09:01:00.000             2,015        15                15
    D2  09:01:13.000                18        18                18

Three rows show the double count. With a heartbeat and a disconnect at 09:00:30Z and an attempt at
09:00:42Z, `--device` lists "disconnected" and then "lost its connection", and the retry has no
delay. In `simulate.py`'s log, cut to whole seconds, D2 loses 1,351 connections and not 1,289.
README.md gives the order of such rows, which the owner has accepted, but not this result of it.

### Gaps for the owner to decide
Each follows from a written rule, and was tried. Unless it says so, there's no warning.
- **A dead server may log no attempts at all.** The first that's logged is then "retry 1", after the
  whole outage. In an hour's log with everyday losses and one 40s outage, two versions with no
  jitter both "spread out", and the list of those that never do was "none". README.md doesn't say
  that the log needs the attempts made while the server was down.
- **A refused connection's disconnect row may come just before its refusal.** At 1ms before, each
  counts as a loss. One outage was listed as 8 mass disconnections with 7 knock-overs, and no
  version was listed as never spreading out.
- **A stretch that begins during an outage can get a rhythm wrong.** In `simulate.py`'s log, 4.1
  doubles from 1s, with no jitter. With `--from` at 09:01:40 it "waits 16s each time, from retry
  2", and at 09:01:51.750 it "spreads out", on the strength of 8 devices. The report doesn't say
  that the retries were numbered from the stretch's start. One that follows an opening of the app
  just before the stretch is numbered too.
- **It can also lose the guilty crowd.** With `--no-disconnects`, and `--from` at 09:01:20 or at
  README.md's 09:01:25, the knock-over says "No crowd had been retrying together". The whole log
  names C1.
- **A short stretch changes a replay.** With `--until` at 09:01:10, `--replay D1 --down 20s` has all
  of 4.1 in after 23.8s and not 31.6s, and 4.2 peaks at 296 and not 75, since the waits stop
  growing.
- **A morning's late rows get the afternoon's ignored,** which is NOTES.md's open question. The
  afternoon's second fall then cut 977 connections and not 1,289. The notice is given.
- **Limits that README.md already gives, and that still hold.** Late rows that no heartbeat exposes
  turned two falls into six. An overlap in whole seconds hid the guilty crowd. A fall of 200
  devices, 1.5s after one of 1,000, wasn't listed.

### Also noticed
- A wait that's always drawn from 0 to 180ms was worded "waits 98ms, growing x1 each time".
- Time grows with the square of the number of knock-overs. With 200 devices, 1,000 of them took 1.5
  seconds, and 4,000 (8.8 million rows) took 34.

## 2027-01-09, a second review, at dcc6e22

Six more bugs were found. The code hasn't changed since the review above, so they're numbered on
from its two, worst first.

**Tried.** Apps that behave unlike `simulate.py`'s, stuck devices, everyday losses, slow refusals,
and falls close together. The same rows in milliseconds and in whole seconds. Twelve replays with a
new backoff agreed with a model that draws real random waits. On `simulate.py`'s log, `--episodes`
and a replay's "peak of 854" matched separate counts. Time zones, a link and a pipe are read
rightly. A repeated column, a short or long row, bare CRs, Latin-1, UTF-16, gzip, stray quotes in
rows, a folder, a full disk and the program's own output each give a clear error.

Each script below comes after these lines. Give it the argument `whole` for whole seconds.

    import random, sys
    random.seed(1)
    def row(t, d, e, v=""):
        s, ms = divmod(round(t * 1000), 1000)
        part = "" if "whole" in sys.argv else f".{ms:03}"
        print(f"2027-01-08T09:{s // 60:02}:{s % 60:02}{part}Z,{d},{e},{v},{v and 'auto'}")
    def cut(d, t): row(30, d, "heartbeat"); row(t, d, "disconnect"); return t
    print("time,device,event,version,trigger")

### Bug 3. A version with no jitter "spreads out" if a short connection doesn't reset its backoff
Every device waits exactly 1, 2, 4, 8, 16, 16 and 16 seconds. At the fifth attempt 400 get in, and
are cut within a second. They carry on with their backoff, as an app does that only resets it once a
connection has held.

    for d in range(1000):
        t = cut(d, 60 + random.uniform(0, .3))
        for n, wait in enumerate([1, 2, 4, 8, 16, 16, 16]):
            t += wait; row(t, d, "attempt", "4.1")
            if n == 6: row(t + .5, d, "catchup")
            elif n == 4 and d < 400: t = 91.8; row(t, d, "disconnect")
            else: row(t, d, "refusal")

**Right answer.** 4.1 never spreads out, and naming such versions is what SPEC.md asks for. The same
report has all 1,000 making all 7 attempts together. At the least it should say that the log doesn't
show which retry is which. NOTES.md does number retries afresh after each loss, but the verdict is
false.

**What it did.** It clears the version that it has just blamed for the knock-over:

    Versions that never spread out: none

    Version 4.1: spreads out
      middle half     15s    14s    0ms    0ms    0ms  0ms  0ms

`--replay D1 --down 20s` then gives a peak of 512, where all 1,000 would come at once. `simulate.py`
loses 4.1 from the list too, if it's changed to reset a backoff at the next heartbeat.

### Bug 4. In whole seconds, a wave that fells the server within the second goes unreported
1,000 devices get in between 09:01:31.1 and 31.3, and the server falls at 31.8.

    for d in range(1100):
        t = cut(d, 60.1 + random.uniform(0, .2))
        for wait in [1, 2, 4, 8, 16] if d < 1000 else [25]:
            t += wait; row(t, d, "attempt", "4.1" if d < 1000 else "3.9")
            if t < 80: row(t, d, "refusal")
        if d >= 1000: row(t + 1, d, "catchup")
        row(91.8, d, "disconnect")

**Right answer.** D2 cut 1,100 connections, and crowd C1 knocked the server over, as the program
says with milliseconds. Whole seconds still show it: each of the 1,000 was last refused, 16 seconds
before, so it had no connection to close until that second's attempt got in.

**What it did.** With `whole`, it says "No mass disconnection came just after a wave of recovering
devices". D2 has 100 connections, and 0% of the wave got in. The fifth delay is 0ms and not 16s, so
4.1 "follows no usual backoff". There's no warning.

### Bug 5. In whole seconds, two retries in one second lose the crowd and all the later delays
The backoff doubles from 250ms to 16s, with no jitter. No row is missing or repeated.

    for d in range(1000):
        t = cut(d, 60 + random.uniform(0, .2))
        for wait in [.25, .5, 1, 2, 4, 8, 16]:
            t += wait; row(t, d, "attempt", "4.1")
            t += .02; row(t, d, "refusal" if t < 80 else "catchup")
        row(94, d, "disconnect")

**Right answer.** The delays double up to 16s, and "1,000 were from crowd C1", as with milliseconds.
Only the first two waits are too short for whole seconds to show.

**What it did.** With `whole`, 4.1 "waits 0ms each time", and its table ends at retry 2. CROWDS is
"none", and the knock-over says "No crowd had been retrying together". There's no warning.

### Bug 6. In whole seconds, a version with jitter "never spreads out"
The version waits 5 seconds, give or take 15%.

    for d in range(1000):
        t = cut(d, 60 + random.random())
        while t < 180:
            t += 5 * random.uniform(.85, 1.15); row(t, d, "attempt", "4.2")
            t += .05; row(t, d, "refusal" if t < 180 else "catchup")

**Right answer.** It spreads out, or whole seconds are too coarse to tell. With milliseconds its
middle half is about 750ms, three times NOTES.md's limit, and there's no crowd. README.md only warns
of the opposite mistake.

**What it did.** With `whole`, it prints "Versions that never spread out: 4.2", with a middle half
of 0ms. It also lists a crowd of 725 devices with "24 attempts together".

### Bug 7. Five stuck devices decide a whole version's backoff
2,000 devices double from 1s to 16s. Five more are refused every second for 50 minutes.

    for d in range(2005):
        t = cut(d, 60)
        for wait in [1] * 3000 if d < 5 else [1, 2, 4, 8, 16, 16]:
            t += wait; row(t, d, "attempt", "4.1")
            row(t + .01, d, "refusal" if d < 5 or t < 100 else "catchup")

**Right answer.** It waits 1s, growing x2 each time, up to 16s. The report's own table shows that,
and it says so with four stuck devices.

**What it did.** It says "waits 990ms each time". With ten such retries and not 3,000, it says
"follows no usual backoff". In `--replay D1 --down 120s --admit 100`, everyone takes on the five's
waits: 177,700 attempts and all in after 140s, against 41,000 and 431s without them.

### Bug 8. A stray quote in the header drops rows without a word

    time,device,event,version,trigger,"model
    2027-01-08T09:00:00Z,a,attempt,1,auto,phone
    2027-01-08T09:00:01Z,b,attempt,1,auto,tablet 10"
    2027-01-08T09:00:02Z,c,attempt,1,auto,phone

**Right answer.** Exit with 1 and name the line, by NOTES.md's rule 6 and its rule on stray quotes.
It does so if the first quote is in a row.

**What it did.** It reports "1 event from 1 device", and exits with 0.

### Gaps for the owner to decide
Each follows from a written rule, and was tried. None gives a warning.
- **Where losses are inferred, a blip hides the outage after it.** 15 devices were cut, and 1,985
  more ten seconds later, with heartbeats every 30s. Only D1 was listed, at the blip's time, with
  1,397 connections. The other 588 were `isolated`, though they all came back in one second.
- **Phones that lose their signal make any version "spread out".** Their first logged retry comes
  when the signal does. It happened with one such loss, of 5 to 120 seconds, on half of the devices.
  The server logged every attempt that reached it. A day's export is likely to have that many.
- **So do three other things that aren't jitter.** One is a timer that runs from the attempt, with
  refusals that take up to 800ms. Another is a log with only its disconnect rows in whole seconds,
  which takes 4.1 off the list in `simulate.py`'s. The third is a proxy that accepts each attempt
  and closes it, with no refusal row. There, one outage also became four, with 100% "got in".
- **An outage that hits under a tenth of the day's devices gets no verdict.** 2,000 devices each had
  an everyday loss, and 190 then made five exact retries together. That was "too few retries to
  say", and the list of versions that never spread out was "none".
- **Slow refusals hide a crowd.** With exact waits, and refusals that take from 0 to 2 seconds, the
  same 2,000 devices made five waves, and CROWDS was "none".

### Also noticed
- A leap second is read as the second after it. Rows from the two are then mixed, which gave one
  device a loss that it never had.
- 2,000 devices that retry every 50ms for 55 seconds (3.7 million rows) take under a second, but 19
  seconds with `--window 30s`.
