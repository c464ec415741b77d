// Plays devices' attempts against a made-up server. Times run from when the server went down.
import ./bursts { Window }
import ./episodes { Span }

pub type Elapsed = Duration where it >= 0s
pub type Limit = Int where it >= 1

// It refuses everything until `down` has passed, and then lets in `admit` devices in any window.
pub data Server { down: Span, admit: Limit?, window: Window }

// A device gives up once it has been refused this often.
const max_refusals = 1000

// How the replay ended for one device. If it has no time of getting in, it gave up.
pub data Fate { device: Size, attempts: Int, got_in: Elapsed? }

// What a device does next: the attempt with this number, or for 0, its start.
type Turn { at: Elapsed, device: Size, attempt: Int }

fn Turn.is_before(self, other: Turn) -> Bool { (@at, @device) < (other.at, other.device) }

// How many devices got in during the window that begins at this microsecond.
spec fn let_in_from(fates: [Fate], from: Int, window: Window) -> Int {
  fates.count(fate => fate.got_in is some(at) and from <= at.micros() < from + window.micros())
}

// Returns the devices' fates, in the order that they met them. A device is a position in `starts`,
// and the lower goes first in a tie. `wait` is asked how long a device waits before the attempt
// with some number, and `on_attempt` is told of each attempt, in order.
pub fn play(
  starts: [Elapsed],
  server: Server,
  wait: fn(Size, Int) -> Elapsed,
  on_attempt: fn(Size, Elapsed),
) -> List<Fate> {
  // Nobody gets in while the server is down, and no window has more than its limit.
  claim every fate in result {
    if fate.got_in is some(at) { at >= server.down }
  }

  claim if server.admit is some(limit) {
    every from: Int { let_in_from(result, from, server.window) <= limit }
  }

  // Every device gets in once, or gives up at its thousandth refusal.
  claim terminates
  claim result.size == starts.size
  claim every device in 0..starts.size { result.count(fate => fate.device == device) == 1 }
  claim every fate in result {
    1 <= fate.attempts <= 1000 and (fate.got_in is not none or fate.attempts == 1000)
  }

  first_turns =
    List.filled_by(starts.size, device => Turn { at: starts[device], device, attempt: 0 })
  var turns = Heap.of(first_turns, (a, b) => a.is_before(b))
  var fates = List<Fate>(), admitted = List<Elapsed>()
  while turns.pop((a, b) => a.is_before(b)) is some(turn) {
    // Each device either has a fate or is waiting for one turn, and its turns run out.
    decreases turns.items().sum(each => max_refusals + 1 - each.attempt)
    invariant every each in turns.items() { 0 <= each.attempt <= max_refusals }
    invariant fates.size + turns.size == starts.size
    invariant every each in 0..starts.size {
      fates.count(fate => fate.device == each) + turns.items().count(other => other.device == each)
        == 1
    }

    // Time never runs backward.
    invariant is_heap(turns.items(), (a, b) => a.is_before(b))
    invariant admitted.sorted((a, b) => a < b)
    invariant every time in admitted {
      every each in turns.items() { time <= each.at }
    }

    // `admitted` mirrors the fates, so a device that's let in leaves no window over the limit.
    invariant every from: Int {
      let_in_from(fates, from, server.window)
        == admitted.count(time => from <= time.micros() < from + server.window.micros())
    }

    Turn { at, device, attempt } = turn
    if attempt > 0 { on_attempt(device, at) }
    if attempt > 0 and server.lets_in(at, admitted) {
      admitted.push(at)
      fates.push(Fate { device, attempts: attempt, got_in: at })
    } else if attempt == max_refusals {
      fates.push(Fate { device, attempts: attempt, got_in: none })
    } else {
      next = Turn { at: at + wait(device, attempt + 1), device, attempt: attempt + 1 }
      turns.push(next, (a, b) => a.is_before(b))
    }
  }

  fates
}

// `admitted` has the times at which devices have got in so far, in order.
fn Server.lets_in(self, at: Elapsed, admitted: [Elapsed]) -> Bool {
  proved require admitted.sorted((a, b) => a < b), every time in admitted { time <= at }

  // Once it's back, it only refuses a device if its limit got in less than a window earlier.
  claim result
    == (at >= @down
      and if @admit is some(limit) { admitted.count(time => at - time < @window) < limit })

  if at < @down { return false }
  limit = @admit else return true
  admitted.size < limit or at - admitted[admitted.size - limit] >= @window
}
