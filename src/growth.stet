// Infers the rule by which a version's retry delays grow.
//
// Each usual kind of backoff is fitted to the median delays by weighted least squares. The one that
// fits best wins, after a penalty for each number that it needs.
import ./rhythm { Step }
import ./wording { length }

pub type Shape = fixed | linear(increment: Duration) | exponential(factor: F64)

// A rule that's fitted to the delays. The delay is `start` before the retry numbered `from_retry`,
// and then grows until it's at `cap`.
pub data Curve { from_retry: Int, start: Duration, shape: Shape, cap: Duration? }

pub type Growth = curve(Curve) | irregular | unknown

pub fn Growth.words(self) -> Text {
  match self {
    :curve(curve) => curve.words()
    :irregular => "follows no usual backoff"
    :unknown => "too few retries to say how its delays grow"
  }
}

fn Curve.words(self) -> Text {
  var text = "waits {length(@start)}"
  match @shape {
    :fixed => {}
    :linear(increment) => text.add(", growing by {length(increment)}")
    :exponential(factor) => text.add(", growing x{(factor * 100.0).round() / 100.0}")
  }

  text.add(" each time")
  if @cap is some(cap) { text.add(", up to {length(cap)}") }
  if @from_retry > 1 { text.add(", from retry {@from_retry}") }
  text
}

// A cost is a sum of squared errors, each of which is counted in standard errors.
const cost_per_parameter = 6.0

type Fit { curve: Curve, cost: F64, parameters: Int }

pub fn infer(steps: [Step]) -> Growth {
  var fits = fits_for(steps)

  // Many apps treat the first retry specially, most often by making it at once.
  if steps.first()?.number == 1 {
    for fit in fits_for(steps[1..]) { fits.push(Fit { ..fit, parameters: fit.parameters + 1 }) }
  }

  // A rule with as many numbers as there are delays would fit anything.
  fits.retain(fit => {
    spare_steps = steps.size - fit.parameters
    spare_steps > 0 and fit.cost <= 9.0 + 3.0 * F64(spare_steps)
  })

  best = fits.min_by(fit => fit.cost + cost_per_parameter * F64(fit.parameters))
    else return if steps.size < 3 { :unknown } else { :irregular }
  :curve(best.curve)
}

fn fits_for(steps: [Step]) -> List<Fit> {
  first = steps.first() else return []
  all = sums_of(steps, :linear)
  start = Scale.linear.delay(all.mean()) else panic("a mean is within the range of its delays")
  curve = Curve { from_retry: first.number, start, shape: :fixed, cap: none }
  [Fit { curve, cost: all.level_cost(), parameters: 1 }]
    + growing_fits(steps, :logarithmic)
    + growing_fits(steps, :linear)
}

// Fits a rising line to the first steps and a cap to the rest, for each place that they could meet.
fn growing_fits(steps: [Step], scale: Scale) -> List<Fit> {
  all = sums_of(steps, scale)
  var fits = List<Fit>(), rising = Sums {}
  for index, step in steps {
    rising.add(step, scale)
    if index == 0 or not rising.slope() > 0.0 { continue }

    var cost = rising.line_cost(), cap: Duration? = none
    if steps.get(index + 1) is some(next) {
      capped = all.without(rising)
      if not rising.line_at(steps[index - 1].number) < capped.mean() < rising.line_at(next.number) {
        continue
      }

      // The last rising step may itself be above the cap.
      overshoot = max(rising.line_at(step.number) - capped.mean(), 0.0)
      cost += capped.level_cost() + scale.point(step).weight * overshoot * overshoot
      cap = scale.delay(capped.mean()) else continue
    }

    from_retry = steps[0].number
    start = scale.delay(rising.line_at(from_retry)) else continue
    shape = scale.shape(rising.slope()) else continue
    curve = Curve { from_retry, start, shape, cap }
    fits.push(Fit { curve, cost, parameters: if cap is none { 2 } else { 3 } })
  }

  fits
}

// Exponential growth is a straight line on the logarithmic scale.
type Scale = linear | logarithmic

type Point { y: F64, weight: F64 }

fn Scale.point(self, step: Step) -> Point {
  seconds = step.median.float_seconds()

  // A median is uncertain from sampling, and also by 3% and 25ms however many devices there are.
  sampling = step.middle_half.float_seconds() / F64(step.devices).sqrt()
  variance = sampling.powi(2) + (0.03 * seconds).powi(2) + 0.025.powi(2)
  match self {
    :linear => Point { y: seconds, weight: 1.0 / variance }
    :logarithmic => {
      positive = max(seconds, 0.05)  // A delay of nothing has no logarithm.
      Point { y: positive.ln(), weight: positive.powi(2) / variance }
    }
  }
}

// Returns none if a wild fit has left the range of a Duration, which rules that fit out. A line
// that's fitted to a delay of nothing may pass just below it.
fn Scale.delay(self, y: F64) -> Duration? {
  seconds = match self {
    :linear => max(y, 0.0)
    :logarithmic => y.exp()
  }

  Duration.from_float_seconds(seconds)
}

fn Scale.shape(self, slope: F64) -> Shape? {
  match self {
    :linear => :linear(try @delay(slope))
    :logarithmic => :exponential(slope.exp())
  }
}

// Weighted sums of some points, where x is the retry's number. They give a fit in constant time.
type Sums {
  weight: F64 = 0.0,
  x: F64 = 0.0,
  y: F64 = 0.0,
  xx: F64 = 0.0,
  xy: F64 = 0.0,
  yy: F64 = 0.0,
}

fn sums_of(steps: [Step], scale: Scale) -> Sums {
  var sums = Sums {}
  for step in steps { sums.add(step, scale) }
  sums
}

fn Sums.add(edit self, step: Step, scale: Scale) {
  Point { y, weight } = scale.point(step)
  x = F64(step.number)
  @weight += weight
  @x += weight * x
  @y += weight * y
  @xx += weight * x * x
  @xy += weight * x * y
  @yy += weight * y * y
}

fn Sums.without(self, part: Sums) -> Sums {
  Sums {
    weight: @weight - part.weight,
    x: @x - part.x,
    y: @y - part.y,
    xx: @xx - part.xx,
    xy: @xy - part.xy,
    yy: @yy - part.yy,
  }
}

fn Sums.mean(self) -> F64 { @y / @weight }
fn Sums.covariance(self) -> F64 { @xy - @x * @mean() }
fn Sums.slope(self) -> F64 { @covariance() / (@xx - @x * @x / @weight) }
fn Sums.line_at(self, retry: Int) -> F64 { @mean() + @slope() * (F64(retry) - @x / @weight) }
fn Sums.level_cost(self) -> F64 { @yy - @y * @mean() }
fn Sums.line_cost(self) -> F64 { @level_cost() - @slope() * @covariance() }
