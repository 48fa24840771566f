// How long a transition takes, and how its pace changes along the way.

import ./values { Fraction }

pub type Length = Duration where it >= 0ms

// The inner control points of a curve, as in CSS's cubic-bezier(x1, y1, x2, y2). Keeping y1 and y2
// within 0 and 1 means that no value overshoots its target.
pub data Curve { x1: Fraction, y1: Fraction, x2: Fraction, y2: Fraction }

pub type Easing = linear | ease | ease_in | ease_out | ease_in_out | bezier(Curve)

pub data Timing { duration: Length, easing: Easing }

pub fn Timing.new(duration: Length, easing: Easing = :ease) -> Timing {
  Timing { duration, easing }
}

// Returns the timing for a part of the way. It never shrinks to nothing, which would be a jump.
internal fn Timing.shortened(self, share: Fraction) -> Timing {
  claim result.duration <= @duration and (result.duration == 0ms) == (@duration == 0ms)
  claim result.easing == @easing

  // It's that share, to the nearest microsecond. A float can count every one of those in a year.
  claim if 0ms < @duration <= 24h * 365 {
    (F64(result.duration.micros()) - max(F64(@duration.micros()) * share, 1.0)).abs() <= 0.6
  }

  // Rounding doesn't give back all of the time that was saved.
  claim if 1ms <= @duration <= 24h * 365 and share <= 0.99 { result.duration < @duration }

  if @duration == 0ms { return self }

  full = @duration.micros()
  Timing((F64(full) * share).round().to_int_clamped(1, full) * 1us, @easing)
}

// Returns how much of the way has been covered once this much of the time has passed.
internal fn Easing.progress(self, time: Fraction) -> Fraction {
  match self {
    :linear => time
    :ease => Curve { x1: 0.25, y1: 0.1, x2: 0.25, y2: 1.0 }.height_at(time)
    :ease_in => Curve { x1: 0.42, y1: 0.0, x2: 1.0, y2: 1.0 }.height_at(time)
    :ease_out => Curve { x1: 0.0, y1: 0.0, x2: 0.58, y2: 1.0 }.height_at(time)
    :ease_in_out => Curve { x1: 0.42, y1: 0.0, x2: 0.58, y2: 1.0 }.height_at(time)
    :bezier(curve) => curve.height_at(time)
  }
}

// This many halvings leave an error far too small to see. Newton's method would need fewer steps,
// but stalls where a curve turns vertical.
const halvings = 24

fn Curve.height_at(self, x: Fraction) -> Fraction {
  if x == 0.0 or x == 1.0 { return x }

  var t = 0.5, step = 0.25
  for done in 0..halvings {
    invariant 0.0 <= step <= 0.25 and t.abs() <= 1.0 + F64(done)

    t += step.copysign(x - cubic(@x1, @x2, t))
    step /= 2.0
  }

  // Only rounding can take the curve out of this range.
  cubic(@y1, @y2, t).clamp(0.0, 1.0)
}

// One coordinate of the Bézier curve whose control points are 0, `first`, `second` and 1.
fn cubic(first: F64, second: F64, t: F64) -> F64 {
  rest = 1.0 - t
  3.0 * rest * t * (rest * first + t * second) + t * t * t
}
