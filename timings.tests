// The expected numbers were worked out separately, by Newton's method.
test "the curves are those of CSS" {
  expect Easing.linear.progress(0.3) == 0.3
  expect Easing.ease.progress(0.5).is_near(0.802403, 1e-6)
  expect Easing.ease_in.progress(0.5).is_near(0.315357, 1e-6)
  expect Easing.ease_out.progress(0.5).is_near(0.684643, 1e-6)
  expect Easing.ease_in_out.progress(0.25).is_near(0.129162, 1e-6)

  material = Easing.bezier(Curve { x1: 0.4, y1: 0.0, x2: 0.2, y2: 1.0 })
  expect material.progress(0.5).is_near(0.775561, 1e-6)
}

expect Timing(1s) == Timing { duration: 1s, easing: :ease }

test "a curve that turns vertical is followed" {
  steep = Easing.bezier(Curve { x1: 1.0, y1: 0.0, x2: 0.0, y2: 1.0 })
  expect steep.progress(0.5).is_near(0.5, 1e-4)
}

// De Casteljau's rule finds a point on a curve another way than `cubic` does.
fn coordinate(first: F64, second: F64, t: F64) -> F64 {
  var points = [0.0, first, second, 1.0]
  for count in reverse 1..4 {
    for i in 0..count { points[i] += (points[i + 1] - points[i]) * t }
  }

  points[0].clamp(0.0, 1.0)
}

test "any curve passes through its own points" (curve: Curve, t: Fraction) {
  progress = Easing.bezier(curve).progress(coordinate(curve.x1, curve.x2, t))
  expect progress.is_near(coordinate(curve.y1, curve.y2, t), 1e-4)
}

test "every easing goes from 0 to 1 without turning back" (
  easing: Easing,
  a: Fraction,
  b: Fraction,
) {
  expect easing.progress(0.0) == 0.0 and easing.progress(1.0) == 1.0
  expect easing.progress(min(a, b)) <= easing.progress(max(a, b)) + 1e-12
}

test "a shortened timing keeps its easing, and some of its length" {
  expect Timing(200ms, :ease_in).shortened(0.25) == Timing(50ms, :ease_in)
  expect Timing(200ms).shortened(0.0) == Timing(1us)
  expect Timing(0ms).shortened(0.5) == Timing(0ms)
}
