import colors
import ./tests/helpers { rgba }
import ./values { Fraction }

const steady = Timing(100ms, :linear)

// Goes from 0 to 100, between 0ms and 100ms.
fn rising() -> Transition {
  var transition = Transition.at_rest(:number(0.0), 0ms)
  transition.head_for(:number(100.0), steady, 0ms)
  transition
}

test "it runs from its start to its target, and stays there" {
  expect rising().value_at(0ms) == :number(0.0)
  expect rising().value_at(25ms) == :number(25.0)
  expect rising().value_at(1h) == :number(100.0)
  expect rising().is_over(100ms) and not rising().is_over(100ms - 1us)
}

test "an interruption continues from the current value" {
  var transition = rising()
  transition.head_for(:number(250.0), steady, 50ms)
  expect transition.value_at(50ms) == :number(50.0)
  expect transition.value_at(100ms) == :number(150.0)
}

test "the same target doesn't restart it, even with another timing" {
  var transition = rising()
  transition.head_for(:number(100.0), Timing(5s), 50ms)
  expect transition == rising()
}

test "a timing of no length arrives at once" {
  var transition = rising()
  transition.head_for(:number(7.0), Timing(0ms), 50ms)
  expect transition.value_at(50ms) == :number(7.0) and transition.is_over(50ms)
}

test "it stops if it's already at its new target" {
  var transition = rising()
  transition.head_for(:number(50.0), steady, 50ms)
  expect transition.is_over(50ms)
}

fn duration_after(turns: [(F64, Duration)]) -> Duration {
  var transition = rising()
  for (target, now) in turns { transition.head_for(:number(target), steady, now) }
  transition.timing.duration
}

test "a reversal takes the share of the time that it has of the way" {
  expect duration_after([(0.0, 25ms)]) == 25ms
  expect duration_after([(0.0, 1s)]) == 100ms
}

test "a reversal can be reversed" { expect duration_after([(0.0, 50ms), (100.0, 60ms)]) == 60ms }

test "a third target takes its full time" { expect duration_after([(10.0, 25ms)]) == 100ms }

test "going back to a target that was never reached isn't rushed" {
  expect duration_after([(200.0, 10ms), (100.0, 10ms)]) == 100ms
}

test "a value that's past both targets takes its full time" {
  expect duration_after([(40.0, 50ms), (0.0, 50ms), (40.0, 50ms)]) == 100ms
}

test "a value that's short of its previous target turns round if it was being taken away" {
  expect duration_after([(0.0, 50ms), (100.0, 50ms)]) == 50ms
}

fn Transition.is_near(self, now: Duration, expected: F64) -> Bool {
  @value_at(now) is :number(number) and number.is_near(expected, 1e-3)
}

// Halfway through its time, CSS's ease-in has covered 0.315357 of the way.
test "a transition follows its easing" {
  var transition = Transition.at_rest(:number(0.0), 0ms)
  transition.head_for(:number(100.0), Timing(100ms, :ease_in), 1s)
  expect transition.is_near(1050ms, 31.5357)
}

test "a shortened reversal follows the whole of its own easing" {
  var transition = rising()
  transition.head_for(:number(0.0), Timing(100ms, :ease_in), 40ms)
  expect transition.timing == Timing(40ms, :ease_in)
  expect transition.is_near(60ms, 40.0 * (1.0 - 0.315357))
}

test "a color's reversal is shortened, whichever channel moves" {
  black = colors.rgb(0, 0, 0)
  other =
    each(colors.rgb(200, 0, 0), colors.rgb(0, 200, 0), colors.rgb(0, 0, 200), black.with_alpha(55))

  var transition = Transition.at_rest(:color(black), 0ms)
  transition.head_for(:color(other), steady, 0ms)
  transition.head_for(:color(black), steady, 25ms)
  expect transition.timing.duration == 25ms
}

test "a color that comes straight back always turns round" (
  a: [u8; 4],
  b: [u8; 4],
  progress: Fraction,
) {
  from = Value.color(rgba(a))
  to = Value.color(rgba(b))
  expect values.mix(from, to, progress).turns_round(to, from)
}

// The model's numbers are small, and its timings are short.
test "a reversal is shortened at any scale" {
  far = each(1e-300, 1.0, F64.max_value())
  length = each(4us, 1s, 24h * 365)

  var transition = Transition.at_rest(:number(-far), 0ms)
  transition.head_for(:number(far), Timing(length, :linear), 0ms)
  transition.head_for(:number(-far), Timing(length, :linear), length / 4)
  expect transition.timing.duration == length / 4
}
