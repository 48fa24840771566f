// The edges of the rules: brief taps, stalls, changes at one instant, and wrong clocks.

import layers { Layer }
import ./helpers { control_of, expect_frame, layer }

test "an interruption starts from the value for its moment, and not from the last frame's" {
  var button =
    control_of([(:size, :number(0.0))], [layer(:hovered, [(:size, :number(100.0))], 100ms, 100ms)])
  button.set(:hovered, true, 0ms)
  expect button.frame(25ms).number(:size) == 25.0
  button.set(:hovered, false, 75ms)
  expect button.frame(75ms).number(:size) == 75.0
}

test "a frame between two changes at one instant makes them count as two" {
  draws_between = each(false, true)
  var button = control_of(
    [(:size, :number(0.0))],
    [
      layer(:loading, [(:size, :number(100.0))], 0ms, 0ms),
      layer(:disabled, [(:size, :number(100.0))], 400ms, 0ms),
    ],
  )
  button.set(:loading, true, 0ms)
  button.set(:loading, false, 1s)
  if draws_between { _ = button.frame(1s) }
  button.set(:disabled, true, 1s)
  expect button.frame(1100ms).number(:size) == if draws_between { 25.0 } else { 100.0 }
}

test "one time that's far ahead stops a control until the clock catches up" {
  var button =
    control_of([(:size, :number(0.0))], [layer(:hovered, [(:size, :number(100.0))], 100ms, 100ms)])
  button.set(:hovered, true, 1h)
  expect_frame(edit button, 30m, :size, :number(0.0), :soon)
  expect button.frame(1h + 50ms).number(:size) == 50.0
}

test "one time that's far ahead finishes what was moving, and no later hold ends" {
  pressed = Layer { ..layer(:pressed, [(:size, :number(200.0))], 0ms, 0ms), hold: 100ms }
  var button = control_of(
    [(:size, :number(0.0))],
    [layer(:hovered, [(:size, :number(100.0))], 100ms, 100ms), pressed],
  )
  button.set(:hovered, true, 0ms)
  _ = button.frame(1h)
  expect button.frame(10ms).number(:size) == 100.0

  button.set(:pressed, true, 20ms)
  button.set(:pressed, false, 25ms)
  expect_frame(edit button, 30m, :size, :number(200.0), :at(1h + 100ms))
}
