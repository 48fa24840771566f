// The edges of the rules: brief taps, stalls, changes at one instant, and wrong clocks.

import layers { Layer }
import ./helpers { Property, State, Widget, control_of, expect_frame, expect_settles, layer }

fn tapped(pressed: Layer<State, Property>) -> Widget {
  var button = control_of([(:size, :number(0.0))], [pressed])
  button.set(:pressed, true, 1ms)
  button.set(:pressed, false, 4ms)
  button
}

test "a tap between two frames is seen if its layer has a hold" {
  var button =
    tapped(Layer { ..layer(:pressed, [(:size, :number(100.0))], 50ms, 150ms), hold: 100ms })
  expect button.frame(16ms).number(:size) == 30.0
  expect_frame(edit button, 51ms, :size, :number(100.0), :at(101ms))
  expect button.frame(176ms).number(:size) == 50.0
  expect_settles(edit button, 251ms, :size, :number(0.0))
}

test "a tap between two frames is never seen if its layer's hold is 0ms" {
  var button = tapped(layer(:pressed, [(:size, :number(100.0))], 50ms, 150ms))
  expect_frame(edit button, 16ms, :size, :number(0.0), :settled)
}

test "a tap is never seen if the app stalls for its hold and its leaving" {
  var button =
    tapped(Layer { ..layer(:pressed, [(:size, :number(100.0))], 50ms, 150ms), hold: 200ms })
  expect_frame(edit button, 351ms, :size, :number(0.0), :settled)
}

test "an interruption starts from the value for its moment, and not from the last frame's" {
  var button =
    control_of([(:size, :number(0.0))], [layer(:hovered, [(:size, :number(100.0))], 100ms, 100ms)])
  button.set(:hovered, true, 0ms)
  expect button.frame(25ms).number(:size) == 25.0
  button.set(:hovered, false, 75ms)
  expect button.frame(75ms).number(:size) == 75.0
}

test "a frame between two changes at one instant makes them count as two" {
  draws_between = each(false, true)
  var button = control_of(
    [(:size, :number(0.0))],
    [
      layer(:loading, [(:size, :number(100.0))], 0ms, 0ms),
      layer(:disabled, [(:size, :number(100.0))], 400ms, 0ms),
    ],
  )
  button.set(:loading, true, 0ms)
  button.set(:loading, false, 1s)
  if draws_between { _ = button.frame(1s) }
  button.set(:disabled, true, 1s)
  expect button.frame(1100ms).number(:size) == if draws_between { 25.0 } else { 100.0 }
}

test "one time that's far ahead stops a control until the clock catches up" {
  var button =
    control_of([(:size, :number(0.0))], [layer(:hovered, [(:size, :number(100.0))], 100ms, 100ms)])
  button.set(:hovered, true, 1h)
  expect_frame(edit button, 30m, :size, :number(0.0), :soon)
  expect button.frame(1h + 50ms).number(:size) == 50.0
}

test "one time that's far ahead finishes what was moving, and no later hold ends" {
  pressed = Layer { ..layer(:pressed, [(:size, :number(200.0))], 0ms, 0ms), hold: 100ms }
  var button = control_of(
    [(:size, :number(0.0))],
    [layer(:hovered, [(:size, :number(100.0))], 100ms, 100ms), pressed],
  )
  button.set(:hovered, true, 0ms)
  _ = button.frame(1h)
  expect button.frame(10ms).number(:size) == 100.0

  button.set(:pressed, true, 20ms)
  button.set(:pressed, false, 25ms)
  expect_frame(edit button, 30m, :size, :number(200.0), :at(1h + 100ms))
}
