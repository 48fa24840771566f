// The edges of the rules: brief taps, stalls, changes at one instant, and wrong clocks.

import layers { Control, Design, Layer, Length, Timing }

type State = hovered | pressed | loading | disabled
type Property = size

fn layer(state: State, size: F64, enter: Length, leave: Length) -> Layer<State, Property> {
  Layer {
    state,
    sets: [(:size, :number(size))],
    enter: Timing(enter, :linear),
    leave: Timing(leave, :linear),
    hold: 0ms,
  }
}

fn control_of(declared: [Layer<State, Property>]) -> Control<State, Property> {
  Control.new(Design<State, Property>.new([(:size, :number(0.0))], declared), 0ms)
}

fn tapped(pressed: Layer<State, Property>) -> Control<State, Property> {
  var button = control_of([pressed])
  button.set(:pressed, true, 1ms)
  button.set(:pressed, false, 4ms)
  button
}

test "a tap between two frames is seen if its layer has a hold" {
  var button = tapped(Layer { ..layer(:pressed, 100.0, 50ms, 150ms), hold: 100ms })
  expect button.frame(16ms).number(:size) == 30.0

  held = button.frame(51ms)
  expect held.number(:size) == 100.0 and held.next == :at(101ms)
  expect button.frame(176ms).number(:size) == 50.0
  expect button.frame(250ms).next == :soon

  frame = button.frame(251ms)
  expect frame.number(:size) == 0.0 and frame.next == :settled
}

test "a tap between two frames is never seen if its layer's hold is 0ms" {
  var button = tapped(layer(:pressed, 100.0, 50ms, 150ms))
  frame = button.frame(16ms)
  expect frame.number(:size) == 0.0 and frame.next == :settled
}

test "a tap is never seen if the app stalls for its hold and its leaving" {
  var button = tapped(Layer { ..layer(:pressed, 100.0, 50ms, 150ms), hold: 200ms })
  frame = button.frame(351ms)
  expect frame.number(:size) == 0.0 and frame.next == :settled
}

test "an interruption starts from the value for its moment, and not from the last frame's" {
  var button = control_of([layer(:hovered, 100.0, 100ms, 100ms)])
  button.set(:hovered, true, 0ms)
  expect button.frame(25ms).number(:size) == 25.0
  button.set(:hovered, false, 75ms)
  expect button.frame(75ms).number(:size) == 75.0
}

test "a frame between two changes at one instant makes them count as two" {
  draws_between = each(false, true)
  var button = control_of([layer(:loading, 100.0, 0ms, 0ms), layer(:disabled, 100.0, 400ms, 0ms)])
  button.set(:loading, true, 0ms)
  button.set(:loading, false, 1s)
  if draws_between { _ = button.frame(1s) }
  button.set(:disabled, true, 1s)
  expect button.frame(1100ms).number(:size) == if draws_between { 25.0 } else { 100.0 }
}

test "a return to the previous target takes its full time if the value never turns round" {
  var button = control_of([layer(:hovered, 100.0, 1s, 1s), layer(:pressed, 1000.0, 1s, 100ms)])
  button.set(:hovered, true, 0ms)
  button.set(:pressed, true, 10ms)
  button.set(:pressed, false, 11ms)
  expect button.frame(11ms).number(:size).is_near(2.0, 0.01)
  expect button.frame(61ms).number(:size).is_near(51.0, 0.01)
  expect button.frame(110ms).next == :soon and button.frame(111ms).next == :settled
}

test "a return to an older target takes its full time, even if the value turns round" {
  var button = control_of([layer(:hovered, 100.0, 1s, 1s), layer(:pressed, 200.0, 1s, 1s)])
  button.set(:hovered, true, 0ms)
  button.set(:pressed, true, 10ms)
  button.set(:pressed, false, 20ms)
  button.set(:hovered, false, 20ms)
  expect button.frame(1019ms).next == :soon and button.frame(1020ms).next == :settled
}

test "one time that's far ahead stops a control until the clock catches up" {
  var button = control_of([layer(:hovered, 100.0, 100ms, 100ms)])
  button.set(:hovered, true, 1h)
  frame = button.frame(30m)
  expect frame.number(:size) == 0.0 and frame.next == :soon
  expect button.frame(1h + 50ms).number(:size) == 50.0
}

test "one time that's far ahead finishes what was moving, and no later hold ends" {
  pressed = Layer { ..layer(:pressed, 200.0, 0ms, 0ms), hold: 100ms }
  var button = control_of([layer(:hovered, 100.0, 100ms, 100ms), pressed])
  button.set(:hovered, true, 0ms)
  _ = button.frame(1h)
  expect button.frame(10ms).number(:size) == 100.0

  button.set(:pressed, true, 20ms)
  button.set(:pressed, false, 25ms)
  frame = button.frame(30m)
  expect frame.number(:size) == 200.0 and frame.next == :at(1h + 100ms)
}
