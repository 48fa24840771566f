// Layers that need other states, or are blocked by them. What that does to a hold is in
// holds.tests.

import layers { Layer }
import ./helpers { Property, State, Widget, control_of, expect_frame, expect_settles, layer }
import ./samples { blockable_button }

test "a disabled button ignores a hover and a tap, and shows the hover once it's enabled" {
  var button = blockable_button([:disabled])
  for (state, is_on, time, drawn) in [
    (State.hovered, true, 0ms, 0ms),
    (State.pressed, true, 10ms, 12ms),
    (State.pressed, false, 15ms, 16ms),
  ] {
    button.set(state, is_on, time)
    expect_frame(edit button, drawn, :scale, :number(100.0), :settled)
    expect_frame(edit button, drawn, :opacity, :number(40.0), :settled)
  }

  button.set(:disabled, false, 50ms)
  expect_frame(edit button, 60ms, :scale, :number(101.0), :soon)
  expect_frame(edit button, 100ms, :scale, :number(105.0), :soon)
  expect_settles(edit button, 150ms, :scale, :number(110.0))
}

fn new_ring(
  ring: Layer<State, Property>,
  others: [Layer<State, Property>],
  states: [State],
) -> Widget {
  control_of([(:ring, :number(0.0)), (:scale, :number(100.0))], [ring] + others, states)
}

fn focus_ring() -> Layer<State, Property> { layer(:focused, [(:ring, :number(4.0))], 100ms, 100ms) }

test "a layer can need a state that has no layer" {
  var field = new_ring(Layer { ..focus_ring(), needs: [:keyboard] }, [], [])
  field.set(:focused, true, 0ms)
  for time in [0ms, 50ms] {
    expect_frame(edit field, time, :ring, :number(0.0), :settled)
  }

  field.set(:keyboard, true, 100ms)
  expect_frame(edit field, 150ms, :ring, :number(2.0), :soon)
  expect_settles(edit field, 200ms, :ring, :number(4.0))
}

test "starting states count toward a condition, and aren't held" {
  ring = Layer { ..focus_ring(), needs: [:keyboard], hold: each(0ms, 1s) }
  var field = new_ring(ring, [], [:keyboard, :focused, :keyboard])
  expect_frame(edit field, 0ms, :ring, :number(4.0), :settled)

  // It was given twice, but only has to be turned off once.
  field.set(:keyboard, false, 0ms)
  expect_settles(edit field, 100ms, :ring, :number(0.0))
}

test "a condition doesn't look at a hold" {
  pressed = Layer { ..layer(:pressed, [(:scale, :number(90.0))], 0ms, 0ms), hold: 1s }
  var needy = new_ring(Layer { ..focus_ring(), needs: [:pressed] }, [pressed], [:focused])
  var shy = new_ring(Layer { ..focus_ring(), blocked_by: [:pressed] }, [pressed], [:focused])
  for is_on in [true, false] {
    needy.set(:pressed, is_on, 0ms)
    shy.set(:pressed, is_on, 0ms)
  }

  expect_frame(edit needy, 500ms, :ring, :number(0.0), :at(1s))
  expect_frame(edit shy, 500ms, :ring, :number(4.0), :at(1s))
}

test "a press whose own layer is blocked still counts in another layer's condition" {
  pressed = Layer {
    ..layer(:pressed, [(:scale, :number(90.0))], 0ms, 0ms),
    blocked_by: [:disabled],
  }

  ring = Layer { ..focus_ring(), blocked_by: [:pressed] }
  var button = new_ring(ring, [pressed], [:focused, :disabled])
  button.set(:pressed, true, 0ms)
  expect_settles(edit button, 100ms, :ring, :number(0.0))
  expect button.frame(100ms).number(:scale) == 100.0
}
