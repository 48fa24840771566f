// Layers that wait before they show, and have no hold. Those with one are in
// holds_with_waits.tests.

import layers { Layer, NextFrame }
import ./helpers { Property, State, Widget, control_of, expect_frame, layer }

fn loading_layer() -> Layer<State, Property> {
  Layer {
    ..layer(:loading, [(:spinner, :number(100.0)), (:shade, :number(60.0))], 100ms, 200ms),
    blocked_by: [:disabled],
    wait: 300ms,
  }
}

fn button_of(declared: [Layer<State, Property>], states: [State] = []) -> Widget {
  control_of(
    [(:shade, :number(100.0)), (:tip, :number(0.0)), (:spinner, :number(0.0))],
    declared,
    states,
  )
}

fn save_button(states: [State] = []) -> Widget {
  hovered = layer(:hovered, [(:shade, :number(120.0))], 100ms, 100ms)
  focused = Layer { ..layer(:focused, [(:tip, :number(100.0))], 100ms, 100ms), wait: 500ms }
  button_of([hovered, focused, loading_layer()], states)
}

test "a layer enters when its wait ends, however late the first frame is" {
  var button = save_button()
  button.set(:loading, true, 0ms)
  if each(false, true) {
    for time in [0ms, 299ms] {
      expect_frame(edit button, time, :spinner, :number(0.0), :at(300ms))
    }
  }

  expect_frame(edit button, 350ms, :spinner, :number(50.0), :soon)
  expect_frame(edit button, 350ms, :shade, :number(80.0), :soon)
  expect_frame(edit button, 400ms, :spinner, :number(100.0), :settled)
  expect_frame(edit button, 400ms, :shade, :number(60.0), :settled)
}

test "a condition that doesn't outlast the wait is never seen" {
  ended = each(80ms, 300ms)
  var button = save_button()
  at_rest = button.frame(0ms)
  button.set(:loading, true, 0ms)
  button.set(:loading, false, ended)
  expect button.frame(ended) == at_rest and at_rest.next == :settled
}

test "a wait starts afresh after a break" {
  var button = save_button()
  button.set(:loading, true, 0ms)
  button.set(:loading, false, 200ms)
  button.set(:loading, true, 250ms)
  expect_frame(edit button, 250ms, :spinner, :number(0.0), :at(550ms))
  expect_frame(edit button, 600ms, :spinner, :number(50.0), :soon)
}

test "off and on again at one instant is no break, whichever state does it" {
  (state, is_on) = each((State.loading, false), (State.disabled, true))
  time = each(0ms, 200ms, 300ms, 320ms)
  var button = save_button()
  button.set(:loading, true, 0ms)
  button.set(state, is_on, time)
  button.set(state, not is_on, time)
  expect_frame(edit button, 350ms, :spinner, :number(50.0), :soon)
}

test "a frame between off and on at one instant makes it a break" {
  var button = save_button()
  button.set(:loading, true, 0ms)
  button.set(:loading, false, 200ms)
  expect_frame(edit button, 200ms, :spinner, :number(0.0), :settled)
  button.set(:loading, true, 200ms)
  expect_frame(edit button, 350ms, :spinner, :number(0.0), :at(500ms))
}

test "a frame between off and on at one instant restarts the wait, even if its time is earlier" {
  drawn = each(none, some(0ms), some(199ms))
  var button = save_button()
  button.set(:loading, true, 0ms)
  button.set(:loading, false, 200ms)
  if drawn is some(time) { _ = button.frame(time) }
  button.set(:loading, true, 200ms)
  if drawn is none {
    expect_frame(edit button, 350ms, :spinner, :number(50.0), :soon)
  } else {
    expect_frame(edit button, 350ms, :spinner, :number(0.0), :at(500ms))
  }
}

test "turning on a state that's already on doesn't extend its wait" {
  var button = save_button()
  for time in [0ms, 200ms] { button.set(:loading, true, time) }
  expect_frame(edit button, 200ms, :spinner, :number(0.0), :at(300ms))
}

test "a lower layer carries on while a higher one waits" {
  var button = save_button()
  button.set(:loading, true, 0ms)
  button.set(:hovered, true, 250ms)
  expect_frame(edit button, 275ms, :shade, :number(105.0), :soon)
  expect_frame(edit button, 300ms, :shade, :number(110.0), :soon)
  expect_frame(edit button, 350ms, :shade, :number(85.0), :soon)
  expect_frame(edit button, 400ms, :shade, :number(60.0), :settled)
}

test "leaving doesn't wait, and a layer that returns while it's fading out waits again" {
  returns = each(false, true)
  var button = save_button()
  button.set(:loading, true, 0ms)
  button.set(:loading, false, 350ms)
  if returns { button.set(:loading, true, 400ms) }
  expect_frame(edit button, 400ms, :spinner, :number(25.0), :soon)
  expect_frame(
    edit button,
    450ms,
    :spinner,
    :number(0.0),
    if returns { :at(700ms) } else { :settled },
  )
}

test "starting states don't wait, but a layer does when its block is lifted" {
  var button = save_button([:loading])
  expect_frame(edit button, 0ms, :spinner, :number(100.0), :settled)

  button.set(:disabled, true, 0ms)
  expect_frame(edit button, 100ms, :spinner, :number(50.0), :soon)
  expect_frame(edit button, 200ms, :spinner, :number(0.0), :settled)

  button.set(:disabled, false, 500ms)
  expect_frame(edit button, 500ms, :spinner, :number(0.0), :at(800ms))
  expect_frame(edit button, 850ms, :spinner, :number(50.0), :soon)
}

test "each layer has its own wait" {
  var button = save_button()
  button.set(:focused, true, 0ms)
  button.set(:loading, true, 50ms)
  expect button.frame(50ms).next == :at(350ms)
  expect_frame(edit button, 450ms, :spinner, :number(100.0), :at(500ms))
  expect_frame(edit button, 450ms, :tip, :number(0.0), :at(500ms))
  expect_frame(edit button, 550ms, :tip, :number(50.0), :soon)
  expect_frame(edit button, 600ms, :tip, :number(100.0), :settled)
}

test "a waiting layer asks for a frame even if a higher layer would hide it" {
  cover = layer(:hovered, [(:spinner, :number(7.0)), (:shade, :number(7.0))], 100ms, 100ms)
  var button = button_of([loading_layer(), cover], [:hovered])
  button.set(:loading, true, 0ms)
  expect_frame(edit button, 0ms, :spinner, :number(7.0), :at(300ms))
  expect_frame(edit button, 300ms, :spinner, :number(7.0), :settled)
}

test "a wait that starts with a late event counts from the control's own time" {
  var button = save_button()
  _ = button.frame(100ms)
  button.set(:loading, true, 40ms)
  expect button.frame(100ms).next == :at(400ms)
}

// Loading dims it at once, and shows its spinner after 300ms. It goes on at 0ms.
fn dimming_button() -> Widget {
  dim = layer(:loading, [(:shade, :number(60.0))], 100ms, 100ms)
  spin = Layer {
    ..layer(:loading, [(:shade, :number(40.0)), (:spinner, :number(100.0))], 100ms, 200ms),
    wait: 300ms,
  }

  var button = button_of([dim, spin])
  button.set(:loading, true, 0ms)
  button
}

test "a state can do one thing at once and another after a wait" {
  var button = dimming_button()
  for (time, shade, spinner, next) in [
    (100ms, 60.0, 0.0, NextFrame.at(300ms)),
    (350ms, 50.0, 50.0, NextFrame.soon),
    (400ms, 40.0, 100.0, NextFrame.settled),
  ] {
    expect_frame(edit button, time, :shade, :number(shade), next)
    expect_frame(edit button, time, :spinner, :number(spinner), next)
  }
}

test "a quick save dims its button, and never shows the spinner" {
  var button = dimming_button()
  button.set(:loading, false, 80ms)
  for (time, shade, next) in [(120ms, 84.0, NextFrame.soon), (160ms, 100.0, NextFrame.settled)] {
    expect_frame(edit button, time, :shade, :number(shade), next)
    expect button.frame(time).number(:spinner) == 0.0
  }
}
