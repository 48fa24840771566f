// Holds of layers that don't wait. Those of layers that do are in holds_with_waits.tests.

import layers { Layer, NextFrame }
import ./helpers { Property, State, Widget, control_of, expect_frame, expect_settles, layer }
import ./samples { blockable_button, new_button, new_checkbox }

test "a state with a hold of 0ms lets go at once" {
  var button = new_button()
  button.set(:hovered, true, 0ms)
  button.set(:hovered, false, 0ms)
  expect button.frame(0ms).next == :settled
}

fn tapped(length: Duration) -> Widget {
  var button = new_button()
  button.set(:pressed, true, 0ms)
  button.set(:pressed, false, length)
  button
}

test "a brief press is held, and needs no frames until its hold ends" {
  var button = tapped(each(0ms, 5ms))
  expect button.frame(20ms).number(:size) == -50.0
  expect button.frame(40ms).next == :at(100ms)
  expect_frame(edit button, 100ms, :size, :number(-100.0), :soon)
  expect button.frame(180ms).next == :settled
}

test "a hold ends on time even if no frame is drawn then" {
  var button = tapped(5ms)
  expect button.frame(140ms).number(:size) == -50.0
}

test "a long press lets go at once" {
  var button = tapped(1s)
  expect button.frame(1020ms).number(:size) == -75.0
}

test "a second tap is held too, with no flicker between them" {
  var button = tapped(5ms)
  again = each(60ms, 100ms)
  button.set(:pressed, true, again)
  button.set(:pressed, false, again + 5ms)
  expect_frame(edit button, 110ms, :size, :number(-100.0), :at(again + 100ms))
}

test "a release and a press at one instant start the hold again" {
  var button = tapped(50ms)
  button.set(:pressed, true, 50ms)
  button.set(:pressed, false, 60ms)
  expect button.frame(60ms).next == :at(150ms)
}

test "a key that repeats doesn't extend the hold" {
  var button = new_button()
  button.set(:pressed, true, 0ms)
  button.set(:pressed, true, 50ms)
  button.set(:pressed, false, 60ms)
  expect button.frame(60ms).next == :at(100ms)
}

test "a hold doesn't keep out a higher state" {
  var button = tapped(5ms)
  button.set(:disabled, true, 50ms)
  expect button.frame(50ms).number(:size) == 0.0
}

// The tap lasts from 1ms to 4ms.
fn tapped_between_frames(pressed: Layer<State, Property>) -> Widget {
  var button = control_of([(:size, :number(0.0))], [pressed])
  button.set(:pressed, true, 1ms)
  button.set(:pressed, false, 4ms)
  button
}

test "a tap between two frames is seen if its layer has a hold" {
  var button = tapped_between_frames(Layer {
    ..layer(:pressed, [(:size, :number(100.0))], 50ms, 150ms),
    hold: 100ms,
  })

  expect button.frame(16ms).number(:size) == 30.0
  expect_frame(edit button, 51ms, :size, :number(100.0), :at(101ms))
  expect button.frame(176ms).number(:size) == 50.0
  expect_settles(edit button, 251ms, :size, :number(0.0))
}

test "a tap between two frames is never seen if its layer's hold is 0ms" {
  var button = tapped_between_frames(layer(:pressed, [(:size, :number(100.0))], 50ms, 150ms))
  expect_frame(edit button, 16ms, :size, :number(0.0), :settled)
}

test "a tap is never seen if the app stalls for its hold and its leaving" {
  var button = tapped_between_frames(Layer {
    ..layer(:pressed, [(:size, :number(100.0))], 50ms, 150ms),
    hold: 200ms,
  })

  expect_frame(edit button, 351ms, :size, :number(0.0), :settled)
}

test "a tap that disables its own button is seen in full" {
  var button = blockable_button()
  button.set(:pressed, true, 0ms)
  button.set(:pressed, false, 0ms)
  button.set(:disabled, true, 0ms)
  expect_frame(edit button, 25ms, :scale, :number(95.0), :soon)
  expect_frame(edit button, 60ms, :scale, :number(90.0), :at(150ms))
  expect_frame(edit button, 200ms, :scale, :number(95.0), :soon)
  expect_settles(edit button, 250ms, :scale, :number(100.0))
}

test "a tap just after the button is disabled isn't seen, even at the same instant" {
  var button = blockable_button()
  button.set(:disabled, true, 0ms)
  button.set(:pressed, true, 0ms)
  button.set(:pressed, false, 0ms)
  for time in [0ms, 25ms, 59ms] { expect button.frame(time).number(:scale) == 100.0 }
  expect_settles(edit button, 60ms, :scale, :number(100.0))
}

test "a hold asks for a frame while its state is still on, and lifting a block starts no hold" {
  var button = blockable_button()
  button.set(:pressed, true, 0ms)
  button.set(:disabled, true, 20ms)
  expect_frame(edit button, 80ms, :scale, :number(90.0), :at(150ms))
  expect_settles(edit button, 250ms, :scale, :number(100.0))

  button.set(:disabled, false, 300ms)
  button.set(:pressed, false, 320ms)
  expect_frame(edit button, 320ms, :scale, :number(96.0), :soon)
  expect_frame(edit button, 340ms, :scale, :number(98.0), :soon)
  expect_settles(edit button, 360ms, :scale, :number(100.0))
}

test "a blocked press doesn't extend an earlier hold, even if the block is lifted at once" {
  var button = blockable_button()
  button.set(:pressed, true, 0ms)
  button.set(:pressed, false, 5ms)
  button.set(:disabled, true, 100ms)
  button.set(:pressed, true, 100ms)
  button.set(:disabled, false, 100ms)
  button.set(:pressed, false, 110ms)
  expect_frame(edit button, 110ms, :scale, :number(90.0), :at(150ms))
}

test "a key that repeats after a block is lifted starts no hold" {
  var button = blockable_button([:disabled])
  button.set(:pressed, true, 0ms)
  button.set(:disabled, false, 10ms)
  button.set(:pressed, true, 20ms)
  button.set(:pressed, false, 60ms)
  expect_settles(edit button, 160ms, :scale, :number(100.0))
}

test "a tap that checks its own box is seen in the look that it began with" {
  // Either order will do, since the other pressed layer isn't held.
  is_checked_first = each(false, true)
  var checkbox = new_checkbox()
  checkbox.set(:pressed, true, 0ms)
  if is_checked_first { checkbox.set(:checked, true, 5ms) }
  checkbox.set(:pressed, false, 5ms)
  checkbox.set(:checked, true, 5ms)
  expect_frame(edit checkbox, 10ms, :shade, :number(10.0), :soon)
  expect_frame(edit checkbox, 20ms, :shade, :number(20.0), :at(100ms))
  expect_frame(edit checkbox, 130ms, :shade, :number(35.0), :soon)
  expect_settles(edit checkbox, 160ms, :shade, :number(50.0))
}

test "a box that's checked while it's still pressed shows the higher layer until the release" {
  var checkbox = new_checkbox()
  checkbox.set(:pressed, true, 0ms)
  checkbox.set(:checked, true, 5ms)
  expect_frame(edit checkbox, 25ms, :shade, :number(80.0), :at(100ms))

  checkbox.set(:pressed, false, 30ms)
  expect_frame(edit checkbox, 90ms, :shade, :number(20.0), :at(100ms))
}

test "each of a state's layers has its own hold" {
  var checkbox = new_checkbox([:checked])
  for time in [0ms, 70ms] {
    checkbox.set(:pressed, true, time)
    checkbox.set(:pressed, false, time + 5ms)
    checkbox.set(:checked, time > 0ms, time + 5ms)
  }

  expect_frame(edit checkbox, 80ms, :shade, :number(80.0), :at(100ms))
  expect_frame(edit checkbox, 160ms, :shade, :number(20.0), :at(170ms))
  expect_settles(edit checkbox, 230ms, :shade, :number(50.0))
}

test "only a layer's own state starts its hold, and not one that it needs" {
  (state, need, shade, next) = each(
    (State.pressed, State.checked, 30.0, NextFrame.soon),
    (State.checked, State.pressed, 0.0, NextFrame.settled),
  )

  held = Layer {
    ..layer(state, [(:shade, :number(100.0))], 50ms, 50ms),
    needs: [need],
    hold: 200ms,
  }

  var checkbox = control_of([(:shade, :number(0.0))], [held], [:checked])
  checkbox.set(:pressed, true, 1ms)
  checkbox.set(:pressed, false, 4ms)
  expect_frame(edit checkbox, 16ms, :shade, :number(shade), next)
}
