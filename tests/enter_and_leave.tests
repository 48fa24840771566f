// Whose timing a property takes when it passes from one layer to another.

import colors
import ./helpers { expect_frame, expect_settles }
import ./samples { new_button, new_checkbox }

test "a state enters and leaves by its own timings" {
  var button = new_button()
  button.set(:hovered, true, 1s)
  expect button.frame(1s).next == :soon
  expect button.frame(1025ms).number(:size) == 25.0
  expect button.frame(1100ms).next == :settled

  button.set(:hovered, false, 2s)
  expect button.frame(2050ms).number(:size) == 75.0
}

test "a state that's uncovered returns by the timing of the one that left" {
  var button = new_button([:hovered, :disabled])
  button.set(:disabled, false, 0ms)
  frame = button.frame(50ms)
  expect frame.number(:size) == 50.0 and frame.color(:fill) == colors.rgb(50, 50, 150)
}

test "a combined layer enters and leaves by its own timings, whichever state changed" {
  var checkbox = new_checkbox([:hovered])
  checkbox.set(:checked, true, 0ms)
  expect_frame(edit checkbox, 20ms, :shade, :number(35.0), :soon)
  expect_settles(edit checkbox, 40ms, :shade, :number(60.0))

  checkbox.set(:hovered, false, 100ms)
  expect_frame(edit checkbox, 140ms, :shade, :number(55.0), :soon)
  expect_settles(edit checkbox, 180ms, :shade, :number(50.0))
}
