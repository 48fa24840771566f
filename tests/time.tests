// A control's time never goes back, whether an event comes late or a clock is wrong.

import layers { Layer, NextFrame }
import ./helpers { control_of, expect_frame, layer }
import ./samples { new_button }

test "an event that's older than the last frame starts from that frame" {
  var button = new_button()
  _ = button.frame(50ms)
  button.set(:hovered, true, 25ms)
  expect button.frame(25ms).number(:size) == 0.0
  expect button.frame(75ms).number(:size) == 25.0
}

test "one time that's far ahead stops a control until the clock catches up" {
  var button =
    control_of([(:size, :number(0.0))], [layer(:hovered, [(:size, :number(100.0))], 100ms, 100ms)])
  button.set(:hovered, true, 1h)
  expect_frame(edit button, 30m, :size, :number(0.0), :soon)
  expect button.frame(1h + 50ms).number(:size) == 50.0
}

test "one time that's far ahead finishes what was moving, and no later hold ends" {
  pressed = Layer { ..layer(:pressed, [(:size, :number(200.0))], 0ms, 0ms), hold: 100ms }
  var button = control_of(
    [(:size, :number(0.0))],
    [layer(:hovered, [(:size, :number(100.0))], 100ms, 100ms), pressed],
  )
  button.set(:hovered, true, 0ms)
  _ = button.frame(1h)
  expect button.frame(10ms).number(:size) == 100.0

  button.set(:pressed, true, 20ms)
  button.set(:pressed, false, 25ms)
  expect_frame(edit button, 30m, :size, :number(200.0), :at(1h + 100ms))
}

test "a state that no layer names still moves the control's time" {
  (is_dragged, shade, next) = each((true, 50.0, NextFrame.soon), (false, 100.0, NextFrame.settled))
  hovered = layer(:hovered, [(:shade, :number(100.0))], 100ms, 100ms)
  var button = control_of([(:shade, :number(0.0))], [hovered])
  if is_dragged { button.set(:dragged, true, 500ms) }
  button.set(:hovered, true, 0ms)
  expect_frame(edit button, 550ms, :shade, :number(shade), next)
}

test "changes that are older than the last frame count as one instant, and don't break a wait" {
  (are_late, shade, next) = each((false, 0.0, NextFrame.at(585ms)), (true, 50.0, NextFrame.soon))
  loading = Layer { ..layer(:loading, [(:shade, :number(100.0))], 100ms, 100ms), wait: 300ms }
  var button = control_of([(:shade, :number(0.0))], [loading])
  button.set(:loading, true, 0ms)
  if are_late { _ = button.frame(290ms) }
  button.set(:loading, false, 275ms)
  button.set(:loading, true, 285ms)
  expect_frame(edit button, 350ms, :shade, :number(shade), next)
}
