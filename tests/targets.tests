// Which layer gives each property its target, and that an unchanged target restarts nothing.

import layers { Layer }
import ./helpers { control_of, expect_frame, expect_settles, layer }
import ./samples { gray, new_button }

test "a button starts settled in the states that it's given" {
  var button = new_button([:disabled, :focused])
  frame = button.frame(0ms)
  expect frame.values == [(:size, :number(0.0)), (:ring, :number(8.0)), (:fill, :color(gray))]
  expect frame.next == :settled
}

test "a state that's covered moves nothing" {
  var button = new_button([:disabled])
  button.set(:hovered, true, 0ms)
  expect button.frame(0ms).next == :settled
}

test "a layer that names more states doesn't outrank one that's declared later" {
  combined = Layer { ..layer(:focused, [(:ring, :number(4.0))], 100ms, 100ms), needs: [:keyboard] }
  plain = layer(:focused, [(:ring, :number(1.0))], 0ms, 0ms)
  var field = control_of([(:ring, :number(0.0))], [combined, plain], [:focused, :keyboard])
  expect_frame(edit field, 0ms, :ring, :number(1.0), :settled)
}

test "a new winner with the same value restarts nothing, but gives the timing for leaving" {
  var button = new_button()
  button.set(:hovered, true, 0ms)
  button.set(:focused, true, 50ms)
  expect button.frame(75ms).number(:size) == 75.0

  button.set(:hovered, false, 1s)
  button.set(:focused, false, 2s)
  expect button.frame(2200ms).number(:size) == 75.0
}

test "a state with no layer changes no target" {
  var button = new_button()
  before = button.frame(0ms)
  button.set(:dragged, true, 0ms)
  expect button.frame(10ms) == before
}

test "a tap isn't seen if its layer sets the target that's already there, even with a hold" {
  var item = control_of(
    [(:shade, :number(0.0))],
    [
      layer(:selected, [(:shade, :number(100.0))], 2s, 2s),
      Layer { ..layer(:pressed, [(:shade, :number(100.0))], 50ms, 50ms), hold: 150ms },
    ],
  )

  item.set(:selected, true, 0ms)
  item.set(:pressed, true, 20ms)
  item.set(:pressed, false, 25ms)
  expect_frame(edit item, 100ms, :shade, :number(5.0), :soon)
  expect_frame(edit item, 500ms, :shade, :number(25.0), :soon)
}

test "a timing of 0ms doesn't jump to the target that a property already has" {
  var button = control_of(
    [(:shade, :number(0.0))],
    [
      layer(:hovered, [(:shade, :number(100.0))], 1s, 1s),
      layer(:disabled, [(:shade, :number(0.0))], 0ms, 0ms),
    ],
    [:hovered],
  )

  button.set(:hovered, false, 0ms)
  button.set(:disabled, true, 10ms)
  expect_frame(edit button, 500ms, :shade, :number(50.0), :soon)
  expect_settles(edit button, 1s, :shade, :number(0.0))
}
