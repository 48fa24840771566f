// Layers that have both a wait and a hold. The example is a list row whose highlight waits, so that
// a touch which becomes a scroll won't light it.

import layers { Layer, Length, NextFrame }
import ./helpers { Property, State, Widget, control_of, expect_frame, layer }

fn highlight() -> Layer<State, Property> {
  Layer {
    ..layer(:pressed, [(:shade, :number(100.0))], 50ms, 50ms),
    blocked_by: [:scrolling],
    hold: 150ms,
    wait: 100ms,
  }
}

// The row is pressed at 0ms.
fn pressed_row(pressed: Layer<State, Property>, states: [State] = []) -> Widget {
  var row = control_of([(:shade, :number(0.0))], [pressed], states)
  row.set(:pressed, true, 0ms)
  row
}

// The highlight enters at this time, and stays for the whole of its hold.
fn expect_held_from(edit row: Widget, start: Duration) {
  expect_frame(edit row, start + 25ms, :shade, :number(50.0), :soon)
  expect_frame(edit row, start + 50ms, :shade, :number(100.0), :at(start + 150ms))
  expect_frame(edit row, start + 150ms, :shade, :number(100.0), :soon)
  expect_frame(edit row, start + 200ms, :shade, :number(0.0), :settled)
}

test "a touch that becomes a scroll never lights the row" {
  var row = pressed_row(highlight())
  if each(false, true) {
    for is_on in [false, true] { row.set(:pressed, is_on, 30ms) }
  }

  row.set(:scrolling, true, 40ms)
  for time in [40ms, 90ms] { expect_frame(edit row, time, :shade, :number(0.0), :settled) }
}

test "a need that goes off during the wait drops the press too" {
  var row = pressed_row(Layer { ..highlight(), needs: [:hovered], blocked_by: [] }, [:hovered])
  row.set(:hovered, false, 40ms)
  for time in [40ms, 90ms] { expect_frame(edit row, time, :shade, :number(0.0), :settled) }
}

test "a scroll that starts just as the wait ends doesn't cut the hold short" {
  var row = pressed_row(highlight())
  row.set(:scrolling, true, 100ms)
  expect_held_from(edit row, 100ms)
}

test "a release and then a scroll at one instant is a tap" {
  var row = pressed_row(highlight())
  row.set(:pressed, false, 30ms)
  row.set(:scrolling, true, 30ms)
  expect_held_from(edit row, 30ms)
}

test "a scroll and then a release at one instant is no tap" {
  var row = pressed_row(highlight())

  // It's the change that last ended the condition that decides, and not the first.
  if each(false, true) {
    for is_on in [false, true] { row.set(:pressed, is_on, 30ms) }
  }

  row.set(:scrolling, true, 30ms)
  row.set(:pressed, false, 30ms)
  expect_frame(edit row, 30ms, :shade, :number(0.0), :settled)
}

test "a scroll that comes and goes at one instant doesn't lose a tap" {
  released = each(40ms, 60ms)
  var row = pressed_row(highlight())
  for is_on in [true, false] { row.set(:scrolling, is_on, 40ms) }
  row.set(:pressed, false, released)
  expect_held_from(edit row, released)
}

test "a dropped press doesn't get its hold back when the scroll stops" {
  var row = pressed_row(highlight())
  row.set(:scrolling, true, 40ms)
  row.set(:scrolling, false, 50ms)
  expect_frame(edit row, 50ms, :shade, :number(0.0), :at(150ms))
  row.set(:pressed, false, 60ms)
  expect_frame(edit row, 60ms, :shade, :number(0.0), :settled)
}

// The row waits 300ms. It's tapped from 0ms to 10ms, and so is held until 160ms.
fn pressed_again(time: Duration) -> Widget {
  var row = pressed_row(Layer { ..highlight(), wait: 300ms })
  row.set(:pressed, false, 10ms)
  row.set(:pressed, true, time)
  row
}

test "a second press during a hold stays lit until it's released" {
  var row = pressed_again(100ms)
  for time in [100ms, 300ms] {
    expect_frame(edit row, time, :shade, :number(100.0), :settled)
  }

  row.set(:pressed, false, 410ms)
  expect_frame(edit row, 435ms, :shade, :number(50.0), :soon)
  expect_frame(edit row, 460ms, :shade, :number(0.0), :settled)
}

test "a second tap during a hold starts the hold again" {
  var row = pressed_again(100ms)
  row.set(:pressed, false, 110ms)
  expect_frame(edit row, 250ms, :shade, :number(100.0), :soon)
  expect_frame(edit row, 300ms, :shade, :number(0.0), :settled)
}

test "a second press waits once the hold is over, though the row is still fading out" {
  var row = pressed_again(160ms)
  expect_frame(edit row, 185ms, :shade, :number(50.0), :soon)
  expect_frame(edit row, 210ms, :shade, :number(0.0), :at(460ms))
}

// The row is held from 100ms to 250ms.
fn scrolled_during_hold() -> Widget {
  var row = pressed_row(highlight())
  row.set(:scrolling, true, 160ms)
  row.set(:scrolling, false, 200ms)
  row
}

test "a row that's unblocked during its hold stays lit" {
  var row = scrolled_during_hold()
  for time in [200ms, 275ms] {
    expect_frame(edit row, time, :shade, :number(100.0), :settled)
  }
}

test "lifting a block during a hold doesn't start the hold again" {
  var row = scrolled_during_hold()
  row.set(:pressed, false, 210ms)
  expect_frame(edit row, 210ms, :shade, :number(100.0), :at(250ms))
}

test "a release and a press at one instant only skip the wait if a frame comes between them" {
  draws_between = each(false, true)
  var row = pressed_row(highlight())
  row.set(:pressed, false, 30ms)
  if draws_between { _ = row.frame(30ms) }
  row.set(:pressed, true, 30ms)
  (shade, next) = if draws_between {
    (100.0, NextFrame.settled)
  } else {
    (0.0, NextFrame.at(100ms))
  }

  expect_frame(edit row, 80ms, :shade, :number(shade), next)
}

// This one waits 300ms, enters in 100ms and leaves in 200ms.
fn slow_highlight(hold: Length) -> Layer<State, Property> {
  Layer {
    ..layer(:pressed, [(:shade, :number(100.0))], 100ms, 200ms),
    blocked_by: [:scrolling],
    hold,
    wait: 300ms,
  }
}

test "a press that outlasts its wait is held from the end of the wait" {
  var row = pressed_row(slow_highlight(500ms))
  expect_frame(edit row, 100ms, :shade, :number(0.0), :at(300ms))
  row.set(:pressed, false, 310ms)
  expect_frame(edit row, 400ms, :shade, :number(100.0), :at(800ms))
  expect_frame(edit row, 1s, :shade, :number(0.0), :settled)
}

test "a press that outlasts its wait and its hold leaves at once" {
  var row = pressed_row(slow_highlight(500ms))
  expect_frame(edit row, 400ms, :shade, :number(100.0), :settled)
  row.set(:pressed, false, 900ms)
  expect_frame(edit row, 1s, :shade, :number(50.0), :soon)
}

test "a press that's blocked during its wait is dropped with its hold" {
  ended = each(0ms, 80ms, 300ms - 1us)
  var row = pressed_row(slow_highlight(150ms))
  row.set(:scrolling, true, ended)
  expect_frame(edit row, ended, :shade, :number(0.0), :settled)
}

test "a press that's released during its wait, or blocked as it ends, is held from that moment" {
  (state, is_on, ended) = each(
    (State.pressed, false, 0ms),
    (State.pressed, false, 80ms),
    (State.pressed, false, 300ms),
    (State.scrolling, true, 300ms),
  )

  var row = pressed_row(slow_highlight(150ms))
  row.set(state, is_on, ended)
  expect_frame(edit row, ended + 50ms, :shade, :number(50.0), :soon)
  expect_frame(edit row, ended + 100ms, :shade, :number(100.0), :at(ended + 150ms))
  expect_frame(edit row, ended + 350ms, :shade, :number(0.0), :settled)
}

test "off and on again at one instant doesn't bring a hold forward, or lose it" {
  (state, is_on) = each((State.pressed, false), (State.scrolling, true))
  time = each(0ms, 200ms)
  var row = pressed_row(slow_highlight(500ms))
  row.set(state, is_on, time)
  row.set(state, not is_on, time)
  expect_frame(edit row, 250ms, :shade, :number(0.0), :at(300ms))
  row.set(:pressed, false, 310ms)
  expect_frame(edit row, 400ms, :shade, :number(100.0), :at(800ms))
}

test "a wait that began when a block was lifted has no hold" {
  ended = each(80ms, 400ms)
  var row = control_of([(:shade, :number(0.0))], [slow_highlight(500ms)], [:pressed, :scrolling])
  row.set(:scrolling, false, 0ms)
  row.set(:pressed, false, ended)
  expect_frame(edit row, if ended < 300ms { ended } else { 600ms }, :shade, :number(0.0), :settled)
}

test "a new press during a hold doesn't wait, whether the hold or the wait is longer" {
  var row = pressed_row(slow_highlight(each(150ms, 500ms)))
  row.set(:pressed, false, 0ms)
  row.set(:pressed, true, 100ms)
  for time in [100ms, 400ms, 475ms] {
    expect_frame(edit row, time, :shade, :number(100.0), :settled)
  }
}
