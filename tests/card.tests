// A card that's dragged while it's still lifting for a hover. Only what turns round is hurried.

import ./helpers { Widget, color, control_of, expect_frame, expect_settles, layer }

// The hover starts at 0ms and the drag at 80ms.
fn dragged_until(dropped: Duration, shadow: F64 = 0.0) -> Widget {
  var card = control_of(
    [(:lift, :number(0.0)), (:shadow, :number(0.0))],
    [
      layer(:hovered, [(:lift, :number(10.0))], 400ms, 400ms),
      layer(:dragged, [(:lift, :number(102.0)), (:shadow, :number(shadow))], 1s, 200ms),
    ],
  )

  card.set(:hovered, true, 0ms)
  card.set(:dragged, true, 80ms)
  card.set(:dragged, false, dropped)
  card
}

test "a lift that goes on rising takes the whole timing" {
  var card = dragged_until(100ms)
  expect_frame(edit card, 100ms, :lift, :number(4.0), :soon)
  expect_frame(edit card, 114ms, :lift, :number(4.42), :soon)
  expect_frame(edit card, 200ms, :lift, :number(7.0), :soon)
  expect_settles(edit card, 300ms, :lift, :number(10.0))
}

test "a lift that has passed the hover's turns round, and is shortened" {
  var card = dragged_until(390ms)
  expect_frame(edit card, 390ms, :lift, :number(33.0), :soon)
  expect_frame(edit card, 415ms, :lift, :number(21.5), :soon)
  expect_settles(edit card, 440ms, :lift, :number(10.0))
}

test "a lift that turns round for an older target takes the whole timing" {
  var card = dragged_until(100ms)
  card.set(:hovered, false, 100ms)
  expect_frame(edit card, 200ms, :lift, :number(2.0), :soon)
  expect_settles(edit card, 300ms, :lift, :number(0.0))
}

test "the shadow turns round, though the lift doesn't" {
  var card = dragged_until(100ms, shadow: 50.0)
  expect_frame(edit card, 100ms, :shadow, :number(1.0), :soon)
  expect_frame(edit card, 102ms, :shadow, :number(0.5), :soon)
  expect_frame(edit card, 104ms, :shadow, :number(0.0), :soon)
  expect_frame(edit card, 104ms, :lift, :number(4.12), :soon)
}

// The hover starts at 0ms, and the drag lasts from 40ms to 52ms.
fn filled(hovered: Str, dragged: Str) -> Widget {
  var card = control_of(
    [(:fill, color("#000000"))],
    [
      layer(:hovered, [(:fill, color(hovered))], 200ms, 200ms),
      layer(:dragged, [(:fill, color(dragged))], 200ms, 210ms),
    ],
  )

  card.set(:hovered, true, 0ms)
  card.set(:dragged, true, 40ms)
  card.set(:dragged, false, 52ms)
  card
}

test "a gray that goes on lightening takes the whole timing" {
  var card = filled("#141414", "#686868")
  expect_frame(edit card, 52ms, :fill, color("#0a0a0a"), :soon)
  expect_frame(edit card, 157ms, :fill, color("#0f0f0f"), :soon)
  expect_settles(edit card, 262ms, :fill, color("#141414"))
}

test "a color takes the whole timing if any channel goes on the same way" {
  // The red turns round, but the blue is still on its way to the hover's.
  var card = filled("#000014", "#ff0014")
  expect_settles(edit card, 262ms, :fill, color("#000014"))
}
