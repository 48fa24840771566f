// A card that's dragged while it's still lifting for a hover. Only what turns round is hurried.

import colors
import layers { Control, Design, Frame, Layer, Timing, Value }

type State = hovered | dragged
type Property = lift | shadow | fill

// The hover starts at 0ms and the drag at 80ms.
fn dragged_until(dropped: Duration, shadow: F64 = 0.0) -> Control<State, Property> {
  design = Design<State, Property>.new(
    [(:lift, :number(0.0)), (:shadow, :number(0.0))],
    [
      Layer {
        state: :hovered,
        sets: [(:lift, :number(10.0))],
        enter: Timing(400ms, :linear),
        leave: Timing(400ms, :linear),
        hold: 0ms,
      },
      Layer {
        state: :dragged,
        sets: [(:lift, :number(102.0)), (:shadow, :number(shadow))],
        enter: Timing(1s, :linear),
        leave: Timing(200ms, :linear),
        hold: 0ms,
      },
    ],
  )

  var card = Control.new(design, 0ms)
  card.set(:hovered, true, 0ms)
  card.set(:dragged, true, 80ms)
  card.set(:dragged, false, dropped)
  card
}

fn shows(frame: Frame<Property>, property: Property, expected: F64) -> Bool {
  frame.number(property).is_near(expected, 1e-9)
}

// Checks that the card is still moving just before this time, and then returns its settled frame.
fn settled_at(edit card: Control<State, Property>, time: Duration) -> Frame<Property> {
  expect card.frame(time - 1us).next == :soon
  frame = card.frame(time)
  expect frame.next == :settled
  frame
}

test "a lift that goes on rising takes the whole timing" {
  var card = dragged_until(100ms)
  expect shows(card.frame(100ms), :lift, 4.0)
  expect shows(card.frame(114ms), :lift, 4.42)
  expect shows(card.frame(200ms), :lift, 7.0)
  expect settled_at(edit card, 300ms).number(:lift) == 10.0
}

test "a lift that has passed the hover's turns round, and is shortened" {
  var card = dragged_until(390ms)
  expect shows(card.frame(390ms), :lift, 33.0)
  expect shows(card.frame(415ms), :lift, 21.5)
  expect settled_at(edit card, 440ms).number(:lift) == 10.0
}

test "a lift that turns round for an older target takes the whole timing" {
  var card = dragged_until(100ms)
  card.set(:hovered, false, 100ms)
  expect shows(card.frame(200ms), :lift, 2.0)
  expect settled_at(edit card, 300ms).number(:lift) == 0.0
}

test "the shadow turns round, though the lift doesn't" {
  var card = dragged_until(100ms, shadow: 50.0)
  expect shows(card.frame(100ms), :shadow, 1.0)
  expect shows(card.frame(102ms), :shadow, 0.5)
  frame = card.frame(104ms)
  expect frame.number(:shadow) == 0.0 and shows(frame, :lift, 4.12)
}

fn color(css: Str) -> Value { :color(colors.parse(css) else panic("not a color")) }

// The hover starts at 0ms, and the drag lasts from 40ms to 52ms.
fn filled(hovered: Str, dragged: Str) -> Control<State, Property> {
  design = Design<State, Property>.new(
    [(:fill, color("#000000"))],
    [
      Layer {
        state: :hovered,
        sets: [(:fill, color(hovered))],
        enter: Timing(200ms, :linear),
        leave: Timing(200ms, :linear),
        hold: 0ms,
      },
      Layer {
        state: :dragged,
        sets: [(:fill, color(dragged))],
        enter: Timing(200ms, :linear),
        leave: Timing(210ms, :linear),
        hold: 0ms,
      },
    ],
  )

  var card = Control.new(design, 0ms)
  card.set(:hovered, true, 0ms)
  card.set(:dragged, true, 40ms)
  card.set(:dragged, false, 52ms)
  card
}

test "a gray that goes on lightening takes the whole timing" {
  var card = filled("#141414", "#686868")
  expect "{card.frame(52ms).color(:fill)}" == "#0a0a0a"
  expect "{card.frame(157ms).color(:fill)}" == "#0f0f0f"
  expect "{settled_at(edit card, 262ms).color(:fill)}" == "#141414"
}

test "a color takes the whole timing if any channel goes on the same way" {
  // The red turns round, but the blue is still on its way to the hover's.
  var card = filled("#000014", "#ff0014")
  _ = settled_at(edit card, 262ms)
}
