// What the tests build their controls with, and how they check a frame.

import colors { Color }
import layers { Control, Design, Layer, Length, NextFrame, Timing, Value }

pub type State =
  | hovered
  | focused
  | pressed
  | disabled
  | dragged
  | checked
  | selected
  | keyboard
  | loading
  | scrolling

pub type Property =
  | shade
  | size
  | scale
  | opacity
  | ring
  | tip
  | spinner
  | lift
  | shadow
  | fill
  | glow
  | width
  | height

pub type Settings = List<(Property, Value)>
pub type Widget = Control<State, Property>

pub fn color(css: Str) -> Value { :color(colors.parse(css) else panic("not a color")) }

pub fn rgba(bytes: [u8; 4]) -> Color {
  colors.rgb(bytes[0], bytes[1], bytes[2]).with_alpha(bytes[3])
}

// Its easings are linear, and it has no wait and a hold of 0ms.
pub fn layer(state: State, sets: Settings, enter: Length, leave: Length) -> Layer<State, Property> {
  Layer { state, sets, enter: Timing(enter, :linear), leave: Timing(leave, :linear), hold: 0ms }
}

// It starts at 0ms, settled in these states.
pub fn control_of(
  base: Settings,
  declared: [Layer<State, Property>],
  states: [State] = [],
) -> Widget {
  Control.new(Design.new(base, declared), 0ms, states)
}

// Draws a frame, and checks one of its values exactly, and when it wants the next.
pub fn expect_frame(
  edit widget: Widget,
  time: Duration,
  property: Property,
  value: Value,
  next: NextFrame,
) {
  frame = widget.frame(time)
  match value {
    :number(number) => expect frame.number(property) == number
    :color(fill) => expect frame.color(property) == fill
  }

  expect frame.next == next
}

// It settles at just this time, and no sooner.
pub fn expect_settles(edit widget: Widget, time: Duration, property: Property, value: Value) {
  expect widget.frame(time - 1us).next == :soon
  expect_frame(edit widget, time, property, value, :settled)
}
