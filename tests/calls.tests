// What the calls accept, and what makes them panic. Refused designs are in ../designs.tests.

import layers { Control, Curve, Design, Layer, Timing, Value }
import sim
import tasks
import ./helpers { Property, State, layer }
import ./samples { new_button }

test "a control's states and properties can be Text" {
  hover = Layer<Text, Text> {
    state: "hover",
    sets: [("width", :number(100.0))],
    enter: Timing(100ms, :linear),
    leave: Timing(200ms, :linear),
    hold: 0ms,
  }

  named = Design<Text, Text>.new([("height", :number(7.0)), ("width", :number(0.0))], [hover])
  var control = Control.new(named, 0ms, ["hover"])
  control.set("hover", false, 0ms)
  control.set("Hover", true, 0ms)  // This is another state, which has no layer.
  frame = control.frame(50ms)
  expect frame.number("width") == 75.0 and frame.number("height") == 7.0
}

test "reading a property as the wrong kind panics" {
  sim.allow_panics(2)
  var button = new_button()
  frame = button.frame(0ms)
  expect tasks.isolated(() => frame.number(:fill)) fails _
  expect tasks.isolated(() => frame.color(:size)) fails _
}

fn sized(size: F64) -> Value { :number(size) }

fn lasting(duration: Duration) -> Timing { Timing(duration) }

fn bent(height: F64) -> Curve { Curve { x1: 0.3, y1: height, x2: 0.6, y2: 1.0 } }

fn held(hold: Duration) -> Layer<State, Property> {
  Layer { ..layer(:pressed, [], 0ms, 0ms), hold }
}

test "a bad number, timing, curve or hold panics before it gets into a design" {
  sim.allow_panics(6)
  for size in [F64.infinity(), 0.0 / 0.0] { expect tasks.isolated(() => sized(size)) fails _ }
  for height in [-0.01, 1.01] { expect tasks.isolated(() => bent(height)) fails _ }
  for duration in [-1us] {
    expect tasks.isolated(() => lasting(duration)) fails _
    expect tasks.isolated(() => held(duration)) fails _
  }
}
