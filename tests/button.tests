// One button, used as an app would use it.

import colors
import layers { Control, Curve, Design, Layer, Timing, Value }
import sim
import tasks
import ./helpers { Property, State, layer }
import ./samples { gray, new_button }

test "a button starts settled in the states that it's given" {
  var button = new_button([:disabled, :focused])
  frame = button.frame(0ms)
  expect frame.values == [(:size, :number(0.0)), (:ring, :number(8.0)), (:fill, :color(gray))]
  expect frame.next == :settled
}

test "a state enters and leaves by its own timings" {
  var button = new_button()
  button.set(:hovered, true, 1s)
  expect button.frame(1s).next == :soon
  expect button.frame(1025ms).number(:size) == 25.0
  expect button.frame(1100ms).next == :settled

  button.set(:hovered, false, 2s)
  expect button.frame(2050ms).number(:size) == 75.0
}

test "a state that's uncovered returns by the timing of the one that left" {
  var button = new_button([:hovered, :disabled])
  button.set(:disabled, false, 0ms)
  frame = button.frame(50ms)
  expect frame.number(:size) == 50.0 and frame.color(:fill) == colors.rgb(50, 50, 150)
}

test "a state that's covered moves nothing" {
  var button = new_button([:disabled])
  button.set(:hovered, true, 0ms)
  expect button.frame(0ms).next == :settled
}

test "a higher state interrupts from the value on screen, and other properties carry on" {
  var button = new_button()
  button.set(:focused, true, 0ms)
  button.set(:pressed, true, 200ms)
  expect button.frame(200ms).number(:size) == 50.0
  expect button.frame(220ms).number(:size) == -25.0
  expect button.frame(300ms).number(:ring) == 6.0
}

test "an instant state leaves the properties that it doesn't set on their way" {
  var button = new_button()
  button.set(:focused, true, 0ms)
  button.set(:disabled, true, 100ms)
  frame = button.frame(100ms)
  expect frame.values == [(:size, :number(0.0)), (:ring, :number(2.0)), (:fill, :color(gray))]
  expect button.frame(200ms).number(:ring) == 4.0
}

test "a new winner with the same value restarts nothing, but gives the timing for leaving" {
  var button = new_button()
  button.set(:hovered, true, 0ms)
  button.set(:focused, true, 50ms)
  expect button.frame(75ms).number(:size) == 75.0

  button.set(:hovered, false, 1s)
  button.set(:focused, false, 2s)
  expect button.frame(2200ms).number(:size) == 75.0
}

test "changes at one instant count as one" {
  var button = new_button()
  button.set(:hovered, true, 0ms)
  button.set(:hovered, false, 50ms)
  button.set(:focused, true, 50ms)
  expect button.frame(75ms).number(:size) == 75.0
}

test "an event that's older than the last frame starts from that frame" {
  var button = new_button()
  _ = button.frame(50ms)
  button.set(:hovered, true, 25ms)
  expect button.frame(25ms).number(:size) == 0.0
  expect button.frame(75ms).number(:size) == 25.0
}

test "a state with no layer changes nothing" {
  var button = new_button()
  before = button.frame(0ms)
  button.set(:dragged, true, 0ms)
  expect button.frame(10ms) == before
}

test "reading a property as the wrong kind panics" {
  sim.allow_panics(2)
  var button = new_button()
  frame = button.frame(0ms)
  expect tasks.isolated(() => frame.number(:fill)) fails _
  expect tasks.isolated(() => frame.color(:size)) fails _
}

test "a control's states and properties can be Text" {
  hover = Layer<Text, Text> {
    state: "hover",
    sets: [("width", :number(100.0))],
    enter: Timing(100ms, :linear),
    leave: Timing(200ms, :linear),
    hold: 0ms,
  }

  named = Design<Text, Text>.new([("height", :number(7.0)), ("width", :number(0.0))], [hover])
  var control = Control.new(named, 0ms, ["hover"])
  control.set("hover", false, 0ms)
  control.set("Hover", true, 0ms)  // This is another state, which has no layer.
  frame = control.frame(50ms)
  expect frame.number("width") == 75.0 and frame.number("height") == 7.0
}

fn sized(size: F64) -> Value { :number(size) }

fn lasting(duration: Duration) -> Timing { Timing(duration) }

fn bent(height: F64) -> Curve { Curve { x1: 0.3, y1: height, x2: 0.6, y2: 1.0 } }

fn held(hold: Duration) -> Layer<State, Property> {
  Layer { ..layer(:pressed, [], 0ms, 0ms), hold }
}

test "a bad number, timing, curve or hold panics before it gets into a design" {
  sim.allow_panics(6)
  for size in [F64.infinity(), 0.0 / 0.0] { expect tasks.isolated(() => sized(size)) fails _ }
  for height in [-0.01, 1.01] { expect tasks.isolated(() => bent(height)) fails _ }
  for duration in [-1us] {
    expect tasks.isolated(() => lasting(duration)) fails _
    expect tasks.isolated(() => held(duration)) fails _
  }
}
