// An interrupted transition continues from the value on screen, and other properties carry on.

import ./generated { Change, Plan, planned_control }
import ./helpers { control_of, layer }
import ./samples { gray, new_button }

test "a higher state interrupts from the value on screen, and other properties carry on" {
  var button = new_button()
  button.set(:focused, true, 0ms)
  button.set(:pressed, true, 200ms)
  expect button.frame(200ms).number(:size) == 50.0
  expect button.frame(220ms).number(:size) == -25.0
  expect button.frame(300ms).number(:ring) == 6.0
}

test "an instant state leaves the properties that it doesn't set on their way" {
  var button = new_button()
  button.set(:focused, true, 0ms)
  button.set(:disabled, true, 100ms)
  frame = button.frame(100ms)
  expect frame.values == [(:size, :number(0.0)), (:ring, :number(2.0)), (:fill, :color(gray))]
  expect button.frame(200ms).number(:ring) == 4.0
}

test "an interruption starts from the value for its moment, and not from the last frame's" {
  var button =
    control_of([(:size, :number(0.0))], [layer(:hovered, [(:size, :number(100.0))], 100ms, 100ms)])
  button.set(:hovered, true, 0ms)
  expect button.frame(25ms).number(:size) == 25.0
  button.set(:hovered, false, 75ms)
  expect button.frame(75ms).number(:size) == 75.0
}

test "no change makes a value jump, unless that state sets it by a timing of no length" (
  plans: [Plan; 3],
  changes: List<Change>,
) {
  var control = planned_control(plans), now = 0ms
  for change in changes {
    now += change.pause  // It may go back.
    before = control.frame(now)
    control.set(change.state, change.is_on, now)
    after = control.frame(now)

    plan = plans[Int(change.state)]

    // A press that's released during its wait enters then, for its hold.
    may_enter = change.is_on or ((plan.wait else 0ms) > 0ms and plan.hold > 0ms)
    is_instant = (may_enter and plan.enter.duration == 0ms)
      or (not change.is_on and plan.leave.duration == 0ms)
    expect after.number(:size) == before.number(:size) or (is_instant and plan.size is not none)
    expect after.color(:fill) == before.color(:fill) or (is_instant and plan.fill is not none)
  }
}
