// The rules that need no model, tried on colors, curves, and numbers and times of any size.

import layers { Control, Design, Layer, Length, Number, Timing, Value }
import ./helpers { rgba }

type State = low | middle | high
type Property = size | fill

type Plan {
  size: Number?,
  fill: [u8; 4]?,
  enter: Timing,
  leave: Timing,
  hold: Length,
  wait: Length?,
}

type Change { pause: Duration, state: State, is_on: Bool }

fn control_of(plans: [Plan; 3]) -> Control<State, Property> {
  declared = State.all.map(state => {
    plan = plans[Int(state)]
    var sets = List<(Property, Value)>()
    if plan.size is some(size) { sets.push((:size, :number(size))) }
    if plan.fill is some(fill) { sets.push((:fill, :color(rgba(fill)))) }
    Layer {
      state,
      sets,
      enter: plan.enter,
      leave: plan.leave,
      hold: plan.hold,
      wait: plan.wait else 0ms,
    }
  })

  design = Design.new([(:size, :number(1.0)), (:fill, :color(rgba([0; 4])))], declared) catch _ {
    panic("the design is sound")
  }

  Control.new(design, 0ms)
}

test "no change makes a value jump, unless that state sets it by a timing of no length" (
  plans: [Plan; 3],
  changes: List<Change>,
) {
  var control = control_of(plans), now = 0ms
  for change in changes {
    now += change.pause  // It may go back.
    before = control.frame(now)
    control.set(change.state, change.is_on, now)
    after = control.frame(now)

    plan = plans[Int(change.state)]

    // A press that's released during its wait enters then, for its hold.
    may_enter = change.is_on or ((plan.wait else 0ms) > 0ms and plan.hold > 0ms)
    is_instant = (may_enter and plan.enter.duration == 0ms)
      or (not change.is_on and plan.leave.duration == 0ms)
    expect after.number(:size) == before.number(:size) or (is_instant and plan.size is not none)
    expect after.color(:fill) == before.color(:fill) or (is_instant and plan.fill is not none)
  }
}

// No frame is drawn between two changes at one instant, since any there would keep them apart.
test "the frame rate has no effect on the values" (plans: [Plan; 3], changes: List<Change>) {
  var often = control_of(plans), seldom = control_of(plans), now = 0ms
  for change in changes {
    next = now + change.pause.abs()
    if (next - now) / 3 > 0ms { _ = often.frame(now + (next - now) / 3) }
    now = next
    often.set(change.state, change.is_on, now)
    seldom.set(change.state, change.is_on, now)
  }

  expect often.frame(now + 1us) == seldom.frame(now + 1us)
}

test "nothing changes before the frame that's asked for" (plans: [Plan; 3], changes: List<Change>) {
  var control = control_of(plans), now = 0ms
  for change in changes {
    now += change.pause.abs()
    control.set(change.state, change.is_on, now)
    frame = control.frame(now)

    var later = copy control
    match frame.next {
      :soon => {}
      :at(time) => expect time > now and later.frame(time - 1us) == frame
      :settled => expect later.frame(now + 24h) == frame
    }
  }
}
