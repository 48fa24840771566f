// The rules that need no model, tried on colors, curves, and numbers and times of any size.

import colors
import layers { Control, Design, Frame, Layer, Length, Number, Timing, Value }

type State = low | middle | high
type Property = size | fill
type Plan { size: Number?, fill: [u8; 4]?, enter: Timing, leave: Timing, hold: Length }
type Change { wait: Duration, state: State, is_on: Bool }

fn color(bytes: [u8; 4]) -> Value {
  :color(colors.rgb(bytes[0], bytes[1], bytes[2]).with_alpha(bytes[3]))
}

fn control_of(plans: [Plan; 3]) -> Control<State, Property> {
  declared = State.all.map(state => {
    plan = plans[Int(state)]
    var sets = List<(Property, Value)>()
    if plan.size is some(size) { sets.push((:size, :number(size))) }
    if plan.fill is some(fill) { sets.push((:fill, color(fill))) }
    Layer { state, sets, enter: plan.enter, leave: plan.leave, hold: plan.hold }
  })

  design = Design.new([(:size, :number(1.0)), (:fill, color([0; 4]))], declared) catch _ {
    panic("the design is sound")
  }

  Control.new(design, 0ms)
}

test "no change makes a value jump, unless that state sets it by a timing of no length" (
  plans: [Plan; 3],
  changes: List<Change>,
) {
  var control = control_of(plans), now = 0ms
  for change in changes {
    now += change.wait  // It may go back.
    before = control.frame(now)
    control.set(change.state, change.is_on, now)
    after = control.frame(now)

    plan = plans[Int(change.state)]
    is_instant = (if change.is_on { plan.enter } else { plan.leave }).duration == 0ms
    expect after.number(:size) == before.number(:size) or (is_instant and plan.size is not none)
    expect after.color(:fill) == before.color(:fill) or (is_instant and plan.fill is not none)
  }
}

test "the frame rate has no effect on the values" (plans: [Plan; 3], changes: List<Change>) {
  var often = control_of(plans), seldom = control_of(plans), now = 0ms
  for change in changes {
    next = now + change.wait.abs()
    if (next - now) / 3 > 0ms { _ = often.frame(now + (next - now) / 3) }
    now = next
    often.set(change.state, change.is_on, now)
    seldom.set(change.state, change.is_on, now)
  }

  expect often.frame(now + 1us) == seldom.frame(now + 1us)
}

test "nothing changes before the frame that's asked for" (plans: [Plan; 3], changes: List<Change>) {
  var control = control_of(plans), now = 0ms
  for change in changes {
    now += change.wait.abs()
    control.set(change.state, change.is_on, now)
    frame = control.frame(now)

    var later = copy control
    match frame.next {
      :soon => {}
      :at(time) => expect time > now and later.frame(time - 1us) == frame
      :settled => expect later.frame(now + 24h) == frame
    }
  }
}

type Milliseconds = Int where 0 <= it <= 1000

// How much red, green and blue a color adds to what's behind it, and then its alpha.
fn light_of(frame: Frame<Property>) -> List<F64> {
  fill = frame.color(:fill)
  alpha = F64(fill.alpha())
  [fill.red(), fill.green(), fill.blue()].map(channel => F64(channel) * alpha / 255.0) + [alpha]
}

// The model measures a reversal as the code does. This needs no measure: if both timings are linear
// and equally long, the way back is the way out in reverse.
test "a reversal retraces the way that it came" (
  sizes: [Number; 2],
  fills: [[u8; 4]; 2],
  times: [Milliseconds; 2],
) {
  steady = Timing(1s, :linear)
  layer = Layer<State, Property> {
    state: :low,
    sets: [(:size, :number(sizes[1])), (:fill, color(fills[1]))],
    enter: steady,
    leave: steady,
  }

  design = Design.new([(:size, :number(sizes[0])), (Property.fill, color(fills[0]))], [layer])
  (passed, turned) = (min(times[0], times[1]) * 1ms, max(times[0], times[1]) * 1ms)

  var control = Control.new(design, 0ms)
  control.set(:low, true, 0ms)
  going = control.frame(passed)
  control.set(:low, false, turned)
  returning = control.frame(turned + (turned - passed))

  // A reversal's length is rounded to a microsecond, and the smallest floats are too coarse to mix.
  slack = max(sizes[0].abs(), sizes[1].abs()) * 2e-6 + 1e-320
  expect (returning.number(:size) - going.number(:size)).abs() <= slack

  // Rounding to bytes moves a light by up to 1 in each of the two frames and at the turn. It also
  // moves the turn along the way, by up to 3.5 for the four together.
  for i, light in light_of(going) { expect light_of(returning)[i].is_near(light, 6.5) }
}
