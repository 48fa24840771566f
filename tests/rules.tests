// The rules that need no model, tried on colors, curves, and numbers and times of any size.

import layers { Control, Design, Frame, Layer, Length, Number, Timing, Value }
import ./helpers { rgba }

type State = low | middle | high
type Property = size | fill

type Plan {
  size: Number?,
  fill: [u8; 4]?,
  enter: Timing,
  leave: Timing,
  hold: Length,
  wait: Length?,
}

type Change { pause: Duration, state: State, is_on: Bool }

fn control_of(plans: [Plan; 3]) -> Control<State, Property> {
  declared = State.all.map(state => {
    plan = plans[Int(state)]
    var sets = List<(Property, Value)>()
    if plan.size is some(size) { sets.push((:size, :number(size))) }
    if plan.fill is some(fill) { sets.push((:fill, :color(rgba(fill)))) }
    Layer {
      state,
      sets,
      enter: plan.enter,
      leave: plan.leave,
      hold: plan.hold,
      wait: plan.wait else 0ms,
    }
  })

  design = Design.new([(:size, :number(1.0)), (:fill, :color(rgba([0; 4])))], declared) catch _ {
    panic("the design is sound")
  }

  Control.new(design, 0ms)
}

test "no change makes a value jump, unless that state sets it by a timing of no length" (
  plans: [Plan; 3],
  changes: List<Change>,
) {
  var control = control_of(plans), now = 0ms
  for change in changes {
    now += change.pause  // It may go back.
    before = control.frame(now)
    control.set(change.state, change.is_on, now)
    after = control.frame(now)

    plan = plans[Int(change.state)]

    // A press that's released during its wait enters then, for its hold.
    may_enter = change.is_on or ((plan.wait else 0ms) > 0ms and plan.hold > 0ms)
    is_instant = (may_enter and plan.enter.duration == 0ms)
      or (not change.is_on and plan.leave.duration == 0ms)
    expect after.number(:size) == before.number(:size) or (is_instant and plan.size is not none)
    expect after.color(:fill) == before.color(:fill) or (is_instant and plan.fill is not none)
  }
}

// No frame is drawn between two changes at one instant, since any there would keep them apart.
test "the frame rate has no effect on the values" (plans: [Plan; 3], changes: List<Change>) {
  var often = control_of(plans), seldom = control_of(plans), now = 0ms
  for change in changes {
    next = now + change.pause.abs()
    if (next - now) / 3 > 0ms { _ = often.frame(now + (next - now) / 3) }
    now = next
    often.set(change.state, change.is_on, now)
    seldom.set(change.state, change.is_on, now)
  }

  expect often.frame(now + 1us) == seldom.frame(now + 1us)
}

test "nothing changes before the frame that's asked for" (plans: [Plan; 3], changes: List<Change>) {
  var control = control_of(plans), now = 0ms
  for change in changes {
    now += change.pause.abs()
    control.set(change.state, change.is_on, now)
    frame = control.frame(now)

    var later = copy control
    match frame.next {
      :soon => {}
      :at(time) => expect time > now and later.frame(time - 1us) == frame
      :settled => expect later.frame(now + 24h) == frame
    }
  }
}

type Milliseconds = Int where 0 <= it <= 1000

// How much red, green and blue a color adds to what's behind it, and then its alpha.
fn light_of(frame: Frame<Property>) -> List<F64> {
  fill = frame.color(:fill)
  alpha = F64(fill.alpha())
  [fill.red(), fill.green(), fill.blue()].map(channel => F64(channel) * alpha / 255.0) + [alpha]
}

// The model measures a reversal as the code does. This needs no measure: if both timings are linear
// and equally long, the way back is the way out in reverse.
test "a reversal retraces the way that it came" (
  sizes: [Number; 2],
  fills: [[u8; 4]; 2],
  times: [Milliseconds; 2],
) {
  steady = Timing(1s, :linear)
  layer = Layer<State, Property> {
    state: :low,
    sets: [(:size, :number(sizes[1])), (:fill, :color(rgba(fills[1])))],
    enter: steady,
    leave: steady,
    hold: 0ms,
  }

  design =
    Design.new([(:size, :number(sizes[0])), (Property.fill, :color(rgba(fills[0])))], [layer])
  (passed, turned) = (min(times[0], times[1]) * 1ms, max(times[0], times[1]) * 1ms)

  var control = Control.new(design, 0ms)
  control.set(:low, true, 0ms)
  going = control.frame(passed)
  control.set(:low, false, turned)
  returning = control.frame(turned + (turned - passed))

  // A reversal's length is rounded to a microsecond, and the smallest floats are too coarse to mix.
  slack = max(sizes[0].abs(), sizes[1].abs()) * 2e-6 + 1e-320
  expect (returning.number(:size) - going.number(:size)).abs() <= slack

  // Rounding to bytes moves a light by up to 1 in each of the two frames and at the turn. It also
  // moves the turn along the way, by up to 3.5 for the four together.
  for i, light in light_of(going) { expect light_of(returning)[i].is_near(light, 6.5) }
}

type Shade = Int where 0 <= it <= 255
type Midway = Int where 1 <= it <= 999

// A size and a gray set out for the low state, and then the high one comes and goes. Which way
// they move is read from the frames, and not worked out from their targets.
test "only a value that's seen to turn round is hurried, and it always is" (
  shades: [Shade; 3],
  pauses: [Midway; 2],
) {
  settings = shades.map(shade => {
    gray = Value.color(rgba([u8(shade), u8(shade), u8(shade), 255]))
    sets: List<(Property, Value)> = [(:size, :number(F64(shade))), (:fill, gray)]
    sets
  })

  // They're tried one at a time, since a frame's `next` speaks for all of its properties.
  position = each(0, 1)
  steady = Timing(1s, :linear)
  declared = [(State.low, 1), (:high, 2)].map(((state, index)) => {
    Layer { state, sets: [settings[index][position]], enter: steady, leave: steady, hold: 0ms }
  })

  var control = Control.new(Design.new(settings[0], declared), 0ms)
  control.set(:low, true, 0ms)
  control.set(:high, true, pauses[0] * 1ms)
  turned = (pauses[0] + pauses[1]) * 1ms
  var undisturbed = copy control
  control.set(:high, false, turned)

  shade_in = [control.frame(turned), undisturbed.frame(1h)].map(frame => shade_of(frame, position))
  is_hurried = control.frame(turned + 1s - 1us).next == :settled
  was_going = shade_in[1] - shade_in[0]
  goes = shade_of(control.frame(1h), position) - shade_in[0]

  if was_going * goes > 0.0 and shades[1] != shades[2] { expect not is_hurried }

  // If it has all but arrived, the time that it saves rounds to less than a microsecond.
  if was_going * goes < 0.0 and was_going.abs() >= 0.001 { expect is_hurried }
}

fn shade_of(frame: Frame<Property>, position: Int) -> F64 {
  if position == 0 { frame.number(:size) } else { F64(frame.color(:fill).red()) }
}
