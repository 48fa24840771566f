// Laws about several calls, each stated on a function that makes them. This file is only here for
// its proofs, and the package's users can't import it.

import ./controls { Control }
import ./designs { Design }
import ./frames { Frame }
import ./timings { Length }

// A new control's first frame has the values of the states that it was given, and nothing moves.
pub fn start(design: Design<Int, Int>, states: [Int], now: Duration) -> Frame<Int> {
  spec given = design.met_by(states)

  claim result.next is :settled and result.values.size == design.base.size
  claim every position, (_, value) in result.values { design.is_target(position, given, value) }

  var control = Control.new(design, now, states)
  prove design.met_by(control.states_on) == given
  control.frame(now)
}

// A change of state leaves every value on screen where it was, unless it makes or breaks the
// condition of a layer that sets the property, and has a timing of 0ms in that direction. A layer
// that has a wait and a hold may also enter as its own state goes off.
pub fn interrupt(
  edit control: Control<Int, Int>,
  state: Int,
  is_on: Bool,
  now: Duration,
) -> (Frame<Int>, Frame<Int>) {
  claim result.0.values.size == control.design.base.size
  claim result.1.values.size == control.design.base.size
  claim every position, (property, _) in control.design.base {
    result.1.values[position] == result.0.values[position] or any layer in control.design.layers {
      layer.names(state)
        and layer.is_met_by(control.states_on) != layer.is_met_by((old control).states_on)
        and (layer.snaps(property, is_on != layer.blocked_by.has(state))
          or (layer.state == state
            and layer.wait > 0ms
            and layer.hold > 0ms
            and layer.snaps(property, true)))
    }
  }

  before = control.frame(now)
  spec drawn = control
  control.set(state, is_on, now)
  after = control.frame(now)
  proof controls.jumps_have_causes(drawn, control)
  (before, after)
}

// A press that comes and goes while it's blocked never shows, and asks for no frame. Whether it's
// still on or not, a frame is the same as if it had never come.
pub fn press_while_blocked(
  edit control: Control<Int, Int>,
  state: Int,
  calls: [Call],
  now: Duration,
) -> (Frame<Int>, Frame<Int>) {
  claim if (old control).design.blocks(state, (old control).states_on)
      and every call in calls { call.time <= now } {
    result.0 == result.1
  }

  var pressed = copy control
  make_calls(edit pressed, state, calls)
  (pressed.frame(now), control.frame(now))
}

// A change that only starts waits leaves every value on its way until the first of them ends.
pub fn start_waiting(
  edit control: Control<Int, Int>,
  state: Int,
  is_on: Bool,
  began: Duration,
  later: Duration,
) -> (Frame<Int>, Frame<Int>) {
  require control.now <= began <= later
  proved require every i, layer in control.design.layers {
    if layer.names(state) {
      not layer.is_met_by(control.states_on)
        and not control.is_active_at(i, began)
        and later < began + layer.wait
    }
  }

  claim result.0.values == result.1.values

  _ = control.frame(began)
  var waiting = copy control
  waiting.set(state, is_on, began)
  proof controls.show_the_same(control, waiting, later)
  (waiting.frame(later), control.frame(later))
}

// If those layers have no holds, and the change is undone by the end of their waits, each later
// frame is as if it had never come.
pub fn drop_wait(
  edit control: Control<Int, Int>,
  state: Int,
  is_on: Bool,
  began: Duration,
  ended: Duration,
  later: Duration,
) -> (Frame<Int>, Frame<Int>) {
  require control.now <= began <= ended <= later
  require control.states_on.has(state) != is_on
  proved require every layer in control.design.layers {
    if layer.names(state) {
      not layer.is_met_by(control.states_on) and layer.hold == 0ms and ended <= began + layer.wait
    }
  }

  claim result.0 == result.1

  _ = control.frame(began)
  var waited = copy control
  waited.set(state, is_on, began)
  spec waiting = waited
  proof controls.keep_pace(control, waiting, ended)
  waited.set(state, not is_on, ended)
  prove waited.differs_only_in_idle_layers(control)
  proof controls.show_the_same(control, waited, later)
  frames = (waited.frame(later), control.frame(later))
  proof controls.wake_together(control, waited)
  frames
}

// However brief a press is, it's held. If its layer has yet to show at the release, the whole hold
// comes after that.
pub fn tap(
  edit control: Control<Int, Int>,
  state: Int,
  pressed: Duration,
  released: Duration,
) -> Control<Int, Int> {
  require control.now <= pressed <= released, not control.states_on.has(state)

  claim every i, layer in control.design.layers {
    if layer.state == state and layer.is_met_by((old control).states_on + [state]) {
      every time: Duration {
        start = if result.is_active_at(i, pressed) or result.is_active_at(i, released) {
          pressed
        } else {
          released
        }

        if released <= time < start + layer.hold { control.is_active_at(i, time) }
      }
    }
  }

  control.set(state, true, pressed)
  down = copy control
  control.set(state, false, released)
  down
}

// An active layer never lets go while its condition is met. If a frame finds it active, and that
// instant's changes leave it met, it's active from then on.
pub fn stay_active(
  edit control: Control<Int, Int>,
  changes: [(Int, Bool)],
  now: Duration,
) -> Control<Int, Int> {
  claim every i, layer in control.design.layers {
    if result.is_active_at(i, result.now) and layer.is_met_by(control.states_on) {
      every time: Duration {
        if result.now <= time { control.is_active_at(i, time) }
      }
    }
  }

  _ = control.frame(now)
  drawn = copy control
  for (state, is_on) in changes {
    invariant control.design == drawn.design and control.now == drawn.now
    invariant every i in 0..control.design.layers.size {
      if drawn.is_active_at(i, drawn.now) { control.skips_wait(i) }
    }

    control.set(state, is_on, now)
  }

  drawn
}

// From one microsecond to the next, each value only goes where its transition was taking it, unless
// a layer that sets it ends its hold just then, and leaves in 0ms, or ends its wait and enters in
// 0ms.
pub fn tick(edit control: Control<Int, Int>, now: Duration) -> (Control<Int, Int>, Frame<Int>) {
  claim result.1.values.size == control.design.base.size
  claim every position, (property, value) in result.1.values {
    result.0.projected(position, control.now) == value or any i, layer in control.design.layers {
      (control.lets_go_at(i, control.now) and layer.snaps(property, false))
        or (control.ends_wait_at(i, control.now) and layer.snaps(property, true))
    }
  }

  _ = control.frame(now)
  before = copy control
  after = control.frame(control.now + 1us)
  prove every i in 0..control.design.layers.size {
    if before.is_active_at(i, before.now) != control.is_active_at(i, control.now) {
      if control.is_active_at(i, control.now) {
        control.ends_wait_at(i, control.now)
      } else {
        control.lets_go_at(i, control.now)
      }
    }
  }

  proof controls.jumps_have_causes(before, control)
  (before, after)
}

// An app that sleeps for as long as it's told to misses nothing.
pub fn sleep(
  edit control: Control<Int, Int>,
  now: Duration,
  later: Duration,
) -> (Frame<Int>, Frame<Int>) {
  claim result.0.values.size == control.design.base.size
  claim if result.0.next.sleeps_through(later) { result.1 == result.0 }

  before = control.frame(now)
  (before, control.frame(later))
}

// However many frames come first, a frame at the same time shows the same.
pub fn draw_late(
  edit control: Control<Int, Int>,
  times: [Duration],
  now: Duration,
) -> (Frame<Int>, Frame<Int>) {
  claim if every time in times { time <= now } { result.0 == result.1 }

  var often = copy control
  draw_at(edit often, times)
  (often.frame(now), control.frame(now))
}

// Nor do earlier frames alter what an instant's first change does, and so anything that follows it.
// Any frame between two changes at one instant keeps them apart, whatever its time.
pub fn set_late(
  edit control: Control<Int, Int>,
  times: [Duration],
  state: Int,
  is_on: Bool,
  now: Duration,
) -> Control<Int, Int> {
  claim if (old control).now < now and every time in times { time < now } {
    identical(result, control)
  }

  var often = copy control
  draw_at(edit often, times)
  proof controls.arrive_together(control, often, now)
  often.set(state, is_on, now)
  control.set(state, is_on, now)
  often
}

// Whenever it's drawn, a control that's left alone settles within its longest wait or hold, and its
// longest timing together.
pub fn settle(
  edit control: Control<Int, Int>,
  times: [Duration],
  pause: Length,
  timing: Length,
  now: Duration,
) -> Frame<Int> {
  require every layer in control.design.layers {
    max(layer.wait, layer.hold) <= pause
      and layer.enter.duration <= timing
      and layer.leave.duration <= timing
  }

  require every time in times { time <= now }
  require control.now.micros() + pause.micros() + timing.micros() <= now.micros()

  claim result.next is :settled

  prove control.is_due_to_settle(control.now + pause, now)
  draw_late(edit control, times, now).0
}

fn draw_at(edit control: Control<Int, Int>, times: [Duration]) {
  claim control.has_same_future(old control) and control.states_on == (old control).states_on
  claim control.now == (old control).now or times.has(control.now)

  for time in times { _ = control.frame(time) }
}

// This turns a state on or off, or else draws a frame.
pub data Call { is_on: Bool?, time: Duration }

fn make_calls(edit control: Control<Int, Int>, state: Int, calls: [Call]) {
  spec is_blocked = (old control).design.blocks(state, (old control).states_on)

  claim if is_blocked { control.has_same_future(old control) }
  claim control.now == (old control).now or any call in calls { call.time == control.now }

  for call in calls {
    invariant if is_blocked {
      control.design.blocks(state, control.states_on) and control.has_same_future(old control)
    }

    if call.is_on is some(is_on) {
      control.set(state, is_on, call.time)
    } else {
      _ = control.frame(call.time)
    }
  }
}
