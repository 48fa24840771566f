// Laws about several calls, each stated on a function that makes them. This file is only here for
// its proofs, and the package's users can't import it.

import ./controls { Control, Frame }

// A change of state leaves every value on screen where it was.
pub fn interrupt(
  edit control: Control<Int, Int>,
  state: Int,
  is_on: Bool,
  now: Duration,
) -> (Frame<Int>, Frame<Int>) {
  claim result.0.values.size == control.design.base.size
  claim if (old control).design.is_gradual() { result.1.values == result.0.values }

  before = control.frame(now)
  control.set(state, is_on, now)
  (before, control.frame(now))
}

// An app that sleeps for as long as it's told to misses nothing.
pub fn sleep(
  edit control: Control<Int, Int>,
  now: Duration,
  later: Duration,
) -> (Frame<Int>, Frame<Int>) {
  claim result.0.values.size == control.design.base.size
  claim if result.0.next.sleeps_through(later) { result.1 == result.0 }

  before = control.frame(now)
  (before, control.frame(later))
}

// However many frames come first, a frame at the same time shows the same.
pub fn draw_late(
  edit control: Control<Int, Int>,
  times: [Duration],
  now: Duration,
) -> (Frame<Int>, Frame<Int>) {
  claim if every time in times { time <= now } { result.0 == result.1 }

  var often = copy control
  draw_at(edit often, times)
  (often.frame(now), control.frame(now))
}

// Nor do earlier frames alter what a change of state does, and so anything that follows it.
pub fn set_late(
  edit control: Control<Int, Int>,
  times: [Duration],
  state: Int,
  is_on: Bool,
  now: Duration,
) -> Control<Int, Int> {
  claim if (old control).now < now and every time in times { time < now } {
    identical(result, control)
  }

  var often = copy control
  draw_at(edit often, times)
  often.set(state, is_on, now)
  control.set(state, is_on, now)
  often
}

fn draw_at(edit control: Control<Int, Int>, times: [Duration]) {
  claim control.has_same_future(old control)
  claim control.now == (old control).now or times.has(control.now)

  for time in times {
    invariant control.has_same_future(old control)
    invariant control.now == (old control).now or times.has(control.now)

    _ = control.frame(time)
  }
}
