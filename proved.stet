// Laws about several calls, each stated on a function that makes them. This file is only here for
// its proofs, and the package's users can't import it.

import ./controls { Control, Frame }

// A change of state leaves every value on screen where it was.
pub fn interrupt(
  edit control: Control<Int, Int>,
  state: Int,
  is_on: Bool,
  now: Duration,
) -> (Frame<Int>, Frame<Int>) {
  claim result.0.values.size == control.design.base.size
  claim if (old control).design.is_gradual() { result.1.values == result.0.values }

  before = control.frame(now)
  control.set(state, is_on, now)
  (before, control.frame(now))
}

// An app that sleeps for as long as it's told to misses nothing.
pub fn sleep(
  edit control: Control<Int, Int>,
  now: Duration,
  later: Duration,
) -> (Frame<Int>, Frame<Int>) {
  claim result.0.values.size == control.design.base.size
  claim if result.0.next.sleeps_through(later) { result.1 == result.0 }

  before = control.frame(now)
  (before, control.frame(later))
}
