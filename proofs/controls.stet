part of controls

// Between one deadline and the next, a frame finds nothing to change.
proof fn stays_between_deadlines<State: Key + Copy + Owned, Property: Key + Copy + Owned>(
  control: Control<State, Property>,
  position: Int,
  from: Duration,
  to: Duration,
) {
  require 0 <= position < control.tracks.size, control.now <= from < to
  require every presence in control.presences {
    presence.comes_or_goes_at() <= from or to <= presence.comes_or_goes_at()
  }

  decreases to.micros() - from.micros()

  claim identical(control.track_before(position, to), control.track_at(position, from))

  if from < to - 1us {
    stays_between_deadlines(control, position, from, to - 1us)
    prove control.active_at(to - 1us) == control.active_at(from)
  }
}

// Whether an instant has ended makes no difference to which layers are active.
proof fn are_active_together<State: Key + Copy + Owned, Property: Key + Copy + Owned>(
  before: Control<State, Property>,
  after: Control<State, Property>,
) {
  require after.has_same_waits_and_holds(before)

  claim every time: Duration { identical(after.active_at(time), before.active_at(time)) }
}

// Two controls that agree at one moment go on agreeing, even if one has yet to pick its targets
// for that moment.
proof fn future_is_kept<State: Key + Copy + Owned, Property: Key + Copy + Owned>(
  before: Control<State, Property>,
  after: Control<State, Property>,
) {
  require identical(after.design, before.design), after.has_same_waits_and_holds(before)
  require before.now <= after.now
  require every position in 0..after.tracks.size {
    identical(after.track_at(position, after.now), before.track_at(position, after.now))
  }

  claim after.has_same_future(before)

  prove every position in 0..after.tracks.size {
    every time: Duration {
      if after.now <= time {
        identical(after.track_at(position, time), before.track_at(position, time))
      }
    }
  } by {
    agree_at(before, after, position, time)
  }
}

proof fn agree_at<State: Key + Copy + Owned, Property: Key + Copy + Owned>(
  before: Control<State, Property>,
  after: Control<State, Property>,
  position: Int,
  time: Duration,
) {
  require identical(after.design, before.design), after.has_same_waits_and_holds(before)
  require 0 <= position < after.tracks.size, before.now <= after.now
  require identical(after.track_at(position, after.now), before.track_at(position, after.now))
  decreases time.micros() - after.now.micros()

  claim if after.now <= time {
    identical(after.track_at(position, time), before.track_at(position, time))
  }

  are_active_together(before, after)
  if after.now < time { agree_at(before, after, position, time - 1us) }
}

// They also agree just before each later frame, which is where a change of state finds them.
internal proof fn arrive_together(
  before: Control<Int, Int>,
  after: Control<Int, Int>,
  time: Duration,
) {
  claim if after.has_same_future(before) and after.now < time {
    every position in 0..after.tracks.size {
      identical(after.track_before(position, time), before.track_before(position, time))
    }
  }
}

// Two controls keep pace for as long as the same layers are active in both.
internal proof fn keep_pace(before: Control<Int, Int>, after: Control<Int, Int>, until: Duration) {
  require identical(after.design, before.design), before.now <= after.now <= until
  require after.has_arrived_from(before)
  require every i in 0..after.presences.size {
    every time: Duration {
      if after.now <= time < until { after.is_active_at(i, time) == before.is_active_at(i, time) }
    }
  }

  decreases until.micros() - after.now.micros()

  claim every position in 0..after.tracks.size {
    identical(after.track_before(position, until), before.track_before(position, until))
  }

  if after.now < until {
    keep_pace(before, after, until - 1us)
    prove after.active_at(until - 1us) == before.active_at(until - 1us)
  }
}

// So a frame finds their tracks the same, if the same layers are active at its own time too.
internal proof fn show_the_same(
  before: Control<Int, Int>,
  after: Control<Int, Int>,
  now: Duration,
) {
  require identical(after.design, before.design), before.now <= after.now <= now
  require after.has_arrived_from(before)
  require every i in 0..after.presences.size {
    every time: Duration {
      if after.now <= time <= now { after.is_active_at(i, time) == before.is_active_at(i, time) }
    }
  }

  claim every position in 0..after.tracks.size {
    identical(after.track_at(position, now), before.track_at(position, now))
  }

  keep_pace(before, after, now)
  prove after.active_at(now) == before.active_at(now)
}

// A wait that has been dropped asks for no frame.
internal proof fn wake_together(first: Control<Int, Int>, second: Control<Int, Int>) {
  require first.now == second.now, second.differs_only_in_idle_layers(first)

  claim first.next_deadline() == second.next_deadline()
}

// Once the last wait or hold has ended, no new transition starts.
proof fn comes_to_rest<State: Key + Copy + Owned, Property: Key + Copy + Owned>(
  control: Control<State, Property>,
  quiet: Duration,
  time: Duration,
) {
  require control.is_due_to_settle(quiet, time)

  claim every position in 0..control.tracks.size {
    control.track_at(position, time).transition.is_over(time)
  } by {
    if quiet < time { stays_between_deadlines(control, position, quiet, time) }
    prove control.active_at(time) == control.active_at(quiet)
  }
}

// If a value jumps from one frame to the next, the higher of its two layers has just come or gone.
internal proof fn jumps_have_causes(before: Control<Int, Int>, after: Control<Int, Int>) {
  require identical(after.design, before.design), before.is_on_course(), after.is_on_course()
  require every position, track in after.tracks {
    before.joins(before.tracks[position], track, after.now)
  }

  spec was = before.active_at(before.now)
  spec active = after.active_at(after.now)

  claim every position, (property, _) in after.design.base {
    after.projected(position, after.now) == before.projected(position, after.now)
      or any i, layer in after.design.layers {
        was[i] != active[i] and layer.snaps(property, active[i])
      }
  }
}
