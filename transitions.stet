// One property's way to its target. It knows nothing of states.

import ./timings { Timing }
import ./values { Value }

// A value is worked out from the time alone, so the frame rate has no effect on it.
internal type Transition {
  internal readonly from: Value,
  internal readonly target: Value,
  previous_target: Value,
  internal readonly started: Duration,
  internal readonly timing: Timing,
} where from.is_same_kind(target)

internal fn Transition.at_rest(value: Value, now: Duration) -> Transition {
  Transition {
    from: value,
    target: value,
    previous_target: value,
    started: now,
    timing: Timing(0ms),
  }
}

internal fn Transition.is_over(self, now: Duration) -> Bool {
  // It lasts for all of its timing. Microseconds are added, since a sum of Durations is clamped.
  claim result == (now.micros() >= @started.micros() + @timing.duration.micros())

  now - @started >= @timing.duration
}

internal fn Transition.value_at(self, now: Duration) -> Value {
  claim result.is_same_kind(@target)
  claim result.is_between(@from, @target)
  claim if now - @started >= @timing.duration { result == @target }

  // Both ends are returned as they are, since arithmetic might round them.
  if @is_over(now) { return @target }
  if now <= @started { return @from }

  time = F64((now - @started).micros()) / F64(@timing.duration.micros())
  values.mix(@from, @target, @timing.easing.progress(time))
}

// Heads for a target from wherever the value is now. If it's the same target, nothing changes.
internal fn Transition.head_for(edit self, target: Value, timing: Timing, now: Duration) {
  require target.is_same_kind(@target)

  claim @target == target
  claim if target == old @target { identical(self, old self) }
  claim if timing.duration > 0ms { @value_at(now) == (old self).value_at(now) }
  claim if target != old @target { @from == (old self).value_at(now) }
  claim if target != old @target { @started == now and @timing.duration <= timing.duration }
  claim identical(self, (old self).turned_toward(target, timing, now))

  // A value that keeps going the same way is never hurried.
  claim if target != old @target and @from.heads_the_same_way(old @target, target) {
    @timing == timing
  }

  // A number that turns back midway to its previous target is hurried.
  claim if target == old @previous_target
      and @from.is_midway(old @target, target)
      and 1ms <= timing.duration <= 24h * 365 {
    @timing.duration < timing.duration
  }

  if target == @target { return }

  shown = @value_at(now)
  if shown == target {
    self = Transition.at_rest(target, now)
    return
  }

  // A reversal takes as much of the time as it has left of the way. A transition that had arrived
  // has all of the way to go.
  given_up = @target
  is_reversal = target == @previous_target and shown.turns_round(given_up, target)

  self = Transition {
    from: shown,
    target,
    previous_target: given_up,
    started: now,
    timing: if is_reversal { timing.shortened(shown.share_left(given_up, target)) } else { timing },
  }
}

// The claims above are written in terms of this definition, which is never compiled.

// A new target gets the timing as it's given. Only a return to the previous one is shortened, and
// only from between the two.
internal spec fn Transition.turned_toward(
  self,
  target: Value,
  timing: Timing,
  now: Duration,
) -> Transition {
  if target == @target or not target.is_same_kind(@target) { return self }

  shown = @value_at(now)
  if shown == target { return Transition.at_rest(target, now) }

  is_reversal = target == @previous_target and shown.is_turning(@target, target)
  Transition {
    from: shown,
    target,
    previous_target: @target,
    started: now,
    timing: if is_reversal { timing.shortened(shown.share_left(@target, target)) } else { timing },
  }
}
