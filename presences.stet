// One layer's way through its wait and its hold. It knows nothing of states or properties.
//
// A layer is active while its condition is met and its wait is over, or while it's held. A press is
// its own state going on, and a release is that state going off.

import ./timings { Length }

// A time for which the condition is met without a break. `held_until` is when the hold ends,
// provided that the wait runs its course. If there's no hold, that time has already come.
data Stretch { waits_until: Duration, held_until: Duration }

// Each Duration is the time until which the layer is held.
internal type Presence =
  | met(Stretch)                   // The layer is waiting, or else active.
  | just_ended(Duration, Stretch)  // The stretch goes on if the condition returns at this instant.
  | unmet(Duration)                // There has been a break.

// The states that a control starts in have no wait and no hold.
internal fn Presence.at_rest(is_met: Bool, now: Duration) -> Presence {
  if is_met { :met(Stretch { waits_until: now, held_until: now }) } else { :unmet(now) }
}

// A press or another change has left the condition met. If it already was, nothing happens.
internal fn Presence.after_meeting(
  self,
  is_press: Bool,
  wait: Length,
  hold: Length,
  now: Duration,
) -> Presence {
  claim result is :met(_) and if self is :met(_) { result == self }

  // A wait starts after a break, unless the layer is still held. Nothing else moves the end of it.
  claim result.wait_end() == (@wait_end() else if @is_active_at(now) { now } else { now + wait })

  // Only a press starts a hold, which counts from when the layer is active.
  claim if self is not :met(_) and result is :met(stretch) {
    stretch.held_until
      == if is_press {
        (if result.is_active_at(now) { now } else { stretch.waits_until }) + hold
      } else if self is :just_ended(_, resumed) {
        resumed.held_until
      } else {
        @hold_end()
      }
  }

  var stretch = match self {
    :met(_) => return self
    :just_ended(_, resumed) => resumed
    :unmet(held_until) => Stretch {
      waits_until: if now < held_until { now } else { now + wait },
      held_until,
    }
  }

  if is_press { stretch.held_until = max(now, stretch.waits_until) + hold }
  :met(stretch)
}

// A release or another change has left the condition unmet. If it already was, nothing happens.
internal fn Presence.after_ending(self, is_release: Bool, hold: Length, now: Duration) -> Presence {
  claim match self {
    :met(stretch) => result is :just_ended(_, kept) and kept == stretch
    else => result == self
  }

  // An active layer keeps its hold. A waiting one is held from now if it's tapped, or not at all.
  claim if self is :met(_) {
    result.hold_end()
      == if @is_active_at(now) {
        @hold_end()
      } else if is_release and now < @hold_end() {
        now + hold
      } else {
        now
      }
  }

  :met(stretch) = self else return self
  if stretch.waits_until <= now { return :just_ended(stretch.held_until, stretch) }

  // The wait is cut short. A press that's released is a tap, and any other change drops the press.
  was_pressed = now < stretch.held_until
  :just_ended(if was_pressed and is_release { now + hold } else { now }, stretch)
}

// Time has moved on, or a frame has been drawn, so a condition that ended has now had a break.
internal fn Presence.end_instant(edit self) {
  claim self == (old self).after_instant()

  if self is :just_ended(held_until, _) { self = :unmet(held_until) }
}

internal fn Presence.is_active(self, now: Duration) -> Bool {
  claim result == @is_active_at(now)

  match self {
    :met(stretch) => stretch.waits_until <= now
    :just_ended(held_until, _) | :unmet(held_until) => now < held_until
  }
}

// Returns when a wait will end, or a layer that's only being held will let go.
internal fn Presence.deadline(self, now: Duration) -> Duration? {
  claim result == if now < @comes_or_goes_at() { some(@comes_or_goes_at()) } else { none }

  time = match self {
    :met(stretch) => stretch.waits_until
    :just_ended(held_until, _) | :unmet(held_until) => held_until
  }

  if now < time { time } else { none }
}

// The claims are written in terms of these definitions, which are never compiled.

// Whether the layer is active at this time, if its condition stays as it is.
internal spec fn Presence.is_active_at(self, time: Duration) -> Bool {
  if self is :met(stretch) { stretch.waits_until <= time } else { time < @hold_end() }
}

// When the wait ends, or ended. After a break there's none.
internal spec fn Presence.wait_end(self) -> Duration? {
  match self {
    :met(stretch) | :just_ended(_, stretch) => stretch.waits_until
    :unmet(_) => none
  }
}

internal spec fn Presence.hold_end(self) -> Duration {
  match self {
    :met(stretch) => stretch.held_until
    :just_ended(held_until, _) | :unmet(held_until) => held_until
  }
}

// Only the hold outlasts a break.
internal spec fn Presence.after_instant(self) -> Presence {
  if self is :met(_) { self } else { :unmet(@hold_end()) }
}

// When the layer comes or goes, or last did, if its condition stays as it is.
internal spec fn Presence.comes_or_goes_at(self) -> Duration {
  if self is :met(stretch) { stretch.waits_until } else { @hold_end() }
}

// Whether the layer is neither met nor held.
internal spec fn Presence.is_idle(self, time: Duration) -> Bool {
  self is not :met(_) and @hold_end() <= time
}

// No more is left of a wait or a hold than the layer gives.
internal spec fn Presence.suits(self, wait: Length, hold: Length, now: Duration) -> Bool {
  match self {
    :met(stretch) => stretch.suits(wait, hold, now)
    :just_ended(held_until, stretch) =>
      stretch.suits(wait, hold, now) and held_until <= min(now + hold, max(now, stretch.held_until))
    :unmet(held_until) => held_until <= now + hold
  }
}

// A layer that's waiting has no hold, or else has all of it still to come.
spec fn Stretch.suits(self, wait: Length, hold: Length, now: Duration) -> Bool {
  @waits_until <= now + wait
    and if now < @waits_until {
      @held_until <= now or @held_until == @waits_until + hold
    } else {
      @held_until <= now + hold
    }
}
