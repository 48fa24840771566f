// The claims on a Control are written in terms of these definitions, which are never compiled.

part of controls

spec fn Control.active_at(self, time: Duration) -> [Bool] {
  @presences.map(presence => presence.is_active_at(time))
}

internal spec fn Control.is_active_at(self, layer: Int, time: Duration) -> Bool {
  @presences.get(layer) is some(presence) and presence.is_active_at(time)
}

// Whether a layer is past its wait, or would be if its condition returned now.
internal spec fn Control.skips_wait(self, layer: Int) -> Bool {
  presence = @presences.get(layer) else return false
  if presence.wait_end() is some(time) { time <= @now } else { @now < presence.hold_end() }
}

// This state is as it was set, if some layer names it, and the others are as they were. Their order
// depends on nothing but the changes, so earlier frames leave no trace in it.
spec fn Control.has_switched(
  self,
  state: State,
  is_on: Bool,
  before: Control<State, Property>,
) -> Bool {
  was_on = before.states_on.has(state)

  @states_on.has(state) == (if @design.names(state) { is_on } else { was_on })
    and (every other: State {
      other == state or @states_on.has(other) == before.states_on.has(other)
    })
    and @states_on == match (@states_on.has(state), was_on) {
      (true, false) => before.states_on + [state]
      (false, true) => before.states_on.filter(other => other != state)
      else => before.states_on
    }
}

// Each layer has taken the step that a change to this state calls for, and no other. The claims in
// presences.stet say what those steps do to a wait and a hold.
spec fn Control.has_told_each_layer(self, state: State, before: Control<State, Property>) -> Bool {
  @presences.size == before.presences.size and every i, layer in @design.layers {
    found = if before.now < @now {
      before.presences[i].after_instant()
    } else {
      before.presences[i]
    }

    @presences[i]
      == if layer.is_met_by(@states_on) {
        found.after_meeting(layer.state == state, layer.wait, layer.hold, @now)
      } else {
        found.after_ending(layer.state == state, layer.hold, @now)
      }
  }
}

// No change cuts a hold short. Before the layer is active, a release may bring the whole hold
// forward, and only another state can drop it.
spec fn Control.cuts_no_hold_short(self, state: State, before: Control<State, Property>) -> Bool {
  @presences.size == before.presences.size and every i, layer in @design.layers {
    @presences[i].hold_end() >= before.presences[i].hold_end()
      or (not before.is_active_at(i, @now)
        and (layer.state != state or @presences[i].hold_end() == @now + layer.hold))
  }
}

// A block that comes on, or a need that goes off, never makes a layer active, now or later.
spec fn Control.activates_no_blocked_layer(
  self,
  state: State,
  is_on: Bool,
  before: Control<State, Property>,
) -> Bool {
  every i, layer in @design.layers {
    if (if is_on { layer.blocked_by } else { layer.needs }).has(state)
        and not before.is_active_at(i, @now) {
      every time: Duration {
        if @now <= time { not @is_active_at(i, time) }
      }
    }
  }
}

// No wait or hold has moved, but each condition that had just ended has now had its break.
spec fn Control.has_ended_instant_of(self, before: Control<State, Property>) -> Bool {
  @presences.size == before.presences.size
    and every i, presence in @presences { presence == before.presences[i].after_instant() }
}

// The two have the same waits and holds, though only one may have ended its instant.
spec fn Control.has_same_waits_and_holds(self, other: Control<State, Property>) -> Bool {
  @presences.size == other.presences.size and every i, presence in @presences {
    presence.after_instant() == other.presences[i].after_instant()
  }
}

spec fn Control.is_on_course(self) -> Bool {
  every position, track in @tracks {
    @design.is_target(position, @active_at(@now), track.transition.target)
      and @design.is_owner(position, @active_at(@now), track.layer)
  }
}

// What becomes of a property if no state is set, and a frame is drawn every microsecond.
spec fn Control.track_at(self, position: Int, time: Duration) -> Track {
  require 0 <= position < @tracks.size

  @steered(position, @track_before(position, time), time)
}

// The same, just before the frame at this time.
spec fn Control.track_before(self, position: Int, time: Duration) -> Track {
  require 0 <= position < @tracks.size
  decreases time.micros() - @now.micros()

  claim result.suits(@design, position) and result.transition.started <= max(@now, time)

  if time <= @now { return @tracks[position] }
  @steered(position, @track_before(position, time - 1us), time - 1us)
}

// What one frame does to a track.
spec fn Control.steered(self, position: Int, track: Track, time: Duration) -> Track {
  require track.suits(@design, position)

  claim result.suits(@design, position)
  claim result.transition.started <= max(track.transition.started, time)
  claim @joins(track, result, time)

  winner = @design.winner(position, @active_at(time))
  timing = @design.timing(track.layer, winner.layer)
  Track {
    layer: winner.layer,
    transition: track.transition.turned_toward(winner.value, timing, time),
  }
}

// A track's target is the one that its layer gives, and its timing is no longer than the design's.
spec fn Track.suits<State: Key + Copy + Owned, Property: Key + Copy + Owned>(
  self,
  design: Design<State, Property>,
  position: Int,
) -> Bool {
  (property, base_value) = design.base.get(position) else return false

  @transition.target.is_same_kind(base_value)
    and design.has_timing_as_long_as(@transition.timing.duration)
    and match @layer {
      some(layer) =>
        layer < design.layers.size and design.layers[layer].gives(property, @transition.target)
      none => @transition.target == base_value
    }
}

// Whether every wait and hold has been over for at least as long as any timing takes. It counts in
// microseconds, since a sum of Durations is clamped.
internal spec fn Control.is_due_to_settle(self, quiet: Duration, time: Duration) -> Bool {
  @now <= quiet <= time
    and (every presence in @presences { presence.comes_or_goes_at() <= quiet })
    and every layer in @design.layers {
      quiet.micros() + layer.longer_timing().micros() <= time.micros()
    }
}

// Time has moved on, but the targets for this instant are still to be picked.
spec fn Control.has_arrived_from(self, before: Control<State, Property>) -> Bool {
  @tracks.size == before.tracks.size
    and every position, track in @tracks { identical(track, before.track_before(position, @now)) }
}

// From now on, the two would show the same if no state were set.
internal spec fn Control.has_same_future(self, before: Control<State, Property>) -> Bool {
  identical(@design, before.design)
    and @has_same_waits_and_holds(before)
    and before.now <= @now
    and every position in 0..@tracks.size {
      every time: Duration {
        if @now <= time {
          identical(@track_at(position, time), before.track_at(position, time))
        }
      }
    }
}

// Where the two differ over a layer, it's neither met nor held in either.
internal spec fn Control.differs_only_in_idle_layers(
  self,
  other: Control<State, Property>,
) -> Bool {
  @presences.size == other.presences.size and every i, presence in @presences {
    presence.after_instant() == other.presences[i].after_instant()
      or (presence.is_idle(@now) and other.presences[i].is_idle(@now))
  }
}

// No value has jumped, either now or at any time since, such as when a hold ended.
spec fn Control.continues_from(self, before: Control<State, Property>) -> Bool {
  @tracks.size == before.tracks.size and every position, track in @tracks {
    before.joins(before.track_before(position, @now), track, @now) and every time: Duration {
      if before.now <= time < @now {
        before.joins(before.track_before(position, time), before.track_at(position, time), time)
      }
    }
  }
}

// One track takes up from the other's value, unless the timing between them is meant to jump.
spec fn Control.joins(self, earlier: Track, later: Track, time: Duration) -> Bool {
  later.transition.value_at(time) == earlier.transition.value_at(time)
    or @design.is_instant(earlier.layer, later.layer)
}

// Where the transition that's under way will have got to.
internal spec fn Control.projected(self, position: Int, time: Duration) -> Value? {
  @tracks.get(position).map(track => track.transition.value_at(time))
}

internal spec fn Control.lets_go_at(self, layer: Int, time: Duration) -> Bool {
  @presences.get(layer) is some(presence)
    and presence is not :met(_)
    and presence.hold_end() == time
}

internal spec fn Control.ends_wait_at(self, layer: Int, time: Duration) -> Bool {
  @presences.get(layer) is some(presence) and presence is :met(_) and presence.wait_end() == time
}

// A property's transition is untouched if no other target has applied to it at any time since.
spec fn Control.restarts_only_what_changed(self, before: Control<State, Property>) -> Bool {
  @tracks.size == before.tracks.size and every position, track in before.tracks {
    if before.keeps_target(position, track.transition.target, @now) {
      identical(@tracks[position].transition, track.transition)
    }
  }
}

spec fn Control.keeps_target(self, position: Int, target: Value, until: Duration) -> Bool {
  every time: Duration {
    if @now <= time <= until { @design.is_target(position, @active_at(time), target) }
  }
}
