// The claims on a Control are written in terms of these definitions, which are never compiled.

part of controls

spec fn Control.active_at(self, time: Duration) -> [Bool] {
  @presences.map(presence => presence.is_active_at(time))
}

spec fn Presence.is_active_at(self, time: Duration) -> Bool {
  if @is_met { @waits_until <= time } else { time < @held_until }
}

internal spec fn Control.is_active_at(self, layer: Int, time: Duration) -> Bool {
  @presences.get(layer) is some(presence) and presence.is_active_at(time)
}

// Whether a layer is past its wait, or would be if its condition returned now.
internal spec fn Control.skips_wait(self, layer: Int) -> Bool {
  presence = @presences.get(layer) else return false
  if presence.is_met or @just_ended[layer] {
    presence.waits_until <= @now
  } else {
    @now < presence.held_until
  }
}

// Whether a layer's condition has just come to be met, after a break.
spec fn Control.is_met_afresh(self, layer: Int, before: Control<State, Property>) -> Bool {
  @presences[layer].is_met
    and not before.presences[layer].is_met
    and (before.now < @now or not before.just_ended[layer])
}

// Whether this is a layer's own state, which has just been turned on and met its condition.
spec fn Control.is_pressed(
  self,
  layer: Int,
  state: State,
  before: Control<State, Property>,
) -> Bool {
  @design.layers[layer].state == state
    and not before.states_on.has(state)
    and @design.layers[layer].is_met_by(@states_on)
}

spec fn Control.still_defers(self, layer: Int, before: Control<State, Property>) -> Bool {
  before.presences[layer].defers_hold and not @is_met_afresh(layer, before)
}

spec fn Control.is_on_course(self) -> Bool {
  every position, track in @tracks {
    @design.is_target(position, @active_at(@now), track.transition.target)
      and @design.is_owner(position, @active_at(@now), track.layer)
  }
}

// What becomes of a property if no state is set, and a frame is drawn every microsecond.
spec fn Control.track_at(self, position: Int, time: Duration) -> Track {
  require 0 <= position < @tracks.size

  @steered(position, @track_before(position, time), time)
}

// The same, just before the frame at this time.
spec fn Control.track_before(self, position: Int, time: Duration) -> Track {
  require 0 <= position < @tracks.size
  decreases time.micros() - @now.micros()

  claim result.suits(@design, position) and result.transition.started <= max(@now, time)

  if time <= @now { return @tracks[position] }
  @steered(position, @track_before(position, time - 1us), time - 1us)
}

// What one frame does to a track.
spec fn Control.steered(self, position: Int, track: Track, time: Duration) -> Track {
  require track.suits(@design, position)

  claim result.suits(@design, position)
  claim result.transition.started <= max(track.transition.started, time)
  claim @joins(track, result, time)

  winner = @design.winner(position, @active_at(time))
  timing = @design.timing(track.layer, winner.layer)
  Track {
    layer: winner.layer,
    transition: track.transition.turned_toward(winner.value, timing, time),
  }
}

// A track's target is the one that its layer gives, and its timing is no longer than the design's.
spec fn Track.suits<State: Key + Copy + Owned, Property: Key + Copy + Owned>(
  self,
  design: Design<State, Property>,
  position: Int,
) -> Bool {
  (property, base_value) = design.base.get(position) else return false

  @transition.target.is_same_kind(base_value)
    and design.has_timing_as_long_as(@transition.timing.duration)
    and match @layer {
      some(layer) =>
        layer < design.layers.size and design.layers[layer].gives(property, @transition.target)
      none => @transition.target == base_value
    }
}

// Whether every wait and hold has been over for at least as long as any timing takes. It counts in
// microseconds, since a sum of Durations is clamped.
internal spec fn Control.is_due_to_settle(self, quiet: Duration, time: Duration) -> Bool {
  @now <= quiet <= time
    and (every presence in @presences {
      (if presence.is_met { presence.waits_until } else { presence.held_until }) <= quiet
    })
    and every layer in @design.layers {
      quiet.micros() + layer.longer_timing().micros() <= time.micros()
    }
}

// Time has moved on, but the targets for this instant are still to be picked.
spec fn Control.has_arrived_from(self, before: Control<State, Property>) -> Bool {
  @tracks.size == before.tracks.size
    and every position, track in @tracks { identical(track, before.track_before(position, @now)) }
}

// From now on, the two would show the same if no state were set.
internal spec fn Control.has_same_future(self, before: Control<State, Property>) -> Bool {
  identical(@design, before.design)
    and @presences == before.presences
    and before.now <= @now
    and every position in 0..@tracks.size {
      every time: Duration {
        if @now <= time {
          identical(@track_at(position, time), before.track_at(position, time))
        }
      }
    }
}

// Where the two differ over a layer, it's neither met nor held in either.
internal spec fn Control.differs_only_in_idle_layers(
  self,
  other: Control<State, Property>,
) -> Bool {
  @presences.size == other.presences.size and every i, presence in @presences {
    presence == other.presences[i] or (presence.is_idle(@now) and other.presences[i].is_idle(@now))
  }
}

spec fn Presence.is_idle(self, time: Duration) -> Bool { not @is_met and @held_until <= time }

// No value has jumped, either now or at any time since, such as when a hold ended.
spec fn Control.continues_from(self, before: Control<State, Property>) -> Bool {
  @tracks.size == before.tracks.size and every position, track in @tracks {
    before.joins(before.track_before(position, @now), track, @now) and every time: Duration {
      if before.now <= time < @now {
        before.joins(before.track_before(position, time), before.track_at(position, time), time)
      }
    }
  }
}

// One track takes up from the other's value, unless the timing between them is meant to jump.
spec fn Control.joins(self, earlier: Track, later: Track, time: Duration) -> Bool {
  later.transition.value_at(time) == earlier.transition.value_at(time)
    or @design.is_instant(earlier.layer, later.layer)
}

// Where the transition that's under way will have got to.
internal spec fn Control.projected(self, position: Int, time: Duration) -> Value? {
  @tracks.get(position).map(track => track.transition.value_at(time))
}

internal spec fn Control.lets_go_at(self, layer: Int, time: Duration) -> Bool {
  @presences.get(layer) is some(presence) and not presence.is_met and presence.held_until == time
}

internal spec fn Control.ends_wait_at(self, layer: Int, time: Duration) -> Bool {
  @presences.get(layer) is some(presence) and presence.is_met and presence.waits_until == time
}

// A property's transition is untouched if no other target has applied to it at any time since.
spec fn Control.restarts_only_what_changed(self, before: Control<State, Property>) -> Bool {
  @tracks.size == before.tracks.size and every position, track in before.tracks {
    if before.keeps_target(position, track.transition.target, @now) {
      identical(@tracks[position].transition, track.transition)
    }
  }
}

spec fn Control.keeps_target(self, position: Int, target: Value, until: Duration) -> Bool {
  every time: Duration {
    if @now <= time <= until { @design.is_target(position, @active_at(time), target) }
  }
}
