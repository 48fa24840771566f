// One control on the screen: which states it's in, and where each property has got to.
// The terms that its claims use are defined in specs/controls.stet.

part proofs/controls, specs/controls

import ./designs { Design }
import ./frames { Frame, NextFrame }
import ./presences { Presence }
import ./transitions { Transition }
import ./values { Value }

// `layer` is the one that the target came from, whose timing may be needed when it leaves.
type Track { layer: Size?, transition: Transition }

pub type Control<State: Key + Copy + Owned, Property: Key + Copy + Owned> {
  pub readonly design: Design<State, Property>,
  internal readonly now: Duration,
  internal readonly states_on: List<State>,  // Just those that some layer names.
  presences: List<Presence>,                 // One for each layer.
  tracks: List<Track>,                       // One for each property.
}
  claim @presences.size == @design.layers.size and @tracks.size == @design.base.size
  claim every position, track in @tracks {
    track.suits(@design, position) and track.transition.started <= @now
  }
  claim every i, presence in @presences {
    presence.suits(@design.layers[i].wait, @design.layers[i].hold, @now)
  }
  claim every i, presence in @presences {
    (presence is :met(_)) == @design.layers[i].is_met_by(@states_on)
  }

// Makes a control that has already settled in these states. Times may count from any fixed start.
pub fn Control.new(
  take design: Design<State, Property>,
  now: Duration,
  states: [State] = [],
) -> Control<State, Property> {
  claim never panics
  claim result.design == design and result.now == now
  claim every i, layer in design.layers {
    (result.presences[i] is :met(_)) == layer.is_met_by(states)
  }

  // No layer is waiting or held, and no condition has only just ended.
  claim every presence in result.presences {
    presence.hold_end() <= now
      and presence.comes_or_goes_at() <= now
      and presence is not :just_ended(_, _)
  }

  claim every state: State {
    result.states_on.has(state) == (states.has(state) and design.names(state))
  }

  claim result.is_on_course() and every track in result.tracks { track.transition.is_over(now) }

  states_on = states.filter(state => design.names(state))
  active = design.layers.map(layer => layer.is_met(states_on))
  tracks = List.filled_by(design.base.size, position => {
    winner = design.winner(position, active)
    Track { layer: winner.layer, transition: Transition.at_rest(winner.value, now) }
  })

  presences = active.map(is_met => Presence.at_rest(is_met, now))
  Control { design, now, states_on, presences, tracks }
}

// Turns a state on or off. This moves the control's time, even if no layer names the state.
pub fn Control.set(edit self, state: State, is_on: Bool, now: Duration) {
  claim never panics
  claim terminates
  claim @design == old @design and @now == max(old @now, now)

  // What it does to the states, and to each layer's wait and hold.
  claim @has_switched(state, is_on, old self)
  claim @has_told_each_layer(state, old self)
  claim @cuts_no_hold_short(state, old self)
  claim @activates_no_blocked_layer(state, is_on, old self)

  // The properties only move on to this time.
  claim @continues_from(old self)
  claim @restarts_only_what_changed(old self)
  claim @has_arrived_from(old self)

  // While a state is blocked, its coming and going make no difference to what's shown.
  claim if @design.blocks(state, old @states_on) { @has_same_future(old self) } by {
    are_active_together(old self, self)
    future_is_kept(old self, self)
  }

  @advance(now)
  if @states_on.has(state) == is_on or not @design.names(state) { return }
  if is_on { @states_on.push(state) } else { @states_on.retain(other => other != state) }

  // Targets aren't picked until time moves on or a frame is drawn. So changes that share an instant
  // count as one, and no property is restarted by what came between them.
  for index, layer in @design.layers {
    if not layer.names(state) { continue }

    edit presence = @presences[index]
    is_own_state = layer.state == state
    presence = if layer.is_met(@states_on) {
      presence.after_meeting(is_own_state, layer.wait, layer.hold, @now)
    } else {
      presence.after_ending(is_own_state, layer.hold, @now)
    }
  }
}

// Returns every property's value at this time, and when to ask again. Any frame between two changes
// at one instant keeps them apart, whatever its time.
pub fn Control.frame(edit self, now: Duration) -> Frame<Property> {
  claim never panics
  claim terminates
  claim @design == old @design and @states_on == old @states_on
  claim @has_ended_instant_of(old self)
  claim result.values.size == @design.base.size
  claim every position, (property, _) in result.values { property == @design.base[position].0 }

  claim @now == max(old @now, now)
  claim every position, (_, value) in result.values {
    value == @tracks[position].transition.value_at(@now)
  }

  // No value overshoots its target, or backs away past where it started.
  claim every position, (_, value) in result.values {
    value.is_between(@tracks[position].transition.from, @tracks[position].transition.target)
  }

  claim @continues_from(old self)
  claim @restarts_only_what_changed(old self)

  // However late this frame is, it's as if there had been one every microsecond.
  claim every position, track in @tracks { identical(track, (old self).track_at(position, @now)) }
  claim @has_same_future(old self) by { future_is_kept(old self, self) }

  // A layer is active for as long as it's met and has waited, or is held, and no longer.
  claim @is_on_course()

  // Frames are asked for while something moves, and otherwise before any layer comes or goes.
  claim result.next == @next_frame()
  claim (result.next is :soon) == @tracks.any(track => not track.transition.is_over(@now))
  claim if result.next is :at(time) {
    @now < time
      and (@active_at(time) != @active_at(@now)
        or any presence in @presences { presence is :met(_) and presence.wait_end() == time })
  }

  claim every time: Duration {
    if @now <= time and result.next.sleeps_through(time) { @active_at(time) == @active_at(@now) }
  }

  // No wait is slept through, even if its end will change nothing. So none is left once settled.
  claim every presence in @presences {
    if presence is :met(_) and presence.wait_end() is some(time) and @now < time {
      not result.next.sleeps_through(time)
    }
  }

  // It has settled by the time that the waits and holds are over, and then the longest timing.
  claim every quiet: Duration {
    if (old self).is_due_to_settle(quiet, @now) { result.next is :settled }
  } by {
    comes_to_rest(old self, quiet, @now)
  }

  // Once settled, each property has exactly the value that the states that are on give it.
  claim if result.next is :settled {
    every position, (_, value) in result.values {
      @design.is_target(position, @design.met_by(@states_on), value)
    }
  } by {
    prove @active_at(@now) == @design.met_by(@states_on)
  }

  @advance(now)
  proof are_active_together(old self, self)
  @retarget()
  proof are_active_together(old self, self)

  var values = List<(Property, Value)>()
  for position, track in @tracks {
    values.push((@design.base[position].0, track.transition.value_at(@now)))
  }

  Frame { values, next: @next_frame() }
}

// Time never goes back. An input event is often stamped earlier than the last frame, and starting
// its transition back then would make the value jump.
fn Control.advance(edit self, now: Duration) {
  claim @now == max(old @now, now)
  claim if now <= old @now { identical(self, old self) }
  claim if old @now < now { @has_ended_instant_of(old self) }
  claim @restarts_only_what_changed(old self)
  claim @has_arrived_from(old self)

  while @now < now {
    decreases now.micros() - @now.micros()
    invariant (old @now) <= @now and @has_arrived_from(old self)
    invariant if old @now < @now {
      @has_ended_instant_of(old self)
    } else {
      identical(self, old self)
    }

    // Stopping at each deadline starts its transitions on time, however late the frame is.
    spec from = @now
    @retarget()
    proof are_active_together(old self, self)
    @now = min(@next_deadline() else now, now)

    prove every position in 0..@tracks.size {
      identical((old self).track_before(position, @now), (old self).track_at(position, from))
    } by {
      stays_between_deadlines(old self, position, from, @now)
    }
  }
}

// Ends this instant's changes, and points each property at its target.
fn Control.retarget(edit self) {
  claim @is_on_course()
  claim @has_ended_instant_of(old self)
  claim @continues_from(old self)
  claim @restarts_only_what_changed(old self)
  claim every position, track in @tracks {
    identical(track, (old self).steered(position, (old @tracks)[position], @now))
  }

  var active = List.filled(@presences.size, false)
  for index, edit presence in @presences {
    presence.end_instant()
    active[index] = presence.is_active(@now)
  }

  prove active == @active_at(@now)
  prove active == (old self).active_at(@now)

  for position, edit track in @tracks {
    winner = @design.winner(position, active)
    track.transition.head_for(winner.value, @design.timing(track.layer, winner.layer), @now)
    track.layer = winner.layer
  }
}

fn Control.next_deadline(self) -> Duration? {
  claim if result is some(time) {
    @now < time and any presence in @presences { presence.comes_or_goes_at() == time }
  }

  claim every presence in @presences {
    if @now < presence.comes_or_goes_at() {
      result is some(time) and time <= presence.comes_or_goes_at()
    }
  }

  // Every deadline is later than now, so now can stand for none. An optional here is slower.
  var soonest = @now
  for index, presence in @presences {
    invariant @now <= soonest
    invariant every i in 0..index {
      if @now < @presences[i].comes_or_goes_at() {
        @now < soonest <= @presences[i].comes_or_goes_at()
      }
    }

    if presence.deadline(@now) is some(time) and (soonest == @now or time < soonest) {
      soonest = time
    }
  }

  if soonest == @now { none } else { soonest }
}

fn Control.next_frame(self) -> NextFrame {
  if @tracks.any(track => not track.transition.is_over(@now)) { return :soon }
  if @next_deadline() is some(deadline) { :at(deadline) } else { :settled }
}
