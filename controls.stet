// One control on the screen: which states it's in, and where each property has got to.
// The terms that its claims use are defined in specs/controls.stet.

part proofs/controls, specs/controls

import ./designs { Design }
import ./frames { Frame, NextFrame }
import ./timings { Length }
import ./transitions { Transition }
import ./values { Value }

// Whether a layer's condition is met, and when its latest wait and its latest hold end.
type Presence {
  is_met: Bool,
  waits_until: Duration,
  held_until: Duration,

  // The latest press had to wait. Its hold only comes into play once the condition ends.
  defers_hold: Bool = false,
}

fn Presence.is_waiting(self, now: Duration) -> Bool { @is_met and now < @waits_until }

// A hold only matters once the condition has ended, since a layer that's held never has to wait.
fn Presence.is_held(self, now: Duration) -> Bool { not @is_met and now < @held_until }

fn Presence.is_active(self, now: Duration) -> Bool {
  (@is_met and @waits_until <= now) or @is_held(now)
}

// Returns when a wait will end, or a layer that's only being held will let go.
fn Presence.deadline(self, now: Duration) -> Duration? {
  if @is_waiting(now) { @waits_until } else if @is_held(now) { @held_until } else { none }
}

// Starts the hold for a press that has met the condition, unless the layer has yet to show.
fn Presence.press(edit self, hold: Length, now: Duration) {
  @defers_hold = @is_waiting(now)
  if not @defers_hold { @held_until = now + hold }
}

// A deferred hold counts from the end of the wait. Before then a release is a tap, which is held
// from now. Any other change drops the press, and clears the hold that was left if it was released
// and pressed again at one instant.
fn Presence.end_condition(edit self, is_release: Bool, hold: Length, now: Duration) {
  if @defers_hold {
    is_dropped = @is_waiting(now) and not is_release
    @held_until = if is_dropped { now } else { min(now, @waits_until) + hold }
  }

  @is_met = false
}

// `layer` is the one that the target came from, whose timing may be needed when it leaves.
type Track { layer: Size?, transition: Transition }

pub type Control<State: Key + Copy + Owned, Property: Key + Copy + Owned> {
  pub readonly design: Design<State, Property>,
  internal readonly now: Duration,
  internal readonly states_on: List<State>,  // Just those that some layer names.
  presences: List<Presence>,                 // One for each layer.
  tracks: List<Track>,                       // One for each property.

  // For each layer, whether its condition has ended since the targets were last picked.
  just_ended: List<Bool>,
}
  claim @just_ended.size == @design.layers.size
  claim @presences.size == @design.layers.size and @tracks.size == @design.base.size
  claim every position, track in @tracks {
    track.suits(@design, position) and track.transition.started <= @now
  }
  claim every i, presence in @presences { presence.held_until <= @now + @design.layers[i].hold }
  claim every i, presence in @presences { presence.waits_until <= @now + @design.layers[i].wait }
  claim every i, presence in @presences {
    if presence.defers_hold {
      @design.layers[i].wait > 0ms
        and presence.held_until <= presence.waits_until + @design.layers[i].hold
    }
  }
  claim every presence in @presences {
    if @now < presence.waits_until and not presence.defers_hold { presence.held_until <= @now }
  }
  claim every i, presence in @presences {
    presence.is_met == @design.layers[i].is_met_by(@states_on)
  }

// Makes a control that has already settled in these states. Times may count from any fixed start.
pub fn Control.new(
  take design: Design<State, Property>,
  now: Duration,
  states: [State] = [],
) -> Control<State, Property> {
  claim never panics
  claim result.design == design and result.now == now
  claim every presence in result.presences {
    presence.held_until <= now and presence.waits_until <= now and not presence.defers_hold
  }

  claim every has_ended in result.just_ended { not has_ended }
  claim every i, layer in design.layers { result.presences[i].is_met == layer.is_met_by(states) }
  claim every state: State {
    result.states_on.has(state) == (states.has(state) and design.names(state))
  }

  claim result.is_on_course() and every track in result.tracks { track.transition.is_over(now) }

  states_on = states.filter(state => design.names(state))
  active = design.layers.map(layer => layer.is_met(states_on))
  tracks = List.filled_by(design.base.size, position => {
    winner = design.winner(position, active)
    Track { layer: winner.layer, transition: Transition.at_rest(winner.value, now) }
  })

  presences = active.map(is_met => Presence { is_met, waits_until: now, held_until: now })
  just_ended = List.filled(presences.size, false)
  Control { design, now, states_on, presences, tracks, just_ended }
}

// Turns a state on or off. This moves the control's time, even if no layer names the state.
pub fn Control.set(edit self, state: State, is_on: Bool, now: Duration) {
  claim never panics
  claim terminates
  claim @design == old @design
  claim @states_on.has(state)
    == if @design.names(state) { is_on } else { (old @states_on).has(state) }
  claim every other: State {
    other == state or @states_on.has(other) == (old @states_on).has(other)
  }

  // Their order depends on nothing but the changes, so earlier frames leave no trace in it.
  claim @states_on == match (@states_on.has(state), (old @states_on).has(state)) {
    (true, false) => old @states_on + [state]
    (false, true) => (old @states_on).filter(other => other != state)
    else => old @states_on
  }

  // A wait starts when a condition comes to be met after a break, unless the layer is still held.
  // Nothing else moves the end of it.
  claim every i, layer in @design.layers {
    @presences[i].waits_until
      == if @is_met_afresh(i, old self) {
        if @now < (old @presences)[i].held_until { @now } else { @now + layer.wait }
      } else {
        (old @presences)[i].waits_until
      }
  }

  // It's only a break if time moves on, or a frame is drawn, before the condition returns.
  claim every i, presence in @presences {
    @just_ended[i]
      == (((old @presences)[i].is_met and not presence.is_met)
        or ((old @just_ended)[i] and @now == old @now))
  }

  // A press defers its hold if the layer is waiting.
  claim every i, presence in @presences {
    @presences[i].defers_hold
      == if @is_pressed(i, state, old self) {
        @now < presence.waits_until
      } else {
        @still_defers(i, old self)
      }
  }

  // A hold counts from the press. If it's deferred, it counts from the end of the wait or from the
  // release, unless another state drops it first. Nothing else moves the end of it.
  claim every i, presence in @presences {
    presence.held_until
      == if @is_pressed(i, state, old self) and not presence.defers_hold {
        @now + @design.layers[i].hold
      } else if presence.defers_hold and (old @presences)[i].is_met and not presence.is_met {
        if presence.waits_until <= @now {
          presence.waits_until + @design.layers[i].hold
        } else if @design.layers[i].state == state {
          @now + @design.layers[i].hold
        } else {
          @now
        }
      } else {
        (old @presences)[i].held_until
      }
  }

  // No change cuts a hold short. Only another state can drop one, and only before the layer shows.
  claim every i, presence in @presences {
    presence.held_until >= (old @presences)[i].held_until
      or (@design.layers[i].state != state and not (old self).is_active_at(i, @now))
  }

  // A block that comes on, or a need that goes off, never brings a layer on, now or later.
  claim every i, layer in @design.layers {
    if (if is_on { layer.blocked_by } else { layer.needs }).has(state)
        and not (old self).is_active_at(i, @now) {
      every time: Duration {
        if @now <= time { not @is_active_at(i, time) }
      }
    }
  }

  // While a state is blocked, its coming and going make no difference to what's shown.
  claim if @design.blocks(state, old @states_on) { @has_same_future(old self) } by {
    future_is_kept(old self, self)
  }

  claim @now == max(old @now, now)
  claim @continues_from(old self)
  claim @restarts_only_what_changed(old self)
  claim @has_arrived_from(old self)

  @advance(now)
  if @states_on.has(state) == is_on or not @design.names(state) { return }
  if is_on { @states_on.push(state) } else { @states_on.retain(other => other != state) }

  // Targets aren't picked until time moves on or a frame is drawn. So changes that share an instant
  // count as one, and no property is restarted by what came between them.
  for index, layer in @design.layers {
    if not layer.names(state) { continue }

    edit presence = @presences[index]
    if layer.is_met(@states_on) == presence.is_met { continue }

    if presence.is_met {
      presence.end_condition(layer.state == state, layer.hold, @now)
      @just_ended[index] = true
      continue
    }

    // A condition that ends and returns at one instant has had no break.
    if not @just_ended[index] {
      presence.waits_until = if presence.is_held(@now) { @now } else { @now + layer.wait }
      presence.defers_hold = false
    }

    presence.is_met = true
    if layer.state == state { presence.press(layer.hold, @now) }
  }
}

// Returns every property's value at this time, and when to ask again. Any frame between two changes
// at one instant keeps them apart, whatever its time.
pub fn Control.frame(edit self, now: Duration) -> Frame<Property> {
  claim never panics
  claim terminates
  claim @design == old @design and @states_on == old @states_on and @presences == old @presences
  claim every has_ended in @just_ended { not has_ended }
  claim result.values.size == @design.base.size
  claim every position, (property, _) in result.values { property == @design.base[position].0 }

  claim @now == max(old @now, now)
  claim every position, (_, value) in result.values {
    value == @tracks[position].transition.value_at(@now)
  }

  // No value overshoots its target, or backs away past where it started.
  claim every position, (_, value) in result.values {
    value.is_between(@tracks[position].transition.from, @tracks[position].transition.target)
  }

  claim @continues_from(old self)
  claim @restarts_only_what_changed(old self)

  // However late this frame is, it's as if there had been one every microsecond.
  claim every position, track in @tracks { identical(track, (old self).track_at(position, @now)) }
  claim @has_same_future(old self) by { future_is_kept(old self, self) }

  // A layer is active for as long as it's met and has waited, or is held, and no longer.
  claim @is_on_course()

  // Frames are asked for while something moves, and otherwise before any layer comes or goes.
  claim result.next == @next_frame()
  claim (result.next is :soon) == @tracks.any(track => not track.transition.is_over(@now))
  claim if result.next is :at(time) {
    @now < time
      and (@active_at(time) != @active_at(@now)
        or any presence in @presences { presence.is_met and presence.waits_until == time })
  }

  claim every time: Duration {
    if @now <= time and result.next.sleeps_through(time) { @active_at(time) == @active_at(@now) }
  }

  // No wait is slept through, even if its end will change nothing. So none is left once settled.
  claim every presence in @presences {
    if presence.is_met and @now < presence.waits_until {
      not result.next.sleeps_through(presence.waits_until)
    }
  }

  // It has settled by the time that the waits and holds are over, and then the longest timing.
  claim every quiet: Duration {
    if (old self).is_due_to_settle(quiet, @now) { result.next is :settled }
  } by {
    comes_to_rest(old self, quiet, @now)
  }

  // Once settled, each property has exactly the value that the states that are on give it.
  claim if result.next is :settled {
    every position, (_, value) in result.values {
      @design.is_target(position, @design.met_by(@states_on), value)
    }
  }

  @advance(now)
  @retarget()

  var values = List<(Property, Value)>()
  for position, track in @tracks {
    values.push((@design.base[position].0, track.transition.value_at(@now)))
  }

  Frame { values, next: @next_frame() }
}

// Time never goes back. An input event is often stamped earlier than the last frame, and starting
// its transition back then would make the value jump.
fn Control.advance(edit self, now: Duration) {
  claim @now == max(old @now, now)
  claim if now <= old @now { identical(self, old self) }
  claim if old @now < now {
    every has_ended in @just_ended { not has_ended }
  }

  claim @restarts_only_what_changed(old self)
  claim @has_arrived_from(old self)

  while @now < now {
    decreases now.micros() - @now.micros()
    invariant (old @now) <= @now and @has_arrived_from(old self)

    // Stopping at each deadline starts its transitions on time, however late the frame is.
    spec from = @now
    @retarget()
    @now = min(@next_deadline() else now, now)

    prove every position in 0..@tracks.size {
      identical((old self).track_before(position, @now), (old self).track_at(position, from))
    } by {
      stays_between_deadlines(old self, position, from, @now)
    }
  }
}

fn Control.retarget(edit self) {
  claim @is_on_course()
  claim every has_ended in @just_ended { not has_ended }
  claim @continues_from(old self)
  claim @restarts_only_what_changed(old self)
  claim every position, track in @tracks {
    identical(track, (old self).steered(position, (old @tracks)[position], @now))
  }

  @just_ended.fill(false)
  active = @presences.map(presence => presence.is_active(@now))
  for position, edit track in @tracks {
    winner = @design.winner(position, active)
    track.transition.head_for(winner.value, @design.timing(track.layer, winner.layer), @now)
    track.layer = winner.layer
  }
}

fn Control.next_deadline(self) -> Duration? {
  @presences.filter_map(presence => presence.deadline(@now)).min()
}

fn Control.next_frame(self) -> NextFrame {
  if @tracks.any(track => not track.transition.is_over(@now)) { return :soon }
  if @next_deadline() is some(deadline) { :at(deadline) } else { :settled }
}
