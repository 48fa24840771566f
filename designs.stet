// What a designer declares, and which layer wins each property. States and properties are the
// caller's own types: usually two variants, or else Text.

import ./timings { Length, Timing }
import ./values { Value }

// What a state does to a control. The layer's condition is met while its own state and all that it
// `needs` are on, and none that it's `blocked_by` is.
//
// If turning its own state on meets the condition, the layer stays active for at least `hold`. That
// has no default, since a press whose hold was forgotten would lose its brief taps. Give `0ms` to a
// layer that should let go at once.
//
// The layer becomes active once its condition has been met for `wait` without a break. A press
// that has to wait starts its hold when the wait ends or it's released, so a tap is still seen. If
// another state ends the condition first, the press is dropped with its hold. A layer that should
// skip brief states, such as a spinner, wants a hold of `0ms`. One whose condition returns while
// it's still held stays active, and doesn't wait.
pub data Layer<State: Key + Copy + Owned, Property: Key + Copy + Owned> {
  state: State,
  needs: List<State> = [],
  blocked_by: List<State> = [],
  sets: List<(Property, Value)>,
  enter: Timing,
  leave: Timing,
  hold: Length,
  wait: Length = 0ms,
}

// The lists are frozen, so that any number of controls can share them.
pub type Design<State: Key + Copy + Owned, Property: Key + Copy + Owned> {
  pub readonly base: Frozen<List<(Property, Value)>>,
  pub readonly layers: Frozen<List<Layer<State, Property>>>,
}
  claim is_sound(@base, @layers)

pub type DesignError<State: Key + Copy + Owned, Property: Key + Copy + Owned> =
  | repeated_base(Property)
  | repeated_state(State)      // Two of its layers have equal waits, and no needs or blocks.
  | repeated_condition(State)  // Two have equal waits, and the same needs or blocks.
  | repeated_property(State, Property)
  | no_base(State, Property)
  | wrong_kind(State, Property)
  | named_twice(State, State)  // The layer's own state, and then the one that it repeats.

DesignError<State: Shown, Property: Shown> is Shown {
  fn text(self) -> Text {
    match self {
      :repeated_base(property) => "{property} has two base values"
      :repeated_state(state) => "{state} has two layers"
      :repeated_condition(state) => "{state} has two layers with the same condition"
      :repeated_property(state, property) => "{state} sets {property} twice"
      :no_base(state, property) => "{state} sets {property}, which has no base value"
      :wrong_kind(state, property) =>
        "{state} sets {property} to another kind of value than its base"
      :named_twice(state, repeated) => "{state} has a layer that names {repeated} twice"
    }
  }
}

// `base` has each property's value for when no active layer sets it. `layers` go from the lowest
// priority to the highest, however many states each names. A state may have several layers, if
// their conditions or their waits differ.
pub fn Design.new(
  base: [(Property, Value)],
  layers: [Layer<State, Property>],
) -> Design<State, Property> fails DesignError<State, Property> {
  claim succeeds == is_sound(base, layers)
  claim if succeeds { result.base == base and result.layers == layers }

  for index, (property, _) in base {
    if value_in(base[..index], property) is not none { fail :repeated_base(property) }
  }

  for index, layer in layers {
    if layer.repeated_name() is some(state) { fail :named_twice(layer.state, state) }
    if layers[..index].any(lower => lower.has_same_condition_and_wait(layer)) {
      fail layer.duplicate_error()
    }

    layer.check_against(base)
  }

  Design { base: Frozen.of(copy base), layers: Frozen.of(copy layers) }
}

// Returns a state that the layer names more than once, as its own or in either list.
fn Layer.repeated_name(self) -> State? {
  claim (result is none) == @names_each_once()

  for index, state in @needs {
    if state == @state or @needs[..index].has(state) { return state }
  }

  for index, state in @blocked_by {
    if state == @state or @needs.has(state) or @blocked_by[..index].has(state) { return state }
  }

  none
}

fn Layer.has_same_condition_and_wait(self, other: Layer<State, Property>) -> Bool {
  claim result == @duplicates(other)

  @state == other.state
    and @wait == other.wait
    and are_same_states(@needs, other.needs)
    and are_same_states(@blocked_by, other.blocked_by)
}

// Both errors are the same fault. A message only speaks of a condition if the designer wrote one.
fn Layer.duplicate_error(self) -> DesignError<State, Property> {
  is_plain = @needs.is_empty() and @blocked_by.is_empty()
  if is_plain { :repeated_state(@state) } else { :repeated_condition(@state) }
}

fn are_same_states<State: Key + Copy + Owned>(first: [State], second: [State]) -> Bool {
  first.all(state => second.has(state)) and second.all(state => first.has(state))
}

fn Layer.check_against(self, base: [(Property, Value)]) fails DesignError<State, Property> {
  proved require has_no_repeats(base)

  claim succeeds == @fits(base)

  for index, (property, value) in @sets {
    if value_in(@sets[..index], property) is not none { fail :repeated_property(@state, property) }
    base_value = value_in(base, property) else fail :no_base(@state, property)
    if not value.is_same_kind(base_value) { fail :wrong_kind(@state, property) }
  }
}

internal fn Layer.is_met(self, states_on: [State]) -> Bool {
  claim result == @is_met_by(states_on)

  states_on.has(@state)
    and @needs.all(state => states_on.has(state))
    and not @blocked_by.any(state => states_on.has(state))
}

// Whether this state has any part in the layer's condition.
internal fn Layer.names(self, state: State) -> Bool {
  claim result == @named().has(state)

  @state == state or @needs.has(state) or @blocked_by.has(state)
}

internal fn Design.names(self, state: State) -> Bool {
  claim result == any layer in @layers { layer.named().has(state) }

  @layers.any(layer => layer.names(state))
}

internal fn value_in<Property: Key + Copy + Owned>(
  settings: [(Property, Value)],
  property: Property,
) -> Value? {
  (_, value) = try settings.first_where(setting => setting.0 == property)
  value
}

// A property's target, and the position of the layer that it's from. A base value has no layer.
internal data Winner { layer: Size?, value: Value }

// Decides the property at this position in `base`, given which layers are active.
internal fn Design.winner(self, position: Size, active: [Bool]) -> Winner {
  require position < @base.size, active.size == @layers.size

  claim @is_target(position, active, result.value)
  claim @is_owner(position, active, result.layer)
  claim result.value.is_same_kind(@base[position].1)
  claim every value: Value {
    if @is_target(position, active, value) { value == result.value }
  }

  (property, base_value) = @base[position]
  for index, layer in reverse @layers {
    if active[index] and value_in(layer.sets, property) is some(value) {
      return Winner { layer: index, value }
    }
  }

  Winner { layer: none, value: base_value }
}

// Returns the timing for a property that passes from one layer to another. It's the higher
// layer's, since that one's coming or going is what made the difference.
internal fn Design.timing(self, from: Size?, to: Size?) -> Timing {
  require if from is some(layer) { layer < @layers.size }
  require if to is some(layer) { layer < @layers.size }

  spec from_rank = rank(from)
  spec to_rank = rank(to)

  claim if to_rank > from_rank { result == @layers[to_rank].enter }
  claim if to_rank < from_rank { result == @layers[from_rank].leave }

  match (from, to) {
    (some(was), some(now)) if was > now => @layers[was].leave
    (_, some(now)) => @layers[now].enter
    (some(was), none) => @layers[was].leave
    (none, none) => Timing(0ms)
  }
}

// The claims above are written in terms of these definitions, which are never compiled.

spec fn is_sound<State: Key + Copy + Owned, Property: Key + Copy + Owned>(
  base: [(Property, Value)],
  layers: [Layer<State, Property>],
) -> Bool {
  has_no_repeats(base)
    and (every layer in layers { layer.fits(base) and layer.names_each_once() })
    and every i in 0..layers.size {
      every j in 0..i { not layers[j].duplicates(layers[i]) }
    }
}

internal spec fn Layer.named(self) -> [State] { [@state] + @needs + @blocked_by }

spec fn Layer.names_each_once(self) -> Bool {
  named = @named()
  every i in 0..named.size {
    every j in 0..i { named[i] != named[j] }
  }
}

spec fn Layer.duplicates(self, other: Layer<State, Property>) -> Bool {
  @state == other.state and @wait == other.wait and every state: State {
    @needs.has(state) == other.needs.has(state)
      and @blocked_by.has(state) == other.blocked_by.has(state)
  }
}

spec fn Layer.fits(self, base: [(Property, Value)]) -> Bool {
  has_no_repeats(@sets) and every setting in @sets {
    any declared in base {
      declared.0 == setting.0 and declared.1.is_same_kind(setting.1)
    }
  }
}

spec fn has_no_repeats<Property: Key + Copy + Owned>(settings: [(Property, Value)]) -> Bool {
  every i in 0..settings.size {
    every j in 0..i { settings[i].0 != settings[j].0 }
  }
}

// Whether this is the value from the highest active layer that sets the property at this position,
// or its base value if there's no such layer.
internal spec fn Design.is_target(self, position: Int, active: [Bool], value: Value) -> Bool {
  (property, base_value) = @base.get(position) else return false
  if active.size != @layers.size { return false }

  (value == base_value
      and every i, layer in @layers { not (active[i] and layer.mentions(property)) })
    or any i in 0..@layers.size {
      active[i]
        and @layers[i].gives(property, value)
        and every j in i + 1..@layers.size { not (active[j] and @layers[j].mentions(property)) }
    }
}

// Whether this is that highest layer, or none if there's no such layer.
internal spec fn Design.is_owner(self, position: Int, active: [Bool], owner: Size?) -> Bool {
  (property, _) = @base.get(position) else return false
  if active.size != @layers.size or rank(owner) >= @layers.size { return false }

  (if owner is some(i) { active[i] and @layers[i].mentions(property) })
    and every j in rank(owner) + 1..@layers.size {
      not (active[j] and @layers[j].mentions(property))
    }
}

// The base ranks below every layer.
internal spec fn rank(layer: Size?) -> Int {
  if layer is some(index) { index } else { -1 }
}

internal spec fn Layer.is_met_by(self, states_on: [State]) -> Bool {
  states_on.has(@state)
    and (every state in @needs { states_on.has(state) })
    and every state in @blocked_by { not states_on.has(state) }
}

internal spec fn Design.met_by(self, states_on: [State]) -> [Bool] {
  @layers.map(layer => layer.is_met_by(states_on))
}

// Whether every layer that names this state is blocked by another one that's on.
internal spec fn Design.blocks(self, state: State, states_on: [State]) -> Bool {
  every layer in @layers {
    if layer.names(state) {
      any other in layer.blocked_by { other != state and states_on.has(other) }
    }
  }
}

spec fn Layer.mentions(self, property: Property) -> Bool {
  any setting in @sets { setting.0 == property }
}

internal spec fn Layer.gives(self, property: Property, value: Value) -> Bool {
  any setting in @sets { setting.0 == property and setting.1 == value }
}

// Whether a property passes from one layer to the other by a timing of no length.
internal spec fn Design.is_instant(self, from: Size?, to: Size?) -> Bool {
  higher = @layers.get(max(rank(from), rank(to))) else return false
  (rank(to) > rank(from) and higher.enter.duration == 0ms)
    or (rank(to) < rank(from) and higher.leave.duration == 0ms)
}

// Whether this layer sets a property, and takes no time to come on, or else to go off.
internal spec fn Layer.snaps(self, property: Property, is_on: Bool) -> Bool {
  @mentions(property) and (if is_on { @enter } else { @leave }).duration == 0ms
}

internal spec fn Layer.longer_timing(self) -> Duration { max(@enter.duration, @leave.duration) }

internal spec fn Design.has_timing_as_long_as(self, duration: Duration) -> Bool {
  duration == 0ms or any layer in @layers { duration <= layer.longer_timing() }
}
