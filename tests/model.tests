// Compares controls of generated designs with a model that moves one millisecond at a time.

import layers { Control, Curve, Design, Easing, Frame, Layer, NextFrame, Timing, Value }
import ./helpers { rgba }

// There are few of everything, so that states overlap and targets often coincide.
type Index = Int where 0 <= it <= 2
type Swatch = Int where 0 <= it <= 3  // A place in a property's row of `palette`.
type Tens = Int where 0 <= it <= 3    // The length of a timing, a hold or a wait, in tens of ms.
type Pause = Int where 0 <= it <= 25  // The milliseconds between one change and the next.

// The control points are those that CSS gives for each name.
table Shape   | easing: Easing | x1: F64 | y1: F64 | x2: F64 | y2: F64 {
  linear      | :linear        | 0.3     | 0.3     | 0.7     | 0.7
  ease        | :ease          | 0.25    | 0.1     | 0.25    | 1.0
  ease_in     | :ease_in       | 0.42    | 0.0     | 1.0     | 1.0
  ease_out    | :ease_out      | 0.0     | 0.0     | 0.58    | 1.0
  ease_in_out | :ease_in_out   | 0.42    | 0.0     | 0.58    | 1.0
  custom      | custom_easing  | 0.4     | 0.1     | 0.2     | 0.9
}

const custom_easing = Easing.bezier(Curve { x1: 0.4, y1: 0.1, x2: 0.2, y2: 0.9 })

type Pace { length: Tens, shape: Shape }

// All of a layer but its condition.
type Plan { sets: [Swatch?; 4], enter: Pace, leave: Pace, hold: Tens, wait: Tens }

type Step { pause: Pause, state: Index, is_on: Bool, draws: Bool }

// A layer's own state, and the part that each state has in its condition. Its own state's is
// unused.
type Role = ignored | needed | blocking
type Condition { state: Index, roles: [Role; 3] }

fn Condition.states_with(self, role: Role) -> List<Int> {
  [0, 1, 2].filter(state => state != @state and @roles[state] == role)
}

// A number has one channel, and a color has red, green, blue and alpha.
type Channels = List<F64>

// Each property's first value is its base.
const palette: List<List<Channels>> = [
  [[0.0], [50.0], [100.0], [150.0]],
  [[0.0], [50.0], [100.0], [-150.0]],
  [
    [0.0, 0.0, 0.0, 255.0],
    [200.0, 0.0, 0.0, 255.0],
    [0.0, 0.0, 9.0, 255.0],
    [255.0, 90.0, 40.0, 255.0],
  ],
  [
    [0.0, 0.0, 0.0, 0.0],
    [255.0, 128.0, 0.0, 255.0],
    [20.0, 240.0, 160.0, 64.0],
    [20.0, 60.0, 250.0, 200.0],
  ],
]

fn value_of(channels: Channels) -> Value {
  if channels is [number] { return :number(number) }

  bytes = channels.map(channel => u8(channel.to_int() else panic("not a channel")))
  :color(rgba([bytes[0], bytes[1], bytes[2], bytes[3]]))
}

fn channels_in(frame: Frame<Int>, property: Int) -> Channels {
  if palette[property][0].size == 1 { return [frame.number(property)] }

  color = frame.color(property)
  [color.red(), color.green(), color.blue(), color.alpha()].map(byte => F64(byte))
}

fn design_of(plans: [Plan; 3], conditions: [Condition; 3]) -> Design<Int, Int> {
  var declared = List<Layer<Int, Int>>()
  for index, plan in plans {
    var layer = Layer<Int, Int> {
      state: conditions[index].state,
      needs: conditions[index].states_with(:needed),
      blocked_by: conditions[index].states_with(:blocking),
      sets: [],
      enter: Timing(plan.enter.length * 10ms, plan.enter.shape.easing),
      leave: Timing(plan.leave.length * 10ms, plan.leave.shape.easing),
      hold: plan.hold * 10ms,
      wait: plan.wait * 10ms,
    }

    for property, setting in plan.sets {
      if setting is some(swatch) {
        layer.sets.push((property, value_of(palette[property][swatch])))
      }
    }

    declared.push(layer)
  }

  base = List.filled_by(palette.size, property => (Int(property), value_of(palette[property][0])))
  Design.new(base, declared)
}

fn between(from: F64, to: F64, share: F64) -> F64 { from + (to - from) * share }

// Splits the curve in two by de Casteljau's rule, and keeps the half that this time falls in.
fn Shape.progress(self, time: F64) -> F64 {
  var xs = [0.0, @x1, @x2, 1.0], ys = [0.0, @y1, @y2, 1.0]
  for _ in 0..32 {
    is_early = time < half(xs, true)[3]
    xs = half(xs, is_early)
    ys = half(ys, is_early)
  }

  between(ys[0], ys[3], 0.5)
}

fn half(points: [F64; 4], is_early: Bool) -> [F64; 4] {
  [a, b, c, d] = points
  middle = (a + 3.0 * b + 3.0 * c + d) / 8.0
  if is_early {
    [a, (a + b) / 2.0, (a + 2.0 * b + c) / 4.0, middle]
  } else {
    [middle, (b + 2.0 * c + d) / 4.0, (c + d) / 2.0, d]
  }
}

// Colors are mixed and measured with their alpha multiplied in, as CSS mixes them.
fn premultiplied(channels: Channels) -> Channels {
  [red, green, blue, alpha] = channels else return channels
  [red * alpha, green * alpha, blue * alpha, 255.0 * alpha]
}

fn distance(from: Channels, to: Channels) -> F64 {
  var total = 0.0
  for i, start in premultiplied(from) { total += (premultiplied(to)[i] - start).abs() }
  total
}

// A value turns round unless some channel is short of both targets, or past both. If either target
// is transparent, only alpha is looked at.
fn turns_round(shown: Channels, given_up: Channels, target: Channels) -> Bool {
  is_fade = [given_up, target].any(channels => channels.get(3) == 0.0)
  for i, channel in shown {
    if is_fade and i < 3 { continue }
    if (given_up[i] - channel) * (target[i] - channel) > 0.0 { return false }
  }

  true
}

// An owner of -1 is the base. Times are in microseconds, which is what a reversal is rounded to.
type Mover {
  owner: Int,
  start: Channels,
  target: Channels,
  came_from: Channels,
  shape: Shape = :linear,
  elapsed: F64 = 0.0,
  length: F64 = 0.0,
}

fn Mover.is_moving(self) -> Bool { @elapsed < @length }

fn Mover.expect_shown(self, shown: Channels) {
  if not @is_moving() or @elapsed == 0.0 {
    expect shown == if @is_moving() { @start } else { @target }
    return
  }

  progress = @shape.progress(@elapsed / @length)
  (from, to) = (premultiplied(@start), premultiplied(@target))
  mixed = List.filled_by(from.size, i => between(from[i], to[i], progress))
  if mixed is [number] {
    expect shown[0].is_near(number, 1e-4)
    return
  }

  // A channel is rounded to a whole number. A color that can't be seen may have any hue.
  alpha = mixed[3] / 255.0
  expect shown[3].is_near(alpha, 0.51)
  for i in 0..3 {
    expect alpha == 0.0 or shown[i].is_near(mixed[i] / alpha, 0.51)
  }
}

// `is_on` has an item for each state, `movers` for each property, and the rest for each layer.
type Model {
  plans: [Plan; 3],
  conditions: [Condition; 3],
  now: Duration = 0ms,
  is_on: [Bool; 3],
  met_for: [Int; 3] = [0; 3],
  hold_left: [Int; 3] = [0; 3],
  is_owed_hold: [Bool; 3] = [false; 3],
  last_ended_by: [Index; 3] = [0; 3],
  movers: List<Mover> = [],
}

fn Model.new(plans: [Plan; 3], conditions: [Condition; 3], starts_on: [Bool; 3]) -> Model {
  var model = Model { plans, conditions, is_on: starts_on }
  for layer, plan in plans {
    if model.is_met(layer) { model.met_for[layer] = plan.wait * 10 }
  }

  for property in 0..palette.size {
    (owner, target) = model.winner(property)
    model.movers.push(Mover { owner, start: target, target, came_from: target })
  }

  model
}

fn Model.is_met(self, layer: Int) -> Bool {
  condition = @conditions[layer]
  for state, role in condition.roles {
    if state == condition.state or role == :needed {
      if not @is_on[state] { return false }
    } else if role == :blocking and @is_on[state] {
      return false
    }
  }

  true
}

fn Model.wait_left(self, layer: Int) -> Int {
  if @is_met(layer) { max(@plans[layer].wait * 10 - @met_for[layer], 0) } else { 0 }
}

fn Model.is_active(self, layer: Int) -> Bool {
  (@is_met(layer) and @wait_left(layer) == 0) or @hold_left[layer] > 0
}

fn Model.start_hold(edit self, layer: Int) {
  @hold_left[layer] = @plans[layer].hold * 10
  @is_owed_hold[layer] = false
}

fn Model.set(edit self, state: Index, is_on: Bool) {
  is_press = is_on and not @is_on[state]
  was_met = [0, 1, 2].map(layer => @is_met(layer))
  @is_on[state] = is_on
  for layer in 0..3 {
    if was_met[layer] and not @is_met(layer) { @last_ended_by[layer] = state }
    if @is_met(layer) and @hold_left[layer] > 0 { @met_for[layer] = @plans[layer].wait * 10 }
    if is_press and @conditions[layer].state == state and @is_met(layer) {
      if @is_active(layer) { @start_hold(layer) } else { @is_owed_hold[layer] = true }
    }
  }
}

// The changes so far at this instant count as one, so only what they've left is looked at.
fn Model.close_instant(edit self) {
  for layer in 0..3 {
    if not @is_met(layer) {
      is_tap = @last_ended_by[layer] == @conditions[layer].state
      if @met_for[layer] < @plans[layer].wait * 10 and not is_tap { @is_owed_hold[layer] = false }
      @met_for[layer] = 0
    }

    if @is_owed_hold[layer] and @wait_left(layer) == 0 { @start_hold(layer) }
  }
}

fn Model.winner(self, property: Int) -> (Int, Channels) {
  var owner = -1, chosen = 0
  for layer, plan in @plans {
    if @is_active(layer) and plan.sets[property] is some(swatch) {
      owner = layer
      chosen = swatch
    }
  }

  (owner, palette[property][chosen])
}

// A new transition starts from what's on screen, once that has been checked against the old one.
// So the model doesn't have to round as the control does.
fn Model.aim(edit self, property: Int, shown: Channels) {
  (owner, target) = @winner(property)
  edit mover = @movers[property]
  if target != mover.target {
    pace = if owner > mover.owner { @plans[owner].enter } else { @plans[mover.owner].leave }
    if pace.length > 0 { mover.expect_shown(shown) }

    // Turning back takes the share of the time that it has of the way, and is never a jump.
    var length = F64(pace.length * 10_000)
    (way, whole_way) = (distance(shown, target), distance(mover.target, target))
    turns_back = target == mover.came_from and turns_round(shown, mover.target, target)
    if length > 0.0 and turns_back and way < whole_way {
      length = max((length * (way / whole_way)).round(), 1.0)
    }

    if shown == target { length = 0.0 }
    mover = Mover {
      owner,
      start: shown,
      target,
      came_from: mover.target,
      shape: pace.shape,
      length,
    }
  }

  mover.owner = owner
}

fn Model.next(self) -> NextFrame {
  if @movers.any(mover => mover.is_moving()) { return :soon }

  for ahead in 1..=30 {
    for layer, left in @hold_left {
      lets_go = left == ahead and not @is_met(layer)
      if lets_go or @wait_left(layer) == ahead { return :at(@now + ahead * 1ms) }
    }
  }

  :settled
}

fn Model.compare(edit self, edit control: Control<Int, Int>) {
  @close_instant()
  frame = control.frame(@now)
  for property in 0..palette.size {
    shown = channels_in(frame, property)
    @aim(property, shown)
    @movers[property].expect_shown(shown)
  }

  expect frame.next == @next()
}

// Every millisecond is compared, but on a copy, so that the control is only drawn when a step says.
fn Model.tick(edit self, control: Control<Int, Int>) {
  var drawn = copy control
  @compare(edit drawn)

  @now += 1ms
  for layer in 0..3 {
    if @is_met(layer) { @met_for[layer] += 1 }
  }

  for edit left in @hold_left { left = max(left - 1, 0) }
  for edit mover in @movers { mover.elapsed += 1000.0 }
}

fn compare_with_model(
  plans: [Plan; 3],
  conditions: [Condition; 3],
  starts_on: [Bool; 3],
  steps: [Step],
) {
  states = [0, 1, 2].filter(state => starts_on[state])
  var control = Control.new(design_of(plans, conditions), 0ms, states)
  var model = Model.new(plans, conditions, starts_on)
  for step in steps {
    for _ in 0..step.pause { model.tick(control) }
    control.set(step.state, step.is_on, model.now)
    model.set(step.state, step.is_on)
    if step.draws { model.compare(edit control) }
  }

  // This is as long as the longest hold or wait and the longest transition together.
  for _ in 0..60 {
    model.tick(control)
    model.compare(edit control)
  }

  expect control.frame(model.now).next == :settled
}

// A design is only refused if two of its layers have the same condition and the same wait.
fn refuse_or_compare(
  plans: [Plan; 3],
  conditions: [Condition; 3],
  starts_on: [Bool; 3],
  steps: [Step],
) {
  var distinct = Set<(Int, List<Int>, List<Int>, Int)>()
  for layer, condition in conditions {
    (needs, blocks) = (condition.states_with(:needed), condition.states_with(:blocking))
    distinct.add((condition.state, needs, blocks, plans[layer].wait))
  }

  if distinct.size < 3 {
    expect design_of(plans, conditions) fails :repeated_state(_) | :repeated_condition(_)
  } else {
    compare_with_model(plans, conditions, starts_on, steps)
  }
}

// Few generated designs would have no waits at all, so each one is tried that way too.
fn with_or_without_waits(take plans: [Plan; 3]) -> [Plan; 3] {
  if each(false, true) {
    for edit plan in plans { plan.wait = 0 }
  }

  plans
}

test "a control agrees with the model" (plans: [Plan; 3], starts_on: [Bool; 3], steps: List<Step>) {
  plain = [
    Condition { state: 0, roles: [:ignored; 3] },
    Condition { state: 1, roles: [:ignored; 3] },
    Condition { state: 2, roles: [:ignored; 3] },
  ]

  compare_with_model(with_or_without_waits(plans), plain, starts_on, steps)
}

test "a control whose layers have conditions agrees with the model" (
  plans: [Plan; 3],
  conditions: [Condition; 3],
  starts_on: [Bool; 3],
  steps: List<Step>,
) {
  refuse_or_compare(with_or_without_waits(plans), conditions, starts_on, steps)
}

test "layers that share a condition each have their own wait and hold" (
  plans: [Plan; 3],
  starts_on: [Bool; 3],
  steps: List<Step>,
) {
  shared_condition = Condition { state: 0, roles: [:ignored, :blocking, :ignored] }
  other = Condition { state: 2, roles: [:ignored; 3] }
  refuse_or_compare(plans, [shared_condition, other, shared_condition], starts_on, steps)
}

// A wait makes the order of changes at one instant matter, and these steps share many instants.
type Burst { pause: Pause, changes: [(Index, Bool, Roll); 4] }

// A frame follows one change in four.
type Roll = Int where 0 <= it <= 3

test "a control agrees with the model when changes come in bursts" (
  plans: [Plan; 3],
  starts_on: [Bool; 3],
  bursts: List<Burst>,
) {
  conditions = [
    Condition { state: 0, roles: [:ignored, :blocking, :ignored] },
    Condition { state: 0, roles: [:ignored, :ignored, :needed] },
    Condition { state: 2, roles: [:ignored; 3] },
  ]

  var steps = List<Step>()
  for burst in bursts {
    for i, (state, is_on, roll) in burst.changes {
      steps.push(Step {
        pause: if i == 0 { burst.pause } else { 0 },
        state,
        is_on,
        draws: roll == 3,
      })
    }
  }

  compare_with_model(plans, conditions, starts_on, steps)
}
