// Compares controls of generated designs with a model that moves one millisecond at a time.

import layers { Control, Design, Layer, Timing }

// There are few of everything, so that states overlap and targets often coincide.
type Index = Int where 0 <= it <= 2
type Level = Int where 0 <= it <= 3
type Wait = Int where 0 <= it <= 25

// A level is 50 units of a property, or 10ms of a timing or a hold.
type Plan { sets: [Level?; 2], enter: Level, leave: Level, hold: Level }
type Step { wait: Wait, state: Index, is_on: Bool, draws: Bool }

fn design_of(plans: [Plan]) -> Design<Int, Int> {
  var declared = List<Layer<Int, Int>>()
  for state, plan in plans {
    var layer = Layer<Int, Int> {
      state,
      sets: [],
      enter: Timing(plan.enter * 10ms, :linear),
      leave: Timing(plan.leave * 10ms, :linear),
      hold: plan.hold * 10ms,
    }

    for property, setting in plan.sets {
      if setting is some(level) { layer.sets.push((property, :number(F64(level * 50)))) }
    }

    declared.push(layer)
  }

  Design.new([(0, :number(0.0)), (1, :number(0.0))], declared)
}

// An owner of -1 is the base. The speed is in units per millisecond.
type Mover {
  value: F64 = 0.0,
  target: F64 = 0.0,
  came_from: F64 = 0.0,
  speed: F64 = 0.0,
  owner: Int = -1,
}

type Model {
  plans: [Plan; 3],
  now: Int = 0,
  is_on: [Bool; 3] = [false; 3],
  hold_left: [Int; 3] = [0; 3],
  movers: [Mover; 2] = [Mover {}; 2],
}

fn Model.set(edit self, state: Index, is_on: Bool) {
  if is_on and not @is_on[state] { @hold_left[state] = @plans[state].hold * 10 }
  @is_on[state] = is_on
}

fn Model.aim(edit self) {
  for property, edit mover in @movers {
    var owner = -1, target = 0.0
    for state, plan in @plans {
      if (@is_on[state] or @hold_left[state] > 0) and plan.sets[property] is some(level) {
        owner = state
        target = F64(level * 50)
      }
    }

    if target != mover.target {
      length = 10
        * if owner > mover.owner { @plans[owner].enter } else { @plans[mover.owner].leave }
      if length == 0 { mover.value = target }

      // Turning back goes as fast as it would have from the far end.
      var way = (target - mover.value).abs()
      if target == mover.came_from { way = max(way, (target - mover.target).abs()) }

      mover.speed = if length == 0 { 0.0 } else { way / F64(length) }
      mover.came_from = mover.target
      mover.target = target
    }

    mover.owner = owner
  }
}

fn Model.tick(edit self) {
  @aim()
  @now += 1
  for edit left in @hold_left { left = max(left - 1, 0) }
  for edit mover in @movers {
    gap = mover.target - mover.value
    mover.value = if gap.abs() <= mover.speed {
      mover.target
    } else {
      mover.value + mover.speed * gap.sign()
    }
  }
}

// A control rounds a reversal to a microsecond, in which a value moves 0.015 at most.
const tolerance = 0.05

fn compare(edit control: Control<Int, Int>, edit model: Model) {
  frame = control.frame(model.now * 1ms)
  model.aim()
  for property, mover in model.movers {
    expect frame.number(property).is_near(mover.value, tolerance)
    expect if frame.next is not :soon { frame.number(property) == mover.target }
  }
}

test "a control agrees with the model" (plans: [Plan; 3], steps: List<Step>) {
  var control = Control.new(design_of(plans), 0ms), model = Model { plans }
  for step in steps {
    for _ in 0..step.wait { model.tick() }
    control.set(step.state, step.is_on, model.now * 1ms)
    model.set(step.state, step.is_on)
    if step.draws { compare(edit control, edit model) }
  }

  // This is as long as the longest hold and the longest transition together.
  for _ in 0..60 {
    model.tick()
    compare(edit control, edit model)
  }

  expect control.frame(model.now * 1ms).next == :settled
}
