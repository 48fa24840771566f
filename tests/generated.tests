// Inputs for the rules that need no model: colors, curves, and numbers and times of any size.

import layers { Control, Design, Layer, Length, Number, Timing, Value }
import ./helpers { Property, rgba }

// There are three states, each with one layer.
pub type Rank = low | middle | high

// All of a layer but its state.
pub data Plan {
  size: Number?,
  fill: [u8; 4]?,
  enter: Timing,
  leave: Timing,
  hold: Length,
  wait: Length?,
}

pub data Change { pause: Duration, state: Rank, is_on: Bool }

pub fn planned_control(plans: [Plan; 3]) -> Control<Rank, Property> {
  declared = Rank.all.map(state => {
    plan = plans[Int(state)]
    var sets = List<(Property, Value)>()
    if plan.size is some(size) { sets.push((:size, :number(size))) }
    if plan.fill is some(fill) { sets.push((:fill, :color(rgba(fill)))) }
    Layer {
      state,
      sets,
      enter: plan.enter,
      leave: plan.leave,
      hold: plan.hold,
      wait: plan.wait else 0ms,
    }
  })

  design = Design.new([(:size, :number(1.0)), (:fill, :color(rgba([0; 4])))], declared) catch _ {
    panic("the design is sound")
  }

  Control.new(design, 0ms)
}
