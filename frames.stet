// What a control returns for drawing: its values, and when it wants its next frame.

import colors { Color }
import ./designs
import ./values { Value }

// When the control next has to be drawn, if no state changes first.
pub type NextFrame =
  | soon          // Something is moving, so at the display's next refresh.
  | at(Duration)  // Nothing moves until this time, when a wait or a hold ends.
  | settled       // Never.

pub data Frame<Property: Key + Copy + Owned> { values: List<(Property, Value)>, next: NextFrame }

// Returns the value of a property that the design declares as a number.
pub fn Frame.number(self, property: Property) -> F64 {
  claim any (name, value) in @values { name == property and value == :number(result) }

  some(:number(number)) = designs.value_in(@values, property) else {
    panic("the design has no such number")
  }

  number
}

// Returns the value of a property that the design declares as a color.
pub fn Frame.color(self, property: Property) -> Color {
  claim any (name, value) in @values { name == property and value == :color(result) }

  some(:color(color)) = designs.value_in(@values, property) else {
    panic("the design has no such color")
  }

  color
}

// Whether an app that does as it's told draws nothing up to and at this time. Only claims use it.
internal spec fn NextFrame.sleeps_through(self, time: Duration) -> Bool {
  match self {
    :soon => false
    :at(wake) => time < wake
    :settled => true
  }
}
