// Animates a control's properties as overlapping states, such as hovered, pressed and disabled,
// come and go.

pub module

import ./timings
import ./values

pub type Fraction = values.Fraction

pub type Value = values.Value
pub type Number = values.Number
pub type Timing = timings.Timing
pub type Length = timings.Length
pub type Easing = timings.Easing
pub type Curve = timings.Curve
