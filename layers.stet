// Animates a control's properties as overlapping states, such as hovered, pressed and disabled,
// come and go.
//
// Declare a `Design` once, and make a `Control` from it for each button. Tell the control of each
// change with `set`, and draw what `frame` returns.

pub module

import ./controls
import ./designs
import ./frames
import ./timings
import ./values

pub type Control<State, Property> = controls.Control<State, Property>
pub type Frame<Property> = frames.Frame<Property>
pub type NextFrame = frames.NextFrame

pub type Design<State, Property> = designs.Design<State, Property>
pub type Layer<State, Property> = designs.Layer<State, Property>
pub type DesignError<State, Property> = designs.DesignError<State, Property>

pub type Timing = timings.Timing
pub type Length = timings.Length
pub type Easing = timings.Easing
pub type Curve = timings.Curve

pub type Value = values.Value
pub type Number = values.Number
pub type Fraction = values.Fraction
