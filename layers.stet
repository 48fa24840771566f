// Animates a control's properties as overlapping states, such as hovered, pressed and disabled,
// come and go.

pub module

import ./values

pub type Value = values.Value
pub type Number = values.Number
