// The controls that several test files use. Each starts at 0ms.

import colors
import layers { Layer }
import ./helpers { State, Widget, color, control_of, layer }

const blue = colors.rgb(0, 0, 200)
pub const gray = colors.rgb(100, 100, 100)

// Its layers have no conditions or waits.
pub fn new_button(states: [State] = []) -> Widget {
  control_of(
    [(:size, :number(0.0)), (:ring, :number(0.0)), (:fill, :color(blue))],
    [
      layer(:hovered, [(:size, :number(100.0))], 100ms, 200ms),
      layer(:focused, [(:size, :number(100.0)), (:ring, :number(8.0))], 400ms, 800ms),
      Layer { ..layer(:pressed, [(:size, :number(-100.0))], 40ms, 80ms), hold: 100ms },
      layer(:disabled, [(:size, :number(0.0)), (:fill, :color(gray))], 0ms, 100ms),
    ],
    states,
  )
}

// Being disabled blocks its hover and its press.
pub fn blockable_button(states: [State] = []) -> Widget {
  control_of(
    [(:scale, :number(100.0)), (:opacity, :number(100.0))],
    [
      Layer {
        ..layer(:hovered, [(:scale, :number(110.0))], 100ms, 200ms),
        blocked_by: [:disabled],
      },
      Layer {
        ..layer(:pressed, [(:scale, :number(90.0))], 50ms, 100ms),
        blocked_by: [:disabled],
        hold: 150ms,
      },
      layer(:disabled, [(:opacity, :number(40.0))], 60ms, 60ms),
    ],
    states,
  )
}

// A list item with these fills, whose timings are all 200ms. It starts selected.
pub fn item_of(base: Str, selected: Str, hovered: Str) -> Widget {
  control_of(
    [(:fill, color(base))],
    [
      layer(:selected, [(:fill, color(selected))], 200ms, 200ms),
      layer(:hovered, [(:fill, color(hovered))], 200ms, 200ms),
    ],
    [:selected],
  )
}

// Its hover and its press each have one look for when it's checked, and one for when it isn't.
pub fn new_checkbox(states: [State] = []) -> Widget {
  control_of(
    [(:shade, :number(0.0))],
    [
      layer(:hovered, [(:shade, :number(10.0))], 100ms, 100ms),
      layer(:checked, [(:shade, :number(50.0))], 200ms, 200ms),
      Layer { ..layer(:hovered, [(:shade, :number(60.0))], 40ms, 80ms), needs: [:checked] },
      Layer {
        ..layer(:pressed, [(:shade, :number(20.0))], 20ms, 60ms),
        blocked_by: [:checked],
        hold: 100ms,
      },
      Layer {
        ..layer(:pressed, [(:shade, :number(80.0))], 20ms, 60ms),
        needs: [:checked],
        hold: 100ms,
      },
    ],
    states,
  )
}
