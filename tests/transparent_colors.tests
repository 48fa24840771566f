// Fully transparent colors, whose red, green and blue nobody can see. How a fade turns round is in
// reversals.tests.

import colors { Color }
import ./helpers { State, Widget, color, control_of, expect_frame, expect_settles, layer, rgba }
import ./samples { item_of }

type Position = Int where 0 <= it <= 2
type Pause = Int where 0 <= it <= 220
type Toggle { pause: Pause, is_hover: Bool }

// One of the three colors is transparent, and has these channels hidden in it.
fn item_hiding(hidden: [u8; 3], position: Position, others: [[u8; 4]; 3]) -> Widget {
  var fills = others.map(([red, green, blue, alpha]) => rgba([red, green, blue, max(alpha, 1)]))
  fills[position] = rgba([hidden[0], hidden[1], hidden[2], 0])
  item_of("{fills[0]}", "{fills[1]}", "{fills[2]}")
}

fn seen_at(take item: Widget, time: Duration) -> Color? {
  fill = item.frame(time).color(:fill)
  if fill.alpha() > 0 { fill } else { none }
}

test "the channels that a transparent color hides alter nothing that can be seen" (
  hidden: [[u8; 3]; 2],
  others: [[u8; 4]; 3],
  toggles: List<Toggle>,
) {
  position = each(0, 1, 2)
  var items = hidden.map(channels => item_hiding(channels, position, others))
  var is_on = [true, false], now = 0ms
  for toggle in toggles {
    now += toggle.pause * 1ms
    (index, state) = if toggle.is_hover { (1, State.hovered) } else { (0, State.selected) }
    is_on[index] = not is_on[index]
    for edit item in items { item.set(state, is_on[index], now) }
    for later in [now, now + 10ms, now + 100ms] {
      expect seen_at(items[0], later) == seen_at(items[1], later)
    }
  }
}

// The hover is halfway through fading out when the item is disabled, at 100ms.
fn disabled_while_fading(disabled: Str) -> Widget {
  var item = control_of(
    [(:fill, color("#00000000"))],
    [
      layer(:hovered, [(:fill, color("#508cff"))], 200ms, 200ms),
      layer(:disabled, [(:fill, color(disabled))], 200ms, 200ms),
    ],
    [:hovered],
  )

  item.set(:hovered, false, 0ms)
  item.set(:disabled, true, 100ms)
  item
}

test "two transparent colors are different targets if their hidden channels differ" {
  var item = disabled_while_fading("#ffffff00")
  expect_frame(edit item, 200ms, :fill, color("#508cff40"), :soon)
  expect_settles(edit item, 300ms, :fill, color("#ffffff00"))
}

test "the same transparent color doesn't restart a fade" {
  var item = disabled_while_fading("#00000000")
  expect_settles(edit item, 200ms, :fill, color("#00000000"))
}
