// A fill that fades to and from a transparent color, whose red, green and blue nobody can see.

import colors { Color }
import ./helpers { State, Widget, color, control_of, expect_frame, expect_settles, layer, rgba }

// It starts selected.
fn item_of(base: Str, selected: Str, hovered: Str) -> Widget {
  control_of(
    [(:fill, color(base))],
    [
      layer(:selected, [(:fill, color(selected))], 200ms, 200ms),
      layer(:hovered, [(:fill, color(hovered))], 200ms, 200ms),
    ],
    [:selected],
  )
}

// The hover hasn't quite arrived when it ends, and it returns while the fill is fading out.
fn hovered_again(base: Str) -> Widget {
  var item = item_of(base, "#143ca0", "#508cff")
  item.set(:hovered, true, 0ms)
  item.set(:selected, false, 0ms)
  item.set(:hovered, false, 198ms)
  item.set(:hovered, true, 220ms)
  item
}

test "a fill that was fading out comes back quickly, whatever its transparent base is" {
  var item = hovered_again(each("#00000000", "#ffffff00"))
  expect_frame(edit item, 245ms, :fill, color("#508cff"), :settled)
}

test "every channel counts if the base is only nearly transparent" {
  var item = hovered_again("#ffffff01")
  expect_settles(edit item, 420ms, :fill, color("#508cff"))
}

test "a fill that returns to fading out is hurried, whatever its transparent base is" {
  base = each("#00000000", "#ffffff00")
  var item = item_of(base, "#143ca0", "#508cff")
  item.set(:selected, false, 0ms)
  item.set(:hovered, true, 180ms)
  item.set(:hovered, false, 182ms)
  expect_frame(edit item, 210ms, :fill, color(base), :settled)
}

test "a fill that's further from its target than transparent is isn't hurried" {
  var item = item_of("#00000000", "#ffffff", "#000000")
  item.set(:hovered, true, 0ms)
  item.set(:selected, false, 0ms)
  item.set(:hovered, false, 10ms)
  item.set(:hovered, true, 30ms)
  expect_settles(edit item, 230ms, :fill, color("#000000"))
}

type Position = Int where 0 <= it <= 2
type Pause = Int where 0 <= it <= 220
type Toggle { pause: Pause, is_hover: Bool }

// One of the three colors is transparent, and has these channels hidden in it.
fn item_hiding(hidden: [u8; 3], position: Position, others: [[u8; 4]; 3]) -> Widget {
  var fills = others.map(([red, green, blue, alpha]) => rgba([red, green, blue, max(alpha, 1)]))
  fills[position] = rgba([hidden[0], hidden[1], hidden[2], 0])
  item_of("{fills[0]}", "{fills[1]}", "{fills[2]}")
}

fn seen_at(take item: Widget, time: Duration) -> Color? {
  fill = item.frame(time).color(:fill)
  if fill.alpha() > 0 { fill } else { none }
}

test "the channels that a transparent color hides alter nothing that can be seen" (
  hidden: [[u8; 3]; 2],
  others: [[u8; 4]; 3],
  toggles: List<Toggle>,
) {
  position = each(0, 1, 2)
  var items = hidden.map(channels => item_hiding(channels, position, others))
  var is_on = [true, false], now = 0ms
  for toggle in toggles {
    now += toggle.pause * 1ms
    (index, state) = if toggle.is_hover { (1, State.hovered) } else { (0, State.selected) }
    is_on[index] = not is_on[index]
    for edit item in items { item.set(state, is_on[index], now) }
    for later in [now, now + 10ms, now + 100ms] {
      expect seen_at(items[0], later) == seen_at(items[1], later)
    }
  }
}
