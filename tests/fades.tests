// A fill that fades to and from a transparent color, whose red, green and blue nobody can see.

import colors { Color }
import layers { Control, Design, Layer, Timing, Value }

type State = selected | hovered
type Property = fill
type Item = Control<State, Property>

fn color(css: Str) -> Value { :color(colors.parse(css) else panic("not a color")) }

// It starts selected.
fn item_of(base: Str, selected: Str, hovered: Str) -> Item {
  steady = Timing(200ms, :linear)
  declared = [(State.selected, color(selected)), (State.hovered, color(hovered))].map(
    ((state, fill)) => {
      Layer { state, sets: [(Property.fill, fill)], enter: steady, leave: steady, hold: 0ms }
    }
  )

  Control.new(Design.new([(Property.fill, color(base))], declared), 0ms, [:selected])
}

// The hover hasn't quite arrived when it ends, and it returns while the fill is fading out.
fn hovered_again(base: Str) -> Item {
  var item = item_of(base, "#143ca0", "#508cff")
  item.set(:hovered, true, 0ms)
  item.set(:selected, false, 0ms)
  item.set(:hovered, false, 198ms)
  item.set(:hovered, true, 220ms)
  item
}

fn expect_settled(edit item: Item, time: Duration, fill: Str) {
  frame = item.frame(time)
  expect frame.next == :settled and "{frame.color(:fill)}" == fill
}

test "a fill that was fading out comes back quickly, whatever its transparent base is" {
  var item = hovered_again(each("#00000000", "#ffffff00"))
  expect_settled(edit item, 245ms, "#508cff")
}

test "every channel counts if the base is only nearly transparent" {
  var item = hovered_again("#ffffff01")
  expect item.frame(420ms - 1us).next == :soon
  expect_settled(edit item, 420ms, "#508cff")
}

test "a fill that returns to fading out is hurried, whatever its transparent base is" {
  base = each("#00000000", "#ffffff00")
  var item = item_of(base, "#143ca0", "#508cff")
  item.set(:selected, false, 0ms)
  item.set(:hovered, true, 180ms)
  item.set(:hovered, false, 182ms)
  expect_settled(edit item, 210ms, base)
}

test "a fill that's further from its target than transparent is isn't hurried" {
  var item = item_of("#00000000", "#ffffff", "#000000")
  item.set(:hovered, true, 0ms)
  item.set(:selected, false, 0ms)
  item.set(:hovered, false, 10ms)
  item.set(:hovered, true, 30ms)
  expect item.frame(230ms - 1us).next == :soon
  expect_settled(edit item, 230ms, "#000000")
}

type Position = Int where 0 <= it <= 2
type Pause = Int where 0 <= it <= 220
type Toggle { pause: Pause, state: State }

// One of the three colors is transparent, and has these channels hidden in it.
fn item_hiding(hidden: [u8; 3], position: Position, others: [[u8; 4]; 3]) -> Item {
  var fills = others.map(([red, green, blue, alpha]) => {
    colors.rgb(red, green, blue).with_alpha(max(alpha, 1))
  })

  fills[position] = colors.rgb(hidden[0], hidden[1], hidden[2]).with_alpha(0)
  item_of("{fills[0]}", "{fills[1]}", "{fills[2]}")
}

fn seen_at(take item: Item, time: Duration) -> Color? {
  fill = item.frame(time).color(:fill)
  if fill.alpha() > 0 { fill } else { none }
}

test "the channels that a transparent color hides alter nothing that can be seen" (
  hidden: [[u8; 3]; 2],
  others: [[u8; 4]; 3],
  toggles: List<Toggle>,
) {
  position = each(0, 1, 2)
  var items = hidden.map(channels => item_hiding(channels, position, others))
  var is_on = [true, false], now = 0ms
  for toggle in toggles {
    now += toggle.pause * 1ms
    is_on[Int(toggle.state)] = not is_on[Int(toggle.state)]
    for edit item in items { item.set(toggle.state, is_on[Int(toggle.state)], now) }
    for later in [now, now + 10ms, now + 100ms] {
      expect seen_at(items[0], later) == seen_at(items[1], later)
    }
  }
}
