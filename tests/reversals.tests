// A value that turns round for its previous target is hurried, and no other is.

import layers { Frame, Number, Value }
import ./helpers {
  Property, Settings, Widget, color, control_of, expect_frame, expect_settles, layer, rgba,
}
import ./samples { blockable_button, item_of, new_button }

test "a pointer that only brushes past leaves as briefly as it came" {
  var button = new_button()
  button.set(:hovered, true, 0ms)
  button.set(:hovered, false, 25ms)
  expect button.frame(25ms).number(:size) == 25.0
  expect button.frame(50ms).number(:size) == 12.5
  expect button.frame(75ms).next == :settled
}

test "a layer that's blocked leaves by its own timing, and turns round when the block is lifted" {
  var button = blockable_button([:hovered])
  button.set(:disabled, true, 0ms)
  expect_frame(edit button, 30ms, :scale, :number(108.5), :soon)
  expect_frame(edit button, 30ms, :opacity, :number(70.0), :soon)

  button.set(:disabled, false, 100ms)
  expect_frame(edit button, 100ms, :scale, :number(105.0), :soon)
  expect_frame(edit button, 125ms, :scale, :number(107.5), :soon)
  expect_frame(edit button, 150ms, :scale, :number(110.0), :soon)
  expect_settles(edit button, 160ms, :opacity, :number(100.0))
}

test "a return to the previous target takes its full time if the value never turns round" {
  var button = control_of(
    [(:size, :number(0.0))],
    [
      layer(:hovered, [(:size, :number(100.0))], 1s, 1s),
      layer(:pressed, [(:size, :number(1000.0))], 1s, 100ms),
    ],
  )
  button.set(:hovered, true, 0ms)
  button.set(:pressed, true, 10ms)
  button.set(:pressed, false, 11ms)
  expect button.frame(11ms).number(:size).is_near(2.0, 0.01)
  expect button.frame(61ms).number(:size).is_near(51.0, 0.01)
  expect_settles(edit button, 111ms, :size, :number(100.0))
}

test "a return to an older target takes its full time, even if the value turns round" {
  var button = control_of(
    [(:size, :number(0.0))],
    [
      layer(:hovered, [(:size, :number(100.0))], 1s, 1s),
      layer(:pressed, [(:size, :number(200.0))], 1s, 1s),
    ],
  )
  button.set(:hovered, true, 0ms)
  button.set(:pressed, true, 10ms)
  button.set(:pressed, false, 20ms)
  button.set(:hovered, false, 20ms)
  expect_settles(edit button, 1020ms, :size, :number(0.0))
}

// A card that's dragged while it's still lifting. The hover starts at 0ms and the drag at 80ms.
fn dragged_until(dropped: Duration, shadow: F64 = 0.0) -> Widget {
  var card = control_of(
    [(:lift, :number(0.0)), (:shadow, :number(0.0))],
    [
      layer(:hovered, [(:lift, :number(10.0))], 400ms, 400ms),
      layer(:dragged, [(:lift, :number(102.0)), (:shadow, :number(shadow))], 1s, 200ms),
    ],
  )

  card.set(:hovered, true, 0ms)
  card.set(:dragged, true, 80ms)
  card.set(:dragged, false, dropped)
  card
}

test "a lift that goes on rising takes the whole timing" {
  var card = dragged_until(100ms)
  expect_frame(edit card, 100ms, :lift, :number(4.0), :soon)
  expect_frame(edit card, 114ms, :lift, :number(4.42), :soon)
  expect_frame(edit card, 200ms, :lift, :number(7.0), :soon)
  expect_settles(edit card, 300ms, :lift, :number(10.0))
}

test "a lift that has passed the hover's turns round, and is shortened" {
  var card = dragged_until(390ms)
  expect_frame(edit card, 390ms, :lift, :number(33.0), :soon)
  expect_frame(edit card, 415ms, :lift, :number(21.5), :soon)
  expect_settles(edit card, 440ms, :lift, :number(10.0))
}

test "a lift that turns round for an older target takes the whole timing" {
  var card = dragged_until(100ms)
  card.set(:hovered, false, 100ms)
  expect_frame(edit card, 200ms, :lift, :number(2.0), :soon)
  expect_settles(edit card, 300ms, :lift, :number(0.0))
}

test "the shadow turns round, though the lift doesn't" {
  var card = dragged_until(100ms, shadow: 50.0)
  expect_frame(edit card, 100ms, :shadow, :number(1.0), :soon)
  expect_frame(edit card, 102ms, :shadow, :number(0.5), :soon)
  expect_frame(edit card, 104ms, :shadow, :number(0.0), :soon)
  expect_frame(edit card, 104ms, :lift, :number(4.12), :soon)
}

// The hover starts at 0ms, and the drag lasts from 40ms to 52ms.
fn filled(hovered: Str, dragged: Str) -> Widget {
  var card = control_of(
    [(:fill, color("#000000"))],
    [
      layer(:hovered, [(:fill, color(hovered))], 200ms, 200ms),
      layer(:dragged, [(:fill, color(dragged))], 200ms, 210ms),
    ],
  )

  card.set(:hovered, true, 0ms)
  card.set(:dragged, true, 40ms)
  card.set(:dragged, false, 52ms)
  card
}

test "a gray that goes on lightening takes the whole timing" {
  var card = filled("#141414", "#686868")
  expect_frame(edit card, 52ms, :fill, color("#0a0a0a"), :soon)
  expect_frame(edit card, 157ms, :fill, color("#0f0f0f"), :soon)
  expect_settles(edit card, 262ms, :fill, color("#141414"))
}

test "a color takes the whole timing if any channel goes on the same way" {
  // The red turns round, but the blue is still on its way to the hover's.
  var card = filled("#000014", "#ff0014")
  expect_settles(edit card, 262ms, :fill, color("#000014"))
}

// The hover hasn't quite arrived when it ends, and it returns while the fill is fading out.
fn hovered_again(base: Str) -> Widget {
  var item = item_of(base, "#143ca0", "#508cff")
  item.set(:hovered, true, 0ms)
  item.set(:selected, false, 0ms)
  item.set(:hovered, false, 198ms)
  item.set(:hovered, true, 220ms)
  item
}

test "a fill that was fading out comes back quickly, whatever its transparent base is" {
  var item = hovered_again(each("#00000000", "#ffffff00"))
  expect_frame(edit item, 245ms, :fill, color("#508cff"), :settled)
}

test "every channel counts if the base is only nearly transparent" {
  var item = hovered_again("#ffffff01")
  expect_settles(edit item, 420ms, :fill, color("#508cff"))
}

test "a fill that returns to fading out is hurried, whatever its transparent base is" {
  base = each("#00000000", "#ffffff00")
  var item = item_of(base, "#143ca0", "#508cff")
  item.set(:selected, false, 0ms)
  item.set(:hovered, true, 180ms)
  item.set(:hovered, false, 182ms)
  expect_frame(edit item, 210ms, :fill, color(base), :settled)
}

test "a fill that's further from its target than transparent is isn't hurried" {
  var item = item_of("#00000000", "#ffffff", "#000000")
  item.set(:hovered, true, 0ms)
  item.set(:selected, false, 0ms)
  item.set(:hovered, false, 10ms)
  item.set(:hovered, true, 30ms)
  expect_settles(edit item, 230ms, :fill, color("#000000"))
}

test "a fade whose alpha goes on falling isn't hurried" {
  var item = item_of("#00000000", "#ff0000", "#ff000080")
  item.set(:hovered, true, 0ms)
  item.set(:selected, false, 0ms)
  item.set(:hovered, false, 100ms)
  item.set(:hovered, true, 120ms)
  expect_frame(edit item, 120ms, :fill, color("#ff0000ad"), :soon)
  expect_settles(edit item, 320ms, :fill, color("#ff000080"))
}

type Milliseconds = Int where 0 <= it <= 1000

// How much red, green and blue a color adds to what's behind it, and then its alpha.
fn light_of(frame: Frame<Property>) -> List<F64> {
  fill = frame.color(:fill)
  alpha = F64(fill.alpha())
  [fill.red(), fill.green(), fill.blue()].map(channel => F64(channel) * alpha / 255.0) + [alpha]
}

// The model measures a reversal as the code does. This needs no measure: if both timings are linear
// and equally long, the way back is the way out in reverse.
test "a reversal retraces the way that it came" (
  sizes: [Number; 2],
  fills: [[u8; 4]; 2],
  times: [Milliseconds; 2],
) {
  var control = control_of(
    [(:size, :number(sizes[0])), (:fill, :color(rgba(fills[0])))],
    [layer(:hovered, [(:size, :number(sizes[1])), (:fill, :color(rgba(fills[1])))], 1s, 1s)],
  )

  (passed, turned) = (min(times[0], times[1]) * 1ms, max(times[0], times[1]) * 1ms)
  control.set(:hovered, true, 0ms)
  going = control.frame(passed)
  control.set(:hovered, false, turned)
  returning = control.frame(turned + (turned - passed))

  // A reversal's length is rounded to a microsecond, and the smallest floats are too coarse to mix.
  slack = max(sizes[0].abs(), sizes[1].abs()) * 2e-6 + 1e-320
  expect (returning.number(:size) - going.number(:size)).abs() <= slack

  // Rounding to bytes moves a light by up to 1 in each of the two frames and at the turn. It also
  // moves the turn along the way, by up to 3.5 for the four together.
  for i, light in light_of(going) { expect light_of(returning)[i].is_near(light, 6.5) }
}

type Shade = Int where 0 <= it <= 255
type Midway = Int where 1 <= it <= 999

// A size and a gray set out for a hover, and then a drag comes and goes. Which way they move is
// read from the frames, and not worked out from their targets.
test "only a value that's seen to turn round is hurried, and it always is" (
  shades: [Shade; 3],
  pauses: [Midway; 2],
) {
  settings = shades.map(shade => {
    gray = Value.color(rgba([u8(shade), u8(shade), u8(shade), 255]))
    sets: Settings = [(:size, :number(F64(shade))), (:fill, gray)]
    sets
  })

  // They're tried one at a time, since a frame's `next` speaks for all of its properties.
  position = each(0, 1)
  var control = control_of(settings[0], [
    layer(:hovered, [settings[1][position]], 1s, 1s),
    layer(:dragged, [settings[2][position]], 1s, 1s),
  ])

  control.set(:hovered, true, 0ms)
  control.set(:dragged, true, pauses[0] * 1ms)
  turned = (pauses[0] + pauses[1]) * 1ms
  var undisturbed = copy control
  control.set(:dragged, false, turned)

  shade_in = [control.frame(turned), undisturbed.frame(1h)].map(frame => shade_of(frame, position))
  is_hurried = control.frame(turned + 1s - 1us).next == :settled
  was_going = shade_in[1] - shade_in[0]
  goes = shade_of(control.frame(1h), position) - shade_in[0]

  if was_going * goes > 0.0 and shades[1] != shades[2] { expect not is_hurried }

  // If it has all but arrived, the time that it saves rounds to less than a microsecond.
  if was_going * goes < 0.0 and was_going.abs() >= 0.001 { expect is_hurried }
}

fn shade_of(frame: Frame<Property>, position: Int) -> F64 {
  if position == 0 { frame.number(:size) } else { F64(frame.color(:fill).red()) }
}
