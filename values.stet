// What a property can hold, and what lies between two such values.

import colors { Color }

// An infinity or a NaN has no way to or from any other number.
pub type Number = F64 where it.is_finite()

// A part of a whole, such as how far a transition has come.
pub type Fraction = F64 where 0.0 <= it <= 1.0

pub type Value = number(Number) | color(Color)

internal fn Value.is_same_kind(self, other: Value) -> Bool {
  (self is :number(_)) == (other is :number(_))
}

// Returns the value that's part of the way from one value to another.
internal fn mix(from: Value, to: Value, progress: Fraction) -> Value {
  require from.is_same_kind(to)

  claim result.is_same_kind(to)
  claim result.is_between(from, to)

  match (from, to) {
    (:number(a), :number(b)) => :number(mix_numbers(a, b, progress))
    (:color(a), :color(b)) => :color(mix_colors(a, b, progress))
    else => panic("a number can't be mixed with a color")
  }
}

fn mix_numbers(from: Number, to: Number, progress: Fraction) -> Number {
  claim never panics
  claim min(from, to) <= result <= max(from, to)

  rest = 1.0 - progress
  prove 0.0 <= rest <= 1.0
  prove (from * rest).is_finite()

  // This form can't overflow as `to - from` can, but rounding may carry it just past an end.
  (from * rest + to * progress).clamp(min(from, to), max(from, to))
}

// Each color counts by how opaque it is, as in CSS. Otherwise a fade from transparent black would
// pass through gray.
fn mix_colors(from: Color, to: Color, progress: Fraction) -> Color {
  claim lies_between(result.red(), from.red(), to.red())
  claim lies_between(result.green(), from.green(), to.green())
  claim lies_between(result.blue(), from.blue(), to.blue())
  claim lies_between(result.alpha(), from.alpha(), to.alpha())

  from_weight = F64(from.alpha()) * (1.0 - progress)
  to_weight = F64(to.alpha()) * progress
  alpha = from_weight + to_weight
  share = if alpha > 0.0 { to_weight / alpha } else { progress }

  red = mix_channels(from.red(), to.red(), share)
  green = mix_channels(from.green(), to.green(), share)
  blue = mix_channels(from.blue(), to.blue(), share)
  colors.rgb(red, green, blue).with_alpha(mix_channels(from.alpha(), to.alpha(), progress))
}

fn mix_channels(from: u8, to: u8, progress: F64) -> u8 {
  proved require 0.0 <= progress <= 1.0

  claim lies_between(result, from, to)

  exact = F64(from) + (F64(to) - F64(from)) * progress
  rounded = exact.round().to_int_clamped(0, 255)

  // The float's error is too small to round it to the next whole number past either end.
  spec low = F64(min(from, to))
  spec high = F64(max(from, to))
  prove low - 0.1 <= exact <= high + 0.1 by { cases from <= to }
  prove low - 0.7 <= F64(rounded) <= high + 0.7
  prove if rounded < min(from, to) { F64(rounded) <= low - 0.9 }
  prove if rounded > max(from, to) { F64(rounded) >= high + 0.9 }

  u8(rounded)
}

// Whether a value that was heading for `given_up` has to turn round to reach `target`.
internal fn Value.turns_round(self, given_up: Value, target: Value) -> Bool {
  require @is_same_kind(target), given_up.is_same_kind(target)

  claim result == @is_turning(given_up, target)

  match (self, given_up, target) {
    (:number(x), :number(a), :number(b)) => min(a, b) <= x <= max(a, b)
    (:color(x), :color(a), :color(b)) => color_turns_round(x, a, b)
    else => panic("a number has no way to a color")
  }
}

// A color turns round if none of its channels would carry on the same way. Its red, green and blue
// only count if they can be seen in both targets.
fn color_turns_round(shown: Color, given_up: Color, target: Color) -> Bool {
  alpha_turns = channel_turns_round(shown.alpha(), given_up.alpha(), target.alpha())
  hue_turns = channel_turns_round(shown.red(), given_up.red(), target.red())
    and channel_turns_round(shown.green(), given_up.green(), target.green())
    and channel_turns_round(shown.blue(), given_up.blue(), target.blue())

  hue_is_hidden = given_up.alpha() == 0 or target.alpha() == 0
  alpha_turns and (hue_turns or hue_is_hidden)
}

fn channel_turns_round(shown: u8, given_up: u8, target: u8) -> Bool {
  min(given_up, target) <= shown <= max(given_up, target)
}

// Returns how much of the way from `given_up` to `target` a value has left. If it's at least as far
// off as `given_up` is, that's all of it.
internal fn Value.share_left(self, given_up: Value, target: Value) -> Fraction {
  require @is_same_kind(target), given_up.is_same_kind(target)

  claim never panics
  claim if @is_midway(given_up, target) { result <= 0.99 } by {
    prove 1e-10 <= distance(given_up, target) <= 1e10
    prove distance(self, target) <= 0.985 * distance(given_up, target)
  }

  left = distance(self, target)
  whole = distance(given_up, target)
  if left < whole { left / whole } else { 1.0 }
}

// Only the ratio of two distances means anything.
fn distance(from: Value, to: Value) -> F64 {
  require from.is_same_kind(to)

  claim result >= 0.0

  match (from, to) {
    // Halving them first keeps the difference from overflowing.
    (:number(a), :number(b)) => (a / 2.0 - b / 2.0).abs()
    (:color(a), :color(b)) => F64(color_distance(a, b))
    else => panic("a number has no distance from a color")
  }
}

// Channels are weighted by opacity, as they are in a mix, so that half of a mix is half as far.
fn color_distance(a: Color, b: Color) -> Int {
  // Any difference that can be seen counts.
  claim (result == 0)
    == (a.alpha() == b.alpha()
      and (a.alpha() == 0
        or (a.red() == b.red() and a.green() == b.green() and a.blue() == b.blue())))

  a_weight = Int(a.alpha())
  b_weight = Int(b.alpha())

  red = a_weight * a.red() - b_weight * b.red()
  green = a_weight * a.green() - b_weight * b.green()
  blue = a_weight * a.blue() - b_weight * b.blue()
  red.abs() + green.abs() + blue.abs() + 255 * (a_weight - b_weight).abs()
}

// The claims above are written in terms of these definitions, which are never compiled.

// A color is between two others if each of its channels is.
internal spec fn Value.is_between(self, from: Value, to: Value) -> Bool {
  match (self, from, to) {
    (:number(x), :number(a), :number(b)) => a <= x <= b or b <= x <= a
    (:color(x), :color(a), :color(b)) => lies_between(x.red(), a.red(), b.red())
      and lies_between(x.green(), a.green(), b.green())
      and lies_between(x.blue(), a.blue(), b.blue())
      and lies_between(x.alpha(), a.alpha(), b.alpha())
    else => false
  }
}

spec fn lies_between(x: Int, a: Int, b: Int) -> Bool { a <= x <= b or b <= x <= a }

// Whether a value lies between its two targets. If either is transparent, only its alpha has to.
internal spec fn Value.is_turning(self, given_up: Value, target: Value) -> Bool {
  match (self, given_up, target) {
    (:color(x), :color(a), :color(b)) if min(a.alpha(), b.alpha()) == 0 =>
      lies_between(x.alpha(), a.alpha(), b.alpha())
    else => @is_between(given_up, target)
  }
}

// Whether a number, or some channel of a color, has to rise to reach either target, or has to fall.
// If either is transparent, that channel has to be alpha.
internal spec fn Value.heads_the_same_way(self, given_up: Value, target: Value) -> Bool {
  match (self, given_up, target) {
    (:number(x), :number(a), :number(b)) => (x < a and x < b) or (x > a and x > b)
    (:color(x), :color(a), :color(b)) if min(a.alpha(), b.alpha()) == 0 =>
      is_same_way(a.alpha() - x.alpha(), b.alpha() - x.alpha())
    (:color(x), :color(a), :color(b)) => is_same_way(a.red() - x.red(), b.red() - x.red())
      or is_same_way(a.green() - x.green(), b.green() - x.green())
      or is_same_way(a.blue() - x.blue(), b.blue() - x.blue())
      or is_same_way(a.alpha() - x.alpha(), b.alpha() - x.alpha())
    else => false
  }
}

spec fn is_same_way(a: Int, b: Int) -> Bool { (a > 0 and b > 0) or (a < 0 and b < 0) }

// Whether a number has at most 98% of the way from `given_up` to `target` left. The limits on their
// sizes let the prover follow the rounding.
internal spec fn Value.is_midway(self, given_up: Value, target: Value) -> Bool {
  (:number(x), :number(a), :number(b)) = (self, given_up, target) else return false

  @is_between(given_up, target)
    and (x - b).abs() <= 0.98 * (a - b).abs()
    and a.abs() <= 1e9
    and b.abs() <= 1e9
    and (a - b).abs() >= 0.001
}
