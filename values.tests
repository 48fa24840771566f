import ./tests/helpers { color, rgba }

expect mix(:number(10.0), :number(20.0), 0.25) == :number(12.5)
expect mix(color("#000000"), color("#ff8040"), 0.5) == color("#804020")

test "the most distant numbers can be mixed" {
  expect mix(:number(-F64.max_value()), :number(F64.max_value()), 0.5) == :number(0.0)
}

test "a fade from transparent keeps its hue" {
  expect mix(color("transparent"), color("#ff8000"), 0.5) == color("#ff800080")
  expect mix(color("#ff8000"), color("transparent"), 0.75) == color("#ff800040")
}

test "a mix of numbers stays between its ends" (from: Number, to: Number, progress: Fraction) {
  expect min(from, to) <= mix_numbers(from, to, progress) <= max(from, to)
  expect mix_numbers(from, to, 0.0) == from and mix_numbers(from, to, 1.0) == to
}

test "a mix of colors starts and ends exactly" (a: [u8; 4], b: [u8; 4]) {
  from = rgba(a)
  to = rgba(b)
  expect mix_colors(from, to, 0.0) == from and mix_colors(from, to, 1.0) == to
}

test "the share that's left is measured by distance, and is never more than all" {
  expect Value.number(25.0).share_left(:number(100.0), :number(0.0)) == 0.25
  expect Value.number(-300.0).share_left(:number(100.0), :number(0.0)) == 1.0
  expect Value.number(0.0).share_left(:number(-F64.max_value()), :number(F64.max_value())) == 0.5
  expect color("#320000").share_left(color("#c80000"), color("#000000")) == 0.25
  expect color("#ff800020").share_left(color("#ff800080"), color("transparent")) == 0.25
  expect color("#80800000").share_left(color("#ff000000"), color("#00ff0000")) == 1.0
}

test "each channel counts the same toward a distance" {
  part = each("#960000", "#009600", "#000096", "#00000069")
  expect color(part).share_left(color("#c8c8c8"), color("#000000")) == 0.25
}
