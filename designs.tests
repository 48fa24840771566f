import ./tests/helpers { Property, Settings, State, color, layer }

const base: Settings = [(:width, :number(1.0)), (:height, :number(2.0))]

fn design() -> Design<State, Property> {
  hovered = layer(:hovered, [(:width, :number(10.0)), (:height, :number(20.0))], 10ms, 1s)
  Design.new(base, [hovered, layer(:pressed, [(:width, :number(100.0))], 20ms, 2s)])
}

test "each property has its own winner" {
  expect design().winner(0, [true, true]) == Winner { layer: 1, value: :number(100.0) }
  expect design().winner(1, [true, true]) == Winner { layer: 0, value: :number(20.0) }
  expect design().winner(1, [false, true]) == Winner { layer: none, value: :number(2.0) }
}

test "the higher layer gives the timing" {
  expect design().timing(none, 0).duration == 10ms
  expect design().timing(0, 1).duration == 20ms
  expect design().timing(1, 0).duration == 2s
  expect design().timing(0, none).duration == 1s
}

fn refusal(base_values: Settings, layers: [Layer<State, Property>]) -> Text {
  _ = Design.new(base_values, layers) catch e { return "{e}" }
  "accepted"
}

test "a design that's ambiguous or can't be animated is refused" {
  expect refusal(base + base, []) == "width has two base values"
  expect refusal(base, [layer(:hovered, [], 1s, 1s), layer(:hovered, [], 1s, 1s)])
    == "hovered has two layers"
  expect refusal(base, [layer(:pressed, base + base, 1s, 1s)]) == "pressed sets width twice"
  expect refusal([], [layer(:pressed, base, 1s, 1s)])
    == "pressed sets width, which has no base value"

  expect refusal(base, [layer(:pressed, [(:height, color("#000000"))], 1s, 1s)])
    == "pressed sets height to another kind of value than its base"
}

fn conditional(
  state: State,
  needs: List<State>,
  blocked_by: List<State>,
) -> Layer<State, Property> {
  Layer { ..layer(state, [], 1s, 1s), needs, blocked_by }
}

test "a layer that names a state twice is refused" {
  for own in [conditional(:hovered, [], [:hovered]), conditional(:hovered, [:hovered], [])] {
    expect refusal(base, [own]) == "hovered has a layer that names hovered twice"
  }

  for other in [
    conditional(:hovered, [:checked], [:checked]),
    conditional(:hovered, [:checked, :checked], []),
    conditional(:hovered, [:focused], [:checked, :pressed, :checked]),
  ] {
    expect refusal(base, [other]) == "hovered has a layer that names checked twice"
  }
}

test "two layers with the same condition are refused, in whatever order it's listed" {
  forward: List<State> = [:checked, :focused]
  backward = forward.reversed()
  for pair in [
    [conditional(:hovered, forward, []), conditional(:hovered, backward, [])],
    [conditional(:hovered, [], forward), conditional(:hovered, [], backward)],
  ] {
    expect refusal(base, pair) == "hovered has two layers with the same condition"
  }
}

test "two layers with the same condition are only refused if their waits are equal" {
  waits = [each(0ms, 300ms), each(0ms, 300ms)]
  (needs, message) = each(
    (List<State>(), "hovered has two layers"),
    (List.filled(1, State.checked), "hovered has two layers with the same condition"),
  )

  pair = waits.map(wait => Layer { ..conditional(:hovered, needs, []), wait })
  expect refusal(base, pair) == if waits[0] == waits[1] { message } else { "accepted" }
}

test "two layers are accepted if their own states or either of their lists differ" {
  for other in [
    conditional(:hovered, [], [:checked]),
    conditional(:checked, [:hovered], []),
    conditional(:hovered, [], []),
    conditional(:hovered, [:checked, :focused], []),
    conditional(:hovered, [:checked], [:focused]),
  ] {
    combined = conditional(:hovered, [:checked], [])
    expect refusal(base, [combined, other]) == "accepted"
    expect refusal(base, [other, combined]) == "accepted"
  }
}

test "a design with two faults is refused for its lowest layer's, and a condition's comes first" {
  glowing = layer(:hovered, [(:glow, :number(1.0))], 1s, 1s)
  needs_itself = Layer { ..glowing, needs: [:hovered] }
  expect refusal(base, [needs_itself]) == "hovered has a layer that names hovered twice"

  lower = Layer { ..glowing, state: :pressed }
  expect refusal(base, [lower, conditional(:hovered, [:hovered], [])])
    == "pressed sets glow, which has no base value"

  expect refusal(base, [conditional(:hovered, [], []), glowing]) == "hovered has two layers"
}

test "a design may be empty" { expect refusal([], []) == "accepted" }

test "states and properties can be named by text" {
  hover = Layer<Text, Text> {
    state: "hover",
    sets: [("width", :number(2.0))],
    enter: Timing(1s),
    leave: Timing(1s),
    hold: 0ms,
  }

  named = Design<Text, Text>.new([("width", :number(1.0))], [hover])
  expect named.winner(0, [true]).value == :number(2.0)
}
