#!/bin/sh
# A layer that leaves out its hold doesn't compile, and the same layer with one does.
set -eu

mkdir -p tmp
folder=$(mktemp -d tmp/hold.XXXXXX)
trap 'rm -rf "$folder"' EXIT

# Checks a program whose pressed layer ends with this text.
check() {
  cat > "$folder/button.stet" <<END
import layers { Design, Layer, Timing }

type State = pressed
type Property = size

fn main() {
  pressed = Layer<State, Property> {
    state: :pressed,
    sets: [(:size, :number(100.0))],
    enter: Timing(50ms, :linear),
    leave: Timing(150ms, :linear),
    $1
  }

  _ = Design<State, Property>.new([(:size, :number(0.0))], [pressed])
}
END
  stet check "$folder/button.stet" > "$folder/report" 2>&1
}

give_up() {
  echo "$1"
  cat "$folder/report"
  exit 1
}

check 'hold: 100ms,' || give_up 'A layer with a hold was refused.'
check 'hold: 0ms,' || give_up 'A layer with a hold of 0ms was refused.'
if check ''; then give_up 'A layer with no hold compiled.'; fi
grep -q '`hold`' "$folder/report" || give_up "The refusal doesn't name the hold."
