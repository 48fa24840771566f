// Plays a moment in the life of a toggle button, and prints a line for each frame that it asks for.
// The clock is simulated. In an app, the events and the display's refreshes would supply the times.

import colors
import layers { Control, Design, Frame, Layer, Timing }

type State = hovered | checked | pressed | disabled
type Property = width | fill

data Event { time: Duration, state: State, is_on: Bool }

const refresh = 20ms

const events: List<Event> = [
  // The pointer brushes past, and comes back.
  Event { time: 0ms, state: :hovered, is_on: true },
  Event { time: 40ms, state: :hovered, is_on: false },
  Event { time: 200ms, state: :hovered, is_on: true },

  // This tap falls between two refreshes, and checks the button.
  Event { time: 405ms, state: :pressed, is_on: true },
  Event { time: 410ms, state: :pressed, is_on: false },
  Event { time: 410ms, state: :checked, is_on: true },

  // The pointer is still there, but the hover is blocked, and so is the next tap.
  Event { time: 800ms, state: :disabled, is_on: true },
  Event { time: 1105ms, state: :pressed, is_on: true },
  Event { time: 1130ms, state: :pressed, is_on: false },
]

fn button_design() -> Design<State, Property> {
  hovered = Layer<State, Property> {
    state: :hovered,
    blocked_by: [:disabled],
    sets: [(:width, :number(30.0)), (:fill, :color(colors.rgb(80, 140, 255)))],
    enter: Timing(120ms, :ease_in_out),
    leave: Timing(200ms),
    hold: 0ms,
  }

  checked = Layer<State, Property> {
    state: :checked,
    sets: [(:fill, :color(colors.rgb(30, 150, 80)))],
    enter: Timing(160ms),
    leave: Timing(160ms),
    hold: 0ms,
  }

  hovered_and_checked = Layer<State, Property> {
    state: :hovered,
    needs: [:checked],
    blocked_by: [:disabled],
    sets: [(:fill, :color(colors.rgb(70, 200, 120)))],
    enter: Timing(120ms, :ease_in_out),
    leave: Timing(200ms),
    hold: 0ms,
  }

  pressed = Layer<State, Property> {
    state: :pressed,
    blocked_by: [:disabled],
    sets: [(:width, :number(10.0)), (:fill, :color(colors.rgb(20, 60, 160)))],
    enter: Timing(50ms, :ease_out),
    leave: Timing(160ms, :linear),
    hold: 135ms,
  }

  disabled = Layer<State, Property> {
    state: :disabled,
    sets: [(:fill, :color(colors.rgb(150, 150, 150)))],
    enter: Timing(80ms),
    leave: Timing(80ms),
    hold: 0ms,
  }

  Design.new(
    [(:width, :number(20.0)), (:fill, :color(colors.rgb(40, 100, 220)))],
    [hovered, checked, hovered_and_checked, pressed, disabled],
  )
}

fn print_line(time: Duration, text: Str) {
  Console.print("{"{time.ms()}".pad_start(4)} ms  {text}")
}

fn draw(frame: Frame<Property>, time: Duration) {
  bar = "#".repeat(frame.number(:width).round().to_int_clamped(0, 30))
  print_line(time, "{frame.color(:fill)} {bar.pad_end(30)} next: {frame.next}")
}

fn main() {
  var button = Control.new(button_design(), 0ms)
  var wake: Duration? = none
  for tick in 0..1200ms / refresh {
    now = refresh * tick
    for event in events.filter(event => now - refresh < event.time <= now) {
      print_line(event.time, "{event.state} {if event.is_on { "on" } else { "off" }}")
      button.set(event.state, event.is_on, event.time)
      wake = now  // Every change needs a frame.
    }

    if wake is some(time) and time <= now {
      frame = button.frame(now)
      draw(frame, now)
      wake = match frame.next {
        :soon => now
        :at(deadline) => deadline
        :settled => none
      }
    }
  }
}
