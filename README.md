# layers
This Stet package animates a control's properties as overlapping states come and go. A button can be
hovered, pressed and disabled all at once, and each state wants its own sizes and colors. You
declare what each state does, and pass in the changes and the time. The package returns the values
to draw, and says when it next needs a frame. It reads no clock and draws nothing.

Add it to your project with `stet add PATH_TO_THIS_FOLDER ui/layers`.

## Animating a control
1. Make a `Design`. It has a base value for each property, and a list of layers. Each layer says
   which properties a state sets, and how long they take to enter and to leave.
2. Make a `Control` for each button. Any number of controls can share a design.
3. Call `set` whenever a state goes on or off.
4. **Pass in all the changes that you have, and then call `frame`.** Draw its values, and call it
   again when its `next` says to.

```stet
import colors
import ui/layers { Control, Design, Layer, Timing }

type State = hovered | pressed
type Property = scale | fill

fn main() {
  base_fill = colors.rgb(40, 100, 220)
  design = Design<State, Property>.new(
    [(:scale, :number(1.0)), (:fill, :color(base_fill))],
    // The layers go from the lowest priority to the highest.
    [
      Layer {
        state: :hovered,
        sets: [(:scale, :number(1.1)), (:fill, :color(colors.rgb(80, 140, 255)))],
        enter: Timing(120ms),
        leave: Timing(200ms),
        hold: 0ms,
      },
      Layer {
        state: :pressed,
        sets: [(:scale, :number(0.9))],
        enter: Timing(50ms, :ease_out),
        leave: Timing(150ms),
        hold: 200ms,
      },
    ],
  )

  var button = Control.new(design, 0ms)
  button.set(:hovered, true, 0ms)
  button.set(:pressed, true, 100ms)
  button.set(:pressed, false, 105ms)

  // The tap is over, but it's still being held.
  frame = button.frame(160ms)
  Console.print("{frame.number(:scale)} {frame.color(:fill)} {frame.next}")
}
```

It prints:

```text
0.9 #508cff at(300ms)
```

A frame's `next` is `:soon` if something is moving, so draw again at the display's next refresh.
It's `:at(time)` if nothing moves until a wait or a hold ends then, and `:settled` if no frame is
needed until a state changes. demo/main.stet has a whole frame loop, which prints what it draws.

States and properties are your own variants, or Text. A value is a finite number or a color. A time
is a Duration from any fixed start, such as `Clock.monotonic() - launched`, and **all of a control's
times have to come from one clock.**

## The everyday rules
### Targets
A layer is *active* while its condition is met and its wait is over, or while its hold lasts. For a
simple layer, the condition is just that its state is on, and there's no wait. Each property heads
for the value from the highest active layer that sets it, or else for its base value. Layers rank by
the order of declaration alone, however many states they name.

A property whose target didn't change is never restarted. So a layer that sets the target that a
property already has changes nothing then, even with a hold or a timing of `0ms`.

### Timings
When a property passes from one layer to another, the higher of the two gives the timing. That's its
`enter` if it's taking over, and its `leave` if it's letting go, whichever state caused that. A new
transition starts from the value for the moment of the change, and not from the last frame's. Colors
are mixed in sRGB and weighted by opacity, so a fade from transparent keeps its hue.

A property that turns round to return to its previous target takes the same share of the timing as
it has left of the way between its two targets. A quarter of the way takes a quarter of the time.
One that keeps going the same way, or returns to an older target, takes all of it.

### Conditions
A layer may list states that it `needs`, and states that it's `blocked_by`. Both lists are empty if
they're left out. Its condition is met while its own state and all that it needs are on, and none
that blocks it is. A condition looks only at what's on and off, and never at a hold. It may name a
state that has no layer of its own. A state may have several layers, if their conditions or their
waits differ.

```stet
import ui/layers { Control, Design, Layer, Timing }

type State = hovered | checked | disabled
type Property = shade

fn main() {
  design = Design<State, Property>.new(
    [(:shade, :number(0.0))],
    [
      // A blocked layer: a disabled checkbox ignores the pointer.
      Layer {
        state: :hovered,
        blocked_by: [:disabled],
        sets: [(:shade, :number(10.0))],
        enter: Timing(100ms),
        leave: Timing(100ms),
        hold: 0ms,
      },
      Layer {
        state: :checked,
        sets: [(:shade, :number(50.0))],
        enter: Timing(200ms),
        leave: Timing(200ms),
        hold: 0ms,
      },
      // A combined layer. It comes after the two that it has to outrank.
      Layer {
        state: :hovered,
        needs: [:checked],
        blocked_by: [:disabled],
        sets: [(:shade, :number(60.0))],
        enter: Timing(40ms),
        leave: Timing(80ms),
        hold: 0ms,
      },
    ],
  )

  var checkbox = Control.new(design, 0ms, [:hovered, :checked])
  Console.print("{checkbox.frame(0ms).number(:shade)}")

  checkbox.set(:disabled, true, 100ms)
  Console.print("{checkbox.frame(180ms).number(:shade)}")
}
```

It prints:

```text
60
50
```

### Waits
A layer may `wait` before it shows, so that a spinner or a tooltip doesn't flash. The wait is `0ms`
if it's left out. The layer enters once its condition has been met for its whole wait without a
break, whichever state completed it, and however late the next frame is. It asks for a frame at that
moment, even if a higher layer would hide it. If the condition ends sooner, the wait is dropped, and
starts afresh next time, even if the layer is still fading out. Leaving doesn't wait, and nor do the
states that a control starts in.

To do one thing at once and another after a wait, give the state two layers whose waits differ. Each
has its own wait and hold, and they rank in the order of declaration.

```stet
import ui/layers { Control, Design, Layer, Timing }

type State = loading
type Property = shade | spinner

fn main() {
  design = Design<State, Property>.new(
    [(:shade, :number(100.0)), (:spinner, :number(0.0))],
    [
      // Loading dims the button at once.
      Layer {
        state: :loading,
        sets: [(:shade, :number(60.0))],
        enter: Timing(100ms, :linear),
        leave: Timing(100ms, :linear),
        hold: 0ms,
      },
      // It shows the spinner after 300ms.
      Layer {
        state: :loading,
        sets: [(:spinner, :number(100.0))],
        enter: Timing(100ms, :linear),
        leave: Timing(200ms, :linear),
        hold: 0ms,  // With a hold, even the quickest save would be shown.
        wait: 300ms,
      },
    ],
  )

  // A quick save dims the button, and never shows its spinner.
  var button = Control.new(design, 0ms)
  button.set(:loading, true, 0ms)
  frame = button.frame(100ms)
  Console.print("{frame.number(:shade)} {frame.next}")
  button.set(:loading, false, 150ms)
  Console.print("{button.frame(250ms).next}")

  // A slow one fades it in after 300ms.
  button.set(:loading, true, 1000ms)
  Console.print("{button.frame(1350ms).number(:spinner)}")
}
```

It prints:

```text
60 at(300ms)
settled
50
```

### Holds
A hold keeps a brief state on screen for long enough to see. Every layer has to give one, or it
doesn't compile. A state that has to be seen however brief it is, such as pressed, wants a hold at
least as long as its `enter`. One that should only show while it's true, such as hovered, focused,
dragged or disabled, wants `0ms`. With `0ms`, a state that comes and goes between two frames may
never be drawn.

A *press* is a layer's own state going on. If that leaves the condition met, the layer stays active
for at least its `hold`. A press that's blocked neither starts a hold nor extends one, and nor does
a change to any other state, even one that the layer needs. Nothing cuts a hold short, so a tap that
disables its own button is still seen in full. But a higher layer covers a held one. If a box is
checked while it's still pressed, a higher layer for pressed and checked shows until the release.

If the layer has to wait, what happens to the press depends on how the wait ends:

| How the wait ends | What happens to the press |
|-|-|
| It runs its course. | The hold starts then, and from that very instant nothing cuts it short. |
| The layer's own state goes off. | **That's a tap,** so the layer shows from then for its whole hold. A quick save can't be told from a tap, so a spinner wants a hold of `0ms`. |
| A block comes on, or a need goes off. | The press is dropped with its hold, so a touch that becomes a scroll never lights its row. |

A layer whose condition returns while it's still held stays active and doesn't wait, whichever state
brought the condition back. A new press starts the hold again. Once the hold is over, the layer has
to wait again, even if it's still fading out.

## The calls
| Call | What it does |
|-|-|
| `Design.new(base, layers)` | It checks a design. A design is made at run time, and can't be a `const`. |
| `Timing(duration, easing)` | It makes a timing. The easing is CSS's `:ease` (the default), `:linear`, `:ease_in`, `:ease_out` or `:ease_in_out`, or `:bezier(Curve { x1, y1, x2, y2 })` with each from 0 to 1, so nothing overshoots. A duration of `0ms` jumps. |
| `Control.new(design, now, states)` | It makes a control that has already settled in these states, or by default in none. |
| `control.set(state, is_on, now)` | It turns a state on or off. |
| `control.frame(now)` | It returns a frame, which has each property's value in `values`, and `next`. |
| `frame.number(property)`, `frame.color(property)` | Each reads one value, and panics if the design has no such property of that kind. |

`Design.new` fails with a `DesignError` in these cases:
- A property is given twice in the base or in a layer.
- A layer sets a property that has no base value of the same kind.
- A layer names a state twice, counting its own and both lists.
- Two layers have the same own state, the same lists, in any order, and the same wait.

## Rare cases and limits
- **Turning round.** Each property is judged by itself. A number turns round if it lies between the
  target that it gives up and the one that it returns to, or is at either. A color turns round if
  its red, green, blue and alpha all do, so one that leaves a target and comes straight back always
  does. If either of those targets is fully transparent, alpha alone decides.
- **Transparent colors.** Two fully transparent colors are different targets if their hidden red,
  green or blue differ, so a property should use just one.
- **One instant.** Changes at one instant count as one. But whether a hold starts is judged by their
  order. So "pressed, then disabled" is held, and "disabled, then pressed" isn't. During a wait, the
  change that last ended the condition decides, so "released, then scrolling" is a tap, and
  "scrolling, then released" isn't. Off and on again at one instant is no break in a wait.
- **Frame rate.** Frames alter nothing if each change is passed in before any frame for its time or
  later, and none comes between two changes at one instant. **Any frame between those keeps them
  apart, whatever its time,** since it may have been shown. So a frame for 199ms, between off and on
  again at 200ms, restarts a wait.
- **Stalls.** A hold starts on time, whether or not a frame is drawn. So an app that stalls for the
  hold and the leaving together never shows that press.
- **Late times.** A time that's earlier than one that the control has already been given counts as
  that later one, however much earlier it is. So changes that are older than the last frame count as
  one instant. A `set` for a state that no layer names still moves the control's time.
- **A wrong clock.** If one time is far ahead, whatever was moving finishes at once, and the
  control's time then stands still until the clock catches up. Meanwhile no wait or hold ends, and a
  new transition stays at its start and asks for every frame. To recover sooner, make a new control.
- **Many properties.** A frame's work grows with the square of the number of properties. That suits
  a control's few dozen, so give each item of a long list a control of its own.

## What's proved
The compiler proves these rules for every design and every sequence of calls, within the limits that
each one gives.

**Values**
- Once a frame says `:settled`, each property exactly equals the value from the highest layer whose
  condition is met and that sets it, or its base value.
- A new control is settled in the states that it's given, with no waits or holds.
- No value jumps when a state changes, or when a wait or a hold ends, unless a layer that sets it
  enters or leaves just then in `0ms`.
- Each number, and each channel of a color, stays between where its transition started and its
  target.
- A property's transition is left untouched for as long as its target stays the same.

**Waits, holds and blocks**
- A layer is active while its condition is met and its wait is over, or while its hold lasts, and at
  no other time.
- A layer's wait starts just when its condition comes to be met after a break, unless the layer is
  still held. Off and on again is no break, unless time moves on or a frame is drawn between the
  two.
- A layer that a frame finds active stays active if that instant's changes leave its condition met,
  and until another change ends the condition.
- While a layer is waiting, no frame says `:settled`, or names a time after the end of the wait.
- A layer gets a hold just when its own state is turned on and that leaves its condition met. If the
  layer is active then, the hold starts at once. If not, it starts at the end of the wait or at the
  release, and is dropped if another state ends the condition before either. Nothing else extends a
  hold, and nothing cuts it short.
- A block that comes on, or a need that goes off, never brings on a layer that isn't active, either
  then or later.
- A change that only starts the waits of inactive layers alters no value until the first wait ends.
  If those layers have no holds, and the change is undone by then, it leaves no trace in the next
  frame.
- While every layer that names a state is blocked by another state, it can come and go any number of
  times without altering a value, or when the next frame is wanted.

The last two are proved for when no other state changes meanwhile. The one on waits also assumes
that a frame was drawn at the moment of the change, just before it.

**Timings**
- A transition gets its timing from the higher of the two layers, and never takes longer than that.
  It keeps the easing, and is only shortened if it turns round to return to its previous target, or
  is already at the new one.
- A value that keeps going the same way is never hurried. If a number, or any channel of a color, is
  below both its old target and its new one, or above both, it takes the whole timing. If either
  target is fully transparent, that only covers alpha.
- A number that turns back to its previous target, from at most 98% of the way to the other, takes
  less than the whole timing. That's for targets within a billion of zero and at least 0.001 apart,
  and timings from 1ms to a year.

**Frames**
- The frame rate changes nothing, if each change is passed in before any frame for its time or
  later, and no frame comes between two changes at one instant. Any frame between those keeps them
  apart, whatever its time.
- A control that's left alone settles, however often it's drawn. That takes at most its design's
  longest wait or hold, and then its longest timing.
- Nothing changes before the time that `:at` names, or after `:settled`, until the next `set`.

**Calls**
- `frame.number` and `frame.color` only return a value that the frame has for that property.
- `Design.new` refuses just the designs that are described above.
- `set` and `frame` never panic, and always return.

The proofs are checked with Int for the states and the properties. The laws about several calls are
in proved.stet.

## What's only tested
The proofs say where a transition starts and ends, and what it stays between. They leave these to
tests:
- The values along the way: that they follow the easing's curve, and how colors are mixed.
- How much a reversal is shortened by. For a color, or outside the limits above, that it's shortened
  at all.
- That the red, green and blue of a property's one transparent color alter nothing that can be seen.
- That a wait or a blocked state disturbs nothing when other states change meanwhile.
- The defaults of `:ease` and of no wait, and which `DesignError` a bad design gets.
- That a layer with no `hold` doesn't compile (test/forgotten_hold.sh).
- States and properties that are variants or Text.
- That this page's examples print what it says (test/readme.sh).

Generated designs and changes are compared with a model that moves a millisecond at a time, and
checks every value and `next` at each one (tests/model.tests). It has numbers, opaque and
translucent colors, every kind of easing, waits, holds, `0ms` timings, starting states, conditions
and several layers for one state. Curves are also checked by themselves, with any control points,
and reversals with any numbers and colors.

## What's checked at run time
Numbers that aren't finite, negative timings, waits and holds, and curves outside 0 to 1 are ruled
out by their types. Where the compiler can't see a value, it's checked at run time, and a bad one
panics. So does reading a property that the design doesn't have, or as the wrong kind.

## Working on the package
layers.stet lists what users can import. designs.stet checks a design and picks each target,
presences.stet follows one layer through its wait and hold, and transitions.stet moves one property.
controls.stet puts those together. The terms in its claims are defined in specs/, and its lemmas are
in proofs/. NOTES.md has the rules that must always hold, and a few finer ones.

Each file in tests/ is named for the rule that it tests, as holds.tests and reversals.tests are.
What they share is in helpers.tests, samples.tests and generated.tests. A module's own functions are
tested in the .tests file beside it. Run `stet prove --thorough`, and then
`stet test --thorough --scripts`.
