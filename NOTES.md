# Notes

## What must always hold
1. Once settled, each property exactly equals the value from the highest layer whose condition is
   met and that sets it, or its base value.
2. An interrupted transition continues from the value on screen. Only a timing of 0ms jumps, and
   only for the properties that it applies to.
3. A property whose target didn't change is never restarted.
4. A layer is active only while its condition is met and its wait is over, or during a hold that
   began when it was met.
   - However brief a press is, each of its layers whose condition it meets is active for its whole
     hold. If it's released during the wait, that hold begins at the release.
   - Only another state that ends the condition during the wait drops the press. A block that comes
     on, or a need that goes off, never makes a layer active.
   - An active layer never lets go while its condition is met, so a condition that returns during a
     hold has no wait.
5. A press that comes and goes while every layer that names it is blocked never shows, and asks for
   no frame.
6. One layer's waiting never delays or restarts what another layer is doing.
7. A value stays between where its transition started and its target.
8. A value that keeps going the same way is never hurried, and one that turns back midway to its
   previous target always is. If either of a color's two targets is fully transparent, only its
   alpha can be going the same way. No transition takes longer than its timing.
9. An app that draws only when it's asked to misses nothing, and is left alone in the end. A control
   is never settled while a layer is waiting.
10. The frame rate never alters an animation, if each change is passed in before any frame for its
    time or later, and no frame comes between two changes at one instant. Any frame between those
    keeps them apart, whatever its time.

## Other rules
- A blocked state counts in other layers' conditions. So a focus ring that's blocked by pressed
  alone goes out while a disabled button is pressed.
- Turning on a state that's already on, or off one that's already off, only moves the control's
  time. So a key that repeats doesn't extend a hold or a wait, or start a hold after a block is
  lifted.
- The states that a control starts in aren't held.
- A press at the very instant of a release starts the hold again too, if it meets the condition of
  a layer that's past its wait.
- A tap's hold only spares the next press its wait once time has moved on, or a frame has been
  drawn. So a release and a press at one instant leave a waiting layer waiting.
- A hold that's keeping a layer active asks for a frame when it ends, even if a higher layer hides
  it.
- A property that's already at its new target stops there.
- A reversal's share is measured on all of a color's channels, weighted by opacity, even if alpha
  alone turned it round. A color that's at least as far off as the target that it gives up isn't
  midway, and takes the whole timing.
- Turning round is judged by where a value lies, and not by how it last moved. So if a frame keeps
  apart a state's coming and going at one instant, a value between the two targets has turned round.
