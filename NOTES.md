# Notes

## Open questions
- Should two fully transparent colors count as one target? Today they only do if their hidden
  channels are equal too, since a settled property has to equal its layer's value exactly. So a fill
  that's fading to #00000000 starts a new transition if its target becomes #ffffff00, and that isn't
  a return to #00000000 either. A design that has one transparent color for each property avoids it.

## What must always hold
1. Once settled, each property exactly equals the value from the highest layer whose condition is
   met and that sets it, or its base value.
2. An interrupted transition continues from the value on screen. Only a timing of 0ms jumps, and
   only for the properties that it applies to.
3. A property whose target didn't change is never restarted.
4. However brief a press is, each of its layers whose condition it meets stays active for its whole
   hold, and then lets go. Only another state that ends the condition before the layer's wait is
   over drops the press. So a press can only go unheld if the designer wrote that it should, by a
   condition or by the hold that every layer has to give.
5. A value that keeps going the same way is never hurried, and one that turns back midway to its
   previous target always is. If either of a color's two targets is fully transparent, only its
   alpha can be going the same way. No transition takes longer than its timing.
6. An app that draws only when it's asked to misses nothing, and is left alone in the end.
7. A value stays between where its transition started and its target.
8. The frame rate never alters an animation, if each change is passed in before any frame for its
   time or later, and no frame comes between two changes at one instant. Any frame between those
   keeps them apart, whatever its time.
9. A layer only counts while its condition is met and its wait is over, or during a hold that began
   when it was met. The hold of a press that's released during its wait begins at the release. A
   condition that returns while the layer is still held has no wait.
10. A press that comes and goes while every layer that names it is blocked never shows, and asks for
    no frame.
11. A control is never settled while a layer is waiting.
12. One layer's waiting never delays or restarts what another layer is doing.
13. A design with no waits compiles, gives the values and asks for the frames that it would if there
    were no such thing as a wait.
14. A layer that isn't active never becomes active because one of its blocks came on, or one of its
    needs went off.
15. An active layer never lets go while its condition is met.

## Other rules
- A higher layer covers a held one. So if a box is checked while it's still pressed, a higher layer
  for pressed and checked shows until the release.
- A blocked state counts in other layers' conditions. So a focus ring that's blocked by pressed
  alone goes out while a disabled button is pressed.
- A tap's hold only spares the next press its wait once time has moved on, or a frame has been
  drawn. So a release and a press at one instant leave a waiting layer waiting.
- Turning on a state that's already on, or off one that's already off, changes nothing. So a key
  that repeats doesn't extend a hold or a wait, or start a hold after a block is lifted.
- A new press during a hold starts the hold again, even at the instant of the release, if it meets
  the layer's condition. The states that a control starts in aren't held.
- A hold that's keeping a layer active asks for a frame when it ends, even if a higher layer hides
  it.
- A property that's already at its new target stops there.
- A reversal's share is measured on all of a color's channels, weighted by opacity, even if alpha
  alone turned it round. A color that's at least as far off as the target that it gives up isn't
  midway, and takes the whole timing.
- Turning round is judged by where a value lies, and not by how it last moved. So if a frame keeps
  apart a state's coming and going at one instant, a value between the two targets has turned round.
