# Notes

## What must always hold
1. Once settled, each property exactly equals the value from the highest active state that sets it,
   or its base value.
2. An interrupted transition continues from the value on screen. Only a timing of 0ms jumps, and
   only for the properties that it applies to.
3. A property whose target didn't change is never restarted.
4. However brief a press is, it stays active for its whole hold, and then lets go. A press can
   only go unheld if the designer wrote that it should, since every layer has to give its hold.
5. A value that keeps going the same way is never hurried, and one that turns back midway to its
   previous target always is. No transition takes longer than its timing.
6. An app that draws only when it's asked to misses nothing, and is left alone in the end.
7. A value stays between where its transition started and its target.
8. The frame rate never alters an animation, if each change is passed in before any frame for its
   time or later.

## Other rules
- Turning on a state that's already on, or off one that's already off, changes nothing. So a key
  that repeats doesn't extend a hold.
- A new press during a hold starts the hold again, even at the instant of the release. The states
  that a control starts in aren't held.
- A hold asks for a frame when it ends, even if a higher state hides it.
- A property that's already at its new target stops there.
- Turning round is judged by where a value lies, and not by how it last moved. So if a frame keeps
  apart a state's coming and going at one instant, a value between the two targets has turned round.
