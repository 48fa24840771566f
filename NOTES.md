# Notes

## Open questions
Each has an example in tests/questions.tests.
- **Should a hold wait for a frame to be drawn?** We count it from the press. So an app that stalls
  for longer than the hold and the leaving together never shows that press. Waiting would show it
  late, and let the frame rate alter an animation.
- **Is "the value on screen" the last frame's, or the one for the moment of the change?** We take
  the moment of the change, as CSS does, so that the frame rate doesn't alter an animation.
- **Should a frame between two changes at one instant keep them apart?** It does, since that frame
  may be on screen. So if one state is swapped for another with the same value, such a frame
  restarts the property. Joining them would instead undo a `0ms` jump that had been shown.
- **Should a time that's far in the past be refused?** It counts as the latest time so far, which
  suits late events. But after one time from the wrong clock, far ahead, a control stands still and
  asks for every frame until the right clock catches up. Refusing would need a limit.

## What must always hold
1. Once settled, each property exactly equals the value from the highest active state that sets it,
   or its base value.
2. An interrupted transition continues from the value on screen. Only a timing of 0ms jumps, and
   only for the properties that it applies to.
3. A property whose target didn't change is never restarted.
4. However brief a press is, it stays active for its whole hold, and then lets go. A press can
   only go unheld if the designer wrote that it should, since every layer has to give its hold.
5. A value that keeps going the same way is never hurried, and one that turns back midway to its
   previous target always is. No transition takes longer than its timing.
6. An app that draws only when it's asked to misses nothing, and is left alone in the end.
7. A value stays between where its transition started and its target.
8. The frame rate never alters an animation, if each change is passed in before any frame for its
   time or later.

## Other rules
- Turning on a state that's already on, or off one that's already off, changes nothing. So a key
  that repeats doesn't extend a hold.
- A new press during a hold starts the hold again, even at the instant of the release. The states
  that a control starts in aren't held.
- A hold asks for a frame when it ends, even if a higher state hides it.
- A property that's already at its new target stops there.
- Turning round is judged by where a value lies, and not by how it last moved. So if a frame keeps
  apart a state's coming and going at one instant, a value between the two targets has turned round.
