# Reviews

## 2027-01-08: no bug found

### What was tried
All of it went through a separate program that imports the package, and isn't committed.
- README.md's three examples print what they say.
- 60,000 random designs agreed with a new model of README.md's rules, over 1.6 million frames. They
  had numbers, linear easing, up to six layers, conditions, waits, holds, many changes at one
  instant, times out of order, negative times and repeated starting states.
- 30,000 designs with no waits, but with colors and easings, gave exactly the values and `next` of
  the package before waits. In 30,000 more, adding a layer whose wait never ends altered no value.
- The longest waits, holds and timings, both ends of time, the largest and smallest numbers, 5,000
  curves, 3,000 color reversals, and copies of a control. Bad numbers, lengths and curves panic.
- 10,000 frames of 40 properties and 20 layers took 0.3s. One late frame across 1,000 different
  waits, with 1,000 properties, took 1.9s.

### For the owner to decide
README.md or NOTES.md allows each of these, but they could hurt a user. The worst is first. Each has
one linear layer that takes a number from 0 to 100.

1. **A hold defeats a wait.** A spinner has a wait of 300ms and a hold of 500ms, enters in 100ms and
   leaves in 200ms. A save from 0ms to 80ms shows it only *after* the save: it's 100 from 180ms to
   580ms, and gone at 780ms. Blocking the layer at 80ms brings it on in the same way. The ticket
   says that such a wait is dropped. This is NOTES.md's open question.
2. **A second press can blink, and then flash.** The wait is 300ms, the hold 150ms, and both timings
   50ms. After a tap from 0ms to 10ms, a press lasts from 100ms to 410ms. The layer is 100 at 250ms
   and 0 at 300ms, though it's still pressed. It then rises to 20 at 410ms, and is gone at 420ms.
   Without the tap, that press is held from 400ms to 550ms.
3. **A wait that another state completes has no hold.** The spinner of 1 starts loading and blocked.
   The block is lifted at 0ms, and loading ends at 310ms. It flashes to 10, and is gone at 330ms. So
   even if 1 is changed, a hold won't always be a minimum time on screen.
4. **A frame with an earlier time can restart a wait.** With a wait of 300ms from 0ms, the state
   goes off and on again at 200ms, and the value is 50 at 350ms. With `frame(199ms)` between the two
   changes, it's 0, and the wait runs to 500ms. That frame counts as one for 200ms, but NOTES.md's
   rule 8 reads as if it were harmless.
5. **A stall loses a tap, and one time that's far ahead freezes a control.** With a hold of 200ms
   and a leaving of 150ms, a tap at 1ms is never seen if the next frame is at 351ms. After
   `frame(1h)`, a change at 1ms still shows 0 and asks for every frame at 30 minutes. The owner has
   already accepted both. A `set` for a state that no layer names moves the control's time too,
   though it's said to change nothing.
