# Reviews

## 2027-01-08: no bug found

### What was tried
All of it went through a separate program that imports the package, and isn't committed.
- README.md's three examples print what they say.
- 60,000 random designs agreed with a new model of README.md's rules, over 1.6 million frames. They
  had numbers, linear easing, up to six layers, conditions, waits, holds, many changes at one
  instant, times out of order, negative times and repeated starting states.
- 30,000 designs with no waits, but with colors and easings, gave exactly the values and `next` of
  the package before waits. In 30,000 more, adding a layer whose wait never ends altered no value.
- The longest waits, holds and timings, both ends of time, the largest and smallest numbers, 5,000
  curves, 3,000 color reversals, and copies of a control. Bad numbers, lengths and curves panic.
- 10,000 frames of 40 properties and 20 layers took 0.3s. One late frame across 1,000 different
  waits, with 1,000 properties, took 1.9s.

### For the owner to decide
README.md or NOTES.md allows each of these, but they could hurt a user. The worst is first. Each has
one linear layer that takes a number from 0 to 100.

1. **A hold defeats a wait.** A spinner has a wait of 300ms and a hold of 500ms, enters in 100ms and
   leaves in 200ms. A save from 0ms to 80ms shows it only *after* the save: it's 100 from 180ms to
   580ms, and gone at 780ms. Blocking the layer at 80ms brings it on in the same way. The ticket
   says that such a wait is dropped. This is NOTES.md's open question.
2. **A second press can blink, and then flash.** The wait is 300ms, the hold 150ms, and both timings
   50ms. After a tap from 0ms to 10ms, a press lasts from 100ms to 410ms. The layer is 100 at 250ms
   and 0 at 300ms, though it's still pressed. It then rises to 20 at 410ms, and is gone at 420ms.
   Without the tap, that press is held from 400ms to 550ms.
3. **A wait that another state completes has no hold.** The spinner of 1 starts loading and blocked.
   The block is lifted at 0ms, and loading ends at 310ms. It flashes to 10, and is gone at 330ms. So
   even if 1 is changed, a hold won't always be a minimum time on screen.
4. **A frame with an earlier time can restart a wait.** With a wait of 300ms from 0ms, the state
   goes off and on again at 200ms, and the value is 50 at 350ms. With `frame(199ms)` between the two
   changes, it's 0, and the wait runs to 500ms. That frame counts as one for 200ms, but NOTES.md's
   rule 8 reads as if it were harmless.
5. **A stall loses a tap, and one time that's far ahead freezes a control.** With a hold of 200ms
   and a leaving of 150ms, a tap at 1ms is never seen if the next frame is at 351ms. After
   `frame(1h)`, a change at 1ms still shows 0 and asks for every frame at 30 minutes. The owner has
   already accepted both. A `set` for a state that no layer names moves the control's time too,
   though it's said to change nothing.

## 2027-01-08, second review: no bug found

### What was tried
This looked where the first review didn't: at colors and easings over whole histories, and at the
package inside other programs. The callers added it by `stet add`, and aren't committed.
- 6,000 random designs agreed with a new model in Python over 590,000 frames, to within 0.02 for a
  number and two levels for a color. They had opaque, translucent and transparent colors, every
  easing, custom curves, conditions, waits, holds, times in microseconds and dropped frames. Their
  states held Ints, Texts and records.
- A release, a JavaScript build and a Wasm build of that caller printed exactly the same frames.
  `stet release` passes for a copy of the package, and `stet prove deps` passes in the caller.
- 64 tasks that shared one design got the same answers as when they ran one at a time.
- One control took 10 million changes and 5 million frames in 10s, with 5 million different states
  that no layer names. 20,000 controls were made, changed and drawn in 66ms. The whole run stayed
  within 20 MB. With 40 properties and 2,000 layers, making the design and drawing 2,000 frames
  took 0.1s.
- Error messages for states that hold values, an empty design, events that arrive late, and layers
  that share a value.

### For the owner to decide
The documents allow each of these too, but they could hurt a user. The worst is first. All easings
are linear.

1. **A state can't do one thing at once and another after a wait.** One loading layer dims a button
   with no wait, and a second shows its spinner after 300ms. The design is refused, as having two
   layers for that state, since their conditions are the same. It works if the second is
   `blocked_by` a state that's never turned on, but nothing tells the designer that.
2. **A tap can go unseen when it shares a target.** A lower layer takes a number from 0 to 100 in
   2s, from 0ms. Pressed also sets 100, enters in 50ms and has a hold of 150ms. After a tap from 20ms
   to 25ms, the number is 3.5 at 70ms and 8.5 at 170ms, as if there had been no tap. Nor does `0ms`
   jump then. A hover leaves from 100 over 1s, and 10ms into that, disabled sets the base value of
   0 in `0ms`. The number is still 50 at 500ms. Both follow from SPEC.md's rule that an unchanged
   target is never restarted.
3. **A color that nobody can see decides a timing.** A fill is going from #143ca0 to a hover's
   #508cff, and every timing is 200ms. The hover ends at 198ms, so the fill fades toward a
   transparent base, and the hover returns at 220ms. With a base of #00000000 it has settled by
   245ms. With #ffffff00, which looks the same, it takes until 420ms. If the hover ends at 200ms
   instead, both have settled by 245ms.
4. **Events that arrive late lose a break in a wait.** A wait of 300ms starts at 0ms, and the state
   goes off at 275ms and on at 285ms. The layer then waits until 585ms. But if `frame(290ms)` comes
   before those two are passed in, they count as one instant, and it enters at 300ms.
5. **A hold ignores a press that the layer only needs.** A layer for checked that needs pressed,
   with a hold of 200ms, never shows a tap from 1ms to 4ms if the next frame is at 16ms. One for
   pressed that needs checked does. Both are accepted, and have the same condition.
6. **A design can't be a `const`,** since it holds a `Frozen`. The compiler's advice is to remove
   that, which a caller can't do. README.md doesn't say that a design has to be made at run time.
