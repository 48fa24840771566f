// When a frame is wanted, and that drawing one alters nothing unless it splits an instant.

import ./generated { Change, Plan, planned_control }
import ./helpers { control_of, layer }
import ./samples { new_button }

test "nothing changes before the frame that's asked for" (plans: [Plan; 3], changes: List<Change>) {
  var control = planned_control(plans), now = 0ms
  for change in changes {
    now += change.pause.abs()
    control.set(change.state, change.is_on, now)
    frame = control.frame(now)

    var later = copy control
    match frame.next {
      :soon => {}
      :at(time) => expect time > now and later.frame(time - 1us) == frame
      :settled => expect later.frame(now + 24h) == frame
    }
  }
}

// No frame is drawn between two changes at one instant, since any there would keep them apart.
test "the frame rate has no effect on the values" (plans: [Plan; 3], changes: List<Change>) {
  var often = planned_control(plans), seldom = planned_control(plans), now = 0ms
  for change in changes {
    next = now + change.pause.abs()
    if (next - now) / 3 > 0ms { _ = often.frame(now + (next - now) / 3) }
    now = next
    often.set(change.state, change.is_on, now)
    seldom.set(change.state, change.is_on, now)
  }

  expect often.frame(now + 1us) == seldom.frame(now + 1us)
}

test "changes at one instant count as one" {
  var button = new_button()
  button.set(:hovered, true, 0ms)
  button.set(:hovered, false, 50ms)
  button.set(:focused, true, 50ms)
  expect button.frame(75ms).number(:size) == 75.0
}

test "a frame between two changes at one instant makes them count as two" {
  draws_between = each(false, true)
  var button = control_of(
    [(:size, :number(0.0))],
    [
      layer(:loading, [(:size, :number(100.0))], 0ms, 0ms),
      layer(:disabled, [(:size, :number(100.0))], 400ms, 0ms),
    ],
  )
  button.set(:loading, true, 0ms)
  button.set(:loading, false, 1s)
  if draws_between { _ = button.frame(1s) }
  button.set(:disabled, true, 1s)
  expect button.frame(1100ms).number(:size) == if draws_between { 25.0 } else { 100.0 }
}
