// One control on the screen: which states it's in, and where each property has got to.

import colors { Color }
import ./designs { Design }
import ./transitions { Transition }
import ./values { Value }

// `layer` is the one that the target came from, whose timing may be needed when it leaves.
type Track { layer: Size?, transition: Transition }

pub type Control<State: Key + Copy + Owned, Property: Key + Copy + Owned> {
  design: Design<State, Property>,
  now: Duration,
  active: List<Bool>,   // One for each layer.
  tracks: List<Track>,  // One for each property.
}

// When the control next has to be drawn, if no state changes first.
pub type NextFrame = soon | settled

pub data Frame<Property: Key + Copy + Owned> { values: List<(Property, Value)>, next: NextFrame }

// Makes a control that has already settled in these states. Times may count from any fixed start.
pub fn Control.new(
  take design: Design<State, Property>,
  now: Duration,
  states: [State] = [],
) -> Control<State, Property> {
  active = design.layers.map(layer => states.has(layer.state))
  tracks = List.filled_by(design.base.size, position => {
    winner = design.winner(position, active)
    Track { layer: winner.layer, transition: Transition.at_rest(winner.value, now) }
  })

  Control { design, now, active, tracks }
}

// Turns a state on or off. A state that has no layer in the design changes nothing.
pub fn Control.set(edit self, state: State, is_on: Bool, now: Duration) {
  @advance(now)

  // Targets aren't picked until time moves on or a frame is drawn. So changes that share an instant
  // count as one, and no property is restarted by what came between them.
  index = @design.layers.find_where(layer => layer.state == state) else return
  @active[index] = is_on
}

// Returns every property's value at this time, and when to ask again.
pub fn Control.frame(edit self, now: Duration) -> Frame<Property> {
  @advance(now)
  @retarget()

  values = List.filled_by(@tracks.size, position => {
    (@design.base[position].0, @tracks[position].transition.value_at(@now))
  })

  Frame { values, next: @next_frame() }
}

// Time never goes back. An input event is often stamped earlier than the last frame, and starting
// its transition back then would make the value jump.
fn Control.advance(edit self, now: Duration) {
  if now > @now {
    @retarget()
    @now = now
  }
}

fn Control.retarget(edit self) {
  for position, edit track in @tracks {
    winner = @design.winner(position, @active)
    track.transition.head_for(winner.value, @design.timing(track.layer, winner.layer), @now)
    track.layer = winner.layer
  }
}

fn Control.next_frame(self) -> NextFrame {
  if @tracks.all(track => track.transition.is_over(@now)) { :settled } else { :soon }
}

// Returns the value of a property that the design declares as a number.
pub fn Frame.number(self, property: Property) -> F64 {
  some(:number(number)) = designs.value_in(@values, property) else {
    panic("the design has no such number")
  }

  number
}

// Returns the value of a property that the design declares as a color.
pub fn Frame.color(self, property: Property) -> Color {
  some(:color(color)) = designs.value_in(@values, property) else {
    panic("the design has no such color")
  }

  color
}
