// What the user is looking at. The analysis is kept apart, since this is copied for every key.
import ./analysis { Analysis }
import ./cursor { Direction, Landmark }
import ./record { Tick }

pub data App {
  tick: Tick,
  // The chosen machine's position among the records.
  machine: Size = 0,
  // Why the last key did nothing, or else empty.
  notice: Text = "",
}

pub fn App.new(found: Analysis) -> App { App { tick: cursor.opening_tick(found) } }

pub fn App.go_to(edit self, tick: Tick) { @tick = tick }

pub fn App.step(edit self, found: Analysis, offset: Int) {
  @go_to(cursor.moved(found, @tick, offset))
}

pub fn App.go_to_parting(edit self, found: Analysis) {
  if found.parting is some(start) { return @go_to(start.tick) }
  @notice = "There's no lasting difference."
}

pub fn App.jump(edit self, found: Analysis, landmark: Landmark, direction: Direction) {
  if cursor.nearest(found, @tick, landmark, direction) is some(tick) { return @go_to(tick) }
  @notice = "There's no {if direction == :back { "earlier" } else { "later" }} {landmark.noun}."
}

pub fn App.change_machine(edit self, found: Analysis, offset: Int) {
  @machine = (@machine + offset).floor_mod(found.records.size)
}
