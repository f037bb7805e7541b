// Where each move takes the cursor on the timeline.
import ./analysis { Analysis }
import ./record { Tick }

pub type Direction = back | forward

// The kinds of tick that the cursor can jump between.
pub table Landmark | noun: Str {
  verdict_change   | "change of verdict"
  correction       | "correction"
  spread           | "spread to a new field"
}

pub fn opening_tick(found: Analysis) -> Tick {
  found.partings.first()?.tick else found.timeline.first()
}

// The first machine that parts from an earlier one at the first parting.
pub fn odd_machine(found: Analysis) -> Size? {
  (try found.partings.first()).pairs.map(pair => pair.second).min()
}

// Stops at either end of the match.
pub fn moved(found: Analysis, tick: Tick, offset: Int) -> Tick {
  (tick + offset).clamp(found.timeline.first(), found.timeline.last())
}

pub fn nearest(found: Analysis, start: Tick, landmark: Landmark, direction: Direction) -> Tick? {
  ticks: List<Tick> = match landmark {
    :verdict_change => found.timeline.stretches.map(stretch => stretch.first)
    :correction => found.timeline.redone
    :spread => found.spread.map(reach => reach.first)
  }

  match direction {
    :back => ticks.last_where(tick => tick < start)
    :forward => ticks.first_where(tick => tick > start)
  }
}
