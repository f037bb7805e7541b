// Follows a divergence from the fields where it began to those that it reached later.
import ./record { Record, Tick }
import ./values

// A field that differed between settled versions on `tick_count` ticks, from `first` to `last`.
pub data Reach { path: Text, first: Tick, last: Tick, tick_count: Size }

// Lists the fields that differ on any of `ticks`, in the order in which they first do.
pub fn follow(records: [Record], ticks: [Tick]) -> List<Reach> {
  require ticks.is_sorted()

  var by_path = Map<Text, Reach>()
  for tick in ticks {
    for path in differing_paths(records, tick) {
      edit reach =
        by_path.get_or_insert_by(path, () => Reach { path, first: tick, last: tick, tick_count: 0 })
      reach.last = tick
      reach.tick_count += 1
    }
  }

  by_path.values()
}

fn differing_paths(records: [Record], tick: Tick) -> List<Text> {
  var states = List<Str>()
  for machine in records {
    if machine.settled(tick) is some(version) { _ = states.push_unique(version.state) }
  }

  if states.size < 2 { return [] }
  values.line_up(states).filter_map(field => if field.differs() { field.path } else { none })
}
