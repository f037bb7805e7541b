// Follows a divergence from the fields where it began to those that it reached later.
import ./compare { any_differ, final_state, have_same_state }
import ./groups { are_grouped }
import ./pattern { Pattern, is_covered }
import ./record { Record, Tick }
import ./values { value_at }

// A field that differed between final versions on `tick_count` ticks, from `first` to `last`.
pub data Reach { path: Text, first: Tick, last: Tick, tick_count: Size }

// Two machines' final versions have different values at this path, or one has none.
pub spec fn field_differs(records: [Record], tick: Tick, path: Str) -> Bool {
  opaque
  any first in records {
    any second in records {
      final_state(first, tick) is some(ours)
        and final_state(second, tick) is some(theirs)
        and value_at(ours, path) != value_at(theirs, path)
    }
  }
}

pub spec fn counts_as_different(
  records: [Record],
  tick: Tick,
  path: Str,
  patterns: [Pattern],
) -> Bool {
  opaque

  // Rule 3: no pattern hides a difference in a field that it doesn't cover.
  claim if result and are_grouped(records, patterns) { any_differ(records, tick) }

  field_differs(records, tick, path) and not is_covered(path, patterns)
}

// Rule 6: just the fields that aren't set aside and differ from `start` on are listed, each at the
// ticks where it first and last does.
pub spec fn is_spread_from(
  reaches: [Reach],
  records: [Record],
  start: Tick,
  patterns: [Pattern],
) -> Bool {
  opaque
  every reach in reaches {
    start <= reach.first and differs_at_both_ends(reach, records, patterns)
  }
    and every tick: Tick {
      if tick >= start { lists_all_on(reaches, records, tick, patterns) }
    }
    and has_no_repeats(reaches)
}

pub spec fn differs_at_both_ends(reach: Reach, records: [Record], patterns: [Pattern]) -> Bool {
  counts_as_different(records, reach.first, reach.path, patterns)
    and counts_as_different(records, reach.last, reach.path, patterns)
}

pub spec fn lists_all_on(
  reaches: [Reach],
  records: [Record],
  tick: Tick,
  patterns: [Pattern],
) -> Bool {
  every path: Text {
    if counts_as_different(records, tick, path, patterns) {
      any reach in reaches { reach.path == path and reach.first <= tick <= reach.last }
    }
  }
}

pub spec fn has_no_repeats(reaches: [Reach]) -> Bool {
  every index, reach in reaches {
    every earlier in 0..index { reaches[earlier].path != reach.path }
  }
}

// Lists the fields that differ on any of `ticks`, in the order in which they first do.
pub fn follow(records: [Record], ticks: [Tick], patterns: [Pattern]) -> List<Reach> {
  require ticks.is_sorted()
  proved require are_grouped(records, patterns)
  claim every reach in result {
    ticks.has(reach.first) and differs_at_both_ends(reach, records, patterns)
  }

  claim every tick in ticks { lists_all_on(result, records, tick, patterns) }
  claim has_no_repeats(result)

  var by_path = Map<Text, Reach>()
  for done, tick in ticks {
    invariant every path: Text {
      if by_path.get(path) is some(reach) {
        reach.path == path
          and ticks[..done].has(reach.first)
          and differs_at_both_ends(reach, records, patterns)
      }
    }

    invariant every earlier in ticks[..done] {
      every path: Text {
        if counts_as_different(records, earlier, path, patterns) {
          by_path.get(path) is some(reach) and reach.first <= earlier <= reach.last
        }
      }
    }

    extend_to(edit by_path, differing_paths(records, tick, patterns), tick)
  }

  by_path.values()
}

fn extend_to(edit by_path: Map<Text, Reach>, paths: [Text], tick: Tick) {
  claim every path: Text { is_extended(by_path, old by_path, paths, tick, path) }

  for done, path in paths {
    invariant every other: Text {
      is_extended(by_path, old by_path, paths[..done], tick, other)
    }

    edit reach =
      by_path.get_or_insert_by(path, () => Reach { path, first: tick, last: tick, tick_count: 0 })
    reach.last = tick
    reach.tick_count += 1
  }
}

spec fn is_extended(
  now: Map<Text, Reach>,
  before: Map<Text, Reach>,
  paths: [Text],
  tick: Tick,
  path: Text,
) -> Bool {
  if not paths.has(path) { return now.get(path) == before.get(path) }
  was = before.get(path) else Reach { path, first: tick, last: tick, tick_count: 0 }
  now.get(path) is some(reach)
    and reach.path == was.path
    and reach.first == was.first
    and reach.last == tick
}

fn differing_paths(records: [Record], tick: Tick, patterns: [Pattern]) -> List<Text> {
  proved require are_grouped(records, patterns)
  claim every path: Text {
    result.has(path) == counts_as_different(records, tick, path, patterns)
  }

  states = final_states(records, tick)
  prove every machine in records {
    if final_state(machine, tick) is some(own) {
      any state in states { groups.are_alike(own, state, patterns) }
    }
  }

  prove every path: Text {
    if varies(states, path) { field_differs(records, tick, path) }
  }

  prove every path: Text {
    if counts_as_different(records, tick, path, patterns) { varies(states, path) }
  }

  paths_that_vary(states).filter(path => not is_covered(path, patterns))
}

spec fn varies(states: [Str], path: Str) -> Bool {
  any first in states {
    any second in states { value_at(first, path) != value_at(second, path) }
  }
}

fn paths_that_vary(states: [Str]) -> List<Text> {
  claim every path in result { varies(states, path) }
  claim every path: Text {
    if varies(states, path) { result.has(path) }
  }

  if states.size < 2 { return [] }
  values.line_up(states).filter_map(field => if field.differs() { field.path } else { none })
}

// Machines that agree share one item, so that their state is only split once.
fn final_states(records: [Record], tick: Tick) -> List<Str> {
  claim every state in result {
    any machine in records { final_state(machine, tick) == state }
  }

  claim every machine in records {
    final_state(machine, tick) is none or has_twin_among(result, machine, records, tick)
  }

  var states = List<Str>()
  for done, machine in records {
    invariant every other in records[..done] {
      final_state(other, tick) is none or has_twin_among(states, other, records, tick)
    }

    version = machine.final_version(tick) else continue
    is_repeat = machine.groups.has(tick)
      and records[..done].any(earlier => compare.of_pair(earlier, machine, tick) == :agreed)
    if not is_repeat { states.push_unique(version.state) }
  }

  states
}

spec fn has_twin_among(states: [Str], machine: Record, records: [Record], tick: Tick) -> Bool {
  any twin in records {
    have_same_state(machine, twin, tick)
      and final_state(twin, tick) is some(state)
      and states.has(state)
  }
}
