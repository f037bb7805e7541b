// Groups the machines whose states are equal outside the fields that are set aside. That takes
// splitting the states into fields, so it's done once for each tick, and kept in the records.
import parallel
import ./compare { final_state, have_same_state }
import ./pattern { Pattern, is_covered }
import ./record { Record, Tick, Value }
import ./timeline
import ./values { value_at }

// Rules 3 and 10: two states are equal when every field that no pattern covers is equal.
pub spec fn are_alike(first: Str, second: Str, patterns: [Pattern]) -> Bool {
  if patterns.is_empty() { return first == second }
  every path: Text {
    is_covered(path, patterns) or value_at(first, path) == value_at(second, path)
  }
}

// Comparing the records goes by just these patterns.
pub spec fn are_grouped(records: [Record], patterns: [Pattern]) -> Bool {
  opaque
  every first in records {
    every second in records {
      every tick: Tick {
        if final_state(first, tick) is some(ours) and final_state(second, tick) is some(theirs) {
          have_same_state(first, second, tick) == are_alike(ours, theirs, patterns)
        }
      }
    }
  }
}

// Replaces any groups that the records had.
pub fn assign(edit records: List<Record>, patterns: [Pattern]) {
  claim are_grouped(records, patterns)
  claim record.are_same_but_for_groups(records, old records)

  ticks = if patterns.is_empty() { List<Tick>() } else { timeline.mentioned_ticks(records) }
  by_tick = parallel.map(ticks, tick => {
    of_states(records.map(machine => machine.last_state(tick)), patterns)
  })

  for index in 0..records.size { records[index].groups = column(ticks, by_tick, index) }
}

fn column(ticks: [Tick], by_tick: [List<Size>], index: Size) -> Map<Tick, Size> {
  var groups = Map<Tick, Size>()
  for at, tick in ticks { groups[tick] = by_tick[at][index] }
  groups
}

// Gives each state a number, which it shares with just those that are like it.
fn of_states(states: [Str], patterns: [Pattern]) -> List<Size> {
  if states.all(state => state == states[0]) { return List.filled(states.size, 0) }

  split = states.map(state => values.fields_of(state) else panic("a state is valid JSON"))
  List.filled_by(split.size, index => {
    split[..index].find_where(earlier => match_outside(earlier, split[index], patterns)) else index
  })
}

fn match_outside(ours: Map<Text, Value>, theirs: Map<Text, Value>, patterns: [Pattern]) -> Bool {
  claim result == every path: Text {
    is_covered(path, patterns) or ours.get(path) == theirs.get(path)
  }

  ours.all((path, value) => theirs.get(path) == value or is_covered(path, patterns))
    and theirs.all((path, _) => ours.has(path) or is_covered(path, patterns))
}
