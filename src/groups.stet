// Groups the machines whose states are equal outside the fields that are set aside. That takes
// splitting the states into fields, so it's done once for each tick, and kept in the records.
import parallel
import ./compare { final_state, have_same_state }
import ./pattern { Pattern, is_covered }
import ./record { Record, Tick, Value }
import ./timeline
import ./values { value_at }

// Rule 3: two states are equal when every field that no pattern covers is equal.
pub spec fn are_alike(first: Str, second: Str, patterns: [Pattern]) -> Bool {
  if patterns.is_empty() { return first == second }
  every path: Text {
    is_covered(path, patterns) or value_at(first, path) == value_at(second, path)
  }
}

// Rule 11: the patterns' order and repeats make no difference to which states are equal.
pub proof fn go_by_the_set(first: Text, second: Text, patterns: [Pattern], others: [Pattern]) {
  require every one: Pattern { patterns.has(one) == others.has(one) }
  claim are_alike(first, second, patterns) == are_alike(first, second, others)
}

// Comparing the records goes by just these patterns.
pub spec fn are_grouped(records: [Record], patterns: [Pattern]) -> Bool {
  opaque
  every first in records {
    every second in records {
      every tick: Tick { is_grouped(first, second, tick, patterns) }
    }
  }
}

pub spec fn is_grouped(first: Record, second: Record, tick: Tick, patterns: [Pattern]) -> Bool {
  ours = final_state(first, tick) else return true
  theirs = final_state(second, tick) else return true
  have_same_state(first, second, tick) == are_alike(ours, theirs, patterns)
}

// Replaces any groups that the records had.
pub fn assign(edit records: List<Record>, patterns: [Pattern]) {
  claim are_grouped(records, patterns)
  claim record.are_same_but_for_groups(records, old records)

  ticks = if patterns.is_empty() { List<Tick>() } else { timeline.mentioned_ticks(records) }
  by_tick = parallel.map(ticks, tick => on_tick(records, tick, patterns))

  spec before = records
  for index in 0..records.size {
    invariant record.are_same_but_for_groups(records, before)
    invariant every done in 0..index { is_column(records[done].groups, ticks, by_tick, done) }

    records[index].groups = column(ticks, by_tick, index)
  }

  prove every first, ours in records {
    every second, theirs in records {
      every tick: Tick { is_grouped(ours, theirs, tick, patterns) }
    }
  } by {
    prove is_column(ours.groups, ticks, by_tick, first)
      and is_column(theirs.groups, ticks, by_tick, second)
    prove final_state(ours, tick) is none
      or (final_state(ours, tick) == before[first].last_state(tick)
        and timeline.is_mentioned(before, tick))
    prove final_state(theirs, tick) is none
      or final_state(theirs, tick) == before[second].last_state(tick)
    prove if ticks.find(tick) is some(at) {
      (by_tick[at][first] == by_tick[at][second])
        == are_alike(before[first].last_state(tick), before[second].last_state(tick), patterns)
    }
  }
}

spec fn is_column(
  groups: Map<Tick, Size>,
  ticks: [Tick],
  by_tick: [List<Size>],
  index: Int,
) -> Bool {
  (every tick, _ in groups { ticks.has(tick) }) and every at, tick in ticks {
    by_tick.get(at) is some(row) and groups.has(tick) and groups.get(tick) == row.get(index)
  }
}

// One machine's group on each tick.
fn column(ticks: [Tick], by_tick: [List<Size>], index: Size) -> Map<Tick, Size> {
  proved require record.is_rising(ticks)
  claim is_column(result, ticks, by_tick, index)

  var groups = Map<Tick, Size>()
  for at, tick in ticks { groups[tick] = by_tick[at][index] }
  groups
}

fn on_tick(records: [Record], tick: Tick, patterns: [Pattern]) -> List<Size> {
  proved require not patterns.is_empty()
  claim result.size == records.size and every first, ours in records {
    every second, theirs in records {
      (result[first] == result[second])
        == are_alike(ours.last_state(tick), theirs.last_state(tick), patterns)
    }
  }

  of_states(records.map(machine => machine.last_state(tick)), patterns)
}

// Gives each state a number, which it shares with just those that are like it.
fn of_states(states: [Str], patterns: [Pattern]) -> List<Size> {
  proved require not patterns.is_empty()
  claim result.size == states.size and every first, ours in states {
    every second, theirs in states {
      (result[first] == result[second]) == are_alike(ours, theirs, patterns)
    }
  }

  if states.all(state => state == states[0]) { return List.filled(states.size, 0) }

  split = states.map(state => values.fields_of(state) else panic("a state is valid JSON"))
  List.filled_by(split.size, index => {
    split[..index].find_where(earlier => match_outside(earlier, split[index], patterns)) else index
  })
}

fn match_outside(ours: Map<Text, Value>, theirs: Map<Text, Value>, patterns: [Pattern]) -> Bool {
  claim result == every path: Text {
    is_covered(path, patterns) or ours.get(path) == theirs.get(path)
  }

  ours.all((path, value) => theirs.get(path) == value or is_covered(path, patterns))
    and theirs.all((path, _) => ours.has(path) or is_covered(path, patterns))
}
