// Finds how much of a match the patterns cover, over every version in every record.
import parallel
import ./pattern { Pattern, is_covered }
import ./record { Record }
import ./values

pub data Coverage {
  // The patterns that cover no field, which are probably typos.
  unused: List<Pattern>,
  // There are patterns, and they cover every field.
  is_total: Bool,
}

pub fn measure(records: [Record], patterns: [Pattern]) -> Coverage {
  var found = Coverage { unused: patterns, is_total: not patterns.is_empty() }
  for machine in records {
    if found.is_decided() { break }

    // A typo is only known once every state has been split, so the search uses all cores.
    states = all_states(machine)
    var rest = states[..]
    while parallel.find_where(rest, state => found.after(state, patterns) != found) is some(at) {
      found = found.after(rest[at], patterns)
      rest = rest[at + 1..]
    }
  }

  found
}

// No other state could change it.
fn Coverage.is_decided(self) -> Bool { @unused.is_empty() and not @is_total }

// What's left of it once this state's fields have been seen too.
fn Coverage.after(self, state: Str, patterns: [Pattern]) -> Coverage {
  if @is_decided() { return self }

  fields = values.fields_of(state) else panic("a state is valid JSON")
  Coverage {
    unused: @unused.filter(one => not fields.any((path, _) => one.covers(path))),
    is_total: @is_total and fields.all((path, _) => is_covered(path, patterns)),
  }
}

fn all_states(machine: Record) -> List<Str> {
  var states = List<Str>()
  for _, history in machine.histories {
    for version in history.versions { states.push(version.state) }
  }

  states
}
