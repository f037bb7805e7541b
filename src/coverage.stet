// Finds how much of a match the patterns cover, over every version in every record.
import ./pattern { Pattern, is_covered }
import ./record { Record }
import ./values

pub data Coverage {
  // The patterns that cover no field, which are probably typos.
  unused: List<Pattern>,
  // There are patterns, and they cover every field.
  is_total: Bool,
}

pub fn measure(records: [Record], patterns: [Pattern]) -> Coverage {
  var found = Coverage { unused: patterns, is_total: not patterns.is_empty() }
  for machine in records {
    for _, history in machine.histories {
      // No other field could change either answer now.
      if found.unused.is_empty() and not found.is_total { return found }

      for version in history.versions {
        values.each_path(version.state, path => {
          found.unused.retain(one => not one.covers(path))
          found.is_total = found.is_total and is_covered(path, patterns)
        })
      }
    }
  }

  found
}
