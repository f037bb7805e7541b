// The whole match as stretches of ticks with one verdict. A gap is one stretch however long it is,
// so the work depends on the size of the records, and not on their tick numbers.
import ./compare { Verdict }
import ./record { Record, Tick }

pub data Stretch { first: Tick, last: Tick, verdict: Verdict }

pub type Timeline {
  // These are in order, and cover every tick from the first that was recorded to the last.
  pub readonly stretches: List<Stretch>,
  // The ticks that any machine mentions, in order.
  pub readonly recorded: List<Tick>,
  // Those that any machine ran more than once.
  pub readonly redone: List<Tick>,
  // The most times that one machine redid one tick.
  pub readonly most_corrections: Size,
} where stretches.size > 0

// Returns none if no record has a tick.
pub fn Timeline.of(records: [Record]) -> Timeline? {
  var recorded = records.flat_map(machine => machine.histories.keys())
  if recorded.is_empty() { return none }
  recorded.sort()
  recorded.dedup()

  var stretches = List<Stretch>()
  for tick in recorded {
    if stretches.last()?.last is some(previous) and previous + 1 < tick {
      append(edit stretches, Stretch { first: previous + 1, last: tick - 1, verdict: :missing })
    }

    append(edit stretches, Stretch {
      first: tick,
      last: tick,
      verdict: compare.of_all(records, tick),
    })
  }

  redone = recorded.filter(tick => records.any(machine => machine.versions(tick).size > 1))
  var most_corrections = 0
  for machine in records {
    for _, history in machine.histories {
      most_corrections = max(most_corrections, history.versions.size - 1)
    }
  }

  Timeline { stretches, recorded, redone, most_corrections }
}

fn append(edit stretches: List<Stretch>, next: Stretch) {
  if stretches.last()?.verdict == next.verdict {
    stretches[stretches.size - 1].last = next.last
  } else {
    stretches.push(next)
  }
}

pub fn Timeline.first(self) -> Tick { @stretches[0].first }
pub fn Timeline.last(self) -> Tick { @stretches[@stretches.size - 1].last }

pub fn Timeline.verdict(self, tick: Tick) -> Verdict {
  require @first() <= tick <= @last()

  @overlapping(tick, tick)[0].verdict
}

pub fn Timeline.count(self, verdict: Verdict) -> Int {
  @stretches.sum(stretch => if stretch.verdict == verdict {
    stretch.last - stretch.first + 1
  } else {
    0
  })
}

// Returns the stretches that have any tick from `first` to `last`.
pub fn Timeline.overlapping(self, first: Int, last: Int) -> [Stretch] {
  require first <= last

  later = @stretches[@stretches.partition_point(stretch => stretch.last < first)..]
  later[..later.partition_point(stretch => stretch.first <= last)]
}
