// The whole match as stretches of ticks with one verdict. A gap is one stretch however long it is,
// so the work depends on the size of the records, and not on their tick numbers.
import ./compare { Verdict, right_verdict }
import ./record { Record, Tick, is_rising }

pub data Stretch { first: Tick, last: Tick, verdict: Verdict }

pub type Timeline {
  // These are in order, and cover every tick from the first that was recorded to the last.
  pub readonly stretches: List<Stretch>,
  // The ticks that any machine mentions, in order.
  pub readonly recorded: List<Tick>,
  // Those that any machine ran more than once.
  pub readonly redone: List<Tick>,
  // The most times that one machine redid one tick.
  pub readonly most_corrections: Size,
} where stretches.size > 0
  claim are_end_to_end(@stretches)

// Each stretch begins just after the one before it ends.
spec fn are_end_to_end(stretches: [Stretch]) -> Bool {
  every index, stretch in stretches {
    stretch.first <= stretch.last
      and (index == 0 or stretches[index - 1].last + 1 == stretch.first)
      and every earlier in 0..index { stretches[earlier].last < stretch.first }
  }
}

pub spec fn are_right(stretches: [Stretch], records: [Record]) -> Bool {
  every stretch in stretches { is_right(stretch, records) }
}

pub spec fn is_right(stretch: Stretch, records: [Record]) -> Bool {
  every tick in stretch.first..=stretch.last { stretch.verdict == right_verdict(records, tick) }
}

pub spec fn is_mentioned(records: [Record], tick: Tick) -> Bool {
  any machine in records { machine.histories.has(tick) }
}

// Rule 2: it runs from the lowest tick in any record to the highest, and gives each tick between
// them its own verdict, even one that no record has.
pub spec fn describes(whole: Timeline, records: [Record]) -> Bool {
  are_right(whole.stretches, records)
    and is_mentioned(records, whole.first())
    and is_mentioned(records, whole.last())
    and every tick: Tick {
      if is_mentioned(records, tick) { whole.first() <= tick <= whole.last() }
    }
}

// Returns none if no record has a tick.
pub fn Timeline.of(records: [Record]) -> Timeline? {
  claim if result is none {
    every tick: Tick { not is_mentioned(records, tick) }
  }

  claim if result is some(whole) {
    describes(whole, records)
      and is_rising(whole.recorded)
      and every tick: Tick { whole.recorded.has(tick) == is_mentioned(records, tick) }
  }

  recorded = mentioned_ticks(records)
  if recorded.is_empty() { return none }

  redone = recorded.filter(tick => records.any(machine => machine.versions(tick).size > 1))
  var most_corrections = 0
  for machine in records {
    for _, history in machine.histories {
      most_corrections = max(most_corrections, history.versions.size - 1)
    }
  }

  Timeline { stretches: stretches_over(records, recorded), recorded, redone, most_corrections }
}

pub fn mentioned_ticks(records: [Record]) -> List<Tick> {
  claim is_rising(result)
  claim every tick: Tick { result.has(tick) == is_mentioned(records, tick) }

  var ticks = records.flat_map(machine => machine.histories.keys())
  ticks.sort()
  ticks.dedup()
  ticks
}

fn stretches_over(records: [Record], recorded: [Tick]) -> List<Stretch> {
  proved require not recorded.is_empty() and is_rising(recorded)
  proved require every tick: Tick { recorded.has(tick) == is_mentioned(records, tick) }
  claim are_end_to_end(result) and are_right(result, records)
  claim result.first()?.first == recorded.first() and result.last()?.last == recorded.last()

  var stretches = List<Stretch>()
  for done, tick in recorded {
    // The stretches so far are right, and cover the match as far as the last tick that's done.
    invariant are_end_to_end(stretches)
      and are_right(stretches, records)
      and stretches.first()?.first == recorded[..done].first()
      and stretches.last()?.last == recorded[..done].last()

    if stretches.last()?.last is some(previous) and previous + 1 < tick {
      gap = Stretch { first: previous + 1, last: tick - 1, verdict: :missing }
      prove is_mentioned(records, tick)
      prove every lost in gap.first..=gap.last { right_verdict(records, lost) == :missing } by {
        prove not recorded.has(lost)
      }

      append(edit stretches, gap)
    }

    append(edit stretches, Stretch {
      first: tick,
      last: tick,
      verdict: compare.of_all(records, tick),
    })
  }

  stretches
}

fn append(edit stretches: List<Stretch>, next: Stretch) {
  if stretches.last()?.verdict == next.verdict {
    stretches[stretches.size - 1].last = next.last
  } else {
    stretches.push(next)
  }
}

pub fn Timeline.first(self) -> Tick { @stretches[0].first }
pub fn Timeline.last(self) -> Tick { @stretches[@stretches.size - 1].last }

pub fn Timeline.verdict(self, tick: Tick) -> Verdict {
  require @first() <= tick <= @last()
  claim any stretch in @stretches {
    stretch.first <= tick <= stretch.last and result == stretch.verdict
  }

  @overlapping(tick, tick)[0].verdict
}

pub fn Timeline.count(self, verdict: Verdict) -> Int {
  @stretches.sum(stretch => if stretch.verdict == verdict {
    stretch.last - stretch.first + 1
  } else {
    0
  })
}

// Returns the stretches that have any tick from `first` to `last`.
pub fn Timeline.overlapping(self, first: Int, last: Int) -> [Stretch] {
  require first <= last
  claim every stretch in result {
    @stretches.has(stretch) and max(first, stretch.first) <= min(last, stretch.last)
  }

  // None of the match's ticks in that range is left out.
  claim every tick in max(first, @first())..=min(last, @last()) { cover(result, tick) } by {
    leave_no_gap(@stretches, tick)
  }

  later = @stretches[@stretches.partition_point(stretch => stretch.last < first)..]
  later[..later.partition_point(stretch => stretch.first <= last)]
}

pub spec fn cover(stretches: [Stretch], tick: Int) -> Bool {
  any stretch in stretches { stretch.first <= tick <= stretch.last }
}

pub proof fn leave_no_gap(stretches: [Stretch], tick: Int) {
  require are_end_to_end(stretches) and not stretches.is_empty()
  require stretches[0].first <= tick <= stretches[stretches.size - 1].last
  claim cover(stretches, tick)

  if tick < stretches[stretches.size - 1].first {
    leave_no_gap(stretches[..stretches.size - 1], tick)
  }
}
