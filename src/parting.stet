// Finds the first lasting difference, which is the tick where the worlds parted.
import ./compare { Verdict, agree, are_settled, differ }
import ./record { Record, Tick }

// Rule 5: two machines differ on this tick, and never agree again.
spec fn is_lasting(first: Record, second: Record, tick: Tick) -> Bool {
  differ(first, second, tick) and every later: Tick {
    if later > tick { not agree(first, second, later) }
  }
}

// The first machine's record ends on this tick, where the two settled on different states.
spec fn end_apart(first: Record, second: Record, end: Tick) -> Bool {
  are_settled(first, second, end)
    and first.versions(end).last()?.state != second.versions(end).last()?.state
    and every tick, _ in first.histories { tick <= end }
}

pub fn first_lasting_tick(records: [Record]) -> Tick? {
  claim if result is some(found) {
    any first in records {
      any second in records { is_lasting(first, second, found) }
    }
  }

  // No lasting difference is missed, or comes earlier.
  claim every first in records {
    every second in records {
      every tick: Tick {
        if is_lasting(first, second, tick) { result is some(found) and found <= tick }
      }
    }
  }

  // The harm: two players finish with different scores, and the viewer finds nothing.
  claim every first in records {
    every second in records {
      every end: Tick {
        if end_apart(first, second, end) { result is not none }
      }
    }
  }

  prove every first in records {
    every second in records {
      every end: Tick {
        if end_apart(first, second, end) { is_lasting(first, second, end) }
      }
    }
  }

  records.filter_map(first => earliest_with(first, records)).min()
}

fn earliest_with(first: Record, others: [Record]) -> Tick? {
  claim if result is some(found) {
    any second in others { is_lasting(first, second, found) }
  }

  claim every second in others {
    every tick: Tick {
      if is_lasting(first, second, tick) { result is some(found) and found <= tick }
    }
  }

  others.filter_map(second => between(first, second)).min()
}

// Returns the tick where two machines parted.
fn between(first: Record, second: Record) -> Tick? {
  claim if result is some(found) { is_lasting(first, second, found) }
  claim every tick: Tick {
    if is_lasting(first, second, tick) { result is some(found) and found <= tick }
  }

  agreed = last_agreement(first, second)
  ticks = first.histories.keys().filter(tick => not (agreed is some(last) and tick <= last))
  ticks
    .filter(tick => compare.of_pair(first, second, tick) is some(verdict) and verdict.is_difference)
    .min()
}

fn last_agreement(first: Record, second: Record) -> Tick? {
  claim if result is some(last) { agree(first, second, last) }
  claim every tick: Tick {
    if agree(first, second, tick) { result is some(last) and tick <= last }
  }

  first.histories.keys().filter(tick => compare.of_pair(first, second, tick) == :agreed).max()
}

// Two machines that parted, by their positions among the records.
pub data Pair { first: Size, second: Size, verdict: Verdict, last_agreed: Tick? }

pub data Parting { tick: Tick, pairs: List<Pair> }

// Returns the first lasting difference, with each pair of machines that parted there.
pub fn find(records: [Record]) -> Parting? {
  claim result?.tick == first_lasting_tick(records)

  tick = try first_lasting_tick(records)
  var pairs = List<Pair>()
  for first, ours in records {
    for second in first + 1..records.size {
      theirs = records[second]
      if compare.of_pair(ours, theirs, tick) is some(verdict) and between(ours, theirs) == tick {
        pairs.push(Pair { first, second, verdict, last_agreed: last_agreement(ours, theirs) })
      }
    }
  }

  Parting { tick, pairs }
}
