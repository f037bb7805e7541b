// Finds the first lasting difference, which is the tick where the worlds parted.
import ./compare { agree, are_settled, differ, have_same_inputs }
import ./record { Record, Tick }

// Rule 5: two machines differ on this tick, and never agree again.
pub spec fn is_lasting(first: Record, second: Record, tick: Tick) -> Bool {
  differ(first, second, tick) and every later: Tick {
    if later > tick { not agree(first, second, later) }
  }
}

// Nothing shows that two machines were still together on this tick.
pub spec fn may_be_apart(first: Record, second: Record, tick: Int) -> Bool {
  every later: Tick {
    if later >= tick { not agree(first, second, later) }
  }
}

// Rule 1: a guess since the two last agreed would be enough to explain a difference on this tick.
pub spec fn follows_guess(first: Record, second: Record, tick: Tick) -> Bool {
  any earlier: Tick {
    earlier < tick
      and may_be_apart(first, second, earlier)
      and compare.has_stray_guess(first, second, earlier)
  }
}

// The first machine's record ends on this tick, where the two settled on different states.
spec fn end_apart(first: Record, second: Record, end: Tick) -> Bool {
  are_settled(first, second, end)
    and first.versions(end).last()?.state != second.versions(end).last()?.state
    and every tick, _ in first.histories { tick <= end }
}

pub fn first_lasting_tick(records: [Record]) -> Tick? {
  claim if result is some(found) {
    any first in records {
      any second in records { is_lasting(first, second, found) }
    }
  }

  // No lasting difference is missed, or comes earlier.
  claim every first in records {
    every second in records {
      every tick: Tick {
        if is_lasting(first, second, tick) { result is some(found) and found <= tick }
      }
    }
  }

  // The harm: two players finish with different scores, and the viewer finds nothing.
  claim every first in records {
    every second in records {
      every end: Tick {
        if end_apart(first, second, end) { result is not none }
      }
    }
  }

  prove every first in records {
    every second in records {
      every end: Tick {
        if end_apart(first, second, end) { is_lasting(first, second, end) }
      }
    }
  }

  records.filter_map(first => earliest_with(first, records)).min()
}

fn earliest_with(first: Record, others: [Record]) -> Tick? {
  claim if result is some(found) {
    any second in others { is_lasting(first, second, found) }
  }

  claim every second in others {
    every tick: Tick {
      if is_lasting(first, second, tick) { result is some(found) and found <= tick }
    }
  }

  others.filter_map(second => between(first, second)).min()
}

// Returns the tick where two machines parted.
fn between(first: Record, second: Record) -> Tick? {
  claim if result is some(found) { is_lasting(first, second, found) }
  claim every tick: Tick {
    if is_lasting(first, second, tick) { result is some(found) and found <= tick }
  }

  agreed = last_agreement(first, second)
  ticks = first.histories.keys().filter(tick => not (agreed is some(last) and tick <= last))
  ticks
    .filter(tick => compare.of_pair(first, second, tick) is some(verdict) and verdict.is_difference)
    .min()
}

fn last_agreement(first: Record, second: Record) -> Tick? {
  claim if result is some(last) { agree(first, second, last) }
  claim every tick: Tick {
    if agree(first, second, tick) { result is some(last) and tick <= last }
  }

  first.histories.keys().filter(tick => compare.of_pair(first, second, tick) == :agreed).max()
}

// Why two machines differ where they parted. With `guess` they had the same inputs there, but may
// not have begun the tick from the same state.
pub type Cause = inputs | results | guess

// Two machines that parted, by their positions among the records.
pub data Pair { first: Size, second: Size, cause: Cause, last_agreed: Tick? }

pub data Parting { tick: Tick, pairs: List<Pair> }

// Rules 4 and 5, for one pair that's named as having parted on `tick`.
pub spec fn is_right(pair: Pair, records: [Record], tick: Tick) -> Bool {
  opaque
  if not pair.first < pair.second < records.size { return false }
  (ours, theirs) = (records[pair.first], records[pair.second])
  is_lasting(ours, theirs, tick)
    and (pair.cause == :inputs) == not have_same_inputs(ours, theirs, tick)
    and (pair.cause == :guess)
      == (have_same_inputs(ours, theirs, tick) and follows_guess(ours, theirs, tick))
    and is_last_agreement(pair.last_agreed, ours, theirs)
}

pub spec fn is_last_agreement(found: Tick?, first: Record, second: Record) -> Bool {
  (if found is some(last) { agree(first, second, last) } else { true }) and every tick: Tick {
    if agree(first, second, tick) { found is some(last) and tick <= last }
  }
}

pub spec fn names(pairs: [Pair], first: Int, second: Int) -> Bool {
  any pair in pairs { pair.first == first and pair.second == second }
}

// `found` is the earliest lasting difference, and names just the pairs that parted there.
pub spec fn is_first_parting(found: Parting?, records: [Record]) -> Bool {
  opaque
  start = found else return every tick: Tick { not any_part(records, tick) }
  not start.pairs.is_empty()
    and every pair in start.pairs { is_right(pair, records, start.tick) }
    and every first in 0..records.size { names_partners(start.pairs, records, start.tick, first) }
    and every tick: Tick {
      if any_part(records, tick) { start.tick <= tick }
    }
}

pub spec fn any_part(records: [Record], tick: Tick) -> Bool {
  any first in records {
    any second in records { is_lasting(first, second, tick) }
  }
}

// Each later machine that parts from `first` on this tick is named with it.
pub spec fn names_partners(pairs: [Pair], records: [Record], tick: Tick, first: Int) -> Bool {
  first >= 0 and every second in first + 1..records.size {
    if is_lasting(records[first], records[second], tick) { names(pairs, first, second) }
  }
}

// Returns the first lasting difference, with each pair of machines that parted there.
pub fn find(records: [Record]) -> Parting? {
  claim result?.tick == first_lasting_tick(records)
  claim is_first_parting(result, records)

  tick = try first_lasting_tick(records)
  var pairs = List<Pair>()
  for first in 0..records.size {
    invariant every pair in pairs { is_right(pair, records, tick) }
    invariant every done in 0..first { names_partners(pairs, records, tick, done) }

    for second in first + 1..records.size {
      invariant every pair in pairs { is_right(pair, records, tick) }
      invariant every done in 0..first { names_partners(pairs, records, tick, done) }
      invariant every done in first + 1..second {
        if is_lasting(records[first], records[done], tick) { names(pairs, first, done) }
      }

      if parted_pair(records, first, second, tick) is some(pair) { pairs.push(pair) }
    }
  }

  prove every first, ours in records {
    every second, theirs in records {
      if is_lasting(ours, theirs, tick) {
        is_lasting(theirs, ours, tick) and names(pairs, min(first, second), max(first, second))
      }
    }
  }

  Parting { tick, pairs }
}

fn parted_pair(records: [Record], first: Size, second: Size, tick: Tick) -> Pair? {
  proved require first < second < records.size
  proved require every earlier: Tick {
    if is_lasting(records[first], records[second], earlier) { tick <= earlier }
  }

  claim (result is not none) == is_lasting(records[first], records[second], tick)
  claim if result is some(pair) {
    pair.first == first and pair.second == second and is_right(pair, records, tick)
  }

  ours = records[first]
  theirs = records[second]
  if between(ours, theirs) != tick { return none }
  last_agreed = last_agreement(ours, theirs)
  cause: Cause = if compare.of_pair(ours, theirs, tick) == :inputs_differ {
    :inputs
  } else if guessed_since(last_agreed, ours, theirs, tick) {
    :guess
  } else {
    :results
  }

  Pair { first, second, cause, last_agreed }
}

fn guessed_since(agreed: Tick?, first: Record, second: Record, tick: Tick) -> Bool {
  proved require is_last_agreement(agreed, first, second)
  claim result == follows_guess(first, second, tick)

  (first.histories.keys() + second.histories.keys()).any(earlier => {
    not (agreed is some(last) and earlier <= last)
      and earlier < tick
      and compare.has_stray_guess(first, second, earlier)
  })
}

// The harm: I'm sent to debug my simulation, though the records show that the two machines ran on
// different inputs at some time since they last agreed.
pub proof fn blames_results_fairly(records: [Record], start: Parting, pair: Pair, tick: Tick) {
  require is_first_parting(start, records) and start.pairs.has(pair) and pair.cause == :results
  require pair.first < records.size and pair.second < records.size
  require tick <= start.tick and may_be_apart(records[pair.first], records[pair.second], tick)
  claim if records[pair.first].live(tick) is some(ours)
      and records[pair.second].live(tick) is some(theirs) {
    ours.inputs == theirs.inputs
  }

  prove is_right(pair, records, start.tick)
  prove tick == start.tick or not any_part(records, tick)
}
