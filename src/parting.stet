// Finds each pair of machines' first lasting difference, which is where their worlds parted.
import ./compare { agree, are_final, differ, have_same_inputs }
import ./record { Record, Tick }

// Rule 5: two machines differ on this tick, and never agree again.
pub spec fn is_lasting(first: Record, second: Record, tick: Tick) -> Bool {
  differ(first, second, tick) and every later: Tick {
    if later > tick { not agree(first, second, later) }
  }
}

// A pair parts once, at its own first lasting difference.
pub spec fn part_at(first: Record, second: Record, tick: Tick) -> Bool {
  is_lasting(first, second, tick) and every other: Tick {
    if is_lasting(first, second, other) { tick <= other }
  }
}

// Nothing shows that two machines were still together on this tick.
pub spec fn may_be_apart(first: Record, second: Record, tick: Int) -> Bool {
  every later: Tick {
    if later >= tick { not agree(first, second, later) }
  }
}

// Rule 4: the two confirmed different inputs since they last agreed, and before this tick.
pub spec fn follows_dispute(first: Record, second: Record, tick: Tick) -> Bool {
  any earlier: Tick { dispute_explains(first, second, earlier, tick) }
}

pub spec fn dispute_explains(first: Record, second: Record, earlier: Tick, tick: Tick) -> Bool {
  earlier < tick
    and may_be_apart(first, second, earlier)
    and compare.have_dispute(first, second, earlier)
}

// Rule 1: a guess since the two last agreed would be enough to explain a difference on this tick.
pub spec fn follows_guess(first: Record, second: Record, tick: Tick) -> Bool {
  any earlier: Tick { guess_explains(first, second, earlier, tick) }
}

pub spec fn guess_explains(first: Record, second: Record, earlier: Tick, tick: Tick) -> Bool {
  earlier < tick and may_be_apart(first, second, earlier) and compare.strays(first, second, earlier)
}

// The first machine's record ends on this tick, where the two have different final states.
spec fn end_apart(first: Record, second: Record, end: Tick) -> Bool {
  are_final(first, second, end)
    and not compare.have_same_state(first, second, end)
    and every tick, _ in first.histories { tick <= end }
}

// Returns the tick where two machines parted.
fn between(first: Record, second: Record) -> Tick? {
  claim if result is some(found) { is_lasting(first, second, found) }
  claim every tick: Tick {
    if is_lasting(first, second, tick) { result is some(found) and found <= tick }
  }

  agreed = last_agreement(first, second)
  ticks = first.histories.keys().filter(tick => not (agreed is some(last) and tick <= last))
  ticks
    .filter(tick => compare.of_pair(first, second, tick) is some(verdict) and verdict.is_difference)
    .min()
}

fn last_agreement(first: Record, second: Record) -> Tick? {
  claim if result is some(last) { agree(first, second, last) }
  claim every tick: Tick {
    if agree(first, second, tick) { result is some(last) and tick <= last }
  }

  first.histories.keys().filter(tick => compare.of_pair(first, second, tick) == :agreed).max()
}

// Why two machines differ where they parted. With `earlier_inputs` or `guess` they had the same
// inputs there, but may not have begun the tick from the same state.
pub type Cause = inputs | earlier_inputs | results | guess

pub spec fn right_cause(first: Record, second: Record, tick: Tick) -> Cause {
  if not have_same_inputs(first, second, tick) { return :inputs }
  if follows_dispute(first, second, tick) { return :earlier_inputs }
  if follows_guess(first, second, tick) { :guess } else { :results }
}

// Two machines that parted, by their positions among the records.
pub data Pair {
  first: Size,
  second: Size,
  cause: Cause,
  last_agreed: Tick?,
  // If the cause is `guess`, the earliest tick with a guess that counts.
  first_guess: Tick? = none,
  // If it's `earlier_inputs`, the earliest tick with different confirmed inputs that count.
  first_dispute: Tick? = none,
}

pub data Parting { tick: Tick, pairs: List<Pair> }

// Rules 4 and 5, for one pair that's named as having parted on `tick`.
pub spec fn is_right(pair: Pair, records: [Record], tick: Tick) -> Bool {
  opaque
  if not pair.first < pair.second < records.size { return false }
  (ours, theirs) = (records[pair.first], records[pair.second])
  part_at(ours, theirs, tick)
    and pair.cause == right_cause(ours, theirs, tick)
    and is_last_agreement(pair.last_agreed, ours, theirs)
    and if pair.cause == :guess {
      is_first_guess(pair.first_guess, ours, theirs, tick)
    } else {
      pair.first_guess is none
    }
    and if pair.cause == :earlier_inputs {
      is_first_dispute(pair.first_dispute, ours, theirs, tick)
    } else {
      pair.first_dispute is none
    }
}

pub spec fn is_first_dispute(found: Tick?, first: Record, second: Record, tick: Tick) -> Bool {
  disputed = found else return not follows_dispute(first, second, tick)
  dispute_explains(first, second, disputed, tick) and every other: Tick {
    if dispute_explains(first, second, other, tick) { disputed <= other }
  }
}

pub spec fn is_first_guess(found: Tick?, first: Record, second: Record, tick: Tick) -> Bool {
  guessed = found else return not follows_guess(first, second, tick)
  guess_explains(first, second, guessed, tick) and every other: Tick {
    if guess_explains(first, second, other, tick) { guessed <= other }
  }
}

pub spec fn is_last_agreement(found: Tick?, first: Record, second: Record) -> Bool {
  (if found is some(last) { agree(first, second, last) } else { true }) and every tick: Tick {
    if agree(first, second, tick) { found is some(last) and tick <= last }
  }
}

pub spec fn names(pairs: [Pair], first: Int, second: Int) -> Bool {
  any pair in pairs { pair.first == first and pair.second == second }
}

// It names just the pairs that part on its tick, and there's at least one.
pub spec fn is_parting(found: Parting, records: [Record]) -> Bool {
  not found.pairs.is_empty()
    and every pair in found.pairs { is_right(pair, records, found.tick) }
    and every first in 0..records.size { names_partners(found.pairs, records, found.tick, first) }
}

// `found` is the earliest lasting difference.
pub spec fn is_first_parting(found: Parting?, records: [Record]) -> Bool {
  opaque
  start = found else return every tick: Tick { not any_lasting(records, tick) }
  is_parting(start, records) and every tick: Tick {
    if any_lasting(records, tick) { start.tick <= tick }
  }
}

// Rule 7: there's one for each tick where any pair parts, in order, and for no other.
pub spec fn are_all_partings(found: [Parting], records: [Record]) -> Bool {
  opaque
  every index, one in found {
    is_parting(one, records) and every earlier in 0..index { found[earlier].tick < one.tick }
  }
    and every tick: Tick {
      any_part(records, tick) == any one in found { one.tick == tick }
    }
}

pub spec fn any_part(records: [Record], tick: Tick) -> Bool {
  any first in records {
    any second in records { part_at(first, second, tick) }
  }
}

pub spec fn any_lasting(records: [Record], tick: Tick) -> Bool {
  any first in records {
    any second in records { is_lasting(first, second, tick) }
  }
}

// Each later machine that parts from `first` on this tick is named with it.
pub spec fn names_partners(pairs: [Pair], records: [Record], tick: Tick, first: Int) -> Bool {
  first >= 0 and every second in first + 1..records.size {
    if part_at(records[first], records[second], tick) { names(pairs, first, second) }
  }
}

// Returns each tick where a pair of machines parts, in order, with the pairs that do.
pub fn find(records: [Record]) -> List<Parting> {
  claim are_all_partings(result, records)
  claim is_first_parting(result.first(), records) by { begin_with_first(result, records) }

  parted = parted_pairs(records)
  partings = by_tick(parted)
  prove every found in partings { is_parting(found, records) }
  prove every found in partings { any_part(records, found.tick) } by {
    prove is_right(found.pairs[0], records, found.tick)
  }

  prove every first, ours in records {
    every second, theirs in records {
      every tick: Tick {
        if part_at(ours, theirs, tick) {
          part_at(theirs, ours, tick)
            and lists(parted, tick, min(first, second), max(first, second))
        }
      }
    }
  }

  partings
}

proof fn begin_with_first(partings: [Parting], records: [Record]) {
  require are_all_partings(partings, records)
  claim is_first_parting(partings.first(), records)

  prove every ours in records {
    every theirs in records {
      every tick: Tick {
        if is_lasting(ours, theirs, tick) { partings.first() is some(start) and start.tick <= tick }
      }
    }
  } by {
    parts_by(ours, theirs, tick)
  }
}

// A lasting difference has a first tick.
proof fn parts_by(first: Record, second: Record, limit: Tick) {
  claim every tick in 0..=limit {
    if is_lasting(first, second, tick) {
      any start in 0..=tick { part_at(first, second, start) }
    }
  }

  if limit > 0 { parts_by(first, second, limit - 1) }
}

// The harm: two players finish with different scores, and the viewer finds nothing about them,
// perhaps because someone else parted first.
pub proof fn names_all_who_end_apart(
  partings: [Parting],
  records: [Record],
  first: Size,
  second: Size,
  end: Tick,
) {
  require are_all_partings(partings, records) and first < records.size and second < records.size
  require end_apart(records[first], records[second], end)
  claim any found in partings { names(found.pairs, min(first, second), max(first, second)) }

  (ours, theirs) = (records[min(first, second)], records[max(first, second)])
  prove is_lasting(ours, theirs, end)
  parts_by(ours, theirs, end)
}

data PartedPair { tick: Tick, pair: Pair }

fn by_tick(parted: [PartedPair]) -> List<Parting> {
  claim every index, found in result {
    not found.pairs.is_empty() and every earlier in 0..index { result[earlier].tick < found.tick }
  }

  claim every one in parted {
    any found in result { found.tick == one.tick }
  }

  claim every found in result {
    every pair: Pair {
      found.pairs.has(pair) == parted.has(PartedPair { tick: found.tick, pair })
    }
  }

  var ticks = parted.map(one => one.tick)
  ticks.sort()
  ticks.dedup()
  ticks.map(tick => Parting {
    tick,
    pairs: parted.filter(one => one.tick == tick).map(one => one.pair),
  })
}

spec fn lists(parted: [PartedPair], tick: Tick, first: Int, second: Int) -> Bool {
  any one in parted {
    one.tick == tick and one.pair.first == first and one.pair.second == second
  }
}

// It lists each machine before `end` that comes after `first` and parts from it.
spec fn lists_partners(parted: [PartedPair], records: [Record], first: Int, end: Int) -> Bool {
  first >= 0 and end <= records.size and every second in first + 1..end {
    every tick: Tick {
      if part_at(records[first], records[second], tick) { lists(parted, tick, first, second) }
    }
  }
}

fn parted_pairs(records: [Record]) -> List<PartedPair> {
  claim every one in result { is_right(one.pair, records, one.tick) }
  claim every first in 0..records.size { lists_partners(result, records, first, records.size) }

  var parted = List<PartedPair>()
  for first in 0..records.size {
    // The pairs so far are right, and include all of those that begin with an earlier machine.
    invariant every one in parted { is_right(one.pair, records, one.tick) }
    invariant every done in 0..first { lists_partners(parted, records, done, records.size) }

    for second in first + 1..records.size {
      invariant every one in parted { is_right(one.pair, records, one.tick) }
      invariant every done in 0..first { lists_partners(parted, records, done, records.size) }

      // They include this machine's too, as far as `second`.
      invariant lists_partners(parted, records, first, second)

      if parted_pair(records, first, second) is some(one) { parted.push(one) }
    }
  }

  parted
}

fn parted_pair(records: [Record], first: Size, second: Size) -> PartedPair? {
  proved require first < second < records.size
  claim every tick: Tick {
    (result?.tick == tick) == part_at(records[first], records[second], tick)
  }

  claim if result is some(one) {
    one.pair.first == first and one.pair.second == second and is_right(one.pair, records, one.tick)
  }

  ours = records[first]
  theirs = records[second]
  tick = try between(ours, theirs)
  var pair = Pair { first, second, cause: :inputs, last_agreed: last_agreement(ours, theirs) }
  if compare.of_pair(ours, theirs, tick) != :inputs_differ {
    if first_dispute_since(pair.last_agreed, ours, theirs, tick) is some(disputed) {
      (pair.cause, pair.first_dispute) = (:earlier_inputs, disputed)
    } else {
      pair.first_guess = first_guess_since(pair.last_agreed, ours, theirs, tick)
      pair.cause = if pair.first_guess is none { :results } else { :guess }
    }
  }

  PartedPair { tick, pair }
}

fn first_dispute_since(agreed: Tick?, first: Record, second: Record, tick: Tick) -> Tick? {
  proved require is_last_agreement(agreed, first, second)
  claim is_first_dispute(result, first, second, tick)

  ticks = first.histories.keys().filter(earlier => {
    not (agreed is some(last) and earlier <= last)
      and earlier < tick
      and not compare.disputed_players(first, second, earlier).is_empty()
  })

  prove every earlier: Tick {
    ticks.has(earlier) == dispute_explains(first, second, earlier, tick)
  }

  ticks.min()
}

fn first_guess_since(agreed: Tick?, first: Record, second: Record, tick: Tick) -> Tick? {
  proved require is_last_agreement(agreed, first, second)
  claim is_first_guess(result, first, second, tick)

  ticks = (first.histories.keys() + second.histories.keys()).filter(earlier => {
    not (agreed is some(last) and earlier <= last)
      and earlier < tick
      and compare.has_stray_guess(first, second, earlier)
  })

  prove every earlier: Tick {
    ticks.has(earlier) == guess_explains(first, second, earlier, tick)
  }

  ticks.min()
}

// The harm: I'm sent to debug my simulation, though the records show that the two machines ran on
// different inputs at some time since they last agreed.
pub proof fn blames_results_fairly(records: [Record], start: Parting, pair: Pair, tick: Tick) {
  require is_first_parting(start, records) and start.pairs.has(pair) and pair.cause == :results
  require pair.first < records.size and pair.second < records.size
  require tick <= start.tick and may_be_apart(records[pair.first], records[pair.second], tick)
  claim if records[pair.first].live(tick) is some(ours)
      and records[pair.second].live(tick) is some(theirs) {
    ours.inputs == theirs.inputs
  }

  prove is_right(pair, records, start.tick)
}

// The harm, against rule 4: results or a guess are blamed though the records confirm different
// inputs since the two machines last agreed, or inputs are blamed though they don't.
pub proof fn blames_inputs_fairly(records: [Record], found: Parting, pair: Pair) {
  require is_parting(found, records) and found.pairs.has(pair)
  require pair.first < records.size and pair.second < records.size
  require records[pair.first].players == records[pair.second].players  // Others are refused.
  claim (pair.cause is :results | :guess) == every tick in 0..=found.tick {
    not (may_be_apart(records[pair.first], records[pair.second], tick)
      and compare.have_dispute(records[pair.first], records[pair.second], tick))
  }

  prove is_right(pair, records, found.tick)

  record.is_final_by_its_events(records[pair.first], found.tick)
  record.is_final_by_its_events(records[pair.second], found.tick)
}
