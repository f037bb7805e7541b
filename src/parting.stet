// Finds each pair of machines' first lasting difference, which is where their worlds parted.
import ./compare { agree, are_final, differ, have_same_inputs }
import ./record { Record, Tick }

// Rule 5: two machines differ on this tick, and never agree again.
pub spec fn is_lasting(first: Record, second: Record, tick: Tick) -> Bool {
  differ(first, second, tick) and every later: Tick {
    if later > tick { not agree(first, second, later) }
  }
}

// A pair parts once, at its own first lasting difference.
pub spec fn part_at(first: Record, second: Record, tick: Tick) -> Bool {
  is_lasting(first, second, tick) and every other: Tick {
    if is_lasting(first, second, other) { tick <= other }
  }
}

// Nothing shows that two machines were still together on this tick.
pub spec fn may_be_apart(first: Record, second: Record, tick: Int) -> Bool {
  every later: Tick {
    if later >= tick { not agree(first, second, later) }
  }
}

// Rule 4: the two confirmed different inputs since they last agreed, and before this tick.
pub spec fn follows_dispute(first: Record, second: Record, tick: Tick) -> Bool {
  any earlier: Tick { dispute_explains(first, second, earlier, tick) }
}

pub spec fn dispute_explains(first: Record, second: Record, earlier: Tick, tick: Tick) -> Bool {
  earlier < tick
    and may_be_apart(first, second, earlier)
    and compare.have_dispute(first, second, earlier)
}

// Rule 1: a guess since the two last agreed would be enough to explain a difference on this tick.
pub spec fn follows_guess(first: Record, second: Record, tick: Tick) -> Bool {
  any earlier: Tick { guess_explains(first, second, earlier, tick) }
}

pub spec fn guess_explains(first: Record, second: Record, earlier: Tick, tick: Tick) -> Bool {
  earlier < tick and may_be_apart(first, second, earlier) and compare.strays(first, second, earlier)
}

// The first machine's record ends on this tick, where the two have different final states.
spec fn end_apart(first: Record, second: Record, end: Tick) -> Bool {
  are_final(first, second, end)
    and not compare.have_same_state(first, second, end)
    and every tick, _ in first.histories { tick <= end }
}

// Returns the tick where two machines parted.
fn between(first: Record, second: Record, last_agreed: Tick?) -> Tick? {
  proved require is_last_agreement(last_agreed, first, second)
  claim if result is some(found) { is_lasting(first, second, found) }
  claim every tick: Tick {
    if is_lasting(first, second, tick) { result is some(found) and found <= tick }
  }

  ticks_since(last_agreed, first)
    .filter(tick => compare.of_pair(first, second, tick) is some(verdict) and verdict.is_difference)
    .min()
}

// The first tick on which a pair may have been apart.
pub fn tick_after(last_agreed: Tick?) -> Int {
  if last_agreed is some(last) { last + 1 } else { 0 }
}

// The ticks that a machine's record mentions since a pair last agreed.
fn ticks_since(last_agreed: Tick?, machine: Record) -> List<Tick> {
  claim every tick: Tick {
    result.has(tick) == (machine.histories.has(tick) and tick >= tick_after(last_agreed))
  }

  machine.histories.keys().filter(tick => tick >= tick_after(last_agreed))
}

fn last_agreement(first: Record, second: Record) -> Tick? {
  claim if result is some(last) { agree(first, second, last) }
  claim every tick: Tick {
    if agree(first, second, tick) { result is some(last) and tick <= last }
  }

  first.histories.keys().filter(tick => compare.of_pair(first, second, tick) == :agreed).max()
}

// Why two machines differ where they parted. After a dispute or a guess they had the same inputs
// there, but may not have begun the tick from the same state. Those two hold the earliest tick that
// counts.
pub type Cause = inputs | dispute(Tick) | results | guess(Tick)

// The summary groups pairs by this, whatever the ticks of their disputes or guesses.
pub type CauseKind = inputs | dispute | results | guess

pub fn Cause.kind(self) -> CauseKind {
  match self {
    :inputs => :inputs
    :dispute(_) => :dispute
    :results => :results
    :guess(_) => :guess
  }
}

pub spec fn is_right_cause(cause: Cause, first: Record, second: Record, tick: Tick) -> Bool {
  if not have_same_inputs(first, second, tick) { return cause == :inputs }
  if follows_dispute(first, second, tick) {
    return cause is :dispute(disputed) and is_first_dispute(disputed, first, second, tick)
  }

  if follows_guess(first, second, tick) {
    return cause is :guess(guessed) and is_first_guess(guessed, first, second, tick)
  }

  cause == :results
}

// Two machines that parted, by their positions among the records.
pub data Pair { first: Size, second: Size, cause: Cause, last_agreed: Tick? }

pub data Parting { tick: Tick, pairs: List<Pair> }

// Rules 4 and 5, for one pair that's named as having parted on `tick`.
pub spec fn is_right(pair: Pair, records: [Record], tick: Tick) -> Bool {
  opaque
  if not pair.first < pair.second < records.size { return false }
  (ours, theirs) = (records[pair.first], records[pair.second])
  part_at(ours, theirs, tick)
    and is_right_cause(pair.cause, ours, theirs, tick)
    and is_last_agreement(pair.last_agreed, ours, theirs)
}

pub spec fn is_first_dispute(disputed: Tick, first: Record, second: Record, tick: Tick) -> Bool {
  dispute_explains(first, second, disputed, tick) and every other: Tick {
    if dispute_explains(first, second, other, tick) { disputed <= other }
  }
}

pub spec fn is_first_guess(guessed: Tick, first: Record, second: Record, tick: Tick) -> Bool {
  guess_explains(first, second, guessed, tick) and every other: Tick {
    if guess_explains(first, second, other, tick) { guessed <= other }
  }
}

pub spec fn is_last_agreement(found: Tick?, first: Record, second: Record) -> Bool {
  (if found is some(last) { agree(first, second, last) } else { true }) and every tick: Tick {
    if agree(first, second, tick) { found is some(last) and tick <= last }
  }
}

pub spec fn names(pairs: [Pair], first: Int, second: Int) -> Bool {
  any pair in pairs { pair.first == first and pair.second == second }
}

// It names just the pairs that part on its tick, and there's at least one.
pub spec fn is_parting(found: Parting, records: [Record]) -> Bool {
  not found.pairs.is_empty()
    and every pair in found.pairs { is_right(pair, records, found.tick) }
    and every first in 0..records.size { names_partners(found.pairs, records, found.tick, first) }
}

// `found` is the earliest lasting difference.
pub spec fn is_first_parting(found: Parting?, records: [Record]) -> Bool {
  opaque
  start = found else return every tick: Tick { not any_lasting(records, tick) }
  is_parting(start, records) and every tick: Tick {
    if any_lasting(records, tick) { start.tick <= tick }
  }
}

// Rule 7: there's one for each tick where any pair parts, in order, and for no other.
pub spec fn are_all_partings(found: [Parting], records: [Record]) -> Bool {
  opaque
  every index, one in found {
    is_parting(one, records) and every earlier in 0..index { found[earlier].tick < one.tick }
  }
    and every tick: Tick {
      any_part(records, tick) == any one in found { one.tick == tick }
    }
}

pub spec fn any_part(records: [Record], tick: Tick) -> Bool {
  any first in records {
    any second in records { part_at(first, second, tick) }
  }
}

pub spec fn any_lasting(records: [Record], tick: Tick) -> Bool {
  any first in records {
    any second in records { is_lasting(first, second, tick) }
  }
}

// Each later machine that parts from `first` on this tick is named with it.
pub spec fn names_partners(pairs: [Pair], records: [Record], tick: Tick, first: Int) -> Bool {
  first >= 0 and every second in first + 1..records.size {
    if part_at(records[first], records[second], tick) { names(pairs, first, second) }
  }
}

// Returns each tick where a pair of machines parts, in order, with the pairs that do.
pub fn find(records: [Record]) -> List<Parting> {
  claim are_all_partings(result, records)
  claim is_first_parting(result.first(), records) by { begin_with_first(result, records) }

  parted = parted_pairs(records)
  partings = by_tick(parted)
  prove every found in partings { is_parting(found, records) }
  prove every found in partings { any_part(records, found.tick) } by {
    prove is_right(found.pairs[0], records, found.tick)
  }

  prove every first, ours in records {
    every second, theirs in records {
      every tick: Tick {
        if part_at(ours, theirs, tick) {
          part_at(theirs, ours, tick)
            and lists(parted, tick, min(first, second), max(first, second))
        }
      }
    }
  }

  partings
}

proof fn begin_with_first(partings: [Parting], records: [Record]) {
  require are_all_partings(partings, records)
  claim is_first_parting(partings.first(), records)

  prove every ours in records {
    every theirs in records {
      every tick: Tick {
        if is_lasting(ours, theirs, tick) { partings.first() is some(start) and start.tick <= tick }
      }
    }
  } by {
    parts_by(ours, theirs, tick)
  }
}

// A lasting difference has a first tick.
proof fn parts_by(first: Record, second: Record, limit: Tick) {
  claim every tick in 0..=limit {
    if is_lasting(first, second, tick) {
      any start in 0..=tick { part_at(first, second, start) }
    }
  }

  if limit > 0 { parts_by(first, second, limit - 1) }
}

// The harm: two players finish with different scores, and the viewer finds nothing about them,
// perhaps because someone else parted first.
pub proof fn names_all_who_end_apart(
  partings: [Parting],
  records: [Record],
  first: Size,
  second: Size,
  end: Tick,
) {
  require are_all_partings(partings, records) and first < records.size and second < records.size
  require end_apart(records[first], records[second], end)
  claim any found in partings { names(found.pairs, min(first, second), max(first, second)) }

  (ours, theirs) = (records[min(first, second)], records[max(first, second)])
  prove is_lasting(ours, theirs, end)
  parts_by(ours, theirs, end)
}

data PartedPair { tick: Tick, pair: Pair }

fn by_tick(parted: [PartedPair]) -> List<Parting> {
  claim every index, found in result {
    not found.pairs.is_empty() and every earlier in 0..index { result[earlier].tick < found.tick }
  }

  claim every one in parted {
    any found in result { found.tick == one.tick }
  }

  claim every found in result {
    every pair: Pair {
      found.pairs.has(pair) == parted.has(PartedPair { tick: found.tick, pair })
    }
  }

  var ticks = parted.map(one => one.tick)
  ticks.sort()
  ticks.dedup()
  ticks.map(tick => Parting {
    tick,
    pairs: parted.filter(one => one.tick == tick).map(one => one.pair),
  })
}

spec fn lists(parted: [PartedPair], tick: Tick, first: Int, second: Int) -> Bool {
  any one in parted {
    one.tick == tick and one.pair.first == first and one.pair.second == second
  }
}

// It lists each machine before `end` that comes after `first` and parts from it.
spec fn lists_partners(parted: [PartedPair], records: [Record], first: Int, end: Int) -> Bool {
  first >= 0 and end <= records.size and every second in first + 1..end {
    every tick: Tick {
      if part_at(records[first], records[second], tick) { lists(parted, tick, first, second) }
    }
  }
}

fn parted_pairs(records: [Record]) -> List<PartedPair> {
  claim every one in result { is_right(one.pair, records, one.tick) }
  claim every first in 0..records.size { lists_partners(result, records, first, records.size) }

  var parted = List<PartedPair>()
  for first in 0..records.size {
    // The pairs so far are right.
    invariant every one in parted { is_right(one.pair, records, one.tick) }

    // They include all of those that begin with an earlier machine.
    invariant every done in 0..first { lists_partners(parted, records, done, records.size) }

    for second in first + 1..records.size {
      // Both of those still hold.
      invariant every one in parted { is_right(one.pair, records, one.tick) }
      invariant every done in 0..first { lists_partners(parted, records, done, records.size) }

      // They include this machine's too, as far as `second`.
      invariant lists_partners(parted, records, first, second)

      if parted_pair(records, first, second) is some(one) { parted.push(one) }
    }
  }

  parted
}

fn parted_pair(records: [Record], first: Size, second: Size) -> PartedPair? {
  proved require first < second < records.size
  claim every tick: Tick {
    (result?.tick == tick) == part_at(records[first], records[second], tick)
  }

  claim if result is some(one) {
    one.pair.first == first and one.pair.second == second and is_right(one.pair, records, one.tick)
  }

  ours = records[first]
  theirs = records[second]
  last_agreed = last_agreement(ours, theirs)
  tick = try between(ours, theirs, last_agreed)
  cause = cause_at(tick, ours, theirs, last_agreed)
  PartedPair { tick, pair: Pair { first, second, cause, last_agreed } }
}

// Rule 4: the tick's own inputs come first, then an earlier dispute, and then a guess.
fn cause_at(tick: Tick, first: Record, second: Record, last_agreed: Tick?) -> Cause {
  proved require differ(first, second, tick) and is_last_agreement(last_agreed, first, second)
  claim is_right_cause(result, first, second, tick)

  if compare.of_pair(first, second, tick) == :inputs_differ { return :inputs }

  // A dispute is in both records, but a guess may be in just one.
  ours = ticks_since(last_agreed, first).filter(earlier => earlier < tick)
  disputes = ours.filter(earlier => not compare.disputed_players(first, second, earlier).is_empty())
  prove every earlier: Tick {
    disputes.has(earlier) == dispute_explains(first, second, earlier, tick)
  }

  if disputes.min() is some(disputed) { return :dispute(disputed) }

  theirs = ticks_since(last_agreed, second).filter(earlier => earlier < tick)
  guesses = (ours + theirs).filter(earlier => compare.has_stray_guess(first, second, earlier))
  prove every earlier: Tick {
    guesses.has(earlier) == guess_explains(first, second, earlier, tick)
  }

  if guesses.min() is some(guessed) { :guess(guessed) } else { :results }
}

// The harm: I'm sent to debug my simulation, though the records show that the two machines ran on
// different inputs at some time since they last agreed.
pub proof fn blames_results_fairly(records: [Record], start: Parting, pair: Pair, tick: Tick) {
  require is_first_parting(start, records) and start.pairs.has(pair) and pair.cause == :results
  require pair.first < records.size and pair.second < records.size
  require tick <= start.tick and may_be_apart(records[pair.first], records[pair.second], tick)
  claim if records[pair.first].live(tick) is some(ours)
      and records[pair.second].live(tick) is some(theirs) {
    ours.inputs == theirs.inputs
  }

  prove is_right(pair, records, start.tick)
}

// The harm, against rule 4: results or a guess are blamed though the records confirm different
// inputs since the two machines last agreed, or inputs are blamed though they don't.
pub proof fn blames_inputs_fairly(records: [Record], found: Parting, pair: Pair) {
  require is_parting(found, records) and found.pairs.has(pair)
  require pair.first < records.size and pair.second < records.size
  require records[pair.first].players == records[pair.second].players  // Others are refused.
  claim (pair.cause is :results | :guess(_)) == every tick in 0..=found.tick {
    not (may_be_apart(records[pair.first], records[pair.second], tick)
      and compare.have_dispute(records[pair.first], records[pair.second], tick))
  }

  prove is_right(pair, records, found.tick)

  record.is_final_by_its_events(records[pair.first], found.tick)
  record.is_final_by_its_events(records[pair.second], found.tick)
}
