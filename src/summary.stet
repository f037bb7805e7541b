// What was found, in words, for the top of the screen.
import ./analysis { Analysis }
import ./compare { all_agree, are_final, have_same_inputs, right_verdict }
import ./disputes { Dispute }
import ./excerpts
import ./guesses { Guess }
import ./names
import ./parting { CauseKind, Pair, Parting, any_lasting }
import ./record { Tick }
import ./timeline

// How many items of a list a line names before it counts the rest, if there's room.
pub const usually_named = 3

// Longer names are cut, to leave room on the screen for the lanes.
const max_name_width = 20
const max_path_width = 48

pub type Emphasis = alarm | all_clear | caution | plain

pub data Line {
  text: Text,
  emphasis: Emphasis = :plain,
  // A headline has a second sentence, which names the pairs that it's about.
  machines: Text? = none,
}

spec fn always_agree(found: Analysis) -> Bool {
  every tick in found.timeline.first()..=found.timeline.last() { all_agree(found.records, tick) }
}

// Rules 4 and 5: each pair that parted gets the headline of its kind, and there's no other alarm.
spec fn has_right_headlines(report: [Line], found: Analysis, start: Parting) -> Bool {
  start.pairs.all(pair => report.any(line => is_headline(line, found, start.tick, pair)))
    and every line in report {
      line.emphasis != :alarm or start.pairs.any(pair => is_headline(line, found, start.tick, pair))
    }
}

spec fn is_headline(line: Line, found: Analysis, tick: Tick, pair: Pair) -> Bool {
  ours = found.records.get(pair.first) else return false
  theirs = found.records.get(pair.second) else return false
  line.emphasis == :alarm
    and if not have_same_inputs(ours, theirs, tick) {
      line.text == "Worlds parted at tick {tick}: different inputs"
    } else if parting.follows_dispute(ours, theirs, tick) {
      line.text == "Worlds parted at tick {tick}, after different inputs"
    } else if parting.follows_guess(ours, theirs, tick) {
      line.text == "Worlds may have parted at tick {tick}, after a guess that was never redone"
    } else {
      line.text == "Worlds parted at tick {tick}: same inputs, different results"
    }
}

// Rule 2: a warning covers each earlier tick on which some pair may already have been apart, even
// one from before the records begin.
spec fn has_warning(report: [Line], found: Analysis, start: Parting) -> Bool {
  every pair in start.pairs {
    every tick in 0..start.tick {
      if may_be_apart(found, pair, tick) {
        any first in 0..=tick { report.has(warning(first, start.tick)) }
      }
    }
  }
}

pub fn lines(found: Analysis, max_named: Size = usually_named) -> List<Line> {
  // Rule 2: the all-clear is given just when every machine agrees on every tick.
  claim result.any(line => line.emphasis == :all_clear) == always_agree(found)
  claim if found.partings.first() is some(start) {
    has_right_headlines(result, found, start) and has_warning(result, found, start)
  } else {
    result.all(line => line.emphasis != :alarm)
  }

  // Rule 10: while any pattern is in force it says so, and never gives the plain all-clear.
  claim if not found.patterns.is_empty() {
    result.any(line => line.text.starts_with("Set aside: ")) and every line in result {
      line.emphasis != :all_clear or line.text == "No divergence outside the fields set aside"
    }
  }

  var report = if found.partings.first() is some(start) {
    parted(found, start, max_named)
  } else {
    not_parted(found)
  }

  if not found.cut_off.is_empty() {
    report.push(Line { text: cut_off_text(found, max_named), emphasis: :caution })
  }

  if not found.patterns.is_empty() {
    report.push(Line { text: "Set aside: {patterns_text(found, max_named)}", emphasis: :caution })
  }

  report
}

fn patterns_text(found: Analysis, max_named: Size) -> Text {
  cuts = excerpts.of_paths(found.patterns.map(one => copy one.text), max_path_width)
  var text = first_few(cuts, max_named)
  unused = found.coverage.unused.size
  if unused > 0 {
    text.add("; {unused.with_noun("pattern covers", "patterns cover")} nothing")
  }

  if found.coverage.is_total { text.add("; only inputs were compared") }
  text
}

fn cut_off_text(found: Analysis, max_named: Size) -> Text {
  machines = machine_names(found)
  cut_off = found.cut_off.map(position => copy machines[position])
  if cut_off is [only] {
    return "The last line of {only}'s record is cut off, and was left out."
  }

  "The records of {first_few(cut_off, max_named)} are cut off, and their last lines were left out."
}

fn parted(found: Analysis, start: Parting, max_named: Size) -> List<Line> {
  proved require found.partings.first() == start
  claim has_right_headlines(result, found, start) and has_warning(result, found, start)
  claim result.all(line => line.emphasis != :all_clear)
  claim not always_agree(found) by {
    prove parting.is_right(start.pairs[0], found.records, start.tick)
    prove timeline.is_mentioned(found.records, start.tick)
    prove not all_agree(found.records, start.tick)
  }

  // With three machines, pairs can part on one tick for different causes.
  var report =
    parted_by(:inputs, found, start, max_named) + parted_by(:dispute, found, start, max_named)
  if disputes.behind(start, found.records) is some(dispute) {
    report.push(Line { text: dispute_text(found, dispute, max_named) })
  }

  report += parted_by(:results, found, start, max_named)
    + parted_by(:guess, found, start, max_named)

  // The proof is found without this, but only after a long search.
  prove has_right_headlines(report, found, start)

  if guesses.behind(start, found.records) is some(guess) {
    report.push(Line { text: guess_text(found, guess, max_named) })
  }

  report.push(Line { text: spread_text(found, start.tick, max_named) })
  if first_unverified(found, start) is some(tick) { report.push(warning(tick, start.tick)) }
  if found.partings.get(1) is some(next) {
    report.push(Line { text: later_text(found, next, max_named) })
  }

  report
}

fn dispute_text(found: Analysis, dispute: Dispute, max_named: Size) -> Text {
  players = names.distinct(found.players(), max_name_width)
  named = dispute.players.map(player => copy players[player])
  "The inputs differed at tick {dispute.tick} (for {first_few(named, max_named)})"
}

fn guess_text(found: Analysis, guess: Guess, max_named: Size) -> Text {
  machines = machine_names(found)
  players = names.distinct(found.players(), max_name_width)
  named = guess.guessers.map(guesser => {
    doubted = guesser.players.map(player => copy players[player])
    "{machines[guesser.machine]} (for {first_few(doubted, max_named)})"
  })

  "The guess was at tick {guess.tick}, by {first_few(named, max_named)}"
}

fn later_text(found: Analysis, next: Parting, max_named: Size) -> Text {
  by_cause = CauseKind.all.filter_map(kind => {
    pairs = next.pairs.filter(pair => pair.cause.kind() == kind)
    if pairs.is_empty() {
      none
    } else {
      "{pairs_text(found, pairs, max_named)} {later_words(kind)}"
    }
  })

  further = found.partings.size - 2
  again = if further > 0 {
    ", and again for {further.with_noun("more tick", "more ticks")}"
  } else {
    ""
  }

  "Later, at tick {next.tick} (press D{again}), {by_cause.join("; ")}"
}

table later_words(kind: CauseKind) -> Str {
  :inputs  => "parted: different inputs"
  :dispute => "parted, after different inputs"
  :results => "parted: same inputs, different results"
  :guess   => "may have parted, after a guess that was never redone"
}

fn warning(first: Int, start: Tick) -> Line {
  Line {
    text: "It may have begun earlier: {range_text(first, start - 1)} couldn't be compared.",
    emphasis: :caution,
  }
}

// Returns the headline for one kind of cause, if any pair parted that way.
fn parted_by(kind: CauseKind, found: Analysis, start: Parting, max_named: Size) -> List<Line> {
  proved require found.partings.first() == start
  claim every pair in start.pairs {
    if pair.cause.kind() == kind {
      result.any(line => is_headline(line, found, start.tick, pair))
    }
  }

  claim every line in result {
    start.pairs.any(pair => is_headline(line, found, start.tick, pair))
  }

  pairs = start.pairs.filter(pair => pair.cause.kind() == kind)
  if pairs.is_empty() { return [] }
  text = match kind {
    :inputs => "Worlds parted at tick {start.tick}: different inputs"
    :dispute => "Worlds parted at tick {start.tick}, after different inputs"
    :results => "Worlds parted at tick {start.tick}: same inputs, different results"
    :guess => "Worlds may have parted at tick {start.tick}, after a guess that was never redone"
  }

  machines = "Machines: {pairs_text(found, pairs, max_named)}"
  headline = Line { text, emphasis: :alarm, machines }
  prove every pair in pairs { is_headline(headline, found, start.tick, pair) } by {
    prove parting.is_right(pair, found.records, start.tick)
  }

  [headline]
}

fn pairs_text(found: Analysis, pairs: [Pair], max_named: Size) -> Text {
  machines = machine_names(found)
  first_few(pairs.map(pair => "{machines[pair.first]} ≠ {machines[pair.second]}"), max_named)
}

// Nothing shows that the pair was still together on this tick.
spec fn may_be_apart(found: Analysis, pair: Pair, tick: Int) -> Bool {
  ours = found.records.get(pair.first) else return false
  theirs = found.records.get(pair.second) else return false
  parting.may_be_apart(ours, theirs, tick)
}

spec fn is_uncompared(found: Analysis, pair: Pair, tick: Tick) -> Bool {
  ours = found.records.get(pair.first) else return false
  theirs = found.records.get(pair.second) else return false
  not are_final(ours, theirs, tick)
}

// Returns where the ticks begin that lie between a pair's last agreement and its parting.
fn first_unverified(found: Analysis, start: Parting) -> Int? {
  proved require found.partings.first() == start

  // The harm: the warning leaves out a tick on which some pair may already have been apart.
  claim every pair in start.pairs {
    every tick in 0..start.tick {
      if may_be_apart(found, pair, tick) { result is some(first) and first <= tick }
    }
  }

  claim if result is some(first) {
    0 <= first < start.tick and any pair in start.pairs {
      every tick in first..start.tick { is_uncompared(found, pair, tick) }
    }
  }

  prove every pair in start.pairs { parting.is_right(pair, found.records, start.tick) }
  prove every pair in start.pairs {
    every tick in 0..start.tick {
      if tick >= parting.tick_after(pair.last_agreed) { is_uncompared(found, pair, tick) }
    }
  } by {
    prove not any_lasting(found.records, tick)
  }

  starts = start.pairs.map(pair => parting.tick_after(pair.last_agreed))
  starts.filter(tick => tick < start.tick).min()
}

fn spread_text(found: Analysis, start: Tick, max_named: Size) -> Text {
  if found.spread.is_empty() {
    return "No field of the state was seen to differ, then or later"
  }

  origins = found.spread.filter(reach => reach.first == start).map(reach => copy reach.path)
  later = found.spread.size - origins.size
  origin = if origins.is_empty() {
    "the inputs"
  } else {
    first_few(excerpts.of_paths(origins, max_path_width), max_named)
  }

  if later == 0 { return "Began in {origin}; wasn't seen to spread" }
  "Began in {origin}; later spread to {later.with_noun("field", "fields")}"
}

fn not_parted(found: Analysis) -> List<Line> {
  claim result.any(line => line.emphasis == :all_clear) == always_agree(found)
  claim result.all(line => line.emphasis != :alarm)

  whole = found.timeline
  ticks = range_text(whole.first(), whole.last())
  if is_all_clear(found) {
    text = if found.patterns.is_empty() {
      "No divergence: all machines agree on {ticks}"
    } else {
      "No divergence outside the fields set aside"
    }

    return [Line { text, emphasis: :all_clear }]
  }

  agreed = whole.count(:agreed)
  healed = whole.count(:inputs_differ) + whole.count(:results_differ)
  (missing, unconfirmed) = (whole.count(:missing), whole.count(:unconfirmed))
  unverified = missing + unconfirmed
  doubt = if unverified > 0 {
    ", but {unverified.with_noun("tick", "ticks")} couldn't be compared"
  } else {
    ""
  }

  [
    Line { text: "No lasting difference was found{doubt}", emphasis: :caution },
    Line {
      text: "Of {ticks}: {agreed} agreed, {healed} differed and healed, {missing} missing, {unconfirmed} not final",
    },
  ]
}

fn is_all_clear(found: Analysis) -> Bool {
  claim result == always_agree(found)

  whole = found.timeline
  prove every tick in whole.first()..=whole.last() { timeline.cover(whole.stretches, tick) }

  prove every stretch in whole.stretches {
    whole.first() <= stretch.first <= whole.last()
      and stretch.verdict == right_verdict(found.records, stretch.first)
  }

  whole.stretches.all(stretch => stretch.verdict == :agreed)
}

fn machine_names(found: Analysis) -> List<Text> {
  names.distinct(found.records.map(record => copy record.machine), max_name_width)
}

fn range_text(first: Int, last: Int) -> Text {
  if first == last { "tick {first}" } else { "ticks {first} to {last}" }
}

fn first_few(items: [Text], max_named: Size) -> Text {
  named = items.first_items(max_named).join(", ")
  if items.size > max_named { "{named} and {items.size - max_named} more" } else { named }
}
