// What was found, in words, for the top of the screen.
import ./analysis { Analysis }
import ./compare { Verdict }
import ./parting { Pair, Parting }
import ./record { Tick }

// How many fields or pairs of machines a line names before it counts the rest.
const max_named = 3

pub type Emphasis = alarm | all_clear | caution | plain
pub data Line { text: Text, emphasis: Emphasis = :plain }

pub fn lines(found: Analysis) -> List<Line> {
  findings = if found.parting is some(start) { parted(found, start) } else { not_parted(found) }
  findings + found.cut_off.map(machine => Line {
    text: "The last line of {machine}'s record is cut off, and was left out.",
    emphasis: :caution,
  })
}

fn parted(found: Analysis, start: Parting) -> List<Line> {
  var report = List<Line>()

  // With three machines, both kinds of difference can begin on one tick.
  for verdict in Verdict.all {
    pairs = start.pairs.filter(pair => pair.verdict == verdict).map(pair => pair_name(found, pair))
    if pairs.is_empty() { continue }
    report.push(Line {
      text: "Worlds parted at tick {start.tick}: {verdict.description}",
      emphasis: :alarm,
    })

    report.push(Line { text: "Machines: {first_few(pairs)}" })
  }

  report.push(Line { text: spread_text(found, start.tick) })
  if first_unverified(found, start) is some(tick) {
    report.push(Line {
      text: "It may have begun earlier: {range_text(tick, start.tick - 1)} couldn't be compared.",
      emphasis: :caution,
    })
  }

  report
}

// Returns where the ticks begin that lie between a pair's last agreement and its parting.
fn first_unverified(found: Analysis, start: Parting) -> Int? {
  starts = start.pairs.map(pair => if pair.last_agreed is some(tick) {
    tick + 1
  } else {
    found.timeline.first()
  })

  starts.filter(tick => tick < start.tick).min()
}

fn spread_text(found: Analysis, start: Tick) -> Text {
  if found.spread.is_empty() {
    return "No field of the state was seen to differ, then or later"
  }

  origins = found.spread.filter(reach => reach.first == start).map(reach => copy reach.path)
  later = found.spread.size - origins.size
  origin = if origins.is_empty() { "the inputs" } else { first_few(origins) }
  if later == 0 { return "Began in {origin}, and wasn't seen to spread" }
  "Began in {origin}, and later spread to {later.with_noun("field", "fields")}"
}

fn not_parted(found: Analysis) -> List<Line> {
  whole = found.timeline
  ticks = range_text(whole.first(), whole.last())
  if whole.stretches.all(stretch => stretch.verdict == :agreed) {
    return [Line { text: "No divergence: all machines agree on {ticks}", emphasis: :all_clear }]
  }

  agreed = whole.count(:agreed)
  healed = whole.count(:inputs_differ) + whole.count(:results_differ)
  (missing, unconfirmed) = (whole.count(:missing), whole.count(:unconfirmed))
  unverified = missing + unconfirmed
  doubt = if unverified > 0 {
    ", but {unverified.with_noun("tick", "ticks")} couldn't be compared"
  } else {
    ""
  }

  [
    Line { text: "No lasting difference was found{doubt}", emphasis: :caution },
    Line {
      text: "Of {ticks}: {agreed} agreed, {healed} differed and healed, {missing} missing, {unconfirmed} not final",
    },
  ]
}

fn pair_name(found: Analysis, pair: Pair) -> Text {
  "{found.records[pair.first].machine} ≠ {found.records[pair.second].machine}"
}

fn range_text(first: Int, last: Int) -> Text {
  if first == last { "tick {first}" } else { "ticks {first} to {last}" }
}

fn first_few(names: [Text]) -> Text {
  named = names.first_items(max_named).join(", ")
  if names.size > max_named { "{named} and {names.size - max_named} more" } else { named }
}
