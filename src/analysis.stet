// A match's records, with all that's worked out from them for the patterns in force.
import ./compare
import ./coverage { Coverage }
import ./groups
import ./parting { Parting }
import ./pattern { Pattern }
import ./record { Record, Tick }
import ./record_file { Loaded }
import ./spread { Reach }
import ./timeline { Timeline }
import ./values

// Says why some records can't be compared.
pub data Mismatch { reason: Text }

pub type Analysis {
  pub readonly records: List<Record>,
  pub readonly patterns: List<Pattern>,
  pub readonly coverage: Coverage,
  pub readonly timeline: Timeline,
  pub readonly partings: List<Parting>,
  // This counts from the first parting.
  pub readonly spread: List<Reach>,
  // The positions of the records that stop partway through a line.
  pub readonly cut_off: List<Size>,
} where records.size >= 2
  claim groups.are_grouped(@records, @patterns)
  claim timeline.describes(@timeline, @records)
  claim parting.are_all_partings(@partings, @records)
  claim parting.is_first_parting(@partings.first(), @records)
  claim if @partings.first() is some(start) {
    spread.is_spread_from(@spread, @records, start.tick, @patterns)
  } else {
    @spread.is_empty()
  }

pub fn Analysis.of(take files: List<Loaded>, patterns: [Pattern] = []) -> Analysis {
  // The harm: a record is left out, so all that's proved is about some other match.
  claim if succeeds {
    result.records.size == (old files).size
      and every index, file in old files {
        record.is_same_but_for_groups(result.records[index], file.record)
      }
      and result.has_just(patterns)
  }

  var records = List<Record>(), cut_off = List<Size>()
  for file in take files {
    if file.is_cut_off { cut_off.push(records.size) }
    records.push(take file.record)
  }

  check_are_one_match(records)
  work_out(records, cut_off, patterns)
    else fail Mismatch { reason: "none of the records has a tick" }
}

// The same match, with these patterns in place of its own.
pub fn Analysis.setting_aside(self, patterns: [Pattern]) -> Analysis {
  claim record.are_same_but_for_groups(result.records, @records) and result.has_just(patterns)

  // The screen holds on to this analysis until the key is over, in case of a panic.
  work_out(copy @records, @cut_off, patterns) else panic("the match has a tick")
}

pub spec fn Analysis.has_just(self, patterns: [Pattern]) -> Bool {
  every one: Pattern { @patterns.has(one) == patterns.has(one) }
}

// Returns none if no record has a tick.
fn work_out(take records: List<Record>, cut_off: [Size], given: [Pattern]) -> Analysis? {
  claim if result is some(found) {
    record.are_same_but_for_groups(found.records, old records) and found.has_just(given)
  }

  patterns = pattern.in_order(given)
  groups.assign(edit records, patterns)

  whole = try Timeline.of(records)
  partings = parting.find(records)
  reaches = if partings.first() is some(start) {
    spread_from(start.tick, records, whole.recorded, patterns)
  } else {
    List<Reach>()
  }

  covered = coverage.measure(records, patterns)
  Analysis {
    records,
    patterns,
    coverage: covered,
    timeline: whole,
    partings,
    spread: reaches,
    cut_off,
  }
}

fn spread_from(
  start: Tick,
  records: [Record],
  recorded: [Tick],
  patterns: [Pattern],
) -> List<Reach> {
  proved require groups.are_grouped(records, patterns)
  proved require every tick: Tick { recorded.has(tick) == timeline.is_mentioned(records, tick) }
  claim spread.is_spread_from(result, records, start, patterns)

  spread.follow(records, recorded.filter(tick => tick >= start), patterns)
}

fn check_are_one_match(records: [Record]) {
  [first, _, ..] = records else fail Mismatch { reason: "it takes at least two records to compare" }
  var names = Set<Text>()
  for other in records {
    // A file that's given twice would agree with itself.
    if not names.add(other.machine) {
      fail Mismatch { reason: "two records are from the machine {other.machine}" }
    }

    if other.players != first.players {
      fail Mismatch { reason: "{first.machine} and {other.machine} list different players" }
    }
  }
}

pub fn Analysis.players(self) -> [Text] { @records[0].players }

// The harm: a pattern hides something that it doesn't cover. Wherever two machines are shown to
// agree, the tick is final on both, with the same inputs and the same value in every other field.
pub proof fn hides_nothing_else(
  found: Analysis,
  first: Size,
  second: Size,
  tick: Tick,
  path: Text,
) {
  require first < found.records.size and second < found.records.size
  require compare.agree(found.records[first], found.records[second], tick)
  require every one in found.patterns { not one.covers(path) }
  claim compare.final_state(found.records[first], tick) is some(ours)
    and compare.final_state(found.records[second], tick) is some(theirs)
    and compare.have_same_inputs(found.records[first], found.records[second], tick)
    and values.value_at(ours, path) == values.value_at(theirs, path)
}
