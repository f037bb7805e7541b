// A match's records, with all that's worked out from them before the viewer opens.
import ./parting { Parting }
import ./record { Record, Tick }
import ./record_file { Loaded }
import ./spread { Reach }
import ./timeline { Timeline }

// Says why some records can't be compared.
pub data Mismatch { reason: Text }

pub type Analysis {
  pub readonly records: List<Record>,
  pub readonly timeline: Timeline,
  pub readonly partings: List<Parting>,
  // This counts from the first parting.
  pub readonly spread: List<Reach>,
  // The positions of the records that stop partway through a line.
  pub readonly cut_off: List<Size>,
} where records.size >= 2
  claim timeline.describes(@timeline, @records)
  claim parting.are_all_partings(@partings, @records)
  claim parting.is_first_parting(@partings.first(), @records)
  claim if @partings.first() is some(start) {
    spread.is_spread_from(@spread, @records, start.tick)
  } else {
    @spread.is_empty()
  }

pub fn Analysis.of(take files: List<Loaded>) -> Analysis {
  // The harm: a record is left out, so all that's proved is about some other match.
  claim if succeeds {
    result.records.size == (old files).size
      and every index, file in old files { result.records[index] == file.record }
  }

  var records = List<Record>(), cut_off = List<Size>()
  for file in take files {
    if file.is_cut_off { cut_off.push(records.size) }
    records.push(take file.record)
  }

  check_are_one_match(records)

  whole = Timeline.of(records) else fail Mismatch { reason: "none of the records has a tick" }
  partings = parting.find(records)
  reaches = if partings.first() is some(start) {
    spread_from(start.tick, records, whole.recorded)
  } else {
    List<Reach>()
  }

  Analysis { records, timeline: whole, partings, spread: reaches, cut_off }
}

fn spread_from(start: Tick, records: [Record], recorded: [Tick]) -> List<Reach> {
  proved require every tick: Tick { recorded.has(tick) == timeline.is_mentioned(records, tick) }
  claim spread.is_spread_from(result, records, start)

  spread.follow(records, recorded.filter(tick => tick >= start))
}

fn check_are_one_match(records: [Record]) {
  [first, _, ..] = records else fail Mismatch { reason: "it takes at least two records to compare" }
  var names = Set<Text>()
  for other in records {
    // A file that's given twice would agree with itself.
    if not names.add(other.machine) {
      fail Mismatch { reason: "two records are from the machine {other.machine}" }
    }

    if other.players != first.players {
      fail Mismatch { reason: "{first.machine} and {other.machine} list different players" }
    }
  }
}

pub fn Analysis.players(self) -> [Text] { @records[0].players }
