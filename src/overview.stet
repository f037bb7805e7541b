// The `match` row, which squeezes the whole match into a few cells.
import ./analysis { Analysis }
import ./compare { Verdict, all_agree, any_differ, any_inputs_differ, any_lack, right_verdict }
import ./record { Record, Tick }
import ./timeline { Timeline }

// The ticks that share one cell.
pub data Span { first: Tick, last: Tick }

// A cell shows the most urgent verdict among its ticks.
table urgency(verdict: Verdict) -> Int {
  :agreed         => 0
  :unconfirmed    => 1
  :missing        => 2
  :results_differ => 3
  :inputs_differ  => 4
}

// Shares the match's ticks out among at most `room` cells.
pub fn spans(whole: Timeline, room: Size) -> List<Span> {
  claim result.size == min(room, whole.last() - whole.first() + 1)
  claim every span in result { whole.first() <= span.first <= span.last <= whole.last() }

  // No tick falls off either end, or between two cells.
  claim room == 0
    or (result.first()?.first == whole.first() and result.last()?.last == whole.last())
  claim every cell in 1..result.size { result[cell].first == result[cell - 1].last + 1 }

  length = whole.last() - whole.first() + 1
  cells = min(room, length)
  List.filled_by(cells, cell => Span {
    first: whole.first() + ticks_before(cell, cells, length),
    last: whole.first() + ticks_before(cell + 1, cells, length) - 1,
  })
}

fn ticks_before(cell: Size, cells: Size, length: Int) -> Int { Int(i128(length) * cell / cells) }

pub spec fn is_worst(shown: Verdict, records: [Record], span: Span) -> Bool {
  (first, last) = (span.first, span.last)
  if any tick in first..=last { any_inputs_differ(records, tick) } {
    return shown == :inputs_differ
  }

  if any tick in first..=last { any_differ(records, tick) } { return shown == :results_differ }
  if any tick in first..=last { any_lack(records, tick) } { return shown == :missing }
  shown
    == if every tick in first..=last { all_agree(records, tick) } { :agreed } else { :unconfirmed }
}

pub fn worst_verdict(found: Analysis, span: Span) -> Verdict {
  proved require found.timeline.first() <= span.first <= span.last <= found.timeline.last()
  claim is_worst(result, found.records, span)

  worst = found.timeline.overlapping(span.first, span.last)
      .max_by(stretch => urgency(stretch.verdict))
    else panic("the stretches cover the match")
  prove right_verdict(found.records, max(span.first, worst.first)) == worst.verdict
  prove every tick in span.first..=span.last {
    urgency(right_verdict(found.records, tick)) <= urgency(worst.verdict)
  }

  worst.verdict
}
