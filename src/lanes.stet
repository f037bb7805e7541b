// Draws the timeline: the whole match in one row, and then the ticks around the cursor, with a lane
// for each machine and its corrections stacked beneath.
import extra/tui { Frame, Style }
import ./analysis { Analysis }
import ./compare { Verdict, agree, all_agree, any_differ, any_inputs_differ }
import ./names
import ./overview { Span }
import ./record { Standing, Tick, Version, is_final }

const gutter = 12
const tick_width = 2
const ruler_step = 10

// The overview, the ruler and the verdicts come before the lanes.
const header_rows = 3

// Each mark differs by its glyph too, so that it can be read without color.
pub data Mark { glyph: Char, style: Style = Style {} }

const muted = Style { dim: true }
const warning = Style { color: :yellow, bold: true }

pub table verdict_mark(verdict: Verdict) -> Mark {
  :agreed         => Mark { glyph: '=', style: Style { color: :green } }
  :inputs_differ  => Mark { glyph: 'I', style: Style { color: :magenta, bold: true } }
  :results_differ => Mark { glyph: 'R', style: Style { color: :red, bold: true } }
  :unconfirmed    => Mark { glyph: '?', style: warning }
  :missing        => Mark { glyph: '░', style: warning }
}

pub table standing_mark(standing: Standing) -> Mark {
  :final       => Mark { glyph: '●' }
  :guessed     => Mark { glyph: '?', style: warning }
  :uncorrected => Mark { glyph: '!', style: warning }
  :rolled_back => Mark { glyph: '<', style: warning }
  :missing     => Mark { glyph: '░', style: warning }
}

// How many lanes are shown, and how many rows of corrections each has.
pub data Layout { lanes: Size, depth: Size }

pub fn Layout.within(rows: Size, found: Analysis) -> Layout {
  room = max(rows - header_rows, 2)
  lanes = min(found.records.size, room / 2)
  Layout { lanes, depth: min(room / lanes - 1, found.timeline.most_corrections) }
}

pub fn Layout.height(self) -> Size { header_rows + @lanes * (1 + @depth) }

pub fn visible_ticks(columns: Size) -> Size { max((columns - gutter) / tick_width, 1) }

pub fn draw(edit frame: Frame, found: Analysis, layout: Layout, cursor: Tick, machine: Size) {
  whole = found.timeline
  count = visible_ticks(frame.columns)
  first = max(min(cursor - count / 2, whole.last() - count + 1), whole.first())
  window = Window { first, last: min(first + count - 1, whole.last()), cursor }

  draw_overview(edit frame, found, cursor)
  window.draw_ruler(edit frame, 1)
  frame.put(1, 2, "verdict", muted)
  window.draw_row(edit frame, 2, tick => tick_mark(found, tick))

  lane_names = names.distinct(found.records.map(record => copy record.machine), gutter - 2)

  // If the lanes don't all fit, they scroll to keep the chosen machine in view.
  top_lane = max(machine - layout.lanes + 1, 0)
  for offset in 0..layout.lanes {
    lane = top_lane + offset
    row = header_rows + offset * (1 + layout.depth)
    name = lane_names[lane]
    frame.put(0, row, if lane == machine { "▸{name}" } else { " {name}" }, Style { bold: true })
    window.draw_row(edit frame, row, tick => lane_mark(found, lane, tick))
    for level in 1..=layout.depth {
      frame.put(3, row + level, "redo {level}", muted)
      window.draw_row(edit frame, row + level, tick => {
        correction_mark(found.records[lane].versions(tick), level, layout.depth)
      })
    }
  }
}

fn draw_overview(edit frame: Frame, found: Analysis, cursor: Tick) {
  frame.put(1, 0, "match", muted)
  for cell, span in overview.spans(found.timeline, max(frame.columns - gutter, 0)) {
    put_mark(
      edit frame,
      gutter + cell,
      0,
      span_mark(found, span),
      span.first <= cursor <= span.last,
    )
  }
}

fn span_mark(found: Analysis, span: Span) -> Mark {
  proved require found.timeline.first() <= span.first <= span.last <= found.timeline.last()

  // Rule 2: no tick passes for agreement by sharing a cell with others that agree.
  claim (result.glyph == '=')
    == every tick in span.first..=span.last { all_agree(found.records, tick) }
  claim (result.glyph is 'I' | 'R')
    == any tick in span.first..=span.last { any_differ(found.records, tick) }

  claim (result.glyph == 'I')
    == any tick in span.first..=span.last { any_inputs_differ(found.records, tick) }

  verdict_mark(overview.worst_verdict(found, span))
}

fn tick_mark(found: Analysis, tick: Tick) -> Mark {
  // Rules 1, 2 and 4, as the `verdict` row shows them.
  claim (result.glyph == '=') == all_agree(found.records, tick)
  claim (result.glyph is 'I' | 'R') == any_differ(found.records, tick)
  claim (result.glyph == 'I') == any_inputs_differ(found.records, tick)

  verdict_mark(found.timeline.verdict(tick))
}

// The ticks that are in view.
data Window { first: Tick, last: Tick, cursor: Tick }

fn Window.column(self, tick: Tick) -> Int { gutter + (tick - @first) * tick_width }

fn Window.draw_ruler(self, edit frame: Frame, row: Int) {
  frame.put(1, row, "tick", muted)
  for tick in @first..=@last {
    label = "╷{tick}"
    is_round = tick % ruler_step == 0
    has_room = label.char_count() < (ruler_step - tick % ruler_step) * tick_width

    // A number that the edge cut short would read as another.
    fits = @column(tick) + label.char_count() <= frame.columns
    if fits and (is_round or (tick == @first and has_room)) {
      frame.put(@column(tick), row, label, muted)
    }
  }
}

fn Window.draw_row(self, edit frame: Frame, row: Int, mark_at: fn(Tick) -> Mark) {
  for tick in @first..=@last {
    put_mark(edit frame, @column(tick), row, mark_at(tick), tick == @cursor)
  }
}

fn put_mark(edit frame: Frame, column: Int, row: Int, mark: Mark, is_cursor: Bool) {
  frame.put(column, row, "{mark.glyph}", Style { ..mark.style, reverse: is_cursor })
}

// Where machines differ, those that still agree with each other share a letter.
fn lane_mark(found: Analysis, lane: Size, tick: Tick) -> Mark {
  require lane < found.records.size
  spec own = found.records[lane]

  // Rules 1 and 2: a tick that isn't final is marked so, and is never put on a side.
  claim (result.glyph is '?' | '!' | '<' | '░') == not is_final(own, tick)
  claim (result.glyph == '●') == (is_final(own, tick) and not any_differ(found.records, tick))

  // A letter stands for a machine that this one agrees with.
  claim if result.glyph is 'A'..='Z' {
    found.records.get(Int(result.glyph) - 'A') is some(named) and agree(named, own, tick)
  }

  records = found.records
  twin = records.find_where(other => compare.of_pair(other, records[lane], tick) == :agreed)
  if twin is some(world) and found.timeline.verdict(tick).is_difference {
    glyph = if "ABCDEFGHIJKLMNOPQRSTUVWXYZ".get(world) is some(letter) { Char(letter) } else { '*' }
    return Mark { glyph, style: Style { color: if world == 0 { :cyan } else { :red } } }
  }

  standing_mark(records[lane].standing(tick))
}

fn correction_mark(versions: [Version], level: Size, depth: Size) -> Mark {
  remaining = versions.size - level
  if remaining <= 0 { return Mark { glyph: ' ' } }

  style = Style { color: :blue, bold: true }
  if level == depth and remaining > 1 {
    return Mark { glyph: if remaining > 9 { '+' } else { Char('0' + u8(remaining)) }, style }
  }

  Mark { glyph: if versions[level].state == versions[level - 1].state { '·' } else { '▲' }, style }
}
