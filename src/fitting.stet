// Shares the screen's rows among the summary, the lanes and the pane. To keep one lane and the
// first field of the opening tick in sight, these give way in turn:
//
// 1. The lanes shrink, as far as one machine's.
// 2. The summary's lists name fewer of their items.
// 3. A very long summary joins machines to their headlines.
// 4. The summary's lines are cut, shortest first, as far as one row each.
// 5. If one more row would do, the "Set aside" line takes that of the rule below the summary.
// 6. The field is given up, if the inputs that differ ahead of it are too many even so.
import ./analysis { Analysis }
import ./cursor
import ./details
import ./lanes { Layout }
import ./summary { Line }
import ./summary_view { Paragraph }

const rule_rows = 1

// A pane's rule, title and headings, the versions, and one field.
const min_pane_rows = 5

// However small the screen, an ordinary summary is left whole: four lines that each wrap once.
const min_shared_rows = 8 + min_pane_rows

// On 80 by 24, this many lines and "Set aside" leave room for a lane and the first field.
const max_summary_lines = 11

// The lanes' share of what the summary leaves. On 80 by 24, this keeps three machines' lanes under
// a summary of five rows, where half would keep two.
const max_lanes_percent = 55

// One way to word the summary. The first `joined` headlines have their machines on the same line,
// and the others have them on the next.
pub data Wording { lines: List<Line>, joined: Size = 0 }

// Steps 2 and 3, from the fullest wording to the briefest. They don't depend on the screen's size.
pub fn wordings(found: Analysis) -> List<Wording> {
  var all = List.filled_by(summary.usually_named, fewer => Wording {
    lines: summary.lines(found, summary.usually_named - fewer),
  })

  briefest = all[all.size - 1]
  limit = if found.patterns.is_empty() { max_summary_lines } else { max_summary_lines + 1 }
  excess = briefest.line_count() - limit
  if excess > 0 {
    all.push(Wording { ..briefest, joined: min(excess, briefest.headline_count()) })
  }

  all
}

fn Wording.headline_count(self) -> Size { @lines.count(line => line.machines is not none) }

fn Wording.line_count(self) -> Int { @lines.size + @headline_count() - @joined }

fn Wording.paragraphs(self, columns: Size) -> List<Paragraph> {
  var paragraphs = List<Paragraph>(), left_to_join = @joined
  for line in @lines {
    match line.machines {
      none => paragraphs.push(Paragraph(line.text, line.emphasis, columns))
      some(machines) if left_to_join > 0 => {
        paragraphs.push(Paragraph("{line.text}. {machines}", line.emphasis, columns))
        left_to_join -= 1
      }
      some(machines) => {
        paragraphs.push(Paragraph(line.text, line.emphasis, columns))
        paragraphs.push(Paragraph(machines, :plain, columns))
      }
    }
  }

  paragraphs
}

// What's drawn above the pane, which gets the rest of the rows.
pub data Fit { summary: List<Paragraph>, has_rule: Bool, layout: Layout }

pub fn Fit.of(found: Analysis, choices: [Wording], columns: Size, rows: Size) -> Fit {
  // Step 1: the summary and the pane may have all but the smallest lanes.
  room = max(rows - rule_rows - Layout.within(0, found).height(), min_shared_rows)
  budget = Budget.within(room, found, choices[choices.size - 1].line_count())
  paragraphs = fitted(choices, columns, budget.summary_rows)

  rest = rows - summary_view.height(paragraphs) - if budget.has_rule { rule_rows } else { 0 }
  lane_rows = max(min(rest * max_lanes_percent / 100, rest - budget.pane_rows), 0)
  Fit { summary: paragraphs, has_rule: budget.has_rule, layout: Layout.within(lane_rows, found) }
}

// The most rows that the summary may take, and the fewest that the lanes have to leave the pane.
data Budget { summary_rows: Int, pane_rows: Int, has_rule: Bool = true }

// Steps 5 and 6, which apply only if the summary would be too tall even when it's cut to
// `fewest_rows`.
fn Budget.within(room: Int, found: Analysis, fewest_rows: Int) -> Budget {
  pane_rows = min_pane_rows + details.differing_input_count(found, cursor.opening_tick(found))
  spare = room - pane_rows
  if fewest_rows <= spare { return Budget { summary_rows: spare, pane_rows } }

  if not found.patterns.is_empty() and fewest_rows <= spare + rule_rows {
    return Budget { summary_rows: spare + rule_rows, pane_rows, has_rule: false }
  }

  Budget { summary_rows: room - min_pane_rows, pane_rows: min_pane_rows }
}

// Returns the fullest wording that fits, or else the briefest, cut. That's taller than `max_rows`
// only if it has more lines than that.
fn fitted(choices: [Wording], columns: Size, max_rows: Int) -> List<Paragraph> {
  var paragraphs = List<Paragraph>()
  for wording in choices {
    paragraphs = wording.paragraphs(columns)
    if summary_view.height(paragraphs) <= max_rows { return paragraphs }
  }

  // Step 4: the shortest lines go first, since they have the least to lose.
  while summary_view.height(paragraphs) > max_rows {
    sizes = paragraphs.map(paragraph => paragraph.rows.size)
    size = sizes.filter(count => count > 1).min() else break
    paragraphs[sizes.find(size) else panic("the least is among them")].drop_last_row(columns)
  }

  paragraphs
}
