// Draws the summary, within the rows that the lanes and the pane can spare.
import unicode
import extra/term_ui as ui
import extra/tui { Run, Style }
import ./summary { Emphasis, Line }

pub table emphasis_style(emphasis: Emphasis) -> Style {
  :alarm     => Style { color: :red, bold: true }
  :all_clear => Style { color: :green, bold: true }
  :caution   => Style { color: :yellow }
  :plain     => Style {}
}

// A line of the summary, wrapped.
data Paragraph { rows: List<Text>, emphasis: Emphasis }

// Returns how many rows it took. That's more than `max_rows` only if there are more lines than
// that.
pub fn show(wordings: [List<Line>], columns: Size, max_rows: Int) -> Int {
  paragraphs = fitted(wordings, columns, max_rows)
  for paragraph in paragraphs {
    for row in paragraph.rows { ui.label(row, style: emphasis_style(paragraph.emphasis)) }
  }

  height(paragraphs)
}

// To make room, lists name fewer of their items, and then lines lose their last rows.
fn fitted(wordings: [List<Line>], columns: Size, max_rows: Int) -> List<Paragraph> {
  var paragraphs = List<Paragraph>()
  for lines in wordings {
    paragraphs = lines.map(line => wrapped(line, columns))
    if height(paragraphs) <= max_rows { return paragraphs }
  }

  // The shortest lines go first, since they have the least to lose.
  while height(paragraphs) > max_rows {
    sizes = paragraphs.map(paragraph => paragraph.rows.size)
    size = sizes.filter(count => count > 1).min() else break
    edit rows = paragraphs[sizes.find(size) else panic("the least is among them")].rows
    rows.truncate(size - 1)
    rows[size - 2] = unicode.truncate("{rows[size - 2]}…", columns)
  }

  paragraphs
}

fn wrapped(line: Line, columns: Size) -> Paragraph {
  rows = tui.wrap([Run { text: glued(line.text) }], columns)
    .map(runs => copy unglued(runs.map(run => run.text[..]).join("")).trim_end())
  Paragraph { rows, emphasis: line.emphasis }
}

// A row can't end at these. A summary has none of its own, since names have them spelled out.
const word_joiner = "\u{2060}"
const no_break_space = "\u{a0}"

// Ties a cut name's leading ellipsis to the rest of it, even if that begins with spaces.
fn glued(text: Str) -> Text {
  var parts = text.split_text(" …").map(part => copy part)
  for edit part in parts[1..] {
    rest = part.trim_start()
    part = "{word_joiner}{no_break_space.repeat(part.size - rest.size)}{rest}"
  }

  parts.join(" …")
}

fn unglued(text: Str) -> Text { text.replace(word_joiner, "").replace(no_break_space, " ") }

fn height(paragraphs: [Paragraph]) -> Int { paragraphs.sum(paragraph => paragraph.rows.size) }

test "a cut name stays with its leading ellipsis, and takes no more room for it" {
  name = each("…position", "…界界", "…[2].x", "…-1", "… of ann", "…  pc")
  text = "Began in {"x".repeat(each(55..72))}, {name}"
  rows = wrapped(Line { text }, 80).rows
  expect rows.all(row => not row.ends_with("…"))
  expect rows.join("").replace(" ", "") == text.replace(" ", "")
  expect (rows == [text]) == (unicode.display_width(text) <= 80)
}
