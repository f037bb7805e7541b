// Wraps and draws the summary.
import unicode
import extra/term_ui as ui
import extra/tui { Run, Style }
import ./summary { Emphasis }

pub table emphasis_style(emphasis: Emphasis) -> Style {
  :alarm     => Style { color: :red, bold: true }
  :all_clear => Style { color: :green, bold: true }
  :caution   => Style { color: :yellow }
  :plain     => Style {}
}

// A line of the summary, wrapped.
pub data Paragraph { rows: List<Text>, emphasis: Emphasis }

pub fn Paragraph.new(text: Str, emphasis: Emphasis, columns: Size) -> Paragraph {
  rows = tui.wrap([Run { text: glued(text) }], columns)
    .map(runs => copy unglued(runs.map(run => run.text[..]).join("")).trim_end())
  Paragraph { rows, emphasis }
}

pub fn Paragraph.drop_last_row(edit self, columns: Size) {
  require @rows.size > 1

  last = @rows.size - 2
  @rows.truncate(last + 1)
  @rows[last] = unicode.truncate("{@rows[last]}…", columns)
}

pub fn height(paragraphs: [Paragraph]) -> Int { paragraphs.sum(paragraph => paragraph.rows.size) }

pub fn show(paragraphs: [Paragraph]) {
  for paragraph in paragraphs {
    for row in paragraph.rows { ui.label(row, style: emphasis_style(paragraph.emphasis)) }
  }
}

// A row can't end at these. A summary has none of its own, since names have them spelled out.
const word_joiner = "\u{2060}"
const no_break_space = "\u{a0}"

// Ties a cut name's leading ellipsis to the rest of it, even if that begins with spaces.
fn glued(text: Str) -> Text {
  var parts = text.split_text(" …").map(part => copy part)
  for edit part in parts[1..] {
    rest = part.trim_start()
    part = "{word_joiner}{no_break_space.repeat(part.size - rest.size)}{rest}"
  }

  parts.join(" …")
}

fn unglued(text: Str) -> Text { text.replace(word_joiner, "").replace(no_break_space, " ") }

test "a cut name stays with its leading ellipsis, and takes no more room for it" {
  name = each("…position", "…界界", "…[2].x", "…-1", "… of ann", "…  pc")
  text = "Began in {"x".repeat(each(55..72))}, {name}"
  rows = Paragraph(text, :plain, 80).rows
  expect rows.all(row => not row.ends_with("…"))
  expect rows.join("").replace(" ", "") == text.replace(" ", "")
  expect (rows == [text]) == (unicode.display_width(text) <= 80)
}
