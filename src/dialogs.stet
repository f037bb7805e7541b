// The boxes that open over the screen.
import extra/term_ui as ui
import extra/tui { Run, Style }
import ./analysis { Analysis }
import ./app { App }
import ./compare { Verdict }
import ./details { Row }
import ./excerpts
import ./lanes { Mark }
import ./names
import ./record { Standing }
import ./summary_view
import ./values
import ./wrapping

const box_width = 76

// A border and a space on each side.
const frame_width = 4

// A longer list of patterns scrolls, and a wider one is cut to leave room for its mark.
const max_pattern_rows = 12
const max_pattern_width = 50

const keys = """
  ← → h l  a tick     [ ]  a screen     Home End  first, last tick
  d  where the worlds first parted      D  next parting   g  go to tick
  Next, previous:  s S spread  c C correction  n N verdict  m M machine
  Tab  next pane   ↑ ↓ k j PgUp PgDn  its rows   r  round floats, marked ≈
  Enter  a row in full, or go to a field of the spread        q  quit
  x  set fields aside by a pattern, like --ignore     X  list, remove
  ~  a field set aside. In a pattern, * is any name and [*] any position
  """

pub fn show(edit state: App, edit found: Frozen<Analysis>, screen_width: Size) {
  dialog = state.dialog else return
  ui.dialog(dialog.name, "{dialog.title} (Esc closes)", width: :fixed(box_width), () => {
    match dialog {
      :help => help()
      :go_to => go_to(edit state, found.value)
      :whole_row =>
        whole_row(state, found.value, max(min(screen_width, box_width) - frame_width, 1))
      :add_pattern => add_pattern(edit state, edit found)
      :patterns => patterns(edit state, edit found)
    }

    if ui.is_pressed(:escape) or ui.is_pressed(:enter) or ui.is_pressed(:char('q')) {
      state.dialog = none
    }
  })
}

fn help() {
  for line in keys.lines() { ui.label(line) }
  ui.separator()
  for verdict in Verdict.all { legend(lanes.verdict_mark(verdict), verdict.description) }
  ui.separator()
  for standing in Standing.all { legend(lanes.standing_mark(standing), standing.description) }
  ui.label("A  in a difference, machines with one letter agree with each other")
  ui.label("▲  a redo that changed the state, and · one that didn't")
  ui.label("3  that many redos, where there's no room to stack them")
}

fn legend(mark: Mark, meaning: Str) {
  ui.styled_text([Run { text: "{mark.glyph}", style: mark.style }, Run { text: "  {meaning}" }])
}

fn go_to(edit state: App, found: Analysis) {
  if ui.text_input("tick", edit state.typed_tick) { state.go_to_typed(found) }
}

fn add_pattern(edit state: App, edit found: Frozen<Analysis>) {
  if ui.text_input("pattern", edit state.typed_pattern) { state.add_typed_pattern(edit found) }
  if not state.refusal.is_empty() {
    ui.text(state.refusal, style: summary_view.emphasis_style(:caution))
  }

  ui.label("* stands for any one name, and [*] for any one position", style: Style { dim: true })
}

fn patterns(edit state: App, edit found: Frozen<Analysis>) {
  if found.patterns.is_empty() {
    return ui.label("There are none. Close this, and press x to add one.")
  }

  cuts = excerpts.of_paths(found.patterns.map(one => copy one.text), max_pattern_width)
  height = ui.Length.fixed(min(cuts.size, max_pattern_rows))
  state.pattern_row = ui.list("patterns", cuts.size, state.pattern_row, height: height, index => {
    is_unused = found.coverage.unused.has(found.patterns[index])
    ui.label("{cuts[index]}{if is_unused { "  (covers nothing)" } else { "" }}")
  })

  ui.label("↑ ↓  choose one    Enter  remove it", style: Style { dim: true })
  if ui.is_pressed(:enter) { state.remove_chosen_pattern(edit found) }
}

// It's told its width, since the box wouldn't scroll what a `ui.with_size` holds.
fn whole_row(state: App, found: Analysis, width: Size) {
  sheet = state.sheet(found)
  row = sheet.rows[state.row]
  headings = names.distinct(sheet.headings, Size.largest())
  show_rows(wrapping.rows(values.visible(row.label), width), Style { bold: true })
  for index, heading in headings {
    show_rows(wrapping.rows(heading, width), Style { color: :cyan })
    show_rows(column_rows(row, index, width), Style { dim: row.cells[index].is_provisional })
  }
}

// If a change has to wrap, each side begins a row, so that they line up.
fn column_rows(row: Row, column: Size, width: Size) -> List<Text> {
  if not row.kind.is_change {
    return wrapping.rows(values.visible(row.cells[column].text), width)
  }

  (before, after) = (values.visible(row.cells[0].text), values.visible(row.cells[1].text))
  rows = wrapping.rows("{before}{details.arrow}{after}", width)
  if rows.size == 1 { return rows }
  wrapping.rows(before, width) + [details.arrow.trim()] + wrapping.rows(after, width)
}

fn show_rows(rows: [Text], style: Style) {
  for row in rows { ui.label(row, style: style) }
}
