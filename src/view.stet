// What the screen shows, and what each key does.
import extra/term_ui as ui
import extra/tui { Style }
import ./analysis { Analysis }
import ./app { App, Pane }
import ./cursor { Landmark }
import ./details
import ./dialogs
import ./fitting { Fit }
import ./lanes
import ./sheet_view
import ./summary_view

// A letter jumps forward, and its capital jumps back.
table jump_keys(landmark: Landmark) -> (Char, Char) {
  :verdict_change => ('n', 'N')
  :correction     => ('c', 'C')
  :spread         => ('s', 'S')
}

// The analysis is only replaced when the patterns change.
pub fn show(edit state: App, edit found: Frozen<Analysis>) {
  width = main_screen(edit state, found.value)
  dialogs.show(edit state, edit found, width)
}

// Returns the screen's width.
fn main_screen(edit state: App, found: Analysis) -> Size {
  // A notice lasts until the next key.
  ui.intercept_keys(_ => {
    state.notice.clear()
    state.is_opening = false
    false
  })

  var width: Size = 0
  ui.with_size((columns, rows) => {
    width = columns
    fit = Fit.of(found, state.wordings, columns, rows)
    summary_view.show(fit.summary)
    if fit.has_rule { ui.separator() }

    if state.is_opening {
      with_column = sheet_view.machines_in_sight(details.fields(found, state.tick), columns)
      state.choose_opening_machine(found, min(fit.layout.lanes, with_column))
    }

    timeline_keys(edit state, found, lanes.visible_ticks(columns))
    ui.canvas(height: :fixed(fit.layout.height()), (edit frame) => {
      lanes.draw(edit frame, found, fit.layout, state.tick, state.machine)
    })

    panes(edit state, found, columns)
  })

  status_line(state, found)
  if ui.is_pressed(:char('?')) { state.dialog = :help }
  if ui.is_pressed(:char('g')) { (state.dialog, state.typed_tick) = (:go_to, "") }
  if ui.is_pressed(:char('x')) { state.ask_for_pattern(found) }
  if ui.is_pressed(:char('X')) { (state.dialog, state.pattern_row) = (:patterns, 0) }
  if ui.is_pressed(:char('q')) { ui.quit() }
  width
}

fn status_line(state: App, found: Analysis) {
  if not state.notice.is_empty() {
    return ui.label(state.notice, style: summary_view.emphasis_style(:caution))
  }

  machine = "machine {state.machine + 1}/{found.records.size}"
  hints = "←→ tick  d divergence  s spread  m {machine}  Tab pane  ? help  q quit"
  ui.label(hints, style: Style { dim: true })
}

fn panes(edit state: App, found: Analysis, columns: Size) {
  if ui.is_pressed(:tab) { state.open(Pane.all[(Int(state.pane) + 1) % Pane.all.size]) }
  sheet = state.sheet(found)
  ui.separator()
  ui.row(() => {
    ui.label(sheet.title, style: Style { bold: true }, width: :fill)
    for pane in Pane.all {
      ui.label(" {pane.title} ", style: Style { color: :cyan, reverse: pane == state.pane })
    }
  })

  if ui.is_pressed(:char('j')) and state.row + 1 < sheet.rows.size { state.row += 1 }
  if ui.is_pressed(:char('k')) and state.row > 0 { state.row -= 1 }
  if ui.is_pressed(:char('r')) { state.switch_rounding() }
  machine: Size? = if state.pane == :fields { state.machine } else { none }
  state.row = sheet_view.show(
    state.pane.name,
    sheet,
    state.row,
    machine,
    columns,
    state.is_rounding,
    edit state.labels,
  )
  if ui.is_pressed(:enter) and state.row < sheet.rows.size { state.follow_row(found) }
}

fn timeline_keys(edit state: App, found: Analysis, page: Size) {
  if ui.is_pressed(:left) or ui.is_pressed(:char('h')) { state.step(found, -1) }
  if ui.is_pressed(:right) or ui.is_pressed(:char('l')) { state.step(found, 1) }
  if ui.is_pressed(:char('[')) { state.step(found, -page) }
  if ui.is_pressed(:char(']')) { state.step(found, page) }
  if ui.is_pressed(:home) { state.go_to(found.timeline.first()) }
  if ui.is_pressed(:end) { state.go_to(found.timeline.last()) }
  if ui.is_pressed(:char('d')) { state.go_to_parting(found) }
  if ui.is_pressed(:char('D')) { state.go_to_next_parting(found) }
  if ui.is_pressed(:char('m')) { state.change_machine(found, 1) }
  if ui.is_pressed(:char('M')) { state.change_machine(found, -1) }
  for landmark in Landmark.all {
    (forward, back) = jump_keys(landmark)
    if ui.is_pressed(:char(forward)) { state.jump(found, landmark, :forward) }
    if ui.is_pressed(:char(back)) { state.jump(found, landmark, :back) }
  }
}
