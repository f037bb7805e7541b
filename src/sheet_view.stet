// Draws a Sheet as a table that scrolls.
import unicode
import extra/term_ui as ui
import extra/tui { Style }
import ./details { Cell, Flag, Row, Sheet }
import ./excerpts { Labels }
import ./names

// What the table takes for itself: a gap before each cell, and a scrollbar.
const column_gap = 2
const scrollbar_width = 2

const min_column_width = 14 + column_gap

table flag_style(flag: Flag) -> Style {
  :newly_differs => Style { color: :red, bold: true }
  :differs       => Style { color: :red }
  :plain         => Style {}
}

// Returns the selected row. If the columns are machines and don't all fit, they scroll to the
// chosen `machine`. No key scrolls any other columns, so those are squeezed in.
pub fn show(
  name: Str,
  sheet: Sheet,
  selected: Size,
  machine: Size?,
  width: Size,
  edit labels: Frozen<Labels>,
) -> Size {
  label_width = width_of_labels(sheet, width)
  room = width - label_width - scrollbar_width
  total = sheet.headings.size
  count = if machine is none { total } else { columns_within(sheet, room) }
  first = ((machine else 0) - count + 1).clamp(0, total - count)

  title = if count < total { "+{total - count} more (m)" } else { "" }
  var columns: List<ui.TableColumn> = [ui.TableColumn { title, width: :fixed(label_width) }]
  cell_width = max(room / max(count, 1) - column_gap, 1)
  headings = names.distinct(sheet.headings, cell_width)
  for heading in headings[first..first + count] {
    columns.push(ui.TableColumn { title: heading, width: :fixed(cell_width) })
  }

  (paths, path_width) = (sheet.rows.map(row => copy row.label), max(label_width - 2, 1))
  if not labels.are_for(paths, path_width) { labels = Frozen.of(Labels(paths, path_width)) }

  ui.table_list(name, columns, sheet.rows.size, selected, takes_focus: false, (index, column) => {
    row = sheet.rows[index]
    if column == 0 {
      return ui.label("{row.flag.sign} {labels.cuts[index]}", style: flag_style(row.flag))
    }

    cell = row.cells[first + column - 1]
    style = if cell.is_compared { flag_style(row.flag) } else { Style { dim: true } }
    ui.label(excerpt(row, cell, cell_width), style: style)
  })
}

pub fn machines_in_sight(sheet: Sheet, width: Size) -> Size {
  columns_within(sheet, width - width_of_labels(sheet, width) - scrollbar_width)
}

fn columns_within(sheet: Sheet, room: Int) -> Size {
  min(sheet.headings.size, max(room / min_column_width, 1))
}

// Long labels give up some of their room, if that lets every column fit.
fn width_of_labels(sheet: Sheet, width: Size) -> Int {
  widest = sheet.rows.map(row => unicode.display_width(row.label)).max() else 0
  wanted = min(widest + 2, width * 2 / 5)
  spare = width - scrollbar_width - sheet.headings.size * min_column_width
  if spare >= width / 4 { min(wanted, spare) } else { wanted }
}

fn excerpt(row: Row, cell: Cell, width: Size) -> Text {
  if cell.before is some(before) {
    sides: List<Text> = [before, cell.text]
    room = width - unicode.display_width(details.arrow)
    shorter = min(unicode.display_width(before), unicode.display_width(cell.text))
    return excerpts.of_values(sides, max(max(room / 2, room - shorter), 1)).join(details.arrow)
  }

  compared =
    Set.of(row.cells.filter(other => other.is_compared).map(other => copy other.text)).keys()
  if compared.find(cell.text) is some(index) { return excerpts.of_values(compared, width)[index] }
  excerpts.from_first_fork(compared + [cell.text], width)[compared.size]
}
