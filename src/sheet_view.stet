// Draws a Sheet as a table that scrolls.
import unicode
import extra/term_ui as ui
import extra/tui { Style }
import ./details { Flag, Row, Sheet }
import ./excerpts { Labels, Values }
import ./names
import ./rounding

// What the table takes for itself: a gap before each cell, and a scrollbar.
const column_gap = 2
const scrollbar_width = 2

const min_column_width = 14 + column_gap

table flag_style(flag: Flag) -> Style {
  :newly_differs => Style { color: :red, bold: true }
  :differs       => Style { color: :red }
  :plain         => Style {}
  :set_aside     => Style {}
}

// Returns the selected row. If the columns are machines and don't all fit, they scroll to the
// chosen `machine`. No key scrolls any other columns, so those are squeezed in.
pub fn show(
  name: Str,
  sheet: Sheet,
  selected: Size,
  machine: Size?,
  width: Size,
  is_rounding: Bool,
  edit labels: Frozen<Labels>,
) -> Size {
  label_width = width_of_labels(sheet, width, scrolls: machine is not none)
  room = width - label_width - scrollbar_width
  total = sheet.headings.size
  count = if machine is none { total } else { columns_within(sheet, room) }
  first = ((machine else 0) - count + 1).clamp(0, total - count)

  title = hidden_text(total - count)
  var columns: List<ui.TableColumn> = [ui.TableColumn { title, width: :fixed(label_width) }]
  cell_width = max(room / max(count, 1) - column_gap, 1)
  headings = names.distinct(sheet.headings, cell_width)
  for heading in headings[first..first + count] {
    columns.push(ui.TableColumn { title: heading, width: :fixed(cell_width) })
  }

  (paths, path_width) = (sheet.rows.map(row => row.indent() + row.label), max(label_width - 2, 1))
  if not labels.are_for(paths, path_width) { labels = Frozen.of(Labels(paths, path_width)) }

  var cuts_by_row = Map<Size, List<Text>>()
  ui.table_list(name, columns, sheet.rows.size, selected, takes_focus: false, (index, column) => {
    row = sheet.rows[index]
    if column == 0 {
      return ui.label("{row.flag.sign} {labels.cuts[index]}", style: flag_style(row.flag))
    }

    cell = row.cells[first + column - 1]
    style = if cell.is_provisional { Style { dim: true } } else { flag_style(row.flag) }
    cuts = cuts_by_row.get_or_insert_by(index, () => shown_cells(row, cell_width, is_rounding))
    ui.label(cuts[first + column - 1], style: style)
  })
}

fn hidden_text(count: Int) -> Text {
  if count > 0 { "+{count} more (m)" } else { "" }
}

pub fn machines_in_sight(sheet: Sheet, width: Size) -> Size {
  columns_within(sheet, width - width_of_labels(sheet, width, scrolls: true) - scrollbar_width)
}

fn columns_within(sheet: Sheet, room: Int) -> Size {
  min(sheet.headings.size, max(room / min_column_width, 1))
}

// Long labels give up some of their room, if that lets every column fit. Short ones get enough for
// the count of hidden columns, which is above them.
fn width_of_labels(sheet: Sheet, width: Size, scrolls: Bool) -> Int {
  widest = sheet.rows.map(row => row.indent().size + unicode.display_width(row.label)).max() else 0
  limit = width * 2 / 5
  var wanted = min(widest + 2, limit)
  spare = width - scrollbar_width - sheet.headings.size * min_column_width
  if spare >= width / 4 { return min(wanted, spare) }
  if not scrolls { return wanted }

  loop {
    hidden = sheet.headings.size - columns_within(sheet, width - wanted - scrollbar_width)
    if hidden_text(hidden).size <= wanted or wanted == limit { return wanted }
    wanted += 1
  }
}

// Returns a text for each column. Only the rows in sight are rounded and cut, so the sheet keeps
// its values as written.
fn shown_cells(row: Row, width: Size, is_rounding: Bool) -> List<Text> {
  numbers: List<Text?> = if is_rounding and row.kind.can_round {
    rounding.of_row(row.cells.map(cell => copy cell.text), row.compared_values())
  } else {
    List.filled(row.cells.size, none)
  }

  provisional = List
    .filled_by(row.cells.size, index => Size(index))
    .filter(index => row.cells[index].is_provisional)
  written = Values(row.cells.map(cell => cell.text[..]), provisional)
  if not row.kind.is_change { return marked_cuts(written, numbers, width) }
  [marked_cuts(written, numbers, side_width(written, numbers, width)).join(details.arrow)]
}

// Each side of a change gets half of the column, or more if the other needs less.
fn side_width(sides: Values, numbers: [Text?], width: Size) -> Size {
  widths = [0, 1].map(side => {
    if numbers[side] is some(number) {
      rounding.mark_width + number.size
    } else {
      sides.full_width(side)
    }
  })

  room = width - unicode.display_width(details.arrow)
  max(max(room / 2, room - min(widths[0], widths[1])), 1)
}

// Cuts a row's values, with any rounded number in place of its value. One that isn't rounded is cut
// just as it would be with rounding off.
fn marked_cuts(written: Values, numbers: [Text?], width: Size) -> List<Text> {
  cuts = written.cut(width)
  if numbers.all(number => number is none) { return cuts }
  rounding.marked(numbers, written.rounded_to(numbers).cut(width - rounding.mark_width), cuts)
}
