// Returns a row's columns, as "In full" draws them when there's no need to wrap.
pub fn in_full(row: Row) -> List<Text> {
  column_count = if row.kind.is_change { 1 } else { row.cells.size }
  List.filled_by(column_count, column => column_rows(row, column, 200).join(""))
}
