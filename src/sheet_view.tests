// Returns a row's columns, as a pane with plenty of room draws them.
pub fn in_pane(row: Row) -> List<Text> { shown_cells(row, 200, false) }
