// The ruler and the lanes, as a whole screen has them.
import /src/sketches { run, with_x }
import ./session { after, has_row }

test "redos that there's no room to stack are counted, as far as nine" {
  (run_count, mark) = each((12, "9"), (13, "+"))
  var records = sketches.lettered(["0", "0"])
  for _ in 1..run_count { records[0].add_version(0, run(with_x(0))) }

  rows = after("", sketches.analyze(records)).screen.lines().map(row => row.trim())
  lane = try rows.find_where(row => row.starts_with("▸a"))
  expect rows[lane + 1..lane + 4] == ["redo 1   ·", "redo 2   ·", "redo 3   {mark}"]
}

fn forty_ticks_from(first: Size) -> Text {
  var records = sketches.pair([], [])
  for edit record in records {
    for tick in first..first + 40 { record.add_version(tick, run(with_x(0))) }
  }

  after("", sketches.analyze(records)).screen
}

test "a number of the ruler may end in the last column, but is never cut short" {
  screen = forty_ticks_from(999_970)
  expect has_row(screen, "tick ╷999970 ╷999980 ╷999990 ╷1000000")
  expect screen.lines().any(row => row.ends_with("╷1000000") and row.char_count() == 80)
  expect has_row(forty_ticks_from(999_969), "tick ╷999970 ╷999980 ╷999990")
}
