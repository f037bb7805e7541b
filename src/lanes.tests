import ./record { Record }
import ./sketches

fn drawn(records: [Record], rows: Size = 20, cursor: Tick = 0, machine: Size = 0) -> List<Text> {
  found = sketches.analyze(records)
  layout = Layout.within(rows, found)
  var frame = Frame.new((32, layout.height()))
  draw(edit frame, found, layout, cursor, machine)
  frame.text().lines().map(line => copy line.trim_end())
}

test "each machine has a lane, with its corrections beneath" {
  expect drawn(sketches.records(["0c00000", "00c-!i1", "000?000"])) == [
    " match      ===░?IR",
    " tick       ╷0",
    " verdict    = = = ░ ? I R",
    "▸m0         ● ● ● ● ● A A",
    "   redo 1     ▲",
    " m1         ● ● ● ░ ! B B",
    "   redo 1       ▲",
    " m2         ● ● ● ? ● A A",
    "   redo 1",
  ]
}

test "corrections stack up, and are counted where they don't fit" {
  var records = sketches.records(["0", "0"])
  for x in [0, 5, 0] { records[0].add_version(0, sketches.version("0", false, x)) }
  expect drawn(records)[4..7] == ["   redo 1   ·", "   redo 2   ▲", "   redo 3   ▲"]
  expect drawn(records, rows: 9)[4..7] == ["   redo 1   ·", "   redo 2   2", " m1         ●"]
}

test "one missing tick shows in the overview, however many share its cell" {
  gap = each(0..95)
  records = sketches.records(["0".repeat(95), "0".repeat(gap) + "-" + "0".repeat(94 - gap)])
  expect drawn(records)[0].count("░") == 1
}

test "the lanes scroll to the cursor and the chosen machine" {
  lane = "0".repeat(40)
  expect drawn(sketches.records([lane, lane, lane + "0"]), rows: 5, cursor: 40, machine: 2)[1..]
    == [" tick       ╷31", " verdict    = = = = = = = = = ░", "▸m2         ● ● ● ● ● ● ● ● ● ●"]
}
