import ./model
import ./record { Record }
import ./sketches { run, with_x }

fn drawn(records: [Record], rows: Size = 20, cursor: Tick = 0, machine: Size = 0) -> List<Text> {
  found = sketches.analyze(records)
  layout = Layout.within(rows, found)
  var frame = Frame.new((32, layout.height()))
  draw(edit frame, found, layout, cursor, machine)
  frame.text().lines().map(line => copy line.trim_end())
}

test "each machine has a lane, with its corrections beneath" {
  expect drawn(sketches.records(["0c00000", "00c-!i1", "000?000"])) == [
    " match      ===░?IR",
    " tick       ╷0",
    " verdict    = = = ░ ? I R",
    "▸m0         ● ● ● ● ● A A",
    "   redo 1     ▲",
    " m1         ● ● ● ░ ! B B",
    "   redo 1       ▲",
    " m2         ● ● ● ? ● A A",
    "   redo 1",
  ]
}

test "corrections stack up, and are counted where they don't fit" {
  var records = sketches.records(["0", "0"])
  for x in [0, 5, 0] { records[0].add_version(0, run(with_x(x))) }
  expect drawn(records)[4..7] == ["   redo 1   ·", "   redo 2   ▲", "   redo 3   ▲"]
  expect drawn(records, rows: 9)[4..7] == ["   redo 1   ·", "   redo 2   2", " m1         ●"]
}

test "one tick that doesn't agree shows in the overview, however many share its cell" {
  gap = each(0..95)
  (mark, glyph) = each(("-", "░"), ("?", "?"), ("1", "R"), ("i", "I"))
  records = sketches.records(["0".repeat(95), "0".repeat(gap) + mark + "0".repeat(94 - gap)])
  row = drawn(records)[0]
  expect row.count(glyph) == 1 and row.count("=") == 19
}

test "a cell of the overview shows its worst tick, wherever that comes" {
  // Each cell has two ticks.
  lane = "0?" + "?0" + "?-" + "-?" + "-1" + "1-" + "1i" + "i1" + "00".repeat(12)
  expect drawn(sketches.records(["00".repeat(20), lane]))[0] == " match      ??░░RRII============"
}

test "a side that begins after the 26th machine has no letter" {
  rows = drawn(sketches.records(List.filled(25, "0") + ["1", "2", "1"]), rows: 80)
  expect rows.last_items(4) == [" m24        A", " m25        Z", " m26        *", " m27        Z"]
}

test "every verdict and every machine's mark is drawn where the model has it" {
  played = model.random_match(each(0..model.match_count))
  ticks = played.ticks()
  layout = Layout { lanes: played.machines.size, depth: 0 }
  var frame = Frame.new((60, layout.height()))
  draw(edit frame, played.analyze(), layout, ticks[0], 0)
  rows = frame.text().lines().map(line => line.words().list()[1..].join(" "))

  verdicts = ticks.map(tick => model.verdict_glyph(played.verdict(tick)))
  expect rows[0] == verdicts.join("") and rows[2] == verdicts.join(" ")
  for lane, machine in played.machines {
    expect rows[3 + lane] == ticks.map(tick => played.lane_glyph(machine, tick)).join(" ")
  }
}

test "the lanes scroll to the cursor and the chosen machine" {
  lane = "0".repeat(40)
  expect drawn(sketches.records([lane, lane, lane + "0"]), rows: 5, cursor: 40, machine: 2)[1..]
    == [" tick       ╷31", " verdict    = = = = = = = = = ░", "▸m2         ● ● ● ● ● ● ● ● ● ●"]
}
