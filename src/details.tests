import ./sketches

fn written(sheet: Sheet) -> List<Text> {
  [sheet.title] + sheet.rows.map(row => {
    "{row.flag.sign}{row.label}: {row.cells.map(cell => copy cell.text).join(" | ")}"
  })
}

fn analyzed(lanes: [Str]) -> Analysis { sketches.analyze(sketches.records(lanes)) }

test "differing inputs come first, and then differing fields" {
  found = analyzed(["00", "i1", "1-"])
  expect written(fields(found, 0)) == [
    "Tick 0: different inputs",
    " (version): final, line 1 | final, line 1 | final, line 1",
    "≠input ann: 0 | 1 | 0",
    "»x: 0 | 0 | 1",
  ]
  expect written(fields(found, 1)) == [
    "Tick 1: same inputs, different results",
    " (version): final, line 1 | final, line 1 | missing",
    "≠x: 0 | 1 | ",
    " input ann: 0 | 0 | ",
  ]
}

test "a guess's values are shown, but aren't flagged" {
  expect written(fields(analyzed(["0", "g"]), 0)) == [
    "Tick 0: not final on every machine",
    " (version): final, line 1 | unconfirmed",
    " input ann: 0 | 1",
    " x: 0 | 9",
  ]
}

test "a correction is listed with what it changed" {
  expect written(corrections(sketches.records(["c"])[0], 0)) == [
    "Tick 0: final, with all inputs confirmed",
    " first run, line 1: ann=1?",
    " redo 1, line 1: ann=0",
    "   x: 9 → 0",
    " confirmed inputs: ann=0",
  ]
}

test "a wrong guess that was never redone is shown beside the truth" {
  expect written(corrections(sketches.records(["!"])[0], 0)) == [
    "Tick 0: a wrong guess was never redone",
    " first run, line 1: ann=1?",
    " confirmed inputs: ann=0",
  ]
}

test "the spread counts from the parting" {
  expect written(spread(analyzed(["0000", "0i11"]), 1))
    == ["Tick 1: 0 of 1 field reached", " x: 2 (+1) | 3 | 2"]
}
