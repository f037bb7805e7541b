import random
import ./model
import ./sketches { analyzed, run, with_x }

fn written(sheet: Sheet) -> List<Text> {
  [sheet.title] + sheet.rows.map(row => {
    cells =
      row.cells.map(cell => copy cell.text).join(if row.kind.is_change { arrow } else { " | " })
    "{row.flag.sign}{row.indent()}{row.label}: {cells}"
  })
}

test "differing inputs come first, and then differing fields" {
  found = analyzed(["00", "i1", "1-"])
  expect written(fields(found, 0)) == [
    "Tick 0: different inputs",
    " (version): final, line 1 | final, line 1 | final, line 1",
    "≠input ann: 0 | 1 | 0",
    "»x: 0 | 0 | 1",
  ]
  expect written(fields(found, 1)) == [
    "Tick 1: same inputs, different results",
    " (version): final, line 1 | final, line 1 | missing",
    "≠x: 0 | 1 | ",
    " input ann: 0 | 0 | ",
  ]
}

test "a guess's values are shown, but aren't flagged" {
  expect written(fields(analyzed(["0", "g"]), 0)) == [
    "Tick 0: not final on every machine",
    " (version): final, line 1 | unconfirmed",
    " input ann: 0 | 1",
    " x: 0 | 9",
  ]
}

test "a version that was rolled back is shown, but isn't flagged" {
  var records = sketches.records(["00", each("01", "0i")])
  records[1].add_version(0, run(with_x(0)))
  rows = fields(sketches.analyze(records), 1).rows
  expect rows[0].cells[1].text == "rolled back" and rows.any(row => row.cells[1].text == "1")
  expect rows.all(row => row.flag == :plain)
}

test "a field that one machine lacks differs from null" {
  found = sketches.of_states([`{"x":null}`, `{}`])
  expect written(fields(found, 0))[2] == "»x: null | (absent)"
}

test "fields that are set aside come last, and are never flagged" {
  expect written(fields(sketches.camera_match(["camera"]), 20))[2..]
    == ["»hp: 0 | 1", " input p: 0 | 0", "~camera.x: 1 | 2"]
  expect written(fields(sketches.analyze(sketches.lettered(["1", "i"]), ["*"]), 0))[2..]
    == ["≠input p: 0 | 1", "~x: 1 | 0"]
}

// Checks one row against the final values that the model has for it.
fn expect_row(sheet: Sheet, label: Str, finals: [Int?], is_new: Bool, is_aside: Bool = false) {
  row = sheet.rows.first_where(row => row.label == label) else {
    expect finals.all(value => value is none)
    return
  }

  expect row.flag.sign
    == if is_aside {
      "~"
    } else if is_new {
      "»"
    } else if model.are_mixed(finals) {
      "≠"
    } else {
      " "
    }

  expect row.cells.filter(cell => not cell.is_provisional).map(cell => copy cell.text)
    == finals.map(value => if value is some(number) { "{number}" } else { "(absent)" })
}

test "the values that are compared, and the rows that are flagged, are the model's" {
  played = model.random_match(each(0..model.match_count))
  (found, reaches) = (played.analyze(), played.spread())
  for tick in played.ticks() {
    (sheet, runs) =
      (fields(found, tick), played.machines.filter_map(machine => machine.final_run(tick)))
    expect sheet.title == "Tick {tick}: {played.verdict(tick).description}"
    for player, name in model.players {
      expect_row(sheet, "input {name}", runs.map(run => run.inputs[player]), false)
    }

    for field, path in model.fields {
      is_new = reaches.any(reach => reach.path == path and reach.first == tick)
      expect_row(sheet, path, runs.map(run => run.state[field]), is_new, played.is_set_aside(field))
    }
  }
}

test "a machine with no run of a tick shows just the inputs that it last confirmed there" {
  played = model.random_match(each(0..model.match_count))
  found = played.analyze()
  for tick in played.ticks() {
    rows = fields(found, tick).rows
    for index, machine in played.machines {
      if machine.standing(tick) != :missing { continue }
      for row in rows[1..] {
        player = model.players.find_where(name => row.label == "input {name}")
        text = if player is some(whose) and machine.confirmed(tick, whose) is some(input) {
          "{input}"
        } else {
          ""
        }

        expect row.cells[index] == Cell { text, is_provisional: true }
      }
    }
  }
}

test "a correction is listed with what it changed" {
  expect written(corrections(sketches.records(["c"])[0], 0)) == [
    "Tick 0: final, with all inputs confirmed",
    " first run, line 1: ann=1?",
    " redo 1, line 1: ann=0",
    "   input ann: 1 → 0",
    "   x: 9 → 0",
    " confirmed inputs: ann=0",
  ]
}

test "a wrong guess that was never redone is shown beside the truth" {
  expect written(corrections(sketches.records(["!"])[0], 0)) == [
    "Tick 0: a wrong guess was never redone",
    " first run, line 1: ann=1?",
    " confirmed inputs: ann=0",
    "   input ann: 1 → 0",
  ]
}

// An input as it's written, and its parts, each with what follows the player in its path.
data Input { written: Text, parts: List<(Text, Text)> }

const sample_inputs: List<Input> = [
  Input { written: "1", parts: [("", "1")] },
  Input { written: "1.0", parts: [("", "1.0")] },
  Input { written: "null", parts: [("", "null")] },
  Input { written: `{}`, parts: [("", `{}`)] },
  Input { written: "[1,[]]", parts: [("[0]", "1"), ("[1]", "[]")] },
  Input { written: `{"a":1,"b":{"c":2}}`, parts: [(".a", "1"), (".b.c", "2")] },
  Input { written: `{"a":1,"b":{"c":"2"}}`, parts: [(".a", "1"), (".b.c", `"2"`)] },
  Input { written: `{"a":null,"b.c":2}`, parts: [(".a", "null"), (`["b.c"]`, "2")] },
]

const player_names: List<Text> = ["p", "p.a", "q\u{200b}"]
const player_paths: List<Text> = ["p", `["p.a"]`, `["q\u200b"]`]

// The rows that are due when each player's input goes from one to the other, sorted.
fn due_rows(earlier: [Input], later: [Input]) -> List<Text> {
  var rows = Set<Text>()
  for player, name in player_paths {
    (was, now) = (Map.of_pairs(earlier[player].parts), Map.of_pairs(later[player].parts))
    for part in was.keys() + now.keys() {
      if was.get(part) != now.get(part) {
        rows.add(
          "   input {name}{part}: {was.get(part) else "(absent)"} → {now.get(part) else "(absent)"}"
        )
      }
    }
  }

  rows.keys().sorted()
}

test "Corrections has a row for just the parts of inputs that a redo or a confirmation changed" {
  var rng = random.new(u64(each(0..300)))
  var machine = Record("m", player_names), runs = List<List<Input>>()
  var confirmed: List<Input?> = [none, none, none]
  for _ in 0..=rng.below(6) {
    inputs = player_names.map(_ => copy sample_inputs[rng.below(sample_inputs.size)])
    is_guessed = player_names.map(name => name != "p" and rng.below(3) > 0)
    is_run = rng.below(3) > 0
    for player, input in inputs {
      if is_guessed[player] { continue }
      confirmed[player] = input
      if not is_run { machine.confirm(0, player, input.written) }
    }

    if is_run {
      texts = List.filled_by(inputs.size, player => {
        inputs[player].written + if is_guessed[player] { "?" } else { "" }
      })

      machine.add_version(0, run(with_x(runs.size), texts))
      runs.push(inputs)
    }
  }

  // The rows under each run, and then those under "confirmed inputs".
  var groups = List<List<Text>>()
  for row in written(corrections(machine, 0))[1..] {
    if row.starts_with("  ") { groups[groups.size - 1].push(row) } else { groups.push([]) }
  }

  expect groups.size == runs.size + 1 and groups[0].is_empty()
  for redo in 1..runs.size {
    expect groups[redo].pop() == "   x: {redo - 1} → {redo}"
    expect groups[redo].sorted() == due_rows(runs[redo - 1], runs[redo])
  }

  last = runs.last() else return
  real = List.filled_by(last.size, player => copy (confirmed[player] else last[player]))
  expect groups[runs.size].sorted() == due_rows(last, real)
}

test "each row says what kind it is" {
  found = analyzed(["c", "1"])
  sheets = [fields(found, 0), corrections(found.records[0], 0), spread(found, 0)]
  expect sheets[0].rows.map(row => row.kind) == [:versions, :field, :input]
  expect sheets[1].rows.map(row => row.kind)
    == [:listed_inputs, :listed_inputs, :input_change, :field_change, :listed_inputs]
  expect sheets[2].rows.map(row => row.kind) == [:reach]
}

test "only final values are compared, and none of the versions or of a row that's set aside" {
  records = sketches.records(["0", "1", "g"])
  rows = fields(sketches.analyze(records), 0).rows
  expect rows[0].compared_values().is_empty() and rows[1].compared_values() == ["0", "1"]
  expect fields(sketches.analyze(records, ["x"]), 0).rows[2].compared_values().is_empty()
}

test "the spread counts from the parting" {
  expect written(spread(analyzed(["0000", "0i11"]), 1))
    == ["Tick 1: 0 of 1 field reached", " x: 2 (+1) | 3 | 2"]
}
