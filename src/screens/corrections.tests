// Rule 13: the rows of Corrections.
import /src/record { Version }
import /src/analysis { Analysis }
import /src/record_file
import /src/sketches { corrected, run, with_x }
import ./session { after, unused_key, box_rows, has_row }

fn buttons(jumps: Bool) -> Text {
  `{"down":false,"fire":false,"jump":` + "{jumps}" + `,"left":false,"right":false,"up":false}`
}

fn run_with_buttons(q_jumps: Bool, is_guessed: Bool, x: Int) -> Version {
  run(with_x(x), [buttons(false), buttons(q_jumps) + if is_guessed { "?" } else { "" }])
}

// Returns the rows of Corrections, with single spaces.
fn pane_rows(screen: Str) -> List<Text> {
  pane = screen.cut_text("(? follows a guess)").1 else panic("Corrections is open")
  pane.cut_text("←→").0
    .lines()
    .map(row => row.words().list().join(" "))
    .filter(row => not row.is_empty())
}

// The same, with just the label of each row that lists inputs.
fn corrections_on(screen: Str) -> List<Text> {
  pane_rows(screen).map(row => copy row.cut_text(" p=").0)
}

test "Corrections names the button that a guess had wrong" {
  [a, b] = sketches.pair(
    [run_with_buttons(false, true, 0)],
    [run_with_buttons(true, false, 1)],
    ["p", "q"],
  ) else panic("there are two")

  (first, redo, confirmed) = ("first run, line 1", "redo 1, line 1", "confirmed inputs")
  jump = "input q.jump false → true"
  var redone = a, told = a, unchanged = a
  redone.add_version(0, run_with_buttons(true, false, 1))
  told.confirm(0, 1, buttons(true))
  unchanged.add_version(0, run_with_buttons(false, false, 0))

  panes = [redone, told, unchanged].map(
    own => corrections_on(after("\t", sketches.analyze([own, b])).screen)
  )
  expect panes[0] == [first, redo, jump, "x 0 → 1", confirmed]
  expect panes[1] == [first, confirmed, jump]
  expect panes[2] == [first, redo, confirmed]
}

test "an input's change is cut and shown in full as a field's is, but isn't rounded or set aside" {
  guess = "0.{"1".repeat(55)}e-17"
  found = sketches.analyze(corrected("0", "0", guess), [each("*", "p", "input")])
  expect has_row(after("r\t", found).screen, "input p 0.{"1".repeat(46)}…e-17 → 0")
  expect box_rows(after("r\tjj\r", found).screen)
    == ["input p", "a (? follows a guess)", "{guess} → 0"]
  expect after("\tjjx", found).state.typed_pattern == ""
}

test "an input that was never confirmed says so, and a tick that a record lacks has no rows" {
  a = """
    \{"machine":"a","players":["p","q"]}
    \{"tick":0,"confirmed":\{"p":0},"guessed":\{"q":5},"state":\{"x":0}}
    \{"tick":1,"confirmed":\{"q":7}}
    """
  b = """
    \{"machine":"b","players":["p","q"]}
    \{"tick":0,"confirmed":\{"p":0,"q":5},"state":\{"x":0}}
    """
  found = Analysis.of([record_file.parse(a), record_file.parse(b)])
  expect pane_rows(after("\t", found).screen)
    == ["first run, line 2 p=0 q=5?", "confirmed inputs p=0 q=(never)"]
  expect pane_rows(after("\tl", found).screen) == ["confirmed inputs p=(never) q=7"]
  expect pane_rows(after("\tlm", found).screen).is_empty()
  expect after("\tlm\r", found) == after("\tlm{unused_key}", found)
}
