// Rule 13: the rows of Corrections.
import /src/record { Version }
import /src/sketches { corrected, run, with_x }
import ./session { after, box_rows, has_row }

fn buttons(jumps: Bool) -> Text {
  `{"down":false,"fire":false,"jump":` + "{jumps}" + `,"left":false,"right":false,"up":false}`
}

fn run_with_buttons(q_jumps: Bool, is_guessed: Bool, x: Int) -> Version {
  run(with_x(x), [buttons(false), buttons(q_jumps) + if is_guessed { "?" } else { "" }])
}

// Returns the rows of Corrections, with just the label of each that lists inputs.
fn corrections_on(screen: Str) -> List<Text> {
  pane = screen.cut_text("(? follows a guess)").1 else panic("Corrections is open")
  pane.cut_text("←→").0
    .lines()
    .map(row => row.cut_text("p=").0.words().list().join(" "))
    .filter(row => not row.is_empty())
}

test "Corrections names the button that a guess had wrong" {
  [a, b] = sketches.pair(
    [run_with_buttons(false, true, 0)],
    [run_with_buttons(true, false, 1)],
    ["p", "q"],
  ) else panic("there are two")

  (first, redo, confirmed) = ("first run, line 1", "redo 1, line 1", "confirmed inputs")
  jump = "input q.jump false → true"
  var redone = a, told = a, unchanged = a
  redone.add_version(0, run_with_buttons(true, false, 1))
  told.confirm(0, 1, buttons(true))
  unchanged.add_version(0, run_with_buttons(false, false, 0))

  panes = [redone, told, unchanged].map(
    own => corrections_on(after("\t", sketches.analyze([own, b])).screen)
  )
  expect panes[0] == [first, redo, jump, "x 0 → 1", confirmed]
  expect panes[1] == [first, confirmed, jump]
  expect panes[2] == [first, redo, confirmed]
}

test "an input's change is cut and shown in full as a field's is, but isn't rounded or set aside" {
  guess = "0.{"1".repeat(55)}e-17"
  found = sketches.analyze(corrected("0", "0", guess), [each("*", "p", "input")])
  expect has_row(after("r\t", found).screen, "input p 0.{"1".repeat(46)}…e-17 → 0")
  expect box_rows(after("r\tjj\r", found).screen)
    == ["input p", "a (? follows a guess)", "{guess} → 0"]
  expect after("\tjjx", found).state.typed_pattern == ""
}
