// Rule 3: no difference in a character is too small to see.
import json
import unicode
import ./details { Row }
import ./dialogs
import ./record { Record }
import ./sheet_view
import ./sketches { run, with_x }

// What a reader can make out of some text in a terminal.
fn look(text: Str) -> Text {
  var seen = ""
  for char in unicode.nfc(text).chars {
    if unicode.is_default_ignorable(char) { continue }
    seen.push_char(
      if char.is_unsafe_to_print() { '?' } else if char.is_space() { ' ' } else { char }
    )
  }

  seen
}

// Pairs of different strings that look alike, from each character of the planes that are in use.
fn lookalikes() -> List<(Text, Text)> {
  var pairs = List<(Text, Text)>()
  for plane in [0, 1, 2, 14] {
    for offset in 0..0x10000 {
      char = Char.of(u32(plane * 0x10000 + offset)) else continue
      (whole, split) = ("a{char}", unicode.nfd("a{char}"))
      if look(whole) != whole { pairs.push((whole, look(whole))) }
      if split != whole { pairs.push((whole, split)) }
    }
  }

  pairs
}

// The row's two values look different in its pane, and in full.
fn expect_told_apart(row: Row) {
  for texts in [sheet_view.in_pane(row), dialogs.in_full(row)] {
    [first, second] =
      look(texts.join(details.arrow)).split_text(details.arrow) else panic("the row has two values")
    expect first != second
  }
}

test "values and names that differ never look alike, whatever their characters" {
  pairs = lookalikes()
  expect pairs.size > 10_000
  for (first, second) in pairs {
    states = [first, second].map(text => json.object().put("x", text).put(text, 0).finish())
    rows = details.fields(sketches.of_states(states), 0).rows
    expect_told_apart(try rows.first_where(row => row.label == "x"))
    expect Set.of(rows.map(row => look(row.label))).size == rows.size

    var machine = Record("m", ["ann"])
    for text in [first, second] { machine.add_version(0, run(with_x(json.quote(text)))) }
    expect_told_apart(details.corrections(machine, 0).rows[2])
  }
}
