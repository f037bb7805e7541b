// Which machines' lanes and columns are in sight.
import /src/model
import /src/sketches { run, with_x }
import ./session { Seen, after, choosing, last_words }

test "a long path doesn't hide a machine's value, or a column of the spread" {
  states =
    [7, 7, 8].map(ammo => `{"players":[{"inventory":{"primary_weapon":{"ammo":` + "{ammo}}}}]}")
  found = sketches.of_states(states)
  expect last_words(after("", found).screen, 3) == ["7", "7", "8"]
  expect last_words(after("\t\t", found).screen, 3) == ["(+0)", "0", "1"]
}

test "every column is on the screen, or is counted where a key can reach it" {
  count = each(2..8)
  path = "p".repeat(each(1, 20, 40))
  size = (each(50, 64, 80, 100, 130), 24)
  found = sketches.of_states(List.filled_by(count, index => "\{\"{path}\":{700 + index}}"))
  for index in 0..count {
    screen = choosing(index, found, size.0)
    hidden = count - screen.count(" 70")
    expect screen.contains(" {700 + index}") and screen.contains("+{hidden} more") == (hidden > 0)
  }

  expect last_words(after("\t\t", found, size).screen, 4) == ["0", "(+0)", "0", "1"]
}

test "the count of hidden columns is whole, even if every label is short" {
  count = each(5, 13, 14, 64, 104)
  records = List.filled_by(count, index => sketches.machine("m{index}", [run(with_x(0))]))
  screen = after("", sketches.analyze(records)).screen
  expect screen.contains("+{count - 4} more (m)")
}

test "the viewer opens with the odd machine's lane and value in sight" {
  var records = sketches.lettered(["c", "c", "c", "c"])
  for index, x in [0, 0, 0, 1] {
    state = `{"players":{"ann":{"x":` + "{x}}}}"
    records[index].add_version(1, run(state))
  }

  Seen { state: opened, screen, .. } = after("", sketches.analyze(records))
  expect opened.tick == 1 and opened.machine == 3
  expect screen.contains("\n▸d") and last_words(screen, 2) == ["0", "1"]
  expect after("m", sketches.analyze(records)).screen.contains("\n▸a")
}

// The machine has both a lane and a column.
fn is_in_sight(machine: Int, screen: Str) -> Bool {
  rows = screen.lines()
  title = rows.find_where(row => row.starts_with("Tick ")) else return false
  rows.any(row => row.starts_with("▸m{machine} ") or row.starts_with(" m{machine} "))
    and rows[title + 1].words().has("m{machine}")
}

test "the first machine to part from an earlier one is in sight, and is chosen only if it must be" {
  played = model.random_match(each(0..model.match_count))
  (found, size) = (played.analyze(), each((80, 24), (80, 50), (130, 24), (50, 20)))
  odd = played.parting().map(start => start.pairs.map(pair => pair.second).sorted()[0]) else 0
  Seen { state: opened, screen, .. } = after("", found, size)
  expect is_in_sight(odd, screen)

  on_first = after("M".repeat(opened.machine), found, size).screen
  expect opened.machine == if is_in_sight(odd, on_first) { 0 } else { odd }
}
