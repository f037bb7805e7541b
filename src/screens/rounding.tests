// Rule 12: rounding long numbers, and the key r.
import /src/model
import /src/sketches { corrected, run, state_of }
import ./session { Seen, after, bottom_line, has_row, parts_of, unused_key }

test "r turns rounding on and off, and says so until the next key" {
  found = sketches.analyze(
    sketches.pair(
      [run(`{"x":16.368348697767152,"y":0.30000000000000004}`)],
      [run(`{"x":17.25049,"y":0.30000000000000004}`)],
    )
  )
  plain = after("j", found).screen
  expect has_row(plain, "» x 16.368348697767152 17.25049") and not plain.contains("≈")

  Seen { state, screen, .. } = after("jr", found)
  expect state.row == 1 and bottom_line(screen) == "Rounding is on."
  expect has_row(screen, "» x ≈16.368 ≈17.250") and has_row(screen, "y ≈0.300 ≈0.300")
  expect bottom_line(after("jr{unused_key}", found).screen) == bottom_line(plain)

  in_full = after("jr\r", found).screen
  expect in_full.contains("16.368348697767152") and in_full.contains("17.25049")

  back = after("jr\r\x1br", found).screen
  expect back.lines()[..23] == plain.lines()[..23] and bottom_line(back) == "Rounding is off."
}

test "r moves nothing and changes nothing above the panes, and a second r undoes it" {
  runs = ["1.23456", "2.34567"].map(value => List.filled(3, run(state_of(List.filled(40, value)))))
  found = sketches.analyze(sketches.pair(runs[0], runs[1]), [each("f0", "other")])
  keys = each("", "\t", "\t\t") + each("", "lm") + "j".repeat(each(0, 30))
  Seen { state: before, screen: plain, .. } = after(keys, found)
  Seen { state, screen, .. } = after("{keys}r", found)
  expect (state.tick, state.machine, state.pane, state.row)
    == (before.tick, before.machine, before.pane, before.row)
  expect screen.cut_text("\nTick ").0 == plain.cut_text("\nTick ").0
  expect after("{keys}rr{unused_key}", found).screen == plain
}

test "rounding lasts through moves and changes of patterns, and an r in a box is just a letter" {
  records = sketches.pair(
    List.filled(4, run(`{"camera":1.11111}`)),
    List.filled(4, run(`{"camera":2.22222}`)),
  )
  found = sketches.analyze(records, ["camera"])
  for (keys, sign, tick) in [
    ("r", "~", 0),
    ("rl", "~", 1),
    ("rlX\r", "»", 0),
    ("rlX\rjx\r", "~", 0),
  ] {
    Seen { state, screen, .. } = after(keys, found)
    expect state.tick == tick and has_row(screen, "{sign} camera ≈1.111 ≈2.222")
  }

  typing = after("rxr", found).state
  expect typing.typed_pattern == "r" and typing.is_rounding
  expect not after("{each("x", "X", "g", "?", "\r")}r\x1b", found).state.is_rounding
}

test "long numbers are rounded, and shorter numbers, strings and inputs aren't" {
  cases: List<(Str, Str)> = each(
    [
      ("1.0005", "≈1.001"),
      ("2.0004999", "≈2.000"),
      ("-1.0005", "≈-1.001"),
      ("99.9996", "≈100.000"),
      ("-0.0004", "≈-0.000"),
      ("1.5000", "≈1.500"),
      ("9007199254740993.12345", "≈9007199254740993.123"),
    ],
    [
      ("1.2345678e-05", "≈1.235e-05"),
      ("9.9996E+3", "≈10.000E+3"),
      ("7", "7"),
      ("1.0", "1.0"),
      ("0.125", "0.125"),
      ("1e-9", "1e-9"),
      (`"0.123456"`, `"0.123456"`),
    ],
  )
  (state, input) = (state_of(cases.map(one => one.0)), each("0", "0.123456"))
  runs = [run(state, [input])]
  screen = after("r", sketches.analyze(sketches.pair(runs, runs))).screen
  expect screen.starts_with("No divergence") and has_row(screen, "input p {input} {input}")
  for index, (_, shown) in cases { expect has_row(screen, "f{index} {shown} {shown}") }
}

test "a correction's change is rounded, but not its inputs, or the row in full" {
  guess = each("1", "0.123456")
  found = sketches.analyze(corrected("1.23456", "2.71828", guess))
  screen = after("r\t", found).screen
  expect has_row(screen, "x ≈1.235 → ≈2.718") and has_row(screen, "first run, line 1 p={guess}?")
  expect after("r\tjjj\r", found).screen.contains("1.23456 → 2.71828")
}

test "numbers that would round alike stay as written, unless they're set aside or a guess" {
  (a, b) = ("0.30000000000000004", "0.3000000000000001")
  var records = sketches.pair([run(state_of([a]))], [run(state_of([b]))])
  expect has_row(after("r", sketches.analyze(records)).screen, "» f0 {a} {b}")
  expect has_row(after("r", sketches.analyze(records, ["f0"])).screen, "~ f0 ≈0.300 ≈0.300")

  records[1].add_version(0, run(state_of([b]), ["1?"]))
  expect has_row(after("r", sketches.analyze(records)).screen, "f0 ≈0.300 ≈0.300")
}

test "the sides of a correction that would round alike stay as written, whatever is set aside" {
  (before, now, shown) = each(
    ("1.23456", "1.23457", "1.23456 → 1.23457"),
    ("1.5004", "1.500", "≈1.500 → 1.500"),
    ("null", "0.12345", "null → ≈0.123"),
  )
  found = sketches.analyze(corrected(before, now), [each("x", "y")])
  expect has_row(after("r\t", found).screen, "x {shown}")
}

test "a rounded number that's still too long is cut after its mark" {
  [a, b] =
    ["12345", "12456"].map(fraction => "{"7".repeat(70)}.{fraction}") else panic("there are two")
  screen = after("r", sketches.of_states([state_of([a]), state_of([b])])).screen
  expect has_row(screen, "» f0 ≈…{"7".repeat(25)}.123 ≈…{"7".repeat(25)}.125")

  changes = after("r\t", sketches.analyze(corrected(a, b))).screen
  expect has_row(changes, "x ≈…{"7".repeat(21)}.123 → ≈…{"7".repeat(21)}.125")
}

test "rounded or cut, a row has the model's marks, and only its equal numbers look the same" {
  seed = each(0..120)
  numbers = model.close_numbers(seed, 2 + seed % 11)
  found = sketches.of_states(numbers.map(number => state_of([number.written])))

  // Every machine has a column, of about the least width.
  size = (max(80, 30 + 16 * numbers.size), 24)
  [plain, cells] = [unused_key, "r"].map(key => {
    row = after(key, found, size).screen
        .lines()
        .map(line => parts_of(line))
        .last_where(parts => parts.has("f0"))
      else panic("the field has a row")
    copy row.last_items(numbers.size)
  }) else panic("there are two")

  for index, number in numbers {
    if number.is_rounded(numbers) {
      expect cells[index].starts_with("≈")
      expect cells[index] == "≈{try number.rounded}"
        or (number.written.size > 13 and cells[index].contains("…"))
    } else {
      expect cells[index] == plain[index] and not cells[index].contains("≈")
    }

    for other in 0..index {
      expect (cells[index] == cells[other]) == (number == numbers[other])
    }
  }
}

test "rounded or cut, the sides of a correction have the model's marks, and look different" {
  numbers = model.close_numbers(each(0..200), 2)
  found = sketches.analyze(corrected(numbers[0].written, numbers[1].written))
  rows = after("r\t", found).screen.lines().map(row => parts_of(row))
  expect rows.any(row => {
    row is ["x", before, "→", now]
      and before != now
      and [before, now].map(side => side.starts_with("≈"))
        == numbers.map(number => number.is_rounded(numbers))
  }) == (numbers[0] != numbers[1])
}
