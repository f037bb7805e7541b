import json
import random
import ./demo
import ./model
import ./record { Record, Version }
import ./sketches { analyzed, corrected, run, state_of, with_x }
import ./screens/session {
  Seen, after, bottom_line, box_rows, clear_box, down, end, has_row, home, parts_of, right,
  top_lines, unused_key,
}

test "it opens at the parting, and the keys move along the timeline" {
  found = demo.sample()
  for (keys, tick) in [
    ("", 137),
    (right, 138),
    ("hh", 135),
    ("[", 103),
    (end, 239),
    ("]]d", 137),
    ("NN", 126),
  ] {
    expect after(keys, found).state.tick == tick
  }
}

test "Home goes to the first tick, k goes up, and d says if there's nowhere to go" {
  found = analyzed(["-000", "-000"])
  expect after("{end}{home}", found).state.tick == 1 and after("jjk", found).state.row == 1
  expect after("d", found).screen.contains("There's no lasting difference.")
  expect after("\t\t", found).screen.contains("Tick 1: there's no lasting difference")
}

test "causes, guesses and later partings go by the fields that aren't set aside" {
  records = sketches.with_cameras([
    "0".repeat(31),
    "0".repeat(19) + "g" + "1".repeat(11),
    "0".repeat(25) + "2".repeat(6),
  ])
  expect sketches.analyze(records).partings is [only] and only.tick == 0 and only.pairs.size == 3

  found = sketches.analyze(records, ["camera"])
  screen = after("", found).screen
  expect top_lines(screen) == [
    "Worlds may have parted at tick 20, after a guess that was never redone",
    "Machines: a ≠ b, b ≠ c",
    "The guess was at tick 19, by b (for p)",
  ]
  expect screen.contains("at tick 25 (press D), a ≠ c parted")
    and after("D", found).state.tick == 25
  expect screen.contains("\nSet aside: camera")
    and screen.contains("\n▸a")
    and screen.contains("\n» hp")
}

test "a jump with nowhere to go says so, until the next key" {
  found = demo.sample()
  expect after("S", found).screen.contains("There's no earlier spread to a new field.")
  expect not after("Sl", found).screen.contains("There's no")
}

test "Tab goes through the panes, and m through the machines" {
  found = demo.sample()
  expect after("", found).screen.contains("» karts.ann.speed")
  expect after("\tm", found).screen.contains("bo-mac (? follows a guess)")
  expect after("\tM", found).screen.contains("cy-deck (? follows a guess)")
  expect after("\t\t", found).screen.contains("first differs")
  expect after("\t\t\t", found) == after(unused_key, found)
}

test "Enter goes from a field of the spread to where it first differs" {
  found = demo.sample()
  key = each("j", down)
  for index, reach in found.spread {
    Seen { state, screen, .. } = after("\t\t" + key.repeat(index) + "\r", found)
    expect state.tick == reach.first and screen.contains("» {reach.path}")
  }
}

test "g goes to a tick, if the match has it" {
  found = demo.sample()
  expect after("g127\r", found).screen.contains("Tick 127: missing from a record")
  Seen { state, screen, .. } = after("g{each("240", "-1", "x", "", "9".repeat(30))}\r", found)
  expect state.tick == 137 and screen.contains("The ticks run from 0 to 239.")
}

test "x and Enter set aside the field of the chosen row, and x and Esc change nothing" {
  found = sketches.camera_match([])
  expect after("jx\x1b", found).screen == after("j", found).screen

  Seen { state, screen, .. } = after("jx\r", found)
  expect state.tick == 20 and screen == after("", sketches.camera_match(["camera.x"])).screen
  expect screen.lines().any(line => line.words().list() == ["~", "camera.x", "1", "2"])
}

test "the box starts with the full path on a field's row in Fields or Spread, and otherwise empty" {
  path = "{"k".repeat(100)}[\"a.b\"]"
  var records = sketches.records(["c", "0"])
  state = "\{\"{"k".repeat(100)}\":\{\"a.b\":1},\"x\":0}"
  records[0].add_version(0, run(state))
  for (keys, typed) in [
    ("", ""),
    ("j", path[..]),
    ("jj", ""),
    ("jjj", "x"),
    ("\tjj", ""),
    ("\t\t", path[..]),
    ("\t\tx\r", ""),
  ] {
    opened = after("{keys}x", sketches.analyze(records)).state
    expect opened.dialog == :add_pattern and opened.typed_pattern == typed
  }
}

test "a q in the box is just a letter" {
  state = after("jjxq", sketches.camera_match([])).state
  expect state.dialog == :add_pattern and state.typed_pattern == "q"
}

test "a malformed pattern leaves the box open, saying why, and the answers as they were" {
  found = sketches.camera_match(["camera"])
  keys = "lx{each("a..b", "cam*", "shots[", "shots[-1]", "")}\r"
  Seen { state, screen, .. } = after(keys, found)
  expect state.dialog == :add_pattern and screen.contains("That's malformed: ")
  expect after("{keys}\x1b", found).screen == after("l", found).screen
  expect after("{keys}\x1bx", found).screen == after("lx", found).screen
  expect after("{keys}{clear_box}hp\r", found).screen
    == after("", sketches.camera_match(["hp", "camera"])).screen
}

test "repeating a pattern changes nothing" {
  found = sketches.camera_match(["camera"])
  expect after("lmx{each("camera", `["camera"]`)}\r", found).screen == after("lm", found).screen
}

test "after patterns are added, any pane is as if the viewer had opened with them" {
  played = model.random_match(2 * each(0..40) + 1)
  tabs = "\t".repeat(each(0..3))
  typed = played.patterns.map(text => "x{clear_box}{text}\r").join("")
  plain = model.Match { ..played, patterns: [] }.analyze()
  expect after("{tabs}mlj{typed}{unused_key}", plain).screen == after(tabs, played.analyze()).screen
}

test "X and Enter remove the only pattern, however it was given" {
  plain = sketches.camera_match([])
  expect after("jx\rX\r", plain).screen == after("", plain).screen
  expect after("X\r", sketches.camera_match(["camera", "camera"])).screen == after("", plain).screen
  expect after("X", plain).screen.contains("There are none")
  expect after("lX\r", plain).screen == after("l", plain).screen
}

test "X marks the patterns that cover nothing, the arrows choose one, and Esc closes the list" {
  found = sketches.camera_match(["hp", "cam", "camera"])
  screen = after("X", found).screen
  expect screen.contains("cam  (covers nothing)") and screen.count("(covers nothing)") == 1
  expect after("lX{down}\x1b", found).screen == after("l", found).screen

  cases: List<(Text, List<Str>)> = [
    ("\r", ["camera", "hp"]),
    ("{down}{down}\x1b[A\r", ["cam", "hp"]),
    ("{down}{down}{down}\r", ["cam", "camera"]),
    ("{down}{down}\r\r", ["cam"]),
  ]
  for (keys, left) in cases {
    expect after("X{keys}\x1b", found).screen == after("", sketches.camera_match(left)).screen
  }
}

test "a long list of long patterns scrolls, and keeps its marks" {
  patterns = List.filled_by(40, index => "{"p".repeat(100)}{index + 10}")
  found = sketches.camera_match(patterns.map(text => text[..]))
  expect after("X{down.repeat(39)}", found).screen.contains("p49  (covers nothing)")
}

test "r turns rounding on and off, and says so until the next key" {
  found = sketches.analyze(
    sketches.pair(
      [run(`{"x":16.368348697767152,"y":0.30000000000000004}`)],
      [run(`{"x":17.25049,"y":0.30000000000000004}`)],
    )
  )
  plain = after("j", found).screen
  expect has_row(plain, "» x 16.368348697767152 17.25049") and not plain.contains("≈")

  Seen { state, screen, .. } = after("jr", found)
  expect state.row == 1 and bottom_line(screen) == "Rounding is on."
  expect has_row(screen, "» x ≈16.368 ≈17.250") and has_row(screen, "y ≈0.300 ≈0.300")
  expect bottom_line(after("jr{unused_key}", found).screen) == bottom_line(plain)

  in_full = after("jr\r", found).screen
  expect in_full.contains("16.368348697767152") and in_full.contains("17.25049")

  back = after("jr\r\x1br", found).screen
  expect back.lines()[..23] == plain.lines()[..23] and bottom_line(back) == "Rounding is off."
}

test "long numbers are rounded, and shorter numbers, strings and inputs aren't" {
  cases: List<(Str, Str)> = each(
    [
      ("1.0005", "≈1.001"),
      ("2.0004999", "≈2.000"),
      ("-1.0005", "≈-1.001"),
      ("99.9996", "≈100.000"),
      ("-0.0004", "≈-0.000"),
      ("1.5000", "≈1.500"),
      ("9007199254740993.12345", "≈9007199254740993.123"),
    ],
    [
      ("1.2345678e-05", "≈1.235e-05"),
      ("9.9996E+3", "≈10.000E+3"),
      ("7", "7"),
      ("1.0", "1.0"),
      ("0.125", "0.125"),
      ("1e-9", "1e-9"),
      (`"0.123456"`, `"0.123456"`),
    ],
  )
  (state, input) = (state_of(cases.map(one => one.0)), each("0", "0.123456"))
  runs = [run(state, [input])]
  screen = after("r", sketches.analyze(sketches.pair(runs, runs))).screen
  expect screen.starts_with("No divergence") and has_row(screen, "input p {input} {input}")
  for index, (_, shown) in cases { expect has_row(screen, "f{index} {shown} {shown}") }
}

test "a correction's change is rounded, but not its inputs, or the row in full" {
  guess = each("1", "0.123456")
  found = sketches.analyze(corrected("1.23456", "2.71828", guess))
  screen = after("r\t", found).screen
  expect has_row(screen, "x ≈1.235 → ≈2.718") and has_row(screen, "first run, line 1 p={guess}?")
  expect after("r\tjjj\r", found).screen.contains("1.23456 → 2.71828")
}

test "an input's change is cut and shown in full as a field's is, but isn't rounded or set aside" {
  guess = "0.{"1".repeat(55)}e-17"
  found = sketches.analyze(corrected("0", "0", guess), [each("*", "p", "input")])
  expect has_row(after("r\t", found).screen, "input p 0.{"1".repeat(46)}…e-17 → 0")
  expect box_rows(after("r\tjj\r", found).screen)
    == ["input p", "a (? follows a guess)", "{guess} → 0"]
  expect after("\tjjx", found).state.typed_pattern == ""
}

fn buttons(jumps: Bool) -> Text {
  `{"down":false,"fire":false,"jump":` + "{jumps}" + `,"left":false,"right":false,"up":false}`
}

fn run_with_buttons(q_jumps: Bool, is_guessed: Bool, x: Int) -> Version {
  run(with_x(x), [buttons(false), buttons(q_jumps) + if is_guessed { "?" } else { "" }])
}

// Returns the rows of Corrections, with just the label of each that lists inputs.
fn corrections_on(screen: Str) -> List<Text> {
  pane = screen.cut_text("(? follows a guess)").1 else panic("Corrections is open")
  pane.cut_text("←→").0
    .lines()
    .map(row => row.cut_text("p=").0.words().list().join(" "))
    .filter(row => not row.is_empty())
}

test "Corrections names the button that a guess had wrong" {
  [a, b] = sketches.pair(
    [run_with_buttons(false, true, 0)],
    [run_with_buttons(true, false, 1)],
    ["p", "q"],
  ) else panic("there are two")

  (first, redo, confirmed) = ("first run, line 1", "redo 1, line 1", "confirmed inputs")
  jump = "input q.jump false → true"
  var redone = a, told = a, unchanged = a
  redone.add_version(0, run_with_buttons(true, false, 1))
  told.confirm(0, 1, buttons(true))
  unchanged.add_version(0, run_with_buttons(false, false, 0))

  panes = [redone, told, unchanged].map(
    own => corrections_on(after("\t", sketches.analyze([own, b])).screen)
  )
  expect panes[0] == [first, redo, jump, "x 0 → 1", confirmed]
  expect panes[1] == [first, confirmed, jump]
  expect panes[2] == [first, redo, confirmed]
}

test "rounding lasts through moves and changes of patterns, and an r in a box is just a letter" {
  records = sketches.pair(
    List.filled(4, run(`{"camera":1.11111}`)),
    List.filled(4, run(`{"camera":2.22222}`)),
  )
  found = sketches.analyze(records, ["camera"])
  for (keys, sign, tick) in [
    ("r", "~", 0),
    ("rl", "~", 1),
    ("rlX\r", "»", 0),
    ("rlX\rjx\r", "~", 0),
  ] {
    Seen { state, screen, .. } = after(keys, found)
    expect state.tick == tick and has_row(screen, "{sign} camera ≈1.111 ≈2.222")
  }

  typing = after("rxr", found).state
  expect typing.typed_pattern == "r" and typing.is_rounding
  expect not after("{each("x", "X", "g", "?", "\r")}r\x1b", found).state.is_rounding
}

test "numbers that would round alike stay as written, unless they're set aside or a guess" {
  (a, b) = ("0.30000000000000004", "0.3000000000000001")
  var records = sketches.pair([run(state_of([a]))], [run(state_of([b]))])
  expect has_row(after("r", sketches.analyze(records)).screen, "» f0 {a} {b}")
  expect has_row(after("r", sketches.analyze(records, ["f0"])).screen, "~ f0 ≈0.300 ≈0.300")

  records[1].add_version(0, run(state_of([b]), ["1?"]))
  expect has_row(after("r", sketches.analyze(records)).screen, "f0 ≈0.300 ≈0.300")
}

test "the sides of a correction that would round alike stay as written, whatever is set aside" {
  (before, now, shown) = each(
    ("1.23456", "1.23457", "1.23456 → 1.23457"),
    ("1.5004", "1.500", "≈1.500 → 1.500"),
    ("null", "0.12345", "null → ≈0.123"),
  )
  found = sketches.analyze(corrected(before, now), [each("x", "y")])
  expect has_row(after("r\t", found).screen, "x {shown}")
}

test "a rounded number that's still too long is cut after its mark" {
  [a, b] =
    ["12345", "12456"].map(fraction => "{"7".repeat(70)}.{fraction}") else panic("there are two")
  screen = after("r", sketches.of_states([state_of([a]), state_of([b])])).screen
  expect has_row(screen, "» f0 ≈…{"7".repeat(25)}.123 ≈…{"7".repeat(25)}.125")

  changes = after("r\t", sketches.analyze(corrected(a, b))).screen
  expect has_row(changes, "x ≈…{"7".repeat(21)}.123 → ≈…{"7".repeat(21)}.125")
}

test "rounded or cut, a row has the model's marks, and only its equal numbers look the same" {
  seed = each(0..120)
  numbers = model.close_numbers(seed, 2 + seed % 11)
  found = sketches.of_states(numbers.map(number => state_of([number.written])))

  // Every machine has a column, of about the least width.
  size = (max(80, 30 + 16 * numbers.size), 24)
  [plain, cells] = [unused_key, "r"].map(key => {
    row = after(key, found, size).screen
        .lines()
        .map(line => parts_of(line))
        .last_where(parts => parts.has("f0"))
      else panic("the field has a row")
    copy row.last_items(numbers.size)
  }) else panic("there are two")

  for index, number in numbers {
    if number.is_rounded(numbers) {
      expect cells[index].starts_with("≈")
      expect cells[index] == "≈{try number.rounded}"
        or (number.written.size > 13 and cells[index].contains("…"))
    } else {
      expect cells[index] == plain[index] and not cells[index].contains("≈")
    }

    for other in 0..index {
      expect (cells[index] == cells[other]) == (number == numbers[other])
    }
  }
}

test "rounded or cut, the sides of a correction have the model's marks, and look different" {
  numbers = model.close_numbers(each(0..200), 2)
  found = sketches.analyze(corrected(numbers[0].written, numbers[1].written))
  rows = after("r\t", found).screen.lines().map(row => parts_of(row))
  expect rows.any(row => {
    row is ["x", before, "→", now]
      and before != now
      and [before, now].map(side => side.starts_with("≈"))
        == numbers.map(number => number.is_rounded(numbers))
  }) == (numbers[0] != numbers[1])
}

test "r moves nothing and changes nothing above the panes, and a second r undoes it" {
  runs = ["1.23456", "2.34567"].map(value => List.filled(3, run(state_of(List.filled(40, value)))))
  found = sketches.analyze(sketches.pair(runs[0], runs[1]), [each("f0", "other")])
  keys = each("", "\t", "\t\t") + each("", "lm") + "j".repeat(each(0, 30))
  Seen { state: before, screen: plain, .. } = after(keys, found)
  Seen { state, screen, .. } = after("{keys}r", found)
  expect (state.tick, state.machine, state.pane, state.row)
    == (before.tick, before.machine, before.pane, before.row)
  expect screen.cut_text("\nTick ").0 == plain.cut_text("\nTick ").0
  expect after("{keys}rr{unused_key}", found).screen == plain
}

test "the help fits on a small terminal, and Esc closes it" {
  found = demo.sample()
  screen = after("?", found).screen
  expect screen.contains("first, last tick") and screen.contains("no room to stack them")
  expect screen.contains("D  next parting   g  go to tick")
  expect screen.contains("its rows   r  round floats, marked ≈")
  expect screen.contains("like --ignore     X  list, remove")
    and screen.contains("[*] any position")
  expect after("?\x1b", found) == after(unused_key, found)
}

test "Enter shows long values in full" {
  states = [0, 1].map(first => with_x("\"{first}{"a".repeat(50)}z\""))
  expect after("j\r", sketches.of_states(states)).screen.contains("1{"a".repeat(50)}z")
}

// Returns the box that Enter opens on x, which has these strings on a and b.
fn in_full(a: Str, b: Str) -> List<Text> {
  records = sketches.pair([run(with_x(json.quote(a)))], [run(with_x(json.quote(b)))])
  box_rows(after("j\r", sketches.analyze(records)).screen)
}

fn board(piece: Size) -> Text { "{" ".repeat(piece)}#{" ".repeat(199 - piece)}" }

fn board_rows(piece: Size) -> List<Text> {
  ["\"{"␣".repeat(71)}", "{"␣".repeat(piece - 71)}#{"␣".repeat(142 - piece)}", "{"␣".repeat(57)}\""]
}

test "Enter shows every cell of a board of spaces, in Fields and in a correction" {
  expect in_full(board(100), board(110)) == ["x", "a"] + board_rows(100) + ["b"] + board_rows(110)

  found = sketches.analyze(corrected(json.quote(board(100)), json.quote(board(110)), guess: "0"))
  expect box_rows(after("\tjj\r", found).screen)[2..] == board_rows(100) + ["→"] + board_rows(110)
}

test "in full, one space looks different from two, wherever they fall" {
  letters = "a".repeat(each(0..150))
  rows = in_full("{letters} end", "{letters}  end")
  second = try rows.find("b")
  expect rows[2..second] != rows[second + 1..]
}

// Runs of spaces, among characters that are wide, unseen, joined or used by the box itself.
fn spaced_text(edit rng: random.Rng) -> Text {
  chars = [
    " ",
    " ",
    " ",
    "z",
    "z",
    "界",
    "␣",
    "→",
    "\"",
    "\\",
    "\t",
    "\u{a0}",
    "👍",
    "🏽",
    "🇦",
    "ा",
  ]
  List
    .filled_by(rng.below(12), _ => {
      chars[rng.below(chars.size)].repeat(1 + rng.below([1, 3, 80][rng.below(3)]))
    })
    .join("")
}

fn read_back(rows: [Text]) -> Text { rows.join("").replace("␣", " ") }

test "a path and its values can be read back exactly from the box, however wide it is" {
  var rng = random.new(u64(each(0..100)))
  (key, ours, theirs) =
    ("k.{spaced_text(edit rng)}", spaced_text(edit rng), spaced_text(edit rng) + "!")
  states = [ours, theirs].map(text => json.object().put(key, text).finish())
  var records = sketches.pair([run(states[1])], [run(states[1])])
  records[0].add_version(0, run(states[0]))
  found = sketches.analyze(records)
  size = (each(33, 80, 200), 200)

  rows = box_rows(after("j\r", found, size).screen)
  (a, b) = (try rows.find("a"), try rows.find("b"))
  expect json.try_decode<List<Text>>(read_back(rows[..a])) == [key]
  expect json.try_decode<Text>(read_back(rows[a + 1..b])) == ours
  expect json.try_decode<Text>(read_back(rows[b + 1..])) == theirs

  // A narrow screen opens with b chosen.
  to_a = "m".repeat(after("", found, size).state.machine)
  change = read_back(box_rows(after("{to_a}\tjj\r", found, size).screen))
  expect change.starts_with(read_back(rows[..a]))
  expect [" → ", "→"].any(arrow => {
    change.ends_with(read_back(rows[b + 1..]) + arrow + read_back(rows[a + 1..b]))
  })
}

test "a pile of marks that's too high for the screen is spelled out" {
  rows = in_full("क{"ा".repeat(20)}", "क{"ा".repeat(21)}")
  expect rows[2] == "\"क{"ा".repeat(13)}{`\u093e`.repeat(7)}\"" and rows[4] != rows[2]
}

test "a box that's taller than the screen scrolls to the end of its last value" {
  states = ["@", "%"].map(last => json.object().put("x", " ".repeat(1000) + last).finish())
  screen = after("j\r\x1b[6~\x1b[6~", sketches.of_states(states), (each(60, 80), 24)).screen
  expect read_back(box_rows(screen)).ends_with("m1\"{" ".repeat(1000)}%\"")
}

type Shape = parted | agreed | one_empty | crowded | far_apart

fn records_shaped(shape: Shape) -> List<Record> {
  var records = match shape {
    :parted | :far_apart => sketches.records(["0c-0000", "0?!ci11"])
    :agreed => sketches.records(["0", "0"])
    :one_empty => sketches.records(["", "c0"])
    :crowded => sketches.records(List.filled_by(30, index => if index == 29 { "c1" } else { "c0" }))
  }

  if shape == :far_apart { records[0].add_version(Size.largest(), run(with_x(0))) }

  records
}

type Picks = List<u8> where it.size <= 20

test "no keys or screen size can lose the cursor" (
  shape: Shape,
  picks: Picks,
  columns: u8,
  rows: u8,
) {
  choices = [
    "h",
    "l",
    "[",
    "]",
    "d",
    "s",
    "S",
    "c",
    "C",
    "n",
    "N",
    "m",
    "M",
    "j",
    "k",
    "\t",
    "\r",
    "g",
    "3",
    "?",
    "x",
    "X",
    "r",
    end,
    "\x1b[6~",
  ]
  found = sketches.analyze(records_shaped(shape))
  keys = picks.map(pick => choices[pick % choices.size]).join("")
  state = after(keys, found, (columns % 100, rows % 40)).state
  expect found.timeline.first() <= state.tick <= found.timeline.last()
}
