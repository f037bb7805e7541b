import json
import random
import ./demo
import ./record { Record, Version }
import ./sketches { analyzed, corrected, run, with_x }
import ./screens/session { Seen, after, box_rows, down, end, has_row, home, right, unused_key }

test "it opens at the parting, and the keys move along the timeline" {
  found = demo.sample()
  for (keys, tick) in [
    ("", 137),
    (right, 138),
    ("hh", 135),
    ("[", 103),
    (end, 239),
    ("]]d", 137),
    ("NN", 126),
  ] {
    expect after(keys, found).state.tick == tick
  }
}

test "Home goes to the first tick, k goes up, and d says if there's nowhere to go" {
  found = analyzed(["-000", "-000"])
  expect after("{end}{home}", found).state.tick == 1 and after("jjk", found).state.row == 1
  expect after("d", found).screen.contains("There's no lasting difference.")
  expect after("\t\t", found).screen.contains("Tick 1: there's no lasting difference")
}

test "a jump with nowhere to go says so, until the next key" {
  found = demo.sample()
  expect after("S", found).screen.contains("There's no earlier spread to a new field.")
  expect not after("Sl", found).screen.contains("There's no")
}

test "Tab goes through the panes, and m through the machines" {
  found = demo.sample()
  expect after("", found).screen.contains("» karts.ann.speed")
  expect after("\tm", found).screen.contains("bo-mac (? follows a guess)")
  expect after("\tM", found).screen.contains("cy-deck (? follows a guess)")
  expect after("\t\t", found).screen.contains("first differs")
  expect after("\t\t\t", found) == after(unused_key, found)
}

test "Enter goes from a field of the spread to where it first differs" {
  found = demo.sample()
  key = each("j", down)
  for index, reach in found.spread {
    Seen { state, screen, .. } = after("\t\t" + key.repeat(index) + "\r", found)
    expect state.tick == reach.first and screen.contains("» {reach.path}")
  }
}

test "g goes to a tick, if the match has it" {
  found = demo.sample()
  expect after("g127\r", found).screen.contains("Tick 127: missing from a record")
  Seen { state, screen, .. } = after("g{each("240", "-1", "x", "", "9".repeat(30))}\r", found)
  expect state.tick == 137 and screen.contains("The ticks run from 0 to 239.")
}

test "an input's change is cut and shown in full as a field's is, but isn't rounded or set aside" {
  guess = "0.{"1".repeat(55)}e-17"
  found = sketches.analyze(corrected("0", "0", guess), [each("*", "p", "input")])
  expect has_row(after("r\t", found).screen, "input p 0.{"1".repeat(46)}…e-17 → 0")
  expect box_rows(after("r\tjj\r", found).screen)
    == ["input p", "a (? follows a guess)", "{guess} → 0"]
  expect after("\tjjx", found).state.typed_pattern == ""
}

fn buttons(jumps: Bool) -> Text {
  `{"down":false,"fire":false,"jump":` + "{jumps}" + `,"left":false,"right":false,"up":false}`
}

fn run_with_buttons(q_jumps: Bool, is_guessed: Bool, x: Int) -> Version {
  run(with_x(x), [buttons(false), buttons(q_jumps) + if is_guessed { "?" } else { "" }])
}

// Returns the rows of Corrections, with just the label of each that lists inputs.
fn corrections_on(screen: Str) -> List<Text> {
  pane = screen.cut_text("(? follows a guess)").1 else panic("Corrections is open")
  pane.cut_text("←→").0
    .lines()
    .map(row => row.cut_text("p=").0.words().list().join(" "))
    .filter(row => not row.is_empty())
}

test "Corrections names the button that a guess had wrong" {
  [a, b] = sketches.pair(
    [run_with_buttons(false, true, 0)],
    [run_with_buttons(true, false, 1)],
    ["p", "q"],
  ) else panic("there are two")

  (first, redo, confirmed) = ("first run, line 1", "redo 1, line 1", "confirmed inputs")
  jump = "input q.jump false → true"
  var redone = a, told = a, unchanged = a
  redone.add_version(0, run_with_buttons(true, false, 1))
  told.confirm(0, 1, buttons(true))
  unchanged.add_version(0, run_with_buttons(false, false, 0))

  panes = [redone, told, unchanged].map(
    own => corrections_on(after("\t", sketches.analyze([own, b])).screen)
  )
  expect panes[0] == [first, redo, jump, "x 0 → 1", confirmed]
  expect panes[1] == [first, confirmed, jump]
  expect panes[2] == [first, redo, confirmed]
}

test "the help fits on a small terminal, and Esc closes it" {
  found = demo.sample()
  screen = after("?", found).screen
  expect screen.contains("first, last tick") and screen.contains("no room to stack them")
  expect screen.contains("D  next parting   g  go to tick")
  expect screen.contains("its rows   r  round floats, marked ≈")
  expect screen.contains("like --ignore     X  list, remove")
    and screen.contains("[*] any position")
  expect after("?\x1b", found) == after(unused_key, found)
}

test "Enter shows long values in full" {
  states = [0, 1].map(first => with_x("\"{first}{"a".repeat(50)}z\""))
  expect after("j\r", sketches.of_states(states)).screen.contains("1{"a".repeat(50)}z")
}

// Returns the box that Enter opens on x, which has these strings on a and b.
fn in_full(a: Str, b: Str) -> List<Text> {
  records = sketches.pair([run(with_x(json.quote(a)))], [run(with_x(json.quote(b)))])
  box_rows(after("j\r", sketches.analyze(records)).screen)
}

fn board(piece: Size) -> Text { "{" ".repeat(piece)}#{" ".repeat(199 - piece)}" }

fn board_rows(piece: Size) -> List<Text> {
  ["\"{"␣".repeat(71)}", "{"␣".repeat(piece - 71)}#{"␣".repeat(142 - piece)}", "{"␣".repeat(57)}\""]
}

test "Enter shows every cell of a board of spaces, in Fields and in a correction" {
  expect in_full(board(100), board(110)) == ["x", "a"] + board_rows(100) + ["b"] + board_rows(110)

  found = sketches.analyze(corrected(json.quote(board(100)), json.quote(board(110)), guess: "0"))
  expect box_rows(after("\tjj\r", found).screen)[2..] == board_rows(100) + ["→"] + board_rows(110)
}

test "in full, one space looks different from two, wherever they fall" {
  letters = "a".repeat(each(0..150))
  rows = in_full("{letters} end", "{letters}  end")
  second = try rows.find("b")
  expect rows[2..second] != rows[second + 1..]
}

// Runs of spaces, among characters that are wide, unseen, joined or used by the box itself.
fn spaced_text(edit rng: random.Rng) -> Text {
  chars = [
    " ",
    " ",
    " ",
    "z",
    "z",
    "界",
    "␣",
    "→",
    "\"",
    "\\",
    "\t",
    "\u{a0}",
    "👍",
    "🏽",
    "🇦",
    "ा",
  ]
  List
    .filled_by(rng.below(12), _ => {
      chars[rng.below(chars.size)].repeat(1 + rng.below([1, 3, 80][rng.below(3)]))
    })
    .join("")
}

fn read_back(rows: [Text]) -> Text { rows.join("").replace("␣", " ") }

test "a path and its values can be read back exactly from the box, however wide it is" {
  var rng = random.new(u64(each(0..100)))
  (key, ours, theirs) =
    ("k.{spaced_text(edit rng)}", spaced_text(edit rng), spaced_text(edit rng) + "!")
  states = [ours, theirs].map(text => json.object().put(key, text).finish())
  var records = sketches.pair([run(states[1])], [run(states[1])])
  records[0].add_version(0, run(states[0]))
  found = sketches.analyze(records)
  size = (each(33, 80, 200), 200)

  rows = box_rows(after("j\r", found, size).screen)
  (a, b) = (try rows.find("a"), try rows.find("b"))
  expect json.try_decode<List<Text>>(read_back(rows[..a])) == [key]
  expect json.try_decode<Text>(read_back(rows[a + 1..b])) == ours
  expect json.try_decode<Text>(read_back(rows[b + 1..])) == theirs

  // A narrow screen opens with b chosen.
  to_a = "m".repeat(after("", found, size).state.machine)
  change = read_back(box_rows(after("{to_a}\tjj\r", found, size).screen))
  expect change.starts_with(read_back(rows[..a]))
  expect [" → ", "→"].any(arrow => {
    change.ends_with(read_back(rows[b + 1..]) + arrow + read_back(rows[a + 1..b]))
  })
}

test "a pile of marks that's too high for the screen is spelled out" {
  rows = in_full("क{"ा".repeat(20)}", "क{"ा".repeat(21)}")
  expect rows[2] == "\"क{"ा".repeat(13)}{`\u093e`.repeat(7)}\"" and rows[4] != rows[2]
}

test "a box that's taller than the screen scrolls to the end of its last value" {
  states = ["@", "%"].map(last => json.object().put("x", " ".repeat(1000) + last).finish())
  screen = after("j\r\x1b[6~\x1b[6~", sketches.of_states(states), (each(60, 80), 24)).screen
  expect read_back(box_rows(screen)).ends_with("m1\"{" ".repeat(1000)}%\"")
}

type Shape = parted | agreed | one_empty | crowded | far_apart

fn records_shaped(shape: Shape) -> List<Record> {
  var records = match shape {
    :parted | :far_apart => sketches.records(["0c-0000", "0?!ci11"])
    :agreed => sketches.records(["0", "0"])
    :one_empty => sketches.records(["", "c0"])
    :crowded => sketches.records(List.filled_by(30, index => if index == 29 { "c1" } else { "c0" }))
  }

  if shape == :far_apart { records[0].add_version(Size.largest(), run(with_x(0))) }

  records
}

type Picks = List<u8> where it.size <= 20

test "no keys or screen size can lose the cursor" (
  shape: Shape,
  picks: Picks,
  columns: u8,
  rows: u8,
) {
  choices = [
    "h",
    "l",
    "[",
    "]",
    "d",
    "s",
    "S",
    "c",
    "C",
    "n",
    "N",
    "m",
    "M",
    "j",
    "k",
    "\t",
    "\r",
    "g",
    "3",
    "?",
    "x",
    "X",
    "r",
    end,
    "\x1b[6~",
  ]
  found = sketches.analyze(records_shaped(shape))
  keys = picks.map(pick => choices[pick % choices.size]).join("")
  state = after(keys, found, (columns % 100, rows % 40)).state
  expect found.timeline.first() <= state.tick <= found.timeline.last()
}
