// Rule 9: the box that Enter opens can be read back exactly.
import json
import random
import /src/sketches { corrected, run, with_x }
import ./session { after, box_rows }

test "Enter shows long values in full" {
  states = [0, 1].map(first => with_x("\"{first}{"a".repeat(50)}z\""))
  expect after("j\r", sketches.of_states(states)).screen.contains("1{"a".repeat(50)}z")
}

test "Enter shows whole the inputs that differed on a tick that isn't final" {
  inputs = ["true", "false"].map(up => `{"down":false,"fire":false,"left":false,"up":` + "{up}}")
  var records = sketches.lettered(["-0", "-1"])
  for index, input in inputs { records[index].confirm(0, 0, input) }

  found = sketches.analyze(records)
  expect after("", found).screen.contains("The inputs differed at tick 0 (for p)")
  expect box_rows(after("hj\r", found).screen) == ["input p", "a", inputs[0], "b", inputs[1]]
}

// Returns the box that Enter opens on x, which has these strings on a and b.
fn in_full(a: Str, b: Str) -> List<Text> {
  records = sketches.pair([run(with_x(json.quote(a)))], [run(with_x(json.quote(b)))])
  box_rows(after("j\r", sketches.analyze(records)).screen)
}

fn board(piece: Size) -> Text { "{" ".repeat(piece)}#{" ".repeat(199 - piece)}" }

fn board_rows(piece: Size) -> List<Text> {
  ["\"{"␣".repeat(71)}", "{"␣".repeat(piece - 71)}#{"␣".repeat(142 - piece)}", "{"␣".repeat(57)}\""]
}

test "Enter shows every cell of a board of spaces, in Fields and in a correction" {
  expect in_full(board(100), board(110)) == ["x", "a"] + board_rows(100) + ["b"] + board_rows(110)

  found = sketches.analyze(corrected(json.quote(board(100)), json.quote(board(110)), guess: "0"))
  expect box_rows(after("\tjj\r", found).screen)[2..] == board_rows(100) + ["→"] + board_rows(110)
}

test "in full, one space looks different from two, wherever they fall" {
  letters = "a".repeat(each(0..150))
  rows = in_full("{letters} end", "{letters}  end")
  second = try rows.find("b")
  expect rows[2..second] != rows[second + 1..]
}

// Runs of spaces, among characters that are wide, unseen, joined or used by the box itself.
fn spaced_text(edit rng: random.Rng) -> Text {
  chars = [
    " ",
    " ",
    " ",
    "z",
    "z",
    "界",
    "␣",
    "→",
    "\"",
    "\\",
    "\t",
    "\u{a0}",
    "👍",
    "🏽",
    "🇦",
    "ा",
  ]
  List
    .filled_by(rng.below(12), _ => {
      chars[rng.below(chars.size)].repeat(1 + rng.below([1, 3, 80][rng.below(3)]))
    })
    .join("")
}

fn read_back(rows: [Text]) -> Text { rows.join("").replace("␣", " ") }

test "a path and its values can be read back exactly from the box, however wide it is" {
  var rng = random.new(u64(each(0..100)))
  (key, ours, theirs) =
    ("k.{spaced_text(edit rng)}", spaced_text(edit rng), spaced_text(edit rng) + "!")
  states = [ours, theirs].map(text => json.object().put(key, text).finish())
  var records = sketches.pair([run(states[1])], [run(states[1])])
  records[0].add_version(0, run(states[0]))
  found = sketches.analyze(records)
  size = (each(33, 80, 200), 200)

  rows = box_rows(after("j\r", found, size).screen)
  (a, b) = (try rows.find("a"), try rows.find("b"))
  expect json.try_decode<List<Text>>(read_back(rows[..a])) == [key]
  expect json.try_decode<Text>(read_back(rows[a + 1..b])) == ours
  expect json.try_decode<Text>(read_back(rows[b + 1..])) == theirs

  // A narrow screen opens with b chosen.
  to_a = "m".repeat(after("", found, size).state.machine)
  change = read_back(box_rows(after("{to_a}\tjj\r", found, size).screen))
  expect change.starts_with(read_back(rows[..a]))
  expect [" → ", "→"].any(arrow => {
    change.ends_with(read_back(rows[b + 1..]) + arrow + read_back(rows[a + 1..b]))
  })
}

test "a pile of marks that's too high for the screen is spelled out" {
  rows = in_full("क{"ा".repeat(20)}", "क{"ा".repeat(21)}")
  expect rows[2] == "\"क{"ा".repeat(13)}{`\u093e`.repeat(7)}\"" and rows[4] != rows[2]
}

test "a box that's taller than the screen scrolls to the end of its last value" {
  states = ["@", "%"].map(last => json.object().put("x", " ".repeat(1000) + last).finish())
  screen = after("j\r\x1b[6~\x1b[6~", sketches.of_states(states), (each(60, 80), 24)).screen
  expect read_back(box_rows(screen)).ends_with("m1\"{" ".repeat(1000)}%\"")
}
