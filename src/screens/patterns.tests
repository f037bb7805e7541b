// Rules 10 and 11: setting fields aside, and the keys x and X.
import /src/model
import /src/sketches { run }
import ./session { Seen, after, clear_box, down, top_lines, unused_key }

test "causes, guesses and later partings go by the fields that aren't set aside" {
  records = sketches.with_cameras([
    "0".repeat(31),
    "0".repeat(19) + "g" + "1".repeat(11),
    "0".repeat(25) + "2".repeat(6),
  ])
  expect sketches.analyze(records).partings is [only] and only.tick == 0 and only.pairs.size == 3

  found = sketches.analyze(records, ["camera"])
  screen = after("", found).screen
  expect top_lines(screen) == [
    "Worlds may have parted at tick 20, after a guess that was never redone",
    "Machines: a ≠ b, b ≠ c",
    "The guess was at tick 19, by b (for p)",
  ]
  expect screen.contains("at tick 25 (press D), a ≠ c parted")
    and after("D", found).state.tick == 25
  expect screen.contains("\nSet aside: camera")
    and screen.contains("\n▸a")
    and screen.contains("\n» hp")
}

test "x and Enter set aside the field of the chosen row, and x and Esc change nothing" {
  found = sketches.camera_match([])
  expect after("jx\x1b", found).screen == after("j", found).screen

  Seen { state, screen, .. } = after("jx\r", found)
  expect state.tick == 20 and screen == after("", sketches.camera_match(["camera.x"])).screen
  expect screen.lines().any(line => line.words().list() == ["~", "camera.x", "1", "2"])
}

test "the box starts with the full path on a field's row in Fields or Spread, and otherwise empty" {
  path = "{"k".repeat(100)}[\"a.b\"]"
  var records = sketches.records(["c", "0"])
  state = "\{\"{"k".repeat(100)}\":\{\"a.b\":1},\"x\":0}"
  records[0].add_version(0, run(state))
  for (keys, typed) in [
    ("", ""),
    ("j", path[..]),
    ("jj", ""),
    ("jjj", "x"),
    ("\tjj", ""),
    ("\t\t", path[..]),
    ("\t\tx\r", ""),
  ] {
    opened = after("{keys}x", sketches.analyze(records)).state
    expect opened.dialog == :add_pattern and opened.typed_pattern == typed
  }
}

test "a q in the box is just a letter" {
  state = after("jjxq", sketches.camera_match([])).state
  expect state.dialog == :add_pattern and state.typed_pattern == "q"
}

test "a malformed pattern leaves the box open, saying why, and the answers as they were" {
  found = sketches.camera_match(["camera"])
  keys = "lx{each("a..b", "cam*", "shots[", "shots[-1]", "")}\r"
  Seen { state, screen, .. } = after(keys, found)
  expect state.dialog == :add_pattern and screen.contains("That's malformed: ")
  expect after("{keys}\x1b", found).screen == after("l", found).screen
  expect after("{keys}\x1bx", found).screen == after("lx", found).screen
  expect after("{keys}{clear_box}hp\r", found).screen
    == after("", sketches.camera_match(["hp", "camera"])).screen
}

test "repeating a pattern changes nothing" {
  found = sketches.camera_match(["camera"])
  expect after("lmx{each("camera", `["camera"]`)}\r", found).screen == after("lm", found).screen
}

test "after patterns are added, any pane is as if the viewer had opened with them" {
  played = model.random_match(2 * each(0..40) + 1)
  tabs = "\t".repeat(each(0..3))
  typed = played.patterns.map(text => "x{clear_box}{text}\r").join("")
  plain = model.Match { ..played, patterns: [] }.analyze()
  expect after("{tabs}mlj{typed}{unused_key}", plain).screen == after(tabs, played.analyze()).screen
}

test "X and Enter remove the only pattern, however it was given" {
  plain = sketches.camera_match([])
  expect after("jx\rX\r", plain).screen == after("", plain).screen
  expect after("X\r", sketches.camera_match(["camera", "camera"])).screen == after("", plain).screen
  expect after("X", plain).screen.contains("There are none")
  expect after("lX\r", plain).screen == after("l", plain).screen
}

test "X marks the patterns that cover nothing, the arrows choose one, and Esc closes the list" {
  found = sketches.camera_match(["hp", "cam", "camera"])
  screen = after("X", found).screen
  expect screen.contains("cam  (covers nothing)") and screen.count("(covers nothing)") == 1
  expect after("lX{down}\x1b", found).screen == after("l", found).screen

  cases: List<(Text, List<Str>)> = [
    ("\r", ["camera", "hp"]),
    ("{down}{down}\x1b[A\r", ["cam", "hp"]),
    ("{down}{down}{down}\r", ["cam", "camera"]),
    ("{down}{down}\r\r", ["cam"]),
  ]
  for (keys, left) in cases {
    expect after("X{keys}\x1b", found).screen == after("", sketches.camera_match(left)).screen
  }
}

test "a long list of long patterns scrolls, and keeps its marks" {
  patterns = List.filled_by(40, index => "{"p".repeat(100)}{index + 10}")
  found = sketches.camera_match(patterns.map(text => text[..]))
  expect after("X{down.repeat(39)}", found).screen.contains("p49  (covers nothing)")
}
