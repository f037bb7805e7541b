// Moving through the match and the panes, and the help.
import /src/demo
import /src/record { Record }
import /src/sketches { analyzed, run, with_x }
import ./session { Seen, after, bottom_line, box_rows, down, end, has_row, home, right, unused_key }

test "it opens at the parting, and the keys move along the timeline" {
  found = demo.sample()
  for (keys, tick) in [
    ("", 137),
    (right, 138),
    ("hh", 135),
    ("[", 103),
    (end, 239),
    ("]]d", 137),
    ("NN", 126),
  ] {
    expect after(keys, found).state.tick == tick
  }
}

test "Home goes to the first tick, k goes up, and d says if there's nowhere to go" {
  found = analyzed(["-000", "-000"])
  expect after("{end}{home}", found).state.tick == 1 and after("jjk", found).state.row == 1
  expect after("d", found).screen.contains("There's no lasting difference.")
  expect after("\t\t", found).screen.contains("Tick 1: there's no lasting difference")
}

test "a jump with nowhere to go says so, until the next key" {
  found = demo.sample()
  expect after("S", found).screen.contains("There's no earlier spread to a new field.")
  expect not after("Sl", found).screen.contains("There's no")
}

test "c and C go to any machine's corrections, whichever is chosen" {
  found = sketches.analyze(sketches.lettered(["0c000", "000c0"]))
  for (keys, tick) in [("", 0), ("c", 1), ("cc", 3), ("ccc", 3), ("cccC", 1), ("cccCC", 1)] {
    Seen { state, screen, .. } = after(keys, found)
    expect state.tick == tick and state.machine == 0
    expect (bottom_line(screen) == "There's no later correction.") == (keys == "ccc")
    expect (bottom_line(screen) == "There's no earlier correction.") == (keys == "cccCC")
  }

  expect bottom_line(after("n", found).screen) == "There's no later change of verdict."
}

test "Tab goes through the panes, and m through the machines" {
  found = demo.sample()
  expect after("", found).screen.contains("» karts.ann.speed")
  expect after("\tm", found).screen.contains("bo-mac (? follows a guess)")
  expect after("\tM", found).screen.contains("cy-deck (? follows a guess)")
  expect after("\t\t", found).screen.contains("first differs")
  expect after("\t\t\t", found) == after(unused_key, found)
}

test "Enter goes from a field of the spread to where it first differs" {
  found = demo.sample()
  key = each("j", down)
  for index, reach in found.spread {
    Seen { state, screen, .. } = after("\t\t" + key.repeat(index) + "\r", found)
    expect state.tick == reach.first and screen.contains("» {reach.path}")
  }
}

test "Spread keeps its chosen row when the tick changes, and Fields doesn't" {
  (early, late) = (run(`{"x":1,"y":0}`), run(`{"x":1,"y":1}`))
  found = sketches.analyze(sketches.pair(List.filled(4, run(`{"x":0,"y":0}`)), [
    early,
    early,
    late,
    late,
  ]))

  Seen { state, screen, .. } = after("\t\tjl\r", found)
  expect state.pane == :fields and state.tick == 2 and has_row(screen, "» y 0 1")
  expect box_rows(after("jl\r", found).screen)[0] == "(version)"
}

test "g goes to a tick, if the match has it" {
  found = demo.sample()
  expect after("g127\r", found).screen.contains("Tick 127: missing from a record")
  Seen { state, screen, .. } = after("g{each("240", "-1", "x", "", "9".repeat(30))}\r", found)
  expect state.tick == 137 and screen.contains("The ticks run from 0 to 239.")
}

test "g allows spaces around its number" {
  expect after("g 2 \r", sketches.analyze(sketches.lettered(["000", "000"]))).state.tick == 2
}

test "q closes a box without quitting, and the next key goes to the timeline" {
  (found, key) = (sketches.analyze(sketches.lettered(["000", "000"])), each("?", "\r", "X"))
  expect after(key, found).state.dialog is not none

  Seen { state, has_quit, .. } = after("{key}ql", found)
  expect state.dialog is none and state.tick == 1 and not has_quit
  expect after("{key}qq", found).has_quit
}

test "the help fits on a small terminal, and Esc closes it" {
  found = demo.sample()
  screen = after("?", found).screen
  expect screen.contains("first, last tick") and screen.contains("no room to stack them")
  expect screen.contains("D  next parting   g  go to tick")
  expect screen.contains("its rows   r  round floats, marked ≈")
  expect screen.contains("like --ignore     X  list, remove")
    and screen.contains("[*] any position")
  expect after("?\x1b", found) == after(unused_key, found)
}

type Shape = parted | agreed | one_empty | crowded | far_apart

fn records_shaped(shape: Shape) -> List<Record> {
  var records = match shape {
    :parted | :far_apart => sketches.records(["0c-0000", "0?!ci11"])
    :agreed => sketches.records(["0", "0"])
    :one_empty => sketches.records(["", "c0"])
    :crowded => sketches.records(List.filled_by(30, index => if index == 29 { "c1" } else { "c0" }))
  }

  if shape == :far_apart { records[0].add_version(Size.largest(), run(with_x(0))) }

  records
}

type Picks = List<u8> where it.size <= 20

test "no keys or screen size can lose the cursor" (
  shape: Shape,
  picks: Picks,
  columns: u8,
  rows: u8,
) {
  choices = [
    "h",
    "l",
    "[",
    "]",
    "d",
    "s",
    "S",
    "c",
    "C",
    "n",
    "N",
    "m",
    "M",
    "j",
    "k",
    "\t",
    "\r",
    "g",
    "3",
    "?",
    "x",
    "X",
    "r",
    end,
    "\x1b[6~",
  ]
  found = sketches.analyze(records_shaped(shape))
  keys = picks.map(pick => choices[pick % choices.size]).join("")
  state = after(keys, found, (columns % 100, rows % 40)).state
  expect found.timeline.first() <= state.tick <= found.timeline.last()
}
