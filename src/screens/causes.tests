// Rules 1, 4 and 8: what the summary puts a parting down to.
import /src/model
import /src/parting { CauseKind }
import /src/record { Record }
import /src/sketches { run, with_x }
import ./session { Seen, after, has_row, summary_on, top_lines }

test "the first screen has the model's tick, headlines and verdicts" {
  played = model.random_match(each(0..model.match_count))
  (ticks, start) = (played.ticks(), played.parting())
  opening = start?.tick else ticks[0]
  screen = after("", played.analyze()).screen
  expect screen.contains("Tick {opening}: {played.verdict(opening).description}")
  expect screen.contains("No divergence") == (played.count(:agreed) == ticks.size)
  causes = if start is some(found) {
    found.pairs.map(pair => pair.cause.kind())
  } else {
    List<CauseKind>()
  }

  expect screen.count("parted at tick") == Set.of(causes).size
  for (cause, headline) in [
    (CauseKind.inputs, "Worlds parted at tick {opening}: different inputs"),
    (CauseKind.dispute, "Worlds parted at tick {opening}, after different inputs"),
    (CauseKind.results, "Worlds parted at tick {opening}: same inputs, different results"),
    (CauseKind.guess, "Worlds may have parted at tick {opening}, after a guess"),
  ] {
    expect screen.contains(headline) == causes.has(cause)
  }

  glyphs = ticks.map(tick => model.verdict_glyph(played.verdict(tick))).join("")
  expect screen.lines().any(line => line.trim_end() == " match      {glyphs}")
}

test "a guess that was never redone is told with its tick, its machine and its player" {
  var records = sketches.pair(
    [run(with_x(0), ["0", "0"]), run(with_x(1), ["0", "1"]), run(with_x(1), ["0", "0"])],
    [run(with_x(0), ["0", "0"]), run(with_x(0), ["0", "0?"]), run(with_x(0), ["0", "0?"])],
    ["p", "q"],
  )
  if each(true, false) { records[1].confirm(1, 1, "1") }
  records[1].confirm(2, 1, "0")
  expect top_lines(after("", sketches.analyze(records)).screen) == [
    "Worlds may have parted at tick 2, after a guess that was never redone",
    "Machines: a ≠ b",
    "The guess was at tick 1, by b (for q)",
  ]
}

// a and b agree on tick 0, record tick 1 as `fill` says, and end tick 2 with these values of x.
fn around_tick_1(ends: [Int], fill: fn(edit Record, edit Record)) -> List<Record> {
  var records = sketches.lettered(["0", "0"])
  fill(edit records[0], edit records[1])
  for index, x in ends { records[index].add_version(2, run(with_x(x))) }

  records
}

// On tick 1, a only confirms these inputs in turn, and b runs on a confirmed 2.
fn confirming(inputs: [Str], ends: [Int]) -> List<Record> {
  around_tick_1(ends, (edit a, edit b) => {
    for input in inputs { a.confirm(1, 0, input) }
    b.add_version(1, run(with_x(2), ["2"]))
  })
}

const after_different_inputs = [
  "Worlds parted at tick 2, after different inputs",
  "Machines: a ≠ b",
  "The inputs differed at tick 1 (for p)",
]

test "confirmed inputs that differed are the cause, even if their tick is missing or rolled back" {
  (a_runs, b_runs, verdicts) =
    each((false, true, "= ░ R"), (false, false, "= ░ R"), (true, true, "= ? R"))
  found = sketches.analyze(around_tick_1([1, 2], (edit a, edit b) => {
    if a_runs {
      a.add_version(1, run(with_x(1), ["1"]))
      a.add_version(0, run(with_x(0)))
    } else {
      a.confirm(1, 0, "1")
    }

    if b_runs { b.add_version(1, run(with_x(2), ["2"])) } else { b.confirm(1, 0, "2") }
  }))

  Seen { state, screen, .. } = after("", found)
  expect state.tick == 2 and has_row(screen, "verdict {verdicts}")
  expect screen.contains("It may have begun earlier: tick 1 couldn't be compared.")
  expect screen.contains("Tick 2: same inputs, different results")
  expect top_lines(screen) == after_different_inputs
  expect has_row(after("h", found).screen, "input p 1 2")
}

test "inputs aren't blamed if they ended up equal, only one confirmed them, or the pair agreed since" {
  var healed = confirming(["1"], [2, 2])
  for x in 0..2 { healed[x].add_version(3, run(with_x(x))) }
  (records, tick) = each(
    (confirming(["2"], [1, 2]), 2),
    (confirming(["1", "2"], [1, 2]), 2),
    (confirming([], [1, 2]), 2),
    (healed, 3),
  )
  told = summary_on(after("", sketches.analyze(records)).screen)
  expect told.starts_with("Worlds parted at tick {tick}: same inputs, different results")
  expect told.count("inputs") == 1
}

test "confirmed inputs that differed come ahead of a guess" {
  records = sketches.pair(
    [run(with_x(0), ["0", "0"]), run(with_x(1), ["1", "0?"]), run(with_x(1), ["0", "0"])],
    [run(with_x(0), ["0", "0"]), run(with_x(2), ["2", "0"]), run(with_x(2), ["0", "0"])],
    ["p", "q"],
  )
  screen = after("", sketches.analyze(records)).screen
  expect top_lines(screen) == after_different_inputs and not summary_on(screen).contains("guess")
}

test "a later parting is put down to inputs that differed before it" {
  records = confirming(["1"], [1, 2]) + [sketches.lettered(["", "", "9"])[2]]
  Seen { state, screen, .. } = after("", sketches.analyze(records))
  expect state.tick == 0 and has_row(screen, "Machines: a ≠ c, b ≠ c")
  expect has_row(screen, "Later, at tick 2 (press D), a ≠ b parted, after different inputs")
}
