// Rule 7: the "Later" line, and the key D.
import /src/analysis { Analysis }
import /src/demo
import /src/model
import /src/parting { CauseKind }
import /src/sketches
import ./session { Seen, after, home, summary_on }

// a runs ticks 0 to 30, and c leaves at tick 2, where it differs.
fn with_leaver(b: Str, others: [Str] = []) -> Analysis {
  a = "0".repeat(31)
  var drawn: List<Str> = [a, b, "001"]
  drawn.extend(others)
  sketches.analyze(sketches.lettered(drawn))
}

test "a machine that leaves while it differs doesn't hide a later parting" {
  found = with_leaver("0".repeat(20) + "2".repeat(11))
  told = summary_on(after("", found).screen)
  expect told.contains("at tick 2: same inputs, different results Machines: a ≠ c, b ≠ c")
  expect told.ends_with("Later, at tick 20 (press D), a ≠ b parted: same inputs, different results")
  for (keys, tick) in [("", 2), ("D", 20), ("DD", 20), ("DDd", 2), ("D{home}D", 2)] {
    Seen { state, screen, .. } = after(keys, found)
    expect state.tick == tick and screen.contains("There's no later parting.") == (keys == "DD")
  }
}

test "partings after the second are counted, and D goes to each" {
  d = "0".repeat(25) + "i".repeat(6)
  found = with_leaver("0".repeat(20) + "2".repeat(11), [d])
  expect summary_on(after("", found).screen).ends_with(
    "Later, at tick 20 (press D, and again for 1 more tick), a ≠ b, b ≠ d parted: same inputs, different results"
  )
  expect ["D", "DD", "DDD"].map(keys => after(keys, found).state.tick) == [20, 25, 25]
}

test "a later difference that heals isn't a parting" {
  (found, tick) =
    each((with_leaver("0".repeat(20) + "2" + "0".repeat(10)), 2), (demo.sample(), 137))
  Seen { state, screen, .. } = after(each("", "D"), found)
  expect state.tick == tick and state.machine == 0 and not screen.contains("Later")
}

test "from any tick, D goes to the model's next parting, or stays and says that there's none" {
  set_time_limit(120s)
  played = model.random_match(each(0..model.match_count))
  (found, partings) = (played.analyze(), played.partings())
  for tick in played.ticks() {
    next = partings.first_where(later => later.tick > tick)?.tick
    Seen { state, screen, .. } = after("g{tick}\rD", found)
    expect state.tick == (next else tick)
    expect screen.contains("There's no later parting.") == (next is none)
  }
}

test "the summary has the model's second parting, and counts the rest" {
  played = model.random_match(each(0..model.match_count))
  partings = played.partings()
  told = summary_on(after("", played.analyze(), (80, 40)).screen)
  expect told.count("Later") == if partings.size > 1 { 1 } else { 0 }

  second = partings.get(1) else return
  line = try told.cut_text("Later, at tick {second.tick} (press D").1
  expect line.starts_with(
    if partings.size == 2 { ")" } else { ", and again for {partings.size - 2} more tick" }
  )
  for (kind, words) in [
    (CauseKind.inputs, "parted: different inputs"),
    (CauseKind.dispute, "parted, after different inputs"),
    (CauseKind.results, "parted: same inputs, different results"),
    (CauseKind.guess, "may have parted, after a guess that was never redone"),
  ] {
    pairs = second.pairs
      .filter(pair => pair.cause.kind() == kind)
      .map(pair => "m{pair.first} ≠ m{pair.second}")
    expect if pairs.is_empty() {
      not line.contains(words)
    } else {
      line.contains("{model.listed(pairs)} {words}")
    }
  }
}
