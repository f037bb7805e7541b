import ./model
import ./record { Record }
import ./record_file { Loaded }
import ./sketches { analyzed, run, with_x }

// Returns each sentence, with a headline's machines after it.
pub fn said(found: Analysis, max_named: Size = usually_named) -> List<Text> {
  var sentences = List<Text>()
  for line in lines(found, max_named) {
    sentences.push(line.text)
    if line.machines is some(machines) { sentences.push(machines) }
  }

  sentences
}

test "the all-clear is given only if every tick agrees" {
  expect said(analyzed(["0c0", "00c"])) == ["No divergence: all machines agree on ticks 0 to 2"]
  expect said(analyzed(["00000", "010-?"])) == [
    "No lasting difference was found, but 2 ticks couldn't be compared",
    "Of ticks 0 to 4: 2 agreed, 1 differed and healed, 1 missing, 1 not final",
  ]
  expect said(analyzed(["0", ""]))[0]
    == "No lasting difference was found, but 1 tick couldn't be compared"
}

test "a parting is told with its kind, its machines and its fields" {
  expect said(analyzed(["000", "0i1"])) == [
    "Worlds parted at tick 1: different inputs",
    "Machines: m0 ≠ m1",
    "Began in the inputs; later spread to 1 field",
  ]
}

test "both kinds are told if they begin together" {
  expect said(analyzed(["00", "0i", "01"]))[..4] == [
    "Worlds parted at tick 1: different inputs",
    "Machines: m0 ≠ m1, m1 ≠ m2",
    "Worlds parted at tick 1: same inputs, different results",
    "Machines: m0 ≠ m2",
  ]
}

test "a guess that was never redone isn't blamed on the simulation" {
  expect said(analyzed(["0000", each("0!1", "0g1", "0!11")]))[0]
    == "Worlds may have parted at tick 2, after a guess that was never redone"
}

fn guess_told(found: Analysis) -> Text? {
  line = try lines(found).first_where(line => line.text.starts_with("The guess was at "))
  line.text.trim_prefix("The guess was at ")
}

test "the guess's tick, machines and players are the model's" {
  played = model.random_match(each(0..4 * model.match_count))
  expect guess_told(played.analyze()) == played.guess().map(((tick, guessers)) => {
    named = guessers.map(one => "m{one.machine} (for {model.listed(one.players)})")
    "tick {tick}, by {model.listed(named)}"
  })
}

test "only the earliest guesses that count as a cause are named" {
  cases: List<(List<Str>, Str)> = [
    // The guesses of tick 0 healed, and both machines made the same one on tick 2.
    (["00?000", "!0?gg1"], "tick 3, by m1 (for ann)"),
    (["0?0", "0g1"], "tick 1, by m0 (for ann), m1 (for ann)"),
    // m2 parts from nobody, and then only by its inputs.
    (["0000", "00g1", "0gg-"], "tick 2, by m1 (for ann)"),
    (["0000", "00g1", "0ggi"], "tick 2, by m1 (for ann)"),
    (["0000", "00g1", "0g-1"], "tick 1, by m2 (for ann)"),
  ]
  for (drawn, told) in cases { expect guess_told(analyzed(drawn)) == told }
}

test "the tick and the players whose inputs differed are the model's, under their headline" {
  played = model.random_match(each(0..4 * model.match_count))
  report = said(played.analyze())
  at = report.find_where(line => line.starts_with("The inputs differed"))
  (tick, players) = played.dispute() else {
    expect at is none
    return
  }

  expect report[try at] == "The inputs differed at tick {tick} (for {model.listed(players)})"
  expect report[(try at) - 2].ends_with(", after different inputs")
}

test "the players whose inputs differed are cut and counted" {
  players = List.filled_by(6, player => "{"p".repeat(30)}{player}")
  found = sketches.analyze(List.filled_by(2, index => {
    var machine = Record("m{index}", players)
    for player in 0..6 { machine.confirm(0, player, "{index * player}") }
    machine.add_version(1, run(with_x(index), players.map(_ => "0")))
    machine
  }))

  cut = "…{"p".repeat(18)}"
  (max_named, named) = each((3, "{cut}1, {cut}2, {cut}3 and 2 more"), (1, "{cut}1 and 4 more"))
  expect said(found, max_named)[2] == "The inputs differed at tick 0 (for {named})"
}

test "a parting that follows unverified ticks may have begun in them" {
  expect said(analyzed(["0000", "0-!1"]))[4]
    == "It may have begun earlier: ticks 1 to 2 couldn't be compared."
  expect said(analyzed(["00", "-1"]))[3]
    == "It may have begun earlier: tick 0 couldn't be compared."
}

test "records that all begin late don't show that the ticks before them agreed" {
  expect said(analyzed(["---0", "---1"])).last()
    == "It may have begun earlier: ticks 0 to 2 couldn't be compared."
}

test "the warning goes back to the pair that agreed longest ago" {
  expect said(analyzed(["00000", "00-01", "0---1"])).last()
    == "It may have begun earlier: ticks 1 to 3 couldn't be compared."
  expect said(analyzed(["00000", each("000-1", "0---1"), "0---1", "000-1"])).last()
    == "It may have begun earlier: ticks 1 to 3 couldn't be compared."
}

test "a difference that healed isn't an all-clear" {
  expect said(analyzed(["000", "i10"])) == [
    "No lasting difference was found",
    "Of ticks 0 to 2: 1 agreed, 2 differed and healed, 0 missing, 0 not final",
  ]
}

test "pairs past the third are counted" {
  expect said(analyzed(["0", "0", "1", "1"]))[1] == "Machines: m0 ≠ m2, m0 ≠ m3, m1 ≠ m2 and 1 more"
}

test "the all-clear, the counts and the warning are the model's" {
  played = model.random_match(each(0..model.match_count))
  report = said(played.analyze())
  (agreed, total) = (played.count(:agreed), played.ticks().size)
  expect report[0].starts_with("No divergence") == (agreed == total)
  expect report[0].starts_with("No divergence: all")
    == (agreed == total and played.patterns.is_empty())

  if played.parting() is some(start) {
    doubtful = List.filled_by(start.tick, tick => tick).filter(tick => {
      start.pairs.any(pair => not (pair.last_agreed is some(last) and tick <= last))
    })

    warning = report.first_where(line => line.starts_with("It may have begun earlier"))
    numbers = (warning else "").words().filter_map(word => word.to_int())
    expect numbers.first() == doubtful.first() and numbers.last() == doubtful.last()
  } else if agreed < total {
    healed = "{played.count(:inputs_differ) + played.count(:results_differ)} differed and healed"
    unverified = "{played.count(:missing)} missing, {played.count(:unconfirmed)} not final"
    expect report[1].ends_with(": {agreed} agreed, {healed}, {unverified}")
  }
}

test "a divergence needn't spread" {
  expect said(analyzed(["00", "01"]))[2] == "Began in x; wasn't seen to spread"
  expect said(analyzed(["00", "0i"]))[2]
    == "No field of the state was seen to differ, then or later"
}

test "a record that's cut off is pointed out" {
  files = sketches.records(["0", "0"])
    .map(record => Loaded { record, is_cut_off: record.machine == "m1" })
  expect said(Analysis.of(files))[1] == "The last line of m1's record is cut off, and was left out."
}

test "several records that are cut off share a line" {
  files = sketches.records(List.filled(4, "0")).map(record => Loaded { record, is_cut_off: true })
  expect said(Analysis.of(files))[1..]
    == ["The records of m0, m1, m2 and 1 more are cut off, and their last lines were left out."]
}

test "the patterns are named, and those that cover nothing are counted" {
  cases: List<(List<Str>, Str)> = [
    (["camera", "camera"], "camera"),
    (["cam"], "cam; 1 pattern covers nothing"),
    (["camera.x", "camera", "*.x", "camera.*"], "*.x, camera, camera.* and 1 more"),
    (["hp", "camera"], "camera, hp; only inputs were compared"),
    (["*", "a", "b"], "*, a, b; 2 patterns cover nothing; only inputs were compared"),
  ]
  for (aside, text) in cases {
    expect said(sketches.camera_match(aside)).last() == "Set aside: {text}"
  }
}

test "a wildcard of the wrong kind, or at the wrong depth, covers nothing" {
  state = `{"players":{"p":{"local":N}},"shots":[{"sprite":N,"x":3}],"u":{"v":N},"u.v":N}`
  states = ["1", "2"].map(number => state.replace("N", number))
  expect said(sketches.of_states(states, ["shots.*.sprite", "*.local"])).last()
    == "Set aside: *.local, shots.*.sprite; 2 patterns cover nothing"
}

test "the all-clear says that fields were set aside" {
  states: List<Text> = [`{"fx":[],"x":0}`, `{"fx":[7],"x":0}`]
  (aside, line) = each(("fx", "Set aside: fx"), ("*", "Set aside: *; only inputs were compared"))
  expect said(sketches.of_states(states, [aside]))
    == ["No divergence outside the fields set aside", line]
}

test "a field counts even if it's only in one version that was thrown away" {
  (machine, rare_tick) = (each(0..3), each(0, 1, 57, 99))
  var records = sketches.records(["0", "0", "0"])
  for tick in 0..100 {
    if tick == rare_tick { records[machine].add_version(tick, run(`{"rare":0}`)) }
    records[machine].add_version(tick, run(with_x(0)))
  }

  aside = each("rare", "x")
  expect said(sketches.analyze(records, [aside])).last() == "Set aside: {aside}"
}

test "one line names the patterns just when there are any, whatever else is found" {
  played = model.random_match(each(0..model.match_count))
  named = said(played.analyze())
    .filter(line => line.starts_with("Set aside"))
    .map(line => copy line.cut(';').0)
  expect if played.patterns.is_empty() {
    named.is_empty()
  } else {
    named == ["Set aside: {model.listed(Set.of(played.patterns).keys().sorted())}"]
  }
}
