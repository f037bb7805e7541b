import json
import ./model
import ./sketches { analyze, run }
import ./summary
import ./values

test "the spread leaves out a difference that healed before the parting" {
  expect analyze(sketches.records(["00000", "10011"])).spread
    == [Reach { path: "x", first: 3, last: 4, tick_count: 2 }]
  expect analyze(sketches.records(["00", "10"])).spread.is_empty()
}

test "records that can't be compared are refused" {
  one = sketches.records(["0"])
  (records, reason) = each(
    (one, "it takes at least two records to compare"),
    (one + one, "two records are from the machine m0"),
    (one + [Record("m1", ["bo"])], "m0 and m1 list different players"),
    (sketches.records(["", ""]), "none of the records has a tick"),
  )
  _ = analyze(records) catch e {
    expect e.reason == reason
    return
  }

  panic("they were accepted")
}

test "from the text of the records on, standings, verdicts and partings are the model's" {
  played = model.random_match(each(0..model.match_count))
  found = played.analyze()
  ticks = played.ticks()
  expect found.timeline.first() == ticks.first() and found.timeline.last() == ticks.last()
  expect found.partings == played.partings()
  for tick in ticks {
    expect found.timeline.verdict(tick) == played.verdict(tick)
    expect found.records.map(machine => machine.standing(tick))
      == played.machines.map(machine => machine.standing(tick))
  }
}

test "the spread is the model's, in the order that its fields were reached" {
  played = model.random_match(each(0..model.match_count))
  reaches = played.analyze().spread
  expect reaches.sorted_by(reach => reach.path[..]) == played.spread()
  expect reaches.map(reach => reach.first).is_sorted()
}

fn spread_paths(found: Analysis) -> List<Text> { found.spread.map(reach => copy reach.path) }

test "with the camera set aside, the worlds part where hp differs" {
  expect sketches.camera_match([]).partings[0].tick == 0
  expect sketches.camera_match(["cam"]).partings[0].tick == 0

  found = sketches.camera_match(["camera"])
  expect found.partings[0].tick == 20 and found.partings[0].pairs[0].cause == :results
  expect found.timeline.stretches[0] == timeline.Stretch { first: 0, last: 19, verdict: :agreed }
  expect found.spread == [Reach { path: "hp", first: 20, last: 30, tick_count: 11 }]
}

test "wildcards and quoted names set aside just what they cover" {
  state = `{"players":{"p":{"local":N}},"shots":[{"sprite":N,"x":3}],"u":{"v":N},"u.v":N}`
  states = ["1", "2"].map(number => state.replace("N", number))
  expect spread_paths(sketches.of_states(states, ["players.*.local", "shots[*].sprite", `["u.v"]`]))
    == ["u.v"]

  missed = sketches.of_states(states, ["shots.*.sprite", "*.local"])
  expect spread_paths(missed) == ["players.p.local", "shots[0].sprite", "u.v", `["u.v"]`]
}

test "an empty list is a field of its own, which its items' pattern doesn't cover" {
  states: List<Text> = [`{"fx":[],"x":0}`, `{"fx":[7],"x":0}`]
  expect spread_paths(sketches.of_states(states, ["fx[*]"])) == ["fx"]
  expect sketches.of_states(states, [each("fx", "*")]).partings.is_empty()
  expect sketches.of_states([`{}`, `{"fx":[7]}`], ["fx[*]"]).partings.is_empty()
}

test "no pattern turns a missing tick into agreement" {
  drawn = ["0".repeat(31), "0".repeat(20) + "10000-00000"]
  found = analyze(sketches.with_cameras(drawn), ["camera"])
  expect found.partings.is_empty() and found.timeline.count(:agreed) == 29
  expect found.timeline.verdict(20) == :results_differ and found.timeline.verdict(25) == :missing
}

test "no pattern hides a difference in an input" {
  var records = sketches.with_cameras(["0".repeat(31), "0".repeat(10)])
  for tick in 10..=30 {
    state = `{"camera":{"x":2},"hp":` + if tick < 20 { "0}" } else { "1}" }
    records[1].add_version(tick, run(state, ["1"]))
  }

  found = analyze(records, ["*"])
  expect found.partings[0].tick == 10 and found.partings[0].pairs[0].cause == :inputs
  expect found.spread.is_empty()
}

fn expect_same(first: Analysis, second: Analysis) {
  expect first.patterns == second.patterns and first.timeline == second.timeline
  expect first.partings == second.partings and first.spread == second.spread
  expect summary.lines(first) == summary.lines(second)
}

test "the answers depend only on which patterns are in force" {
  played = model.random_match(each(0..model.match_count))
  (found, plain) = (played.analyze(), model.Match { ..played, patterns: [] }.analyze())
  other = found.setting_aside(sketches.patterns(["y", "z"]))
  expect_same(other.setting_aside(found.patterns.reversed() + found.patterns), found)
  expect_same(found.setting_aside([]), plain)
}

test "two states are equal just when each field that differs is covered" (
  first: json.Sample,
  second: json.Sample,
) {
  states = [first, second].map(
    sample => values.canonical(json.parse(json.object().put("x", sample.tree()).finish()).root())
  )
  found = sketches.of_states(states, [each("y", "x.*", "x[*]", "x[0]", "x[*].*")])
  differing = values.line_up([states[0], states[1]])
    .filter(field => field.differs() and not found.patterns[0].covers(field.path))
  expect (found.timeline.verdict(0) == :agreed) == differing.is_empty()
  expect spread_paths(found) == differing.map(field => copy field.path)
}
