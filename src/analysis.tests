import ./model
import ./sketches { analyze }

test "the spread leaves out a difference that healed before the parting" {
  expect analyze(sketches.records(["00000", "10011"])).spread
    == [Reach { path: "x", first: 3, last: 4, tick_count: 2 }]
  expect analyze(sketches.records(["00", "10"])).spread.is_empty()
}

test "records that can't be compared are refused" {
  one = sketches.records(["0"])
  (records, reason) = each(
    (one, "it takes at least two records to compare"),
    (one + one, "two records are from the machine m0"),
    (one + [Record("m1", ["bo"])], "m0 and m1 list different players"),
    (sketches.records(["", ""]), "none of the records has a tick"),
  )
  _ = analyze(records) catch e {
    expect e.reason == reason
    return
  }

  panic("they were accepted")
}

test "from the text of the records on, standings, verdicts and partings are the model's" {
  played = model.random_match(each(0..model.match_count))
  found = played.analyze()
  ticks = played.ticks()
  expect found.timeline.first() == ticks.first() and found.timeline.last() == ticks.last()
  expect found.partings == played.partings()
  for tick in ticks {
    expect found.timeline.verdict(tick) == played.verdict(tick)
    expect found.records.map(machine => machine.standing(tick))
      == played.machines.map(machine => machine.standing(tick))
  }
}

test "the spread is the model's, in the order that its fields were reached" {
  played = model.random_match(each(0..model.match_count))
  reaches = played.analyze().spread
  expect reaches.sorted_by(reach => reach.path[..]) == played.spread()
  expect reaches.map(reach => reach.first).is_sorted()
}
