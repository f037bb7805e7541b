import ./sketches { run, with_x }

test "ticks with one verdict make one stretch" {
  timeline = try Timeline.of(sketches.records(["-0000-00", "-0c---11"]))
  expect timeline.stretches == [
    Stretch { first: 1, last: 2, verdict: :agreed },
    Stretch { first: 3, last: 5, verdict: :missing },
    Stretch { first: 6, last: 7, verdict: :results_differ },
  ]
  expect timeline.redone == [2] and timeline.count(:missing) == 3
  expect timeline.overlapping(2, 5) == timeline.stretches[..2]
}

test "a huge gap between agreements is missing, and costs nothing" {
  var records = sketches.records(["0", "0"])
  for edit machine in records { machine.add_version(Size.largest(), run(with_x(0))) }

  timeline = try Timeline.of(records)
  expect timeline.count(:agreed) == 2 and timeline.count(:missing) == Size.largest() - 1
}

test "there's no timeline without ticks" { expect Timeline.of(sketches.records(["", ""])) is none }

test "each tick is in one stretch, which has its verdict" (picks: List<(u8, u8)>) {
  marks = "01ic?!--"
  var top = "0", bottom = "0"
  for (first, second) in picks {
    top.push_char(Char(marks[first % 8]))
    bottom.push_char(Char(marks[second % 8]))
  }

  records = sketches.records([top, bottom])
  timeline = try Timeline.of(records)
  for tick in timeline.first()..=timeline.last() {
    expect timeline.overlapping(tick, tick).map(stretch => stretch.verdict)
      == [compare.of_all(records, tick)]
  }
}
