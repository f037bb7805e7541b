import ./sketches

fn sample() -> Analysis { sketches.analyze(sketches.records(["-0c0000", "-00-c11"])) }

test "it opens at the parting, or else at the first tick" {
  expect opening_tick(sample()) == 5
  expect opening_tick(sketches.analyze(sketches.records(["-00", "-00"]))) == 1
}

test "a move stops at the ends" {
  expect moved(sample(), 3, -9) == 1 and moved(sample(), 3, 9) == 6 and moved(sample(), 3, 1) == 4
}

test "a jump goes to the nearest landmark, and doesn't wrap around" {
  found = sample()
  expect nearest(found, 2, :correction, :forward) == 4
    and nearest(found, 2, :correction, :back) is none
  expect nearest(found, 1, :verdict_change, :forward) == 3
  expect nearest(found, 6, :spread, :back) == 5 and nearest(found, 5, :spread, :forward) is none
}
