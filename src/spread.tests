import ./sketches { run }

test "fields are listed as they're reached, even one that heals" {
  steady = sketches.machine("a", List.filled(3, run(`{"score":0,"speed":0,"x":0}`)))
  drifting = sketches.machine("b", [
    run(`{"score":0,"speed":1,"x":0}`),
    run(`{"score":0,"speed":0,"x":1}`),
    run(`{"score":1,"speed":0,"x":1}`),
  ])
  expect follow([steady, steady, drifting], [0, 1, 2], []) == [
    Reach { path: "speed", first: 0, last: 0, tick_count: 1 },
    Reach { path: "x", first: 1, last: 2, tick_count: 2 },
    Reach { path: "score", first: 2, last: 2, tick_count: 1 },
  ]
}

test "guesses, discarded versions and gaps spread nothing" {
  expect follow(sketches.records(["00000", "icg!-"]), [0, 1, 2, 3, 4], []).is_empty()
}

test "a field is listed if it differs on just one of many machines" {
  odd_one = each(0..30)
  records =
    sketches.records(List.filled_by(30, index => if index == odd_one { "01" } else { "00" }))
  expect follow(records, [0, 1], []) == [Reach { path: "x", first: 1, last: 1, tick_count: 1 }]
}
