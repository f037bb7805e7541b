import ./sketches

fn verdict(marks: [Str]) -> Verdict { of_all(sketches.records(marks), 0) }

test "a corrected misprediction agrees" { expect verdict(["0", "c"]) == :agreed }

test "a guess is neither agreement nor a difference, whatever state it led to" {
  expect verdict(["0", each("?", "g", "!")]) == :unconfirmed
}

test "a missing tick isn't agreement, even if every machine lacks it" {
  expect verdict(["0", "0", "-"]) == :missing and verdict(["-", "-"]) == :missing
}

test "different inputs are told from different results, even if the states match" {
  expect verdict(["0", "i"]) == :inputs_differ and verdict(["1", "i"]) == :inputs_differ
  expect verdict(["0", "1"]) == :results_differ
}

test "a third machine's gap doesn't hide a difference between two" {
  expect verdict([each("-", "?"), "0", "1"]) == :results_differ
}
