import ./sketches

fn parted_at(lanes: [Str]) -> Tick? { find(sketches.records(lanes)).first()?.tick }

test "mispredictions and gaps aren't a parting" {
  expect parted_at(["0c0c-0g", "00c!00?"]) is none and parted_at(["", ""]) is none
}

test "a difference that heals is passed over" { expect parted_at(["0000000", "010i011"]) == 5 }

test "a gap or a guess doesn't heal a difference" {
  expect parted_at(["000000", "01-?11"]) == 1 and parted_at(["000000", "01"]) == 1
}

test "two machines can heal after a third has left" {
  expect parted_at(["00", "0000000", "0001001"]) == 6
}

test "a parting names just the pairs that stay apart" {
  expect find(sketches.records(["0000", "00i0", "0-11"])).first() == Parting {
    tick: 2,
    pairs: [
      Pair { first: 0, second: 2, cause: :results, last_agreed: 0 },
      Pair { first: 1, second: 2, cause: :inputs, last_agreed: 0 },
    ],
  }
}

test "machines may differ from the start" {
  found = try find(sketches.records(["00", "11"])).first()
  expect found.tick == 0 and found.pairs[0].last_agreed is none
}

fn cause_of(lanes: [Str]) -> Cause? {
  find(sketches.records(lanes)).first().map(found => found.pairs[0].cause)
}

test "a guess explains a parting only if the other machine isn't known to have run the same" {
  expect cause_of(each(["000", "0g1"], ["0!0", "001"], ["0-0", "0?1"], ["0?0", "0-1"])) == :guess(1)
  expect cause_of(each(["000", "0?1"], ["0g0", "0!1"], ["000", "0c1"], ["000", "0-1"])) == :results
}

test "a guess explains nothing if it healed, came later, or the inputs differ anyway" {
  expect cause_of(["000", "!01"]) == :results and cause_of(["000", "01!"]) == :results
  expect cause_of(["000", "0!i"]) == :inputs
}

test "a dispute comes ahead of a guess, and each has its earliest tick since the last agreement" {
  expect cause_of(["000000", "l0gll1"]) == :dispute(3)
  expect cause_of(["00000", "g0gg1"]) == :guess(2)
}

test "each cause has its own kind" {
  expect [Cause.inputs, :dispute(1), :results, :guess(1)].map(cause => cause.kind())
    == CauseKind.all
}
