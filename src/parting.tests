import ./sketches

fn parted_at(lanes: [Str]) -> Tick? { find(sketches.records(lanes))?.tick }

test "mispredictions and gaps aren't a parting" {
  expect parted_at(["0c0c-0g", "00c!00?"]) is none and parted_at(["", ""]) is none
}

test "a difference that heals is passed over" { expect parted_at(["0000000", "010i011"]) == 5 }

test "a gap or a guess doesn't heal a difference" {
  expect parted_at(["000000", "01-?11"]) == 1 and parted_at(["000000", "01"]) == 1
}

test "two machines can heal after a third has left" {
  expect parted_at(["00", "0000000", "0001001"]) == 6
}

test "a parting names just the pairs that stay apart" {
  expect find(sketches.records(["0000", "00i0", "0-11"])) == Parting {
    tick: 2,
    pairs: [
      Pair { first: 0, second: 2, verdict: :results_differ, last_agreed: 0 },
      Pair { first: 1, second: 2, verdict: :inputs_differ, last_agreed: 0 },
    ],
  }
}

test "machines may differ from the start" {
  found = try find(sketches.records(["00", "11"]))
  expect found.tick == 0 and found.pairs[0].last_agreed is none
}
