// A number that's cut keeps its exponent.
import random
import /src/sketches { corrected, run, state_of }
import ./session { after, has_row, parts_of }

test "a number that's cut keeps its exponent" {
  tiny = "5.551115123125783e-17"
  (other, cut, rounded) = each(("0.0", "0.0", "0.0"), (tiny, "5.551115123…e-17", "≈5.551e-17"))
  found = sketches.of_states(
    [other, tiny, other].map(value => `{"players":{"ann":{"velocity":` + value + "}}}")
  )
  start = "{if other == tiny { "" } else { "» " }}players.ann.velocity"
  expect has_row(after("r", found).screen, "{start} {rounded} ≈5.551e-17 {rounded}")
  expect has_row(after("", found).screen, "{start} {cut} 5.551115123…e-17 {cut}")
}

data Scaled { digits: Text, exponent: Text }

fn Scaled.written(self) -> Text { @digits + @exponent }

// Each number but the first is like an earlier one, with other digits or another exponent, or with
// no change at all.
fn similar_numbers(seed: Int, count: Size) -> List<Scaled> {
  var rng = random.new(u64(seed))
  exponents = ["e-17", "e-16", "e-7", "E+308", "e5", "e-4932", ""]
  start = ["5.", "-5.", "{"5".repeat(30)}."][rng.below(3)]
  var numbers: List<Scaled> = [
    Scaled {
      digits: start + "0".repeat([8, 16, 70][rng.below(3)]),
      exponent: exponents[rng.below(6)],
    },
  ]
  for index in 1..count {
    var number = numbers[rng.below(index) * (seed % 2)]
    at = start.size + rng.below(number.digits.size - start.size)
    match rng.below(6) {
      0 => number.exponent = exponents[rng.below(7)]
      1 => number.digits.truncate(at + 1)
      2 => {}
      else => number.digits = "{number.digits[..at]}{rng.below(3)}{number.digits[at + 1..]}"
    }

    numbers.push(number)
  }

  numbers
}

fn expect_exponents(cells: [Text], numbers: [Scaled]) {
  for index, cell in cells {
    at = cell.bytes.find_where(byte => byte is 'e' | 'E') else cell.size
    expect cell[at..] == numbers[index].exponent
    expect cell == numbers[index].written() or cell.contains("…") or cell.starts_with("≈")
  }
}

test "every number in Fields keeps its exponent, and only equal compared ones look the same" {
  seed = each(0..300)
  numbers = similar_numbers(seed, 2 + seed % 11)

  // The last machine may be on a guess, and so not compared.
  compared = numbers.size - if seed % 3 == 0 { 1 } else { 0 }
  var records = sketches.records(numbers.map(_ => ""))
  for index, number in numbers {
    input = number.written() + if index < compared { "" } else { "?" }
    records[index].add_version(0, run(state_of([number.written()]), [input]))
  }

  // Every machine has a column, of about the least width.
  screen =
    after(each("", "r"), sketches.analyze(records), (max(80, 14 + 16 * numbers.size), 40)).screen
  for label in ["f0", "ann"] {
    row = try screen.lines().map(line => parts_of(line)).last_where(parts => parts.has(label))
    cells = row.last_items(numbers.size)
    expect_exponents(cells, numbers)
    for index in 0..compared {
      for other in 0..index {
        expect (cells[index] == cells[other]) == (numbers[index] == numbers[other])
      }
    }
  }
}

test "both sides of a correction keep their exponents, and look different" {
  numbers = similar_numbers(each(0..300), 2)
  if numbers[0] == numbers[1] { return }

  found = sketches.analyze(corrected(numbers[0].written(), numbers[1].written()))
  row = try after(each("\t", "r\t"), found).screen
    .lines()
    .first_where(line => line.starts_with("    x "))
  [_, before, _, now] = parts_of(row) else panic("a change has two sides")
  expect_exponents([before, now], numbers)
  expect before != now
}
