test "a number is rounded from its digits, and keeps its sign, zeros and exponent" {
  (written, rounded) = each(
    ("1.0005", "1.001"),
    ("2.0004999", "2.000"),
    ("-1.0005", "-1.001"),
    ("99.9996", "100.000"),
    ("-99.9996", "-100.000"),
    ("-0.0004", "-0.000"),
    ("1.5000", "1.500"),
    ("9007199254740993.12345", "9007199254740993.123"),
    ("1.2345678e-05", "1.235e-05"),
    ("9.9996E+3", "10.000E+3"),
  )
  expect of_number(written) == rounded
}

test "a carry goes through any number of nines" {
  expect of_number("{"9".repeat(500)}.9995") == "1{"0".repeat(500)}.000"
}

test "shorter numbers and other values aren't rounded" {
  numbers = ["7", "-12345", "1.0", "0.125", "1e-9", "1.125e10", "1.5e-1000"]
  others = [`"0.123456"`, `"界.12345"`, "null", "true", "[]", "(absent)", ""]
  expect of_number(each(numbers)) is none and of_number(each(others)) is none
}

test "rounding agrees with whole-number arithmetic" {
  (sign, exponent, whole) = (each("", "-"), each("", "e-05"), each(0, 9, 109))
  for fraction in 0..100_000 by 7 {
    thousandths = (whole * 100_000 + fraction + 50) / 100
    expect of_number("{sign}{whole}.{fraction.zero_pad(5)}{exponent}")
      == "{sign}{thousandths / 1000}.{(thousandths % 1000).zero_pad(3)}{exponent}"
  }
}

test "just the compared values that would look the same stay as written" {
  values: List<Text> = ["0.30000000000000004", "0.3000000000000001", "0.51234", "0.51234", "0.300"]
  expect of_row(values, values) == [none, none, "0.512", "0.512", none]
  expect of_row(values, values[1..]) == ["0.300", "0.300", "0.512", "0.512", none]
}

test "a value that isn't compared only stays as written if it equals one that does" {
  values: List<Text> = ["1.00001", "0.99999", "1.00001", "1.00002"]
  expect of_row(values, values[..2]) == [none, none, none, "1.000"]
}
