fn of_values(texts: [Text], width: Size, provisional: [Size] = []) -> List<Text> {
  Values(texts.map(text => text[..]), provisional).cut(width)
}

test "a value that's too long is cut so that its difference shows" {
  texts: List<Text> = ["0.30000000000000004", "0.30000000000000007"]
  expect of_values(texts, 8) == ["…0000004", "…0000007"] and of_values(texts, 19) == texts
}

test "a value keeps each place where it first differs from another" {
  texts = ["15", "16", "25", "26"].map(digits => "{digits[..1]}.{"0".repeat(20)}{digits[1..]}e-10")
  expect of_values(texts, 14)
    == ["1.000…0005e-10", "1.000…0006e-10", "2.000…0005e-10", "2.000…0006e-10"]
}

test "an ellipsis doesn't stand in for the digit that differs" {
  expect of_values(["0.30000000000020004", "0.30000000000010", "0.5"], 15)[0].ends_with("20004")
  expect of_values(["0.30000000000020004", "0.3000000000001", "0.5"], 15)[0].ends_with("20004")
}

test "values are numbered only if their cuts are the same, and equal ones share a number" {
  texts: List<Text> = [
    "aXbbbbbbY1", "aZbbbbbbY1", "aXbbbbbbY2", "aZbbbbbbY3", "aXbbbbbbY1", "aZbbbbbbY1",
  ]
  cuts = of_values(texts.map(text => "aaaaaa{text}"), 6)
  expect cuts.map(cut => cut.starts_with("#")) == [true, true, false, false, true, true]
  expect cuts[0] != cuts[1] and cuts[..2] == cuts[4..]
}

test "a provisional value is cut where it differs, and doesn't change how the others are" {
  [ours, theirs, guess] =
    ["0001", "0002", "1000"].map(end => "0.{"5".repeat(20)}{end}") else panic("there are three")
  expect of_values([ours, guess, theirs, ours], 8, provisional: [1, 3])
    == ["…5550001", "…555510…", "…5550002", "…5550001"]
  expect of_values([ours, theirs], 8) == ["…5550001", "…5550002"]
}

test "only a number has an exponent, and it's lost only if there's no room for it" {
  (value, cut) = each(
    ("-1.234567890E+308", "-1.23…E+308"),
    (`"1.234567890e-17"`, `"1.2345678…`),
    ("1.2e-12345678", "…e-12345678"),
    ("1.2e-123456789", "1.2e-12345…"),
  )
  expect of_values([value], 11) == [cut]
}

test "numbers fit and look different, however long their exponents" {
  (width, exponent) = (each(13..=20), "e-{"1".repeat(each(1..=24))}")
  texts = ["11", "12", "21"].flat_map(digits => {
    ["", "2"].map(last => "5.555555{digits[..1]}555555{digits[1..]}555{exponent}{last}")
  })

  cuts = of_values(texts, width)
  expect Set.of(cuts).size == texts.size and cuts.all(cut => unicode.display_width(cut) <= width)
}
