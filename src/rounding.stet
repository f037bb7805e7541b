// Shortens long numbers for the screen. It works on their digits, since a float would change them.

const mark = "≈"
pub const mark_width = 1

const places = 3
const decimal_digits = ascii_set("0123456789")

// Returns none unless the value is a number with more digits after its point than are kept.
pub fn of_number(value: Str) -> Text? {
  start = if value.starts_with("-") { 1 } else { 0 }
  point = value.bytes.skip(start, decimal_digits)
  if value.get(point) != '.' { return none }

  end = value.bytes.skip(point + 1, decimal_digits)
  fraction = value[point + 1..end]
  if fraction.size <= places { return none }

  var digits = value[start..point] + fraction[..places]
  if fraction[places] >= '5' { digits = plus_one(digits) }
  whole_size = digits.size - places
  "{value[..start]}{digits[..whole_size]}.{digits[whole_size..]}{value[end..]}"
}

fn plus_one(digits: Str) -> Text {
  at = digits.bytes.find_last_where(digit => digit != '9') else return "1" + "0".repeat(digits.size)
  "{digits[..at]}{Char(digits[at] + 1)}{"0".repeat(digits.size - at - 1)}"
}

// Rounds the values of one row, of which some are `compared`. A value that stays as written has
// none. The mark is enough to tell a rounded value from one that isn't.
pub fn of_row(values: [Text], compared: [Text]) -> List<Text?> {
  claim result.size == values.size

  // Rule 12: nothing else keeps a long number from being rounded.
  claim every index, value in values {
    if rounds_like_another(value, compared) {
      result[index] is none
    } else {
      result[index] == of_number(value)
    }
  }

  // The harm, against rules 3 and 9: two different compared values are rounded to one text.
  claim every first, ours in values {
    every second, theirs in values {
      if compared.has(ours) and compared.has(theirs) and ours != theirs {
        result[first] is none or result[first] != result[second]
      }
    }
  }

  rivals = compared.map(value => of_number(value))
  values.map(value => {
    rounded = of_number(value)
    hides_difference = compared.has(value)
      and any index, other in compared { rivals[index] == rounded and other != value }
    prove hides_difference == rounds_like_another(value, compared)
    if hides_difference { none } else { rounded }
  })
}

spec fn rounds_like_another(value: Text, compared: [Text]) -> Bool {
  compared.has(value)
    and any other in compared { other != value and of_number(other) == of_number(value) }
}

// Chooses each value's text, by whether `of_row` gave it a number. The texts have been cut already,
// so that no cut can drop the mark.
pub fn marked(numbers: [Text?], rounded: [Text], written: [Text]) -> List<Text> {
  // Rule 12: every rounded number gets the mark, and it's added to nothing else.
  claim result.size == numbers.size
  claim every index, number in numbers {
    if number is none { result[index] == written[index] } else { result[index].starts_with("≈") }
  }

  List.filled_by(numbers.size, index => {
    if numbers[index] is none { copy written[index] } else { mark + rounded[index] }
  })
}
