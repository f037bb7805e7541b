const header = `{"machine":"laptop","players":["bo","ann"]}`
const guess = `{"tick":3,"confirmed":{"ann":null},"guessed":{"bo":[1, 2]},"state":{"y":1.50,"x":2}}`

fn parse_lines(lines: [Str]) -> Loaded { parse(lines.join("\n") + "\n") }

// Returns why the line after the header is refused.
fn refusal(line: Str) -> Text {
  _ = parse_lines([header, line]) catch e { return "{e.line_number}: {e.reason}" }
  "accepted"
}

test "a version is read with its inputs in the order of the players' names" {
  loaded = parse_lines([header, "", guess])
  expect loaded.record.machine == "laptop" and loaded.record.players == ["ann", "bo"]
  expect loaded.record.versions(3) == [
    Version {
      inputs: ["null", "[1,2]"],
      is_guessed: [false, true],
      state: `{"x":2,"y":1.50}`,
      line_number: 3,
    },
  ]
  expect loaded.record.standing(3) == :guessed and not loaded.is_cut_off
}

test "a line with no state confirms an input" {
  loaded = parse_lines([header, guess, `{"tick":3,"confirmed":{"bo":[1,2]}}`])
  expect loaded.record.standing(3) == :final and loaded.record.versions(3).size == 1
}

test "a byte-order mark, CR LF and a last line with no ending are all read" {
  loaded = parse("\u{feff}{header}\r\n{guess}")
  expect loaded.record.versions(3).size == 1 and not loaded.is_cut_off
}

test "a last line that's cut off is left out, and noted" {
  loaded = parse("{header}\n{guess[..each(1..guess.size)]}")
  expect loaded.is_cut_off and loaded.record.standing(3) == :missing
}

test "a last line with no ending is still refused if it's JSON with a mistake" {
  line = each(`{"tick":1}`, `{"tick":1,"state":{"x":1,"x":2}}`, `{"tick":1,"state":{"x":"\udc00"}}`)
  expect parse("{header}\n{line}") fails BadLine { line_number: 2, .. }
}

fn line_with(input: Str, x: Str) -> Text {
  `{"tick":0,"confirmed":{"ann":` + input + `,"bo":0},"state":{"x":` + x + "}}"
}

test "inputs and states keep each number's spelling" {
  number = each("-0", "1.0", "1.10", "1E+5", "1e999", "1e-999", "9007199254740993", "7".repeat(400))
  loaded = parse_lines([header, line_with(number, number)])
  expect loaded.record.versions(0)[0].inputs == [number, "0"]
  expect values.line_up([loaded.record.versions(0)[0].state])[0].values[0] == number
}

test "a guess is only right if it's spelled as the real input is" {
  loaded = parse_lines([header, guess, `{"tick":3,"confirmed":{"bo":[1,2.0]}}`])
  expect loaded.record.standing(3) == :uncorrected
}

test "bytes that aren't UTF-8 are refused, since different ones could be read as one character" {
  var contents = concat([header, "\n", line_with("0", `"#"`), "\n"])
  contents[try contents.find('#')] = each(0x80, 0xc3, 0xff)
  expect parse(contents) fails BadLine { line_number: 2, .. }
}

test "the deepest state that's allowed is still sorted and split into fields" {
  deepest = "[".repeat(97) + `{"b":1,"a":2}` + "]".repeat(97)
  loaded = parse_lines([header, line_with("0", deepest)])
  state = loaded.record.versions(0)[0].state
  expect state.contains(`{"a":2,"b":1}`) and values.line_up([state]).size == 2
  expect refusal(line_with("0", "[{deepest}]")).contains("nested too deeply")
}

test "a mistake is refused, with its line" {
  (line, reason) = each(
    (`{"tick":-1}`, "tick must be a whole number from 0 to 72057594037927936"),
    (`{"tick":1}`, "state is needed"),
    (`{"tick":1,"confirmed":{"ann":0},"guessed":{"bo":0}}`, "state is needed"),
    (`{"tick":1,"stat":{}}`, "stat isn't allowed here. Did you mean state?"),
    (`{"tick":1,"confirmed":{"ann":0},"state":{}}`, "there's no input for bo"),
    (`{"tick":1,"confirmed":{"cy":0}}`, "confirmed.cy isn't one of the players"),
    (
      `{"tick":1,"confirmed":{"ann":0},"guessed":{"ann":0},"state":{}}`,
      "ann's input is both confirmed and guessed",
    ),
    (`{"tick":1,"state":7}`, "state must be an object"),
    (`{"tick":1,"state":{"x":1,"x":2}}`, "the line has a duplicate key in an object"),
    (`{"tick":1,"state":{"x":1,"\u0078":2}}`, "the line has a duplicate key in an object"),
    (`{"tick":1,"state":{"x":"\ud800"}}`, "the line has half of a surrogate pair"),
    (`{"tick":1,"sta`, "the line must be JSON, but ends too soon"),
  )
  expect refusal(line) == "2: {reason}"
}

test "a state that's too deep to sort is refused" {
  line = `{"state":` + "[".repeat(200) + "]".repeat(200) + "}"
  expect refusal(line) == "2: the line is nested too deeply: the limit is 100 levels"
}

test "a record has to begin with a sound header" {
  first = each(
    "",
    "nonsense",
    guess,
    `{"machine":"a","players":[]}`,
    `{"machine":"a","players":["b","b"]}`,
  )
  expect parse(first) fails BadLine { line_number: 1, .. }
}

test "a damaged record is read or refused, without a panic" (at: u8, byte: u8) {
  var contents = concat([header, "\n", guess, "\n"])
  contents[at % contents.size] = byte
  _ = parse(contents) catch e {
    expect 1 <= e.line_number <= 3
    return
  }
}
