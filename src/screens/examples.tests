// The examples that README.md shows.
import /src/analysis { Analysis }
import /src/demo
import /src/record_file
import ./session { after, has_row, top_lines }

const ann: [u8] = embed "../../examples/ann.jsonl"
const bo: [u8] = embed "../../examples/bo.jsonl"
const readme: [u8] = embed "../../README.md"

fn example() -> Analysis { Analysis.of([record_file.parse(ann), record_file.parse(bo)]) }

test "the example records part in ball.x, after a misprediction that was put right" {
  screen = after("", example()).screen
  expect top_lines(screen) == [
    "Worlds parted at tick 2: same inputs, different results",
    "Machines: ann-pc ≠ bo-mac",
    "Began in ball.x; later spread to 1 field",
  ]
  expect screen.lines()[6..9].map(row => row.trim_end())
    == [" verdict    = = R R", "▸ann-pc     ● ● A A", "   redo 1     ▲"]
  expect has_row(screen, "» ball.x 0.3 0.30000000000000004")
}

test "README.md has the screens as they're drawn" {
  (found, row_count) = each((example(), 24), (demo.sample(), 19))
  rows = after("", found).screen.lines()[..row_count].map(row => row.trim_end())
  expect readme.contains("```\n{rows.join("\n")}\n```")
}

test "in the example, s goes on to the score" {
  screen = after("s", example()).screen
  expect screen.contains("Tick 3: ") and has_row(screen, "» score 0 1")
}
