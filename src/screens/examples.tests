// The records in examples/, which README.md shows.
import /src/analysis { Analysis }
import /src/record_file
import ./session { after, has_row, top_lines }

const ann: [u8] = embed "../../examples/ann.jsonl"
const bo: [u8] = embed "../../examples/bo.jsonl"

fn opening_screen() -> Text {
  after("", Analysis.of([record_file.parse(ann), record_file.parse(bo)])).screen
}

test "the example records part in ball.x, after a misprediction that was put right" {
  screen = opening_screen()
  expect top_lines(screen) == [
    "Worlds parted at tick 2: same inputs, different results",
    "Machines: ann-pc ≠ bo-mac",
    "Began in ball.x; later spread to 1 field",
  ]
  expect screen.lines()[6..9].map(row => row.trim_end())
    == [" verdict    = = R R", "▸ann-pc     ● ● A A", "   redo 1     ▲"]
  expect has_row(screen, "» ball.x 0.3 0.30000000000000004")
}
