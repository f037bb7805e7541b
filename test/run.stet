// Opens a long match in the built program, PROGRAM, on a terminal of its own, and types into it.
//
// Keep this to starting, a key or two and quitting. Test whole screens with a ui.Session.
import exec
import io
import net
import settings
import tasks
import extra/tui

// Ten minutes at 60 ticks a second.
const tick_count = 36_000
const parting_tick = 12_345

fn state(tick: Int, drift: Int) -> Text {
  units = List.filled_by(20, unit => "\{\"x\":{tick + unit * drift}.3685,\"y\":{unit}}")
  "\{\"units\":[{units.join(",")}]}"
}

// Every third tick is first run on a wrong guess.
fn record(machine: Str, drift: Int) -> Text {
  var text = `{"machine":"` + machine + `","players":["ann"]}` + "\n"
  for tick in 0..tick_count {
    start = "\{\"tick\":{tick},"
    if tick % 3 == 0 {
      text.add(start + `"guessed":{"ann":1},"state":` + state(tick, 7) + "}\n")
    }

    final = state(tick, if tick >= parting_tick { drift } else { 0 })
    text.add(start + `"confirmed":{"ann":0},"state":` + final + "}\n")
  }

  text
}

// Plays the program's output on `screen`, which is a terminal emulator, until that shows `text`.
fn wait_for(terminal: net.Conn, edit screen: tui.Pane, text: Str) {
  while not screen.frame(0).text().contains(text) {
    output = tasks.limit_waits(60s, () => terminal.next()) catch _ { none }
    _ = screen.push(output else panic("it didn't show {text}, but {screen.frame(0).text()}"))
  }
}

fn main() {
  io.save("left.jsonl", record("left", 0))
  io.save("right.jsonl", record("right", 1))

  program = settings.program("PROGRAM") else panic("PROGRAM isn't set")
  options = exec.Start {
    input: :terminal,
    output: :terminal,
    rows: 24,
    columns: 80,
    input_permit: exec.any_input(),
  }

  :started(child) =
    exec.start("{program} left.jsonl right.jsonl", options) else panic("it didn't start")
  terminal = Exec.stream(child, :input) else panic("it has no terminal")
  var screen = tui.Pane.new(80, 24, 0)
  wait_for(terminal, edit screen, "Worlds parted at tick {parting_tick}")
  terminal.add("r".bytes)
  wait_for(terminal, edit screen, "≈{parting_tick}.369")
  terminal.add("c\t".bytes)
  wait_for(terminal, edit screen, "Tick 12348: final, with all inputs confirmed")
  terminal.add("xunits[*].x\r".bytes)
  wait_for(terminal, edit screen, "No divergence outside the fields set aside")
  terminal.add("X\r".bytes)
  wait_for(terminal, edit screen, "Worlds parted at tick {parting_tick}")
  terminal.add("q".bytes)

  // Read to the end, since it can't end while the terminal's buffer is full.
  while tasks.limit_waits(10s, () => terminal.next()) is not none {}
  if not exec.wait_for_end(child) is :exited(0) { panic("it didn't end cleanly") }
}
