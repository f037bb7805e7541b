// A Session runs the view with no terminal.
import ./demo

const right = "\x1b[C"
const end = "\x1b[F"

// Returns the state and the text on the screen after these keys are typed.
fn after(keys: Str, found: Analysis, size: (Int, Int) = (80, 24)) -> (App, Text) {
  var state = App(found), session = ui.Session.new(size)
  session.send_keys(keys, uses_alt: false)
  frame =
    session.render((edit provider) => with ui.View = edit provider { show(edit state, found) })
  (state, frame.text())
}

test "it opens at the parting, and the keys move along the timeline" {
  found = demo.sample()
  for (keys, tick) in [
    ("", 137),
    (right, 138),
    ("hh", 135),
    ("[", 103),
    (end, 239),
    ("]]d", 137),
    ("NN", 126),
  ] {
    expect after(keys, found).0.tick == tick
  }
}

test "a jump with nowhere to go says so, until the next key" {
  found = demo.sample()
  expect after("S", found).1.contains("There's no earlier spread to a new field.")
  expect not after("Sl", found).1.contains("There's no")
}

test "Tab goes through the panes, and m through the machines" {
  found = demo.sample()
  expect after("", found).1.contains("» karts.ann.speed")
  expect after("\tm", found).1.contains("bo-mac (? follows a guess)")
  expect after("\tM", found).1.contains("cy-deck (? follows a guess)")
  expect after("\t\t", found).1.contains("first differs")
  expect after("\t\t\t", found) == after("", found)
}

test "Enter goes from a field of the spread to where it first differs" {
  found = demo.sample()
  down = each("j", "\x1b[B")
  for index, reach in found.spread {
    (state, screen) = after("\t\t" + down.repeat(index) + "\r", found)
    expect state.tick == reach.first and screen.contains("» {reach.path}")
  }
}
