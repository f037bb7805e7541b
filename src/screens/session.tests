// Runs the view with no terminal, and reads its screen back, for the tests in this folder.
import extra/term_ui as ui
import /src/analysis { Analysis }
import /src/app { App }
import /src/view

pub const right = "\x1b[C"
pub const down = "\x1b[B"
pub const home = "\x1b[H"
pub const end = "\x1b[F"
pub const clear_box = "\x15"
pub const unused_key = "z"

pub data Seen { state: App, screen: Text, has_quit: Bool }

// Opens the viewer, and types these keys.
pub fn after(keys: Str, found: Analysis, size: (Int, Int) = (80, 24)) -> Seen {
  var state = App(found), shown = Frozen.of(found), session = ui.Session.new(size)
  session.send_keys(keys, uses_alt: false)
  frame = session.render((edit provider) => with ui.View = edit provider {
    view.show(edit state, edit shown)
  })

  Seen { state, screen: frame.text(), has_quit: session.has_quit() }
}

// Returns the screen once m has gone to this machine.
pub fn choosing(machine: Size, found: Analysis, columns: Int) -> Text {
  start = after("", found, (columns, 24)).state.machine
  after("m".repeat((machine - start).floor_mod(found.records.size)), found, (columns, 24)).screen
}

// Returns all that's above the first rule, as if it hadn't been wrapped.
pub fn summary_on(screen: Str) -> Text { screen.cut_text("─").0.words().list().join(" ") }

pub fn top_lines(screen: Str) -> List<Str> { screen.lines()[..3].map(line => line.trim_end()) }

pub fn bottom_line(screen: Str) -> Str { screen.lines()[23].trim_end() }

// Some row has just these words, however they're spaced.
pub fn has_row(screen: Str, words: Str) -> Bool {
  screen.lines().any(line => line.words().list().join(" ") == words)
}

// Returns the end of the row of the field where the divergence began.
pub fn last_words(screen: Str, count: Size) -> List<Str> {
  row = screen.lines().first_where(line => line.starts_with("»")) else ""
  copy row.words().list().last_items(count)
}

// Splits a row of a pane into its sign, its label and its cells. Only a number has a space after
// it.
pub fn parts_of(row: Str) -> List<Text> {
  var parts = List<Text>(), number = ""
  for word in row.words() {
    if word.trim_prefix("≈").starts_with("#") {
      number = "{word} "
    } else {
      parts.push(replace(edit number, "") + word)
    }
  }

  parts
}

// Returns the rows of the open box, without the blanks after them.
pub fn box_rows(screen: Str) -> List<Text> {
  rows = screen.lines()
  top = rows.find_where(row => row.contains("╭")) else panic("a box is open")
  bottom = rows.find_where(row => row.contains("╰")) else panic("a box is open")
  rows[top + 1..bottom].map(row => {
    inside = row.cut_text("│ ").1 else panic("a box has sides")
    copy inside.cut_text(" │").0.cut_text(" ┃").0.trim_end()
  })
}
