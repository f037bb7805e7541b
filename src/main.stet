// diverge [--round] [--ignore PATTERN]... RECORD RECORD...
//
// Loads each machine's record of a match, and shows where their worlds parted.
import cli
import cores
import io
import screen_io { ScreenIo }
import system
import terminal
import extra/term_ui as ui
import ./analysis { Analysis }
import ./app { App }
import ./demo
import ./pattern { Pattern }
import ./record_file { Loaded }
import ./view

// Compares several machines' records of one match, and shows where their worlds parted.
data Options {
  records: List<cli.File> = [],  // a file of JSON lines for each machine
  demo: Bool,  // show a sample match
  ignore: List<Text> = [],  // set aside the fields that a pattern covers, such as shots[*].sprite
  round: Bool,  // open with long numbers rounded to three places
}
  where if demo { records.is_empty() } else { records.size >= 2 },
    "give two or more records, or --demo"

Options is cli.Cli { records as "RECORD", ignore as "--ignore PATTERN" }

data CantLoad { reason: Text }

// How long the program has to finish after a signal such as SIGTERM.
const time_to_stop = 5s

fn read_record(file: cli.File) -> Loaded {
  contents = io.read(file.path()) catch e { fail CantLoad { reason: "{e.unquoted()}" } }
  record_file.parse(contents) catch e {
    fail CantLoad { reason: "{file.text()}:{e.line_number}: {e.reason}" }
  }
}

fn read_pattern(typed: Str) -> Pattern {
  pattern.parse(typed) catch e {
    fail cli.invalid(
      "diverge",
      system.unquoted_line("the pattern '{typed}' is malformed: {e.reason}"),
    )
  }
}

fn load(options: Options, patterns: [Pattern]) -> Analysis {
  if options.demo { return demo.sample().setting_aside(patterns) }
  files = cores.map(options.records, file => read_record(file))
  Analysis.of(files, patterns) catch e { fail CantLoad { reason: e.reason } }
}

// Takes over the terminal, runs the view until it ends, and then puts the terminal back.
fn run_on_screen(take found: Analysis, is_rounding: Bool) -> ui.Ending {
  app = App { ..App(found), is_rounding }
  var state = (app, Frozen.of(found))
  (ending, received) = terminal.full_screen(time_to_stop, screen => with ScreenIo = screen.io() {
    // Leaving the mouse to the terminal lets the user select a value and copy it.
    options = ui.Options { uses_mouse: false }
    ui.run(edit state, options, (edit draft, edit provider) => with ui.View = edit provider {
      view.show(edit draft.0, edit draft.1)
    })
  })

  // If a signal stopped the program, it exits by that signal once main has returned.
  if received is some(signal) { Signals.exit_with_signal(signal) }
  ending
}

fn main() -> u8 {
  options = cli.read<Options>("diverge") catch e { return cli.report(e) }
  patterns = options.ignore.map(typed => read_pattern(typed)) catch e { return cli.report(e) }
  found = load(options, patterns) catch e {
    return io.report(1, "diverge: {system.unquoted_line(e.reason)}")
  }

  ending = run_on_screen(found, options.round) catch e {
    return io.report(1, "diverge: can't use the terminal: {e}")
  }

  match ending {
    :quit => 0
    :interrupted => 130  // as a shell reports Ctrl-C
  }
}
