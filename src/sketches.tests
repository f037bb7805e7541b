// Builds records for tests, from lists of runs or from sketches. A sketch has a character for each
// tick from 0:
//
//     0 to 9   final, with that digit as the state's x
//     i        final, with x at 0 but another input
//     c        guessed wrongly, and then corrected so that it's like 0
//     ?        still a guess, with x at 0
//     g        still a guess, with x at 9
//     !        guessed wrongly and never redone, with x at 9
//     l        missing, but with another input confirmed
//     -        missing
import ./analysis { Analysis }
import ./pattern { Pattern }
import ./record { Record, Version }
import ./record_file { Loaded }

// One run of a tick, with an input for each player. An input that ends in ? is a guess.
pub fn run(state: Str, inputs: [Text] = ["0"]) -> Version {
  Version {
    inputs: inputs.map(input => copy input.trim_suffix("?")),
    is_guessed: inputs.map(input => input.ends_with("?")),
    state,
    line_number: 1,
  }
}

// Returns a state whose only field is x.
pub fn with_x<T: Shown>(value: T) -> Text { "\{\"x\":{value}}" }

// Returns a state whose fields are f0, f1 and so on.
pub fn state_of(values: [Str]) -> Text {
  "\{{List.filled_by(values.size, index => "\"f{index}\":{values[index]}").join(",")}}"
}

// A machine that makes these runs, of ticks 0, 1 and so on.
pub fn machine(name: Str, runs: [Version], players: [Text] = ["p"]) -> Record {
  var made = Record(name, players)
  for tick, version in runs { made.add_version(tick, version) }
  made
}

// The machines a and b, with the runs of each.
pub fn pair(a: [Version], b: [Version], players: [Text] = ["p"]) -> List<Record> {
  [machine("a", a, players), machine("b", b, players)]
}

// Like `pair`, but a runs tick 0 on a guess, and redoes it to end with x as b has it.
pub fn corrected(before: Str, now: Str, guess: Str = "1") -> List<Record> {
  var both = pair([run(with_x(before), ["{guess}?"])], [run(with_x(now))])
  both[0].add_version(0, run(with_x(now)))
  both
}

// Analyzes a match of one tick, which m0, m1 and so on each ended with their own state.
pub fn of_states(states: [Text], aside: [Str] = []) -> Analysis {
  machines =
    List.filled_by(states.size, index => machine("m{index}", [run(states[index])], ["ann"]))
  analyze(machines, aside)
}

// The machines are named m0, m1 and so on.
pub fn records(sketches: [Str]) -> List<Record> {
  List.filled_by(sketches.size, index => draw("m{index}", "ann", sketches[index]))
}

// The machines are named a to d, and their player is p.
pub fn lettered(sketches: [Str]) -> List<Record> {
  List.filled_by(sketches.size, index => draw("abcd"[index..=index], "p", sketches[index]))
}

fn draw(name: Str, player: Str, sketch: Str) -> Record {
  var drawn = Record(name, [player])
  for tick, mark in sketch.bytes {
    if mark is 'c' | 'g' | '!' { drawn.add_version(tick, run(with_x(9), ["1?"])) }
    match mark {
      '0'..='9' => drawn.add_version(tick, run(with_x(mark - '0')))
      'i' => drawn.add_version(tick, run(with_x(0), ["1"]))
      'c' => drawn.add_version(tick, run(with_x(0)))
      '?' => drawn.add_version(tick, run(with_x(0), ["0?"]))
      '!' => drawn.confirm(tick, 0, "0")
      'l' => drawn.confirm(tick, 0, "1")
      'g' | '-' => {}
      else => panic("a sketch has only the marks above")
    }
  }

  drawn
}

// Like `lettered`, but x is called hp, and `camera.x` is 1 on a, 2 on b and so on.
pub fn with_cameras(sketches: [Text]) -> List<Record> {
  List.filled_by(sketches.size, index => {
    plain = draw("abcd"[index..=index], "p", sketches[index])
    var filmed = Record(plain.machine, plain.players)
    for tick, history in plain.histories {
      for version in history.versions {
        state = version.state.replace(`"x"`, "\"camera\":\{\"x\":{index + 1}},\"hp\"")
        filmed.add_version(tick, Version { ..version, state })
      }
    }

    filmed
  })
}

// a and b run ticks 0 to 30 with their own cameras, and b's hp differs from tick 20 on.
pub fn camera_match(aside: [Str]) -> Analysis {
  analyze(with_cameras(["0".repeat(31), "0".repeat(20) + "1".repeat(11)]), aside)
}

pub fn patterns(texts: [Str]) -> List<Pattern> {
  texts.map(text => pattern.parse(text) catch _ { panic("a test's pattern is well formed") })
}

pub fn analyze(machines: [Record], aside: [Str] = []) -> Analysis {
  Analysis.of(machines.map(record => Loaded { record, is_cut_off: false }), patterns(aside))
}

// Analyzes the records of these sketches.
pub fn analyzed(sketches: [Str]) -> Analysis { analyze(records(sketches)) }

// Analyzes sketches as records that are cut off, with five players, five fields that hold x, and
// names that are about this long.
pub fn wordy(drawn: [Str], length: Size) -> Analysis {
  (name, key) = ("n".repeat(length), "k".repeat(length))
  Analysis.of(records(drawn).map(plain => {
    var record = Record("{name}{plain.machine}", List.filled_by(5, player => "{name}{player}"))
    for tick, history in plain.histories {
      if history.versions.is_empty() and history.confirmed[0] is some(input) {
        for player in 0..5 { record.confirm(tick, player, input) }
      }

      for drawn_run in history.versions {
        fields = List.filled_by(5, field => "\"{key}{field}\":{drawn_run.state}")
        inputs = drawn_run.inputs + List.filled_by(4, player => "{player}")
        mark = if drawn_run.is_guessed[0] { "?" } else { "" }
        record.add_version(tick, run("\{{fields.join(",")}}", inputs.map(input => input + mark)))
      }
    }

    Loaded { record, is_cut_off: true }
  }))
}
