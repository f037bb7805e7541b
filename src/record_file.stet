// Reads a machine's record from JSON lines. README.md describes the format.
import json
import ./events { Event }
import ./record { Record, Tick, Value, Version }
import ./values

pub data BadLine { line_number: Size, reason: Text }

pub data Loaded {
  record: Record,
  // Whether the file stopped partway through a line, as it may when a game crashes.
  is_cut_off: Bool,
}

pub fn parse(contents: [u8]) -> Loaded {
  var started: Record? = none, line_number = 0, is_cut_off = false
  var rest: [u8]? = contents
  while rest is some(unread) {
    (line, after) = unread.cut('\n')
    rest = after
    line_number += 1
    if line.trim().is_empty() { continue }

    read_line(edit started, line, line_number) catch json.Error(e) {
      is_cut_off = e.cause == :not_json and after is none and started is not none
      if not is_cut_off { fail BadLine { line_number, reason: describe(e) } }
    }
  }

  finished = started else fail BadLine { line_number: 1, reason: "the file is empty" }
  Loaded { record: finished, is_cut_off }
}

fn describe(error: json.Error) -> Text {
  if error.path.is_empty() { "the line {error.reason}" } else { "{error.path} {error.reason}" }
}

fn read_line(edit started: Record?, line: [u8], line_number: Size) {
  // Unlike `json.parse`, this refuses a value that's too deep to be sorted.
  document = json.parse_with(line, json.Options {})
  entry = document.root()

  // All such halves are read as one character, so different values would compare as equal.
  if json.has_lone_surrogate(line) { fail entry.error("has half of a surrogate pair") }

  if edit started is some(current) {
    read_tick(edit current, entry, line_number)
  } else {
    started = read_header(entry)
  }
}

fn read_header(header: json.Node) -> Record {
  machine = header.at("machine").text(min: 1)
  header.deny_unknown_names(["machine", "players"])

  // Sorting gives a player the same position in every machine's record.
  players = header.at("players").list(1, f: player => player.text(min: 1)).sorted()
  if Set.of(players).size < players.size { fail header.at("players").error("repeats a name") }
  Record(machine, players)
}

fn read_tick(edit current: Record, line: json.Node, line_number: Size) {
  claim if succeeds {
    current.events == old current.events + events_of(read_entry(line, current.players, line_number))
  }

  match take read_entry(line, current.players, line_number) {
    :run(tick, version) => current.add_version(tick, version)
    :late_inputs(tick, inputs) => for player, input in inputs {
      if input is some(real) { current.confirm(tick, player, real) }
    }
  }
}

// What a line after the header says. Late inputs have an item for each player.
type Entry = run(Tick, Version) | late_inputs(Tick, List<Value?>)

spec fn events_of(entry: Entry) -> [Event] {
  match entry {
    :run(tick, version) => [Event.ran(tick, version)]
    :late_inputs(tick, inputs) => confirmations(tick, inputs)
  }
}

spec fn confirmations(tick: Tick, inputs: [Value?]) -> [Event] {
  player = Size.of(inputs.size - 1) else return []
  earlier = confirmations(tick, inputs[..player])
  if inputs[player] is some(real) {
    earlier + [Event.confirmed(tick, player, real)]
  } else {
    earlier
  }
}

fn read_entry(line: json.Node, players: [Text], line_number: Size) -> Entry {
  // Rule 1: an input counts as confirmed just when the line has it under "confirmed".
  claim if succeeds and read_inputs(line.at("confirmed"), players) returns listed {
    match result {
      :run(_, version) => every player, input in version.inputs {
        listed[player] == if version.is_guessed[player] { none } else { input }
      }
      :late_inputs(_, inputs) => inputs == listed and line.get("state") is none
    }
  }

  line.deny_unknown_names(["tick", "confirmed", "guessed", "state"])
  tick: Tick = line.at("tick").int(0, Size.largest())
  confirmed = read_inputs(line.at("confirmed"), players)
  guessed = read_inputs(line.at("guessed"), players)

  is_run = line.get("state") is not none or guessed.any(input => input is not none)
  if not is_run and line.at("confirmed").has_value() { return :late_inputs(tick, confirmed) }

  _ = line.at("state").entries()  // This fails unless the state is an object.
  var inputs = List<Value>()
  for player, name in players {
    // The proof is found without this, but only after a long search.
    invariant inputs.size == player and every done, input in inputs {
      confirmed[done] == if guessed[done] is none { input } else { none }
    }

    inputs.push(match (confirmed[player], guessed[player]) {
      (some(input), none) | (none, some(input)) => input
      (none, none) => fail BadLine { line_number, reason: "there's no input for {name}" }
      else => fail BadLine { line_number, reason: "{name}'s input is both confirmed and guessed" }
    })
  }

  is_guessed = guessed.map(input => input is not none)
  state = values.canonical(line.at("state"))
  :run(tick, Version { inputs, is_guessed, state, line_number })
}

// Returns an item for each player, which is none if `inputs` doesn't name them.
fn read_inputs(inputs: json.Node, players: [Text]) -> List<Value?> {
  var by_player: List<Value?> = List.filled(players.size, none)
  if not inputs.has_value() { return by_player }
  for member in inputs.entries() {
    player = players.find_where(name => name == member.name)
      else fail member.value.error("isn't one of the players")
    by_player[player] = values.canonical(member.value)
  }

  by_player
}
