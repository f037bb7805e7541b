// One machine's record of a match: every version of every tick, and which of them can be trusted.

pub type Tick = Size

// A JSON value in the one spelling that `values.canonical` gives it, so `==` is exact.
pub type Value = Text

// One run of a tick. `inputs` and `is_guessed` have an item for each player.
pub data Version { inputs: List<Value>, is_guessed: List<Bool>, state: Value, line_number: Size }
  where inputs.size == is_guessed.size

// All that one machine recorded about one tick.
pub data History {
  // The first run, and then each correction.
  versions: List<Version> = [],
  // Each player's real input, once the machine has learned it.
  confirmed: List<Value?>,
  // Whether the game rolled back past this tick after it last ran it.
  is_rolled_back: Bool = false,
}

// How a tick was left when the record ended. Only a settled tick can be compared.
pub table Standing | brief: Str    | description: Str {
  settled          | "final"       | "final, with all inputs confirmed"
  guessed          | "unconfirmed" | "an input was never confirmed"
  uncorrected      | "wrong guess" | "a wrong guess was never redone"
  rolled_back      | "rolled back" | "rolled back and never redone"
  missing          | "missing"     | "missing from the record"
}

// Rule 1: the last version still stands, and it ran on the real input of every player.
pub spec fn is_final_and_confirmed(history: History) -> Bool {
  history.versions.last() is some(last)
    and not history.is_rolled_back
    and last.inputs.size == history.confirmed.size
    and every player in 0..last.inputs.size { history.confirmed[player] == last.inputs[player] }
}

pub fn History.standing(self) -> Standing {
  claim (result == :settled) == is_final_and_confirmed(self)
  claim (result == :missing) == @versions.is_empty()

  last = @versions.last() else return :missing
  if last.inputs.size != @confirmed.size { panic("a version has an input for each player") }
  if @is_rolled_back { return :rolled_back }

  for player, input in @confirmed {
    if input is some(real) and real != last.inputs[player] { return :uncorrected }
  }

  if @confirmed.any(input => input is none) { :guessed } else { :settled }
}

pub type Record {
  pub readonly machine: Text,
  pub readonly players: List<Text>,
  pub readonly histories: Map<Tick, History> = Map(),
  // The ticks that have been run and not rolled back, in rising order.
  live_ticks: List<Tick> = [],
}

pub fn Record.new(machine: Str, take players: List<Text>) -> Record { Record { machine, players } }

// Notes that the machine ran a tick, which throws away what it had worked out for any later one.
pub fn Record.add_version(edit self, tick: Tick, take version: Version) {
  require version.inputs.size == @players.size

  for undone in @live_ticks.split_off(@live_ticks.partition_point(live => live < tick)) {
    edit history = @histories.get(undone) else panic("a tick that was run has a history")
    history.is_rolled_back = true
  }

  @live_ticks.push(tick)
  edit history = @histories.get_or_insert(tick, empty_history(@players.size))
  for player, input in version.inputs {
    if not version.is_guessed[player] { history.confirmed[player] = input }
  }

  history.versions.push(version)
  history.is_rolled_back = false
}

// Notes that the machine learned a player's real input, before or after it ran the tick.
pub fn Record.confirm(edit self, tick: Tick, player: Size, take input: Value) {
  require player < @players.size

  @histories.get_or_insert(tick, empty_history(@players.size)).confirmed[player] = input
}

fn empty_history(player_count: Size) -> History {
  History { confirmed: List.filled(player_count, none) }
}

pub fn Record.standing(self, tick: Tick) -> Standing {
  history = @histories.get(tick) else return :missing
  history.standing()
}

pub fn Record.versions(self, tick: Tick) -> [Version] {
  claim if @histories.get(tick) is some(kept) { result == kept.versions } else { result.is_empty() }

  history = @histories.get(tick) else return []
  history.versions
}

pub spec fn is_settled(record: Record, tick: Tick) -> Bool {
  record.histories.get(tick) is some(history) and is_final_and_confirmed(history)
}

// Returns the only version of a tick that may be compared, if it has one.
pub fn Record.settled(self, tick: Tick) -> read Version? {
  claim (result is not none) == is_settled(self, tick)
  claim if result is not none { result == @versions(tick).last() }

  history = try @histories.get(tick)
  if history.standing() == :settled { history.versions.last() } else { none }
}
