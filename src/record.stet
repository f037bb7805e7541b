// One machine's record of a match: every version of every tick, and which of them can be trusted.
import ./events { Event, real_input, still_stands, versions_of }

pub type Tick = Size

// A JSON value in the one spelling that `values.canonical` gives it, so `==` is exact.
pub type Value = Text

// One run of a tick. `inputs` and `is_guessed` have an item for each player.
pub data Version { inputs: List<Value>, is_guessed: List<Bool>, state: Value, line_number: Size }
  where inputs.size == is_guessed.size

// All that one machine recorded about one tick.
pub data History {
  // The first run, and then each correction.
  versions: List<Version> = [],
  // Each player's real input, once the machine has learned it.
  confirmed: List<Value?>,
  // Whether the game rolled back past this tick after it last ran it.
  is_rolled_back: Bool = false,
}

// How a tick was left when the record ended. Only a final tick can be compared.
pub table Standing | brief: Str    | description: Str {
  final            | "final"       | "final, with all inputs confirmed"
  guessed          | "unconfirmed" | "an input was never confirmed"
  uncorrected      | "wrong guess" | "a wrong guess was never redone"
  rolled_back      | "rolled back" | "rolled back and never redone"
  missing          | "missing"     | "missing from the record"
}

// Rule 1: the last version still stands, and it ran on the real input of every player.
pub spec fn is_final_and_confirmed(history: History) -> Bool {
  history.versions.last() is some(last)
    and not history.is_rolled_back
    and last.inputs.size == history.confirmed.size
    and every player in 0..last.inputs.size { history.confirmed[player] == last.inputs[player] }
}

pub fn History.standing(self) -> Standing {
  claim (result == :final) == is_final_and_confirmed(self)
  claim (result == :missing) == @versions.is_empty()

  last = @versions.last() else return :missing
  if last.inputs.size != @confirmed.size { panic("a version has an input for each player") }
  if @is_rolled_back { return :rolled_back }

  for player, input in @confirmed {
    if input is some(real) and real != last.inputs[player] { return :uncorrected }
  }

  if @confirmed.any(input => input is none) { :guessed } else { :final }
}

pub type Record {
  pub readonly machine: Text,
  pub readonly players: List<Text>,
  pub readonly histories: Map<Tick, History> = Map(),
  // The ticks that have been run and not rolled back, in rising order.
  live_ticks: List<Tick> = [],
  // All that the record has been told, in order.
  pub readonly events: ProofOnly<List<Event>> = proof_only([]),
  // While fields are set aside, machines have equal states on a tick just when they have the same
  // number here. Otherwise it's empty. `groups.assign` fills it in.
  pub groups: Map<Tick, Size> = Map(),
}
  // Rule 1: the versions, the rolled-back marks and the confirmed inputs follow from the events.
  claim follow_from(@histories, @events, @players.size)
  claim are_live(@live_ticks, @events)

spec fn follow_from(histories: Map<Tick, History>, told: [Event], player_count: Int) -> Bool {
  opaque
  every tick: Tick { follows_from(histories.get(tick), told, tick, player_count) }
}

spec fn follows_from(kept: History?, told: [Event], tick: Tick, player_count: Int) -> Bool {
  history = kept
    else return versions_of(told, tick).is_empty()
      and not still_stands(told, tick)
      and every player in 0..player_count { real_input(told, tick, player) is none }

  history.versions == versions_of(told, tick)
    and still_stands(told, tick) == (not history.versions.is_empty() and not history.is_rolled_back)
    and history.confirmed.size == player_count
    and every player in 0..player_count {
      history.confirmed[player] == real_input(told, tick, player)
    }
}

spec fn are_live(ticks: [Tick], told: [Event]) -> Bool {
  opaque
  is_rising(ticks) and every tick: Tick { ticks.has(tick) == still_stands(told, tick) }
}

pub spec fn is_rising(ticks: [Tick]) -> Bool {
  every later in 0..ticks.size {
    every earlier in 0..later { ticks[earlier] < ticks[later] }
  }
}

pub fn Record.new(machine: Str, take players: List<Text>) -> Record {
  claim result.events.is_empty()

  Record { machine, players }
}

// Notes that the machine ran a tick, which throws away what it had worked out for any later one.
pub fn Record.add_version(edit self, tick: Tick, take version: Version) {
  require version.inputs.size == @players.size
  claim @events == old @events + [Event.ran(tick, version)]

  spec told = @events
  spec kept = @histories
  @events = proof_only(@events + [Event.ran(tick, version)])
  roll_back(edit @histories, restart_at(edit @live_ticks, tick))
  @histories.get_or_insert(tick, empty_history(@players.size)).add(version)

  prove every other: Tick {
    follows_from(@histories.get(other), @events, other, @players.size)
  } by {
    prove follows_from(kept.get(other), told, other, @players.size)
  }
}

// Makes `tick` the last of the live ticks, and returns those that it displaces.
fn restart_at(edit live_ticks: List<Tick>, tick: Tick) -> List<Tick> {
  proved require is_rising(live_ticks)
  claim is_rising(live_ticks)
  claim every other: Tick {
    live_ticks.has(other) == (other == tick or (other < tick and (old live_ticks).has(other)))
  }

  claim every other: Tick {
    result.has(other) == (other >= tick and (old live_ticks).has(other))
  }

  undone = live_ticks.split_off(live_ticks.partition_point(live => live < tick))
  live_ticks.push(tick)
  undone
}

fn roll_back(edit histories: Map<Tick, History>, ticks: [Tick]) {
  claim every tick: Tick {
    histories.get(tick) == marked((old histories).get(tick), ticks.has(tick))
  }

  for done, undone in ticks {
    invariant every tick: Tick {
      histories.get(tick) == marked((old histories).get(tick), ticks[..done].has(tick))
    }

    edit history = histories.get(undone) else panic("a tick that was run has a history")
    history.is_rolled_back = true
  }
}

spec fn marked(kept: History?, is_undone: Bool) -> History? {
  if is_undone and kept is some(history) {
    History { ..history, is_rolled_back: true }
  } else {
    kept
  }
}

fn History.add(edit self, take version: Version) {
  proved require version.inputs.size == @confirmed.size
  claim @versions == old @versions + [version] and not @is_rolled_back
  claim @confirmed.size == old @confirmed.size
  claim every player, input in version.inputs {
    @confirmed[player] == if version.is_guessed[player] { (old @confirmed)[player] } else { input }
  }

  for player, input in version.inputs {
    if not version.is_guessed[player] { @confirmed[player] = input }
  }

  @versions.push(version)
  @is_rolled_back = false
}

// Notes that the machine learned a player's real input, before or after it ran the tick.
pub fn Record.confirm(edit self, tick: Tick, player: Size, take input: Value) {
  require player < @players.size
  claim @events == old @events + [Event.confirmed(tick, player, input)]

  @events = proof_only(@events + [Event.confirmed(tick, player, input)])
  @histories.get_or_insert(tick, empty_history(@players.size)).confirmed[player] = input
}

fn empty_history(player_count: Size) -> History {
  History { confirmed: List.filled(player_count, none) }
}

pub fn Record.standing(self, tick: Tick) -> Standing {
  history = @histories.get(tick) else return :missing
  history.standing()
}

pub fn Record.versions(self, tick: Tick) -> [Version] {
  claim if @histories.get(tick) is some(kept) { result == kept.versions } else { result.is_empty() }

  history = @histories.get(tick) else return []
  history.versions
}

// A tick that was never run has no fields.
pub fn Record.last_state(self, tick: Tick) -> Str {
  if @versions(tick).last() is some(last) { last.state } else { `{}` }
}

pub spec fn are_same_but_for_groups(now: [Record], before: [Record]) -> Bool {
  now.size == before.size and every index, was in before { is_same_but_for_groups(now[index], was) }
}

pub spec fn is_same_but_for_groups(now: Record, was: Record) -> Bool {
  identical(now, Record { ..was, groups: now.groups })
}

pub spec fn is_final(record: Record, tick: Tick) -> Bool {
  record.histories.get(tick) is some(history) and is_final_and_confirmed(history)
}

// The machine ran the tick, and hasn't rolled back past it since.
pub spec fn stands(record: Record, tick: Tick) -> Bool {
  record.histories.get(tick) is some(history)
    and not history.versions.is_empty()
    and not history.is_rolled_back
}

// Rule 1, from the events alone: a tick is compared just when its last run still stands, and used
// the input that was last confirmed for every player.
pub proof fn is_final_by_its_events(record: Record, tick: Tick) {
  claim record.versions(tick) == versions_of(record.events, tick)
  claim is_final(record, tick)
    == (still_stands(record.events, tick)
      and versions_of(record.events, tick).last() is some(last)
      and last.inputs.size == record.players.size
      and every player, input in last.inputs { real_input(record.events, tick, player) == input })
}

// Returns the run of a tick that the machine went on from, whether it's confirmed or not.
pub fn Record.live(self, tick: Tick) -> read Version? {
  claim result == if still_stands(@events, tick) { versions_of(@events, tick).last() } else { none }

  history = try @histories.get(tick)
  if history.is_rolled_back { none } else { history.versions.last() }
}

pub fn Record.confirmed_input(self, tick: Tick, player: Size) -> Value? {
  require player < @players.size
  claim result == real_input(@events, tick, player)

  (try @histories.get(tick)).confirmed[player]
}

// Returns an item for each player, unless the record doesn't mention the tick.
pub fn Record.confirmed_inputs(self, tick: Tick) -> [Value?] {
  claim result.is_empty() or result.size == @players.size
  claim every player in 0..@players.size {
    real_input(@events, tick, player) == if result.is_empty() { none } else { result[player] }
  }

  history = @histories.get(tick) else return []
  history.confirmed
}

// Returns the only version of a tick that may be compared, if it has one.
pub fn Record.final_version(self, tick: Tick) -> read Version? {
  claim (result is not none) == is_final(self, tick)
  claim if result is not none { result == @versions(tick).last() }

  history = try @histories.get(tick)
  if history.standing() == :final { history.versions.last() } else { none }
}
