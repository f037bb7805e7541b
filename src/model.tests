// A slow, plain model of the rules in NOTES.md, and random matches to try it on. It works each
// answer out afresh from a machine's lines, and must share no code with what it checks.
import random
import ./analysis { Analysis }
import ./compare { Verdict }
import ./parting { Cause, CauseKind, Pair, Parting }
import ./pattern
import ./record { Standing, Tick }
import ./record_file
import ./spread { Reach }

pub const match_count = 400

// This many of those log a state with every run.
const full_match_count = 300

pub const players: List<Text> = ["ann", "bo"]
pub const fields: List<Text> = ["x", "y", "z"]

// Inputs are by player, and a state is by field. A line with no state only confirms inputs.
data Line { tick: Tick, confirmed: List<Int?>, guessed: List<Int?>, state: List<Int?>? }

// A machine's last run of a tick.
pub data Run { inputs: List<Int?>, state: List<Int?> }

pub data Machine { lines: List<Line> }

// A pattern here is a field's name, or * for them all, or else it covers nothing.
pub data Match { machines: List<Machine>, patterns: List<Text> = [] }

pub fn Match.is_set_aside(self, field: Size) -> Bool {
  @patterns.has(fields[field]) or @patterns.has("*")
}

fn Line.inputs(self) -> List<Int?> {
  List.filled_by(players.size, player => @confirmed[player] else @guessed[player])
}

fn Machine.last_run_at(self, tick: Tick) -> Int? {
  @lines.find_last_where(line => line.tick == tick and line.state is not none)
}

pub fn Machine.confirmed(self, tick: Tick, player: Size) -> Int? {
  @lines.filter_map(line => if line.tick == tick { line.confirmed[player] } else { none }).last()
}

fn Machine.last_run(self, tick: Tick) -> Run? {
  line = @lines[try @last_run_at(tick)]
  Run { inputs: line.inputs(), state: try line.state }
}

// The players whose inputs in the last run of a tick were wrong or unconfirmed, by position.
fn Machine.doubted(self, tick: Tick) -> List<Size> {
  run = @last_run(tick) else return []
  var doubted = List<Size>()
  for player, used in run.inputs {
    if @confirmed(tick, player) != used { doubted.push(player) }
  }

  doubted
}

pub fn Machine.standing(self, tick: Tick) -> Standing {
  at = @last_run_at(tick) else return :missing
  if @lines[at..].any(line => line.tick < tick and line.state is not none) { return :rolled_back }

  doubted = @doubted(tick)
  if doubted.any(player => @confirmed(tick, player) is not none) { return :uncorrected }
  if doubted.is_empty() { :final } else { :guessed }
}

fn Machine.is_left_on_guess(self, tick: Tick) -> Bool { @standing(tick) is :guessed | :uncorrected }

pub fn Machine.final_run(self, tick: Tick) -> Run? {
  if @standing(tick) == :final { @last_run(tick) } else { none }
}

pub fn Match.ticks(self) -> List<Tick> {
  named = @machines.flat_map(machine => machine.lines.map(line => line.tick)).sorted()
  List.filled_by(named[named.size - 1] - named[0] + 1, offset => Tick(named[0] + offset))
}

// A final run, without the fields that are set aside.
fn Match.compared_run(self, machine: Machine, tick: Tick) -> Run? {
  var run = try machine.final_run(tick)
  for field in 0..fields.size {
    if @is_set_aside(field) { run.state[field] = none }
  }

  run
}

pub fn Match.final_runs(self, tick: Tick) -> List<Run> {
  @machines.filter_map(machine => @compared_run(machine, tick))
}

pub fn Match.verdict(self, tick: Tick) -> Verdict {
  runs = @final_runs(tick)
  if runs.any(run => run.inputs != runs[0].inputs) { return :inputs_differ }
  if runs.any(run => run.state != runs[0].state) { return :results_differ }
  if @machines.any(machine => machine.standing(tick) == :missing) { return :missing }
  if runs.size == @machines.size { :agreed } else { :unconfirmed }
}

pub fn Match.count(self, verdict: Verdict) -> Int {
  @ticks().count(tick => @verdict(tick) == verdict)
}

// The same match, with just two of its machines. The rules for a pair, below, are asked of this.
fn Match.between(self, first: Size, second: Size) -> Match {
  Match { ..self, machines: [@machines[first], @machines[second]] }
}

fn Match.last_agreement(self) -> Tick? { @ticks().last_where(tick => @verdict(tick) == :agreed) }

fn Match.ticks_since_agreement(self) -> List<Tick> {
  last_agreed = @last_agreement() else return @ticks()
  @ticks().filter(tick => tick > last_agreed)
}

// A pair parts once, at its first difference after which it never agrees.
fn Match.parting_tick(self) -> Tick? {
  @ticks_since_agreement().first_where(tick => @verdict(tick) is :inputs_differ | :results_differ)
}

// The players for whom the machines confirmed more than one input between them.
fn Match.disputed(self, tick: Tick) -> List<Text> {
  var disputed = List<Text>()
  for player, name in players {
    if Set.of(@machines.filter_map(machine => machine.confirmed(tick, player))).size > 1 {
      disputed.push(name)
    }
  }

  disputed
}

// Some machine was left on a guess, and they aren't all known to have run on the same inputs.
fn Match.strays(self, tick: Tick) -> Bool {
  if not @machines.any(machine => machine.is_left_on_guess(tick)) { return false }
  if @machines.any(machine => machine.standing(tick) is :missing | :rolled_back) { return true }
  runs = @machines.filter_map(machine => machine.last_run(tick))
  runs.any(run => run.inputs != runs[0].inputs)
}

// Why a pair differs on the tick where it parts.
fn Match.cause(self, parted: Tick) -> Cause {
  if @verdict(parted) == :inputs_differ { return :inputs }

  earlier = @ticks_since_agreement().filter(tick => tick < parted)
  for tick in earlier {
    if not @disputed(tick).is_empty() { return :dispute(tick) }
  }

  for tick in earlier {
    if @strays(tick) { return :guess(tick) }
  }

  :results
}

pub fn Match.partings(self) -> List<Parting> {
  var pairs_by_tick = Map<Tick, List<Pair>>()
  for first in 0..@machines.size {
    for second in first + 1..@machines.size {
      two = @between(first, second)
      tick = two.parting_tick() else continue
      pair = Pair { first, second, cause: two.cause(tick), last_agreed: two.last_agreement() }
      pairs_by_tick.get_or_insert(tick, []).push(pair)
    }
  }

  pairs_by_tick.map((tick, pairs) => Parting { tick, pairs }).sorted_by(parting => parting.tick)
}

pub fn Match.parting(self) -> Parting? { @partings().first() }

// The earliest tick whose inputs are the cause for a pair of the first parting, and the players
// whose inputs differ there for any such pair.
pub fn Match.dispute(self) -> (Tick, List<Text>)? {
  start = try @parting()
  for tick in 0..start.tick {
    pairs = start.pairs.filter(pair => pair.cause == :dispute(tick))
    if pairs.is_empty() { continue }

    disputed = pairs.flat_map(pair => @between(pair.first, pair.second).disputed(tick))
    return (tick, players.filter(name => disputed.has(name)))
  }

  none
}

// A machine, by its position, and the players whose inputs it had wrong or unconfirmed.
pub data Guesser { machine: Int, players: List<Text> }

// The earliest tick with a guess that's the cause for a pair of the first parting, and the machines
// of such pairs that were left on a guess there.
pub fn Match.guess(self) -> (Tick, List<Guesser>)? {
  start = try @parting()
  for tick in 0..start.tick {
    pairs = start.pairs.filter(pair => pair.cause == :guess(tick))
    if pairs.is_empty() { continue }

    var guessers = List<Guesser>()
    for machine, own in @machines {
      if own.is_left_on_guess(tick)
          and pairs.any(pair => pair.first == machine or pair.second == machine) {
        guessers.push(Guesser {
          machine,
          players: own.doubted(tick).map(player => copy players[player]),
        })
      }
    }

    return (tick, guessers)
  }

  none
}

// The summary names the first three of a list, and counts the rest.
pub fn listed(items: [Text]) -> Text {
  if items.size <= 3 { return items.join(", ") }
  "{items[..3].join(", ")} and {items.size - 3} more"
}

pub fn Match.spread(self) -> List<Reach> {
  start = @parting() else return []
  var reaches = List<Reach>()
  for field, path in fields {
    ticks = @ticks().filter(tick => {
      tick >= start.tick and are_mixed(@final_runs(tick).map(run => run.state[field]))
    })

    if ticks.first() is some(first) and ticks.last() is some(last) {
      reaches.push(Reach { path, first, last, tick_count: ticks.size })
    }
  }

  reaches
}

pub fn are_mixed(values: [Int?]) -> Bool { values.any(value => value != values[0]) }

// The marks are those that README.md lists.
pub table verdict_glyph(verdict: Verdict) -> Str {
  :agreed         => "="
  :inputs_differ  => "I"
  :results_differ => "R"
  :unconfirmed    => "?"
  :missing        => "░"
}

table standing_glyph(standing: Standing) -> Str {
  :final       => "●"
  :guessed     => "?"
  :uncorrected => "!"
  :rolled_back => "<"
  :missing     => "░"
}

pub fn Match.lane_glyph(self, machine: Machine, tick: Tick) -> Text {
  if @compared_run(machine, tick) is some(run) and @final_runs(tick).any(other => other != run) {
    for index, other in @machines {
      if @compared_run(other, tick) == run { return "ABCDEF"[index..=index] }
    }
  }

  standing_glyph(machine.standing(tick))
}

// Writes each machine's file, and gives those to the real program.
pub fn Match.analyze(self) -> Analysis {
  files = List.filled_by(@machines.size, index => {
    header = `{"machine":"` + "m{index}" + `","players":["bo","ann"]}` + "\n"
    record_file.parse(header + @machines[index].lines.map(line => line.written()).join("\n"))
  })

  Analysis.of(files, @patterns.map(text => pattern.parse(text)))
}

fn Line.written(self) -> Text {
  start = "\{\"tick\":{@tick},\"confirmed\":{object(players, @confirmed)}"
  state = @state else return start + "}"
  "{start},\"guessed\":{object(players, @guessed)},\"state\":{object(fields, state)}}"
}

fn object(names: [Text], values: [Int?]) -> Text {
  var members = List<Text>()
  for index, value in values {
    if value is some(number) { members.push("\"{names[index]}\":{number}") }
  }

  "\{{members.join(",")}}"
}

// Two to six machines play up to a dozen ticks. Some matches are calm, and some are full of slips.
// An odd seed gives the match of the one before it, with some patterns.
pub fn random_match(seed: Int) -> Match {
  var rng = random.new(u64(seed / 2))
  first = rng.below(3)
  last = first + rng.below(12)
  odds = [5, 12, 40, 400][rng.below(4)]
  var machines = List.filled_by(2 + rng.below(5), _ => random_machine(first, last, odds, edit rng))
  if seed % match_count >= full_match_count {
    for edit machine in machines { machine.drop_states(edit rng) }
  }

  Match { machines, patterns: if seed % 2 == 0 { List<Text>() } else { random_patterns(edit rng) } }
}

// Keeps every confirmed input, each fourth tick's runs, and a few of the others.
fn Machine.drop_states(edit self, edit rng: random.Rng) {
  for edit line in @lines {
    if line.tick % 4 != 0 and rng.below(6) != 0 { line.state = none }
  }
}

fn random_patterns(edit rng: random.Rng) -> List<Text> {
  choices = fields + fields + ["*", "w", "x.y"]
  List.filled_by(1 + rng.below(3), _ => copy choices[rng.below(choices.size)])
}

// Every real input and sound value is 0. Each kind of slip comes once in `odds` times.
fn random_machine(first: Tick, last: Tick, odds: Int, edit rng: random.Rng) -> Machine {
  var lines = List<Line>(), state: List<Int?> = [0, 0, 0], tick = first
  while tick <= last and lines.size < 50 {
    if rng.below(odds) == 0 {
      state[rng.below(3)] = if rng.below(3) == 0 { none } else { 1 }
    }

    if rng.below(6) == 0 { state = [0, 0, 0] }

    var run = Line { tick, confirmed: [0, 0], guessed: [none, none], state }
    player = rng.below(2)
    if rng.below(odds) == 0 { run.confirmed[player] = 1 }
    if rng.below(odds) < 2 {
      (run.confirmed[player], run.guessed[player]) = (none, rng.below(2))
    }

    lines.push(run)

    // An input is confirmed for this tick, or for one on either side of it.
    if rng.below(odds) < 2 {
      near = max(tick + rng.below(3) - 1, 0)
      var late = Line { tick: near, confirmed: [none, none], guessed: [none, none], state: none }
      late.confirmed[player] = 0
      lines.push(late)
    }

    // It rolls back, or loses a tick, or goes on to the next.
    tick = match rng.below(odds) {
      0 => max(tick - rng.below(4), first)
      1 => tick + 2 + rng.below(2)
      else => tick + 1
    }
  }

  // The record ends in the middle of a rollback.
  if rng.below(odds) == 0 { lines.push(lines[lines.size / 2]) }
  Machine { lines }
}

// A number as it's written, and to three places if it has more.
pub data Number { written: Text, rounded: Text? }

// Whether a number is shown rounded, in a row that compares all of these.
pub fn Number.is_rounded(self, row: [Number]) -> Bool {
  @rounded is not none and row.all(other => other == self or other.rounded != @rounded)
}

// The numbers are close to each other and to a carry, and may be too long for a cell when rounded.
pub fn close_numbers(seed: Int, count: Size) -> List<Number> {
  var rng = random.new(u64(seed))
  filler = "7".repeat([0, 3, 4, 40][rng.below(4)])
  (sign, exponent) = (["", "-"][rng.below(2)], ["", "e-05"][rng.below(2)])
  List.filled_by(count, _ => {
    start = "{sign}1{filler}{rng.below(4) / 3}{filler}"
    places = 3 + rng.below(3)
    one = Int(10).pow(places)
    units = 2 * one - 7 + rng.below(9)
    thousandths = (units * 1000 + one / 2) / one
    rounded = "{start}{thousandths / 1000}.{(thousandths % 1000).zero_pad(3)}{exponent}"
    Number {
      written: "{start}{units / one}.{(units % one).zero_pad(places)}{exponent}",
      rounded: if places > 3 { rounded } else { none },
    }
  })
}

test "the random matches reach every case that the rules name" {
  matches = List.filled_by(match_count, seed => random_match(seed))
  standings =
    matches.flat_map(played => played.ticks().map(tick => played.machines[0].standing(tick)))
  verdicts = matches.map(played => played.ticks().map(tick => played.verdict(tick)))
  partings = matches.filter_map(played => played.parting())

  expect Standing.all.all(standing => standings.has(standing))
  expect Verdict.all.all(verdict => verdicts.any(row => row.has(verdict)))
  expect verdicts.any(row => row.all(verdict => verdict == :agreed))

  // Some differences heal.
  expect verdicts.count(row => row.any(verdict => verdict.is_difference)) > partings.size
  expect CauseKind.all.all(
    kind => partings.any(start => start.pairs.any(pair => pair.cause.kind() == kind))
  )
  expect partings.any(
    start => start.pairs.any(pair => pair.cause.kind() != start.pairs[0].cause.kind())
  )
  expect partings.any(
    start => start.pairs.any(pair => pair.last_agreed != start.pairs[0].last_agreed)
  )
  expect partings.any(start => start.pairs.all(pair => pair.second >= 4))

  several = matches.map(played => played.partings()).filter(found => found.size > 1)
  expect CauseKind.all.all(
    kind => several.any(found => found[1].pairs.any(pair => pair.cause.kind() == kind))
  )
  expect several.any(
    found => found[1].pairs.any(pair => pair.cause.kind() != found[1].pairs[0].cause.kind())
  )
  expect several.any(found => found.size > 3)

  // Patterns move some partings, and do away with others.
  changed = matches.filter(
    played => played.parting()?.tick != Match { ..played, patterns: [] }.parting()?.tick
  )
  expect changed.count(played => played.parting() is none) > 3
  expect changed.count(played => played.parting() is not none) > 3
}
