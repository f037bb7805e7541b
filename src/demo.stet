// A small rollback game that writes records, for `--demo` and for the tests. Three karts circle a
// track and collect a coin. Inputs arrive late and out of order, so each machine guesses and
// redoes.
import json { Json }
import random
import ./analysis { Analysis }
import ./record { Tick }
import ./record_file

const players: List<Text> = ["ann", "bo", "cy"]
const machines: List<Text> = ["ann-pc", "bo-mac", "cy-deck"]
const tick_count = 240
const track_length = 4000
const max_delay = 4

// A bug on bo's machine, which strikes ann's kart on one tick.
pub type Bug = rounds_differently(Tick) | garbles_input(Tick)

table Pedal | push: Int {
  gas       | 24
  coast     | 8
}

data Kart { position: Int, speed: Int = 0, score: Int = 0 }
data World is Json { karts: Map<Text, Kart>, coin: Int = 700 }

data Line is Json {
  tick: Tick,
  confirmed: Map<Text, Pedal> = Map(),
  guessed: Map<Text, Pedal> = Map(),
  state: World? = none,
}

fn World.step(edit self, pedals: [Pedal], rounds_up: Bool) {
  for player, name in players {
    edit kart = @karts.get_or_insert(name, Kart { position: player * 1300 })
    kart.speed = kart.speed * 7 / 8 + pedals[player].push
    if rounds_up and player == 0 { kart.speed += 1 }
    has_reached_coin = (@coin - kart.position).floor_mod(track_length) < kart.speed
    kart.position = (kart.position + kart.speed) % track_length
    if has_reached_coin {
      kart.score += 1
      @coin = kart.position * 1777 % track_length
    }
  }
}

// An input, and the tick by which one machine has it.
data Packet { pedal: Pedal, arrival: Tick }

// One machine's game. `packets` and `used` are indexed by tick, and then by player.
type Game {
  packets: List<List<Packet>>,
  bug: Bug?,
  used: List<List<Pedal>> = [],
  worlds: List<World> = [],
  lines: List<Line> = [],
}

// Takes in the late inputs that arrive `now`, rolls back to any wrong guess, and catches up.
fn Game.advance(edit self, now: Tick) {
  var kept = @worlds.size
  for tick in max(now - max_delay, 0)..@worlds.size {
    for player, packet in @packets[tick] {
      if packet.arrival != now { continue }
      @lines.push(Line { tick, confirmed: Map.of_pairs([(players[player], packet.pedal)]) })
      if packet.pedal != @used[tick][player] { kept = min(kept, tick) }
    }
  }

  @worlds.truncate(kept)
  @used.truncate(kept)
  for tick in kept..min(now + 1, tick_count) { @run(tick, now) }
}

fn Game.run(edit self, tick: Tick, now: Tick) {
  var line = Line { tick }, pedals = List<Pedal>()
  for player, name in players {
    // The guess is that a player is still doing what they were last seen to do.
    latest = @packets[..=tick].last_where(sent => sent[player].arrival <= now)
    pedal = if latest is some(sent) { sent[player].pedal } else { Pedal.coast }
    edit inputs = if @packets[tick][player].arrival <= now { line.confirmed } else { line.guessed }
    inputs[name] = pedal
    pedals.push(pedal)
  }

  var world = @worlds.last() else World { karts: Map() }
  world.step(pedals, @bug == :rounds_differently(tick))
  line.state = world
  @lines.push(line)
  @worlds.push(world)
  @used.push(pedals)
}

// Plays the match on the machine of the player `owner`, and returns the text of its record.
fn record_text(owner: Size, pressed: [List<Pedal>], bug: Bug?, edit rng: random.Rng) -> Text {
  var game = Game { packets: [], bug }
  for tick, pedals in pressed {
    game.packets.push(List.filled_by(players.size, player => {
      delay = if player == owner { 0 } else { rng.below(max_delay + 1) }
      Packet { pedal: pedals[player], arrival: tick + delay }
    }))
  }

  if bug is some(:garbles_input(tick)) { game.packets[tick][0].pedal = other(pressed[tick][0]) }
  for now in 0..tick_count + max_delay { game.advance(now) }

  // Cy's machine loses a few ticks from its record.
  if owner == 2 { game.lines.retain(line => not 126 <= line.tick <= 128) }
  header = json.object().put("machine", machines[owner]).put("players", players).finish()
  header + "\n" + game.lines.map(line => json.encode(line)).join("\n")
}

fn other(pedal: Pedal) -> Pedal {
  if pedal == :gas { :coast } else { :gas }
}

pub fn play(seed: u64, bug: Bug?) -> Analysis {
  var rng = random.new(seed), held = List.filled(players.size, Pedal.gas)
  pressed = List.filled_by(tick_count, _ => {
    held = held.map(pedal => if rng.below(9) == 0 { other(pedal) } else { pedal })
    held
  })

  Analysis.of(List.filled_by(machines.size, owner => {
    record_file.parse(record_text(owner, pressed, if owner == 1 { bug } else { none }, edit rng))
  }))
}

// The match that `--demo` shows.
pub fn sample() -> Analysis {
  play(2, :rounds_differently(137)) catch _ { panic("the demo writes valid records") }
}
