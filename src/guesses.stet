// Finds whose guess a parting is put down to.
import ./compare { is_left_on_guess }
import ./events
import ./parting { Pair, Parting }
import ./record { Record, Tick, stands }

// A machine, and the players whose inputs it had wrong or unconfirmed, all by their positions.
pub data Guesser { machine: Size, players: List<Size> }

pub data Guess { tick: Tick, guessers: List<Guesser> }

// The pair's parting is put down to a guess, and one on this tick counts as its cause.
pub spec fn is_cause(records: [Record], start: Parting, pair: Pair, tick: Tick) -> Bool {
  ours = records.get(pair.first) else return false
  theirs = records.get(pair.second) else return false
  pair.cause is :guess(_) and parting.guess_explains(ours, theirs, tick, start.tick)
}

pub spec fn is_guesser(records: [Record], start: Parting, machine: Int, tick: Tick) -> Bool {
  own = records.get(machine) else return false
  compare.stands_on_guess(own, tick) and any pair in start.pairs {
    (pair.first == machine or pair.second == machine) and is_cause(records, start, pair, tick)
  }
}

// The machine went on from this tick with an input that isn't the last one confirmed for it.
pub spec fn is_in_doubt(machine: Record, tick: Tick, player: Int) -> Bool {
  stands(machine, tick)
    and machine.versions(tick).last() is some(run)
    and run.inputs.get(player) is some(used)
    and events.real_input(machine.events, tick, player) != used
}

pub spec fn has_right_players(named: Guesser, records: [Record], tick: Tick) -> Bool {
  own = records.get(named.machine) else return false
  every player: Size { named.players.has(player) == is_in_doubt(own, tick, player) }
}

// Returns the earliest guess that counts as the cause for any pair of a parting.
pub fn behind(start: Parting, records: [Record]) -> Guess? {
  proved require parting.is_parting(start, records)
  claim every pair in start.pairs {
    every tick: Tick {
      if is_cause(records, start, pair, tick) { result is some(found) and found.tick <= tick }
    }
  }

  claim if result is some(found) {
    not found.guessers.is_empty() and every machine in 0..records.size {
      found.guessers.any(named => named.machine == machine)
        == is_guesser(records, start, machine, found.tick)
    }
  }

  // Rule 8: nobody is named whose input was right and confirmed, and nobody else is left out.
  claim if result is some(found) {
    every named in found.guessers { has_right_players(named, records, found.tick) }
  }

  prove every pair in start.pairs { parting.is_right(pair, records, start.tick) }
  tick = try start.pairs.filter_map(pair => if pair.cause is :guess(at) { at } else { none }).min()
  pairs = start.pairs.filter(pair => pair.cause == :guess(tick))
  prove every pair in start.pairs { pairs.has(pair) == is_cause(records, start, pair, tick) }
  prove is_guesser(records, start, pairs[0].first, tick)
    or is_guesser(records, start, pairs[0].second, tick)
  Guess { tick, guessers: guessers_among(pairs, records, tick) }
}

fn guessers_among(pairs: [Pair], records: [Record], tick: Tick) -> List<Guesser> {
  claim every machine, own in records {
    result.any(named => named.machine == machine)
      == (compare.stands_on_guess(own, tick)
        and any pair in pairs { pair.first == machine or pair.second == machine })
  }

  claim every named in result { has_right_players(named, records, tick) }

  var guessers = List<Guesser>()
  for machine, own in records {
    if is_left_on_guess(own, tick)
        and pairs.any(pair => pair.first == machine or pair.second == machine) {
      guessers.push(Guesser { machine, players: players_in_doubt(own, tick) })
    }
  }

  guessers
}

fn players_in_doubt(machine: Record, tick: Tick) -> List<Size> {
  claim every player: Size { result.has(player) == is_in_doubt(machine, tick, player) }

  run = machine.live(tick) else return []
  var players = List<Size>()
  for player, used in run.inputs {
    if machine.confirmed_input(tick, player) != used { players.push(player) }
  }

  players
}
