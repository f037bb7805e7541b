// Finds the dispute that a parting is put down to: whose inputs differed, on an earlier tick.
import ./compare
import ./parting { Pair, Parting }
import ./record { Record, Tick }

// A tick, and the positions of the players for whom two records confirm different inputs there.
pub data Dispute { tick: Tick, players: List<Size> }

// The pair's parting is put down to a dispute, and one over this player on this tick counts.
pub spec fn is_cause(
  records: [Record],
  start: Parting,
  pair: Pair,
  tick: Tick,
  player: Int,
) -> Bool {
  ours = records.get(pair.first) else return false
  theirs = records.get(pair.second) else return false
  pair.cause is :dispute(_)
    and tick < start.tick
    and parting.may_be_apart(ours, theirs, tick)
    and compare.dispute(ours, theirs, tick, player)
}

// Returns the earliest dispute that counts as the cause for any pair of a parting.
pub fn behind(start: Parting, records: [Record]) -> Dispute? {
  proved require parting.is_parting(start, records)
  claim every pair in start.pairs {
    every tick: Tick {
      every player: Size {
        if is_cause(records, start, pair, tick, player) {
          result is some(found) and found.tick <= tick
        }
      }
    }
  }

  // Rule 4: nobody is named whose inputs didn't differ there, and nobody else is left out.
  claim if result is some(found) {
    not found.players.is_empty() and every player: Size {
      found.players.has(player)
        == any pair in start.pairs { is_cause(records, start, pair, found.tick, player) }
    }
  }

  prove every pair in start.pairs { parting.is_right(pair, records, start.tick) }
  tick =
    try start.pairs.filter_map(pair => if pair.cause is :dispute(at) { at } else { none }).min()
  pairs = start.pairs.filter(pair => pair.cause == :dispute(tick))
  prove every pair in start.pairs {
    every player: Size {
      is_cause(records, start, pair, tick, player)
        == (pairs.has(pair)
          and compare.dispute(records[pair.first], records[pair.second], tick, player))
    }
  }

  prove compare.have_dispute(records[pairs[0].first], records[pairs[0].second], tick)
  Dispute { tick, players: disputed_among(pairs, records, tick) }
}

fn disputed_among(pairs: [Pair], records: [Record], tick: Tick) -> List<Size> {
  proved require every pair in pairs { pair.first < pair.second < records.size }
  claim every player: Size {
    result.has(player) == any pair in pairs {
      compare.dispute(records[pair.first], records[pair.second], tick, player)
    }
  }

  var players = pairs.flat_map(
    pair => compare.disputed_players(records[pair.first], records[pair.second], tick)
  )
  players.sort()
  players.dedup()
  players
}
