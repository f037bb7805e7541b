// What a record's lines mean, worked out from the whole list of them with no state. Only proofs use
// this: a Record is proved to keep the same answers as it goes.
import ./record { Tick, Value, Version }

// A line with a state is one run. A line without one is a confirmation for each player it names.
pub type Event = ran(Tick, Version) | confirmed(Tick, player: Size, input: Value)

// Each run of a tick, in order.
pub spec fn versions_of(events: [Event], tick: Tick) -> [Version] {
  last = events.last() else return []
  earlier = versions_of(events[..events.size - 1], tick)
  if last is :ran(at, version) and at == tick { earlier + [version] } else { earlier }
}

// The tick was run, and no earlier tick has been run since.
pub spec fn still_stands(events: [Event], tick: Tick) -> Bool {
  last = events.last() else return false
  if last is :ran(at, _) and at <= tick { return at == tick }
  still_stands(events[..events.size - 1], tick)
}

// The value that was last confirmed for a player's input, with a run or by itself. A guess never
// counts.
pub spec fn real_input(events: [Event], tick: Tick, player: Int) -> Value? {
  last = events.last() else return none
  match last {
    :ran(at, version) if at == tick and version.is_guessed.get(player) == false =>
      version.inputs.get(player)
    :confirmed(at, whose, input) if at == tick and whose == player => input
    else => real_input(events[..events.size - 1], tick, player)
  }
}
