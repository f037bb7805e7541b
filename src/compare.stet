// Compares machines on one tick.
import ./events { real_input }
import ./record { Record, Tick, is_final, stands }

pub table Verdict | is_difference: Bool | description: Str {
  agreed          | false               | "all machines agree"
  inputs_differ   | true                | "different inputs"
  results_differ  | true                | "same inputs, different results"
  unconfirmed     | false               | "not final on every machine"
  missing         | false               | "missing from a record"
}

// The tick is final on both machines, with the same inputs and the same state.
pub spec fn agree(first: Record, second: Record, tick: Tick) -> Bool {
  are_final(first, second, tick)
    and have_same_inputs(first, second, tick)
    and have_same_state(first, second, tick)
}

pub spec fn differ(first: Record, second: Record, tick: Tick) -> Bool {
  are_final(first, second, tick) and not agree(first, second, tick)
}

pub spec fn are_final(first: Record, second: Record, tick: Tick) -> Bool {
  is_final(first, tick) and is_final(second, tick)
}

pub spec fn have_same_inputs(first: Record, second: Record, tick: Tick) -> Bool {
  first.versions(tick).last()?.inputs == second.versions(tick).last()?.inputs
}

// If fields are set aside, the machines' groups stand in for their states.
pub spec fn have_same_state(first: Record, second: Record, tick: Tick) -> Bool {
  first.groups.get(tick) == second.groups.get(tick)
    and (first.groups.has(tick)
      or first.versions(tick).last()?.state == second.versions(tick).last()?.state)
}

pub spec fn final_state(machine: Record, tick: Tick) -> Text? {
  if is_final(machine, tick) { machine.versions(tick).last()?.state } else { none }
}

// Returns none unless the tick is final on both machines.
pub fn of_pair(first: Record, second: Record, tick: Tick) -> Verdict? {
  claim (result is none) == not are_final(first, second, tick)
  claim (result == :agreed) == agree(first, second, tick)
  claim (result == :inputs_differ)
    == (differ(first, second, tick) and not have_same_inputs(first, second, tick))
  claim (result == :results_differ)
    == (differ(first, second, tick) and have_same_inputs(first, second, tick))

  ours = try first.final_version(tick)
  theirs = try second.final_version(tick)
  if ours.inputs != theirs.inputs { return :inputs_differ }

  group = first.groups.get(tick)
  if group != second.groups.get(tick) { return :results_differ }
  if group is none and ours.state != theirs.state { :results_differ } else { :agreed }
}

// A *dispute* is where two records last confirmed different inputs for a player, whether or not
// they ran the tick. The screen says "different inputs".
pub spec fn dispute(first: Record, second: Record, tick: Tick, player: Int) -> Bool {
  0 <= player < min(first.players.size, second.players.size)
    and real_input(first.events, tick, player) is some(ours)
    and real_input(second.events, tick, player) is some(theirs)
    and ours != theirs
}

pub spec fn have_dispute(first: Record, second: Record, tick: Tick) -> Bool {
  any player in 0..first.players.size { dispute(first, second, tick, player) }
}

pub fn disputed_players(first: Record, second: Record, tick: Tick) -> List<Size> {
  claim every player: Size { result.has(player) == dispute(first, second, tick, player) }
  claim result.is_empty() == not have_dispute(first, second, tick)

  others = second.confirmed_inputs(tick)
  if others.is_empty() { return [] }

  var players = List<Size>()
  for player, input in first.confirmed_inputs(tick) {
    if input is some(ours) and others[player] is some(theirs) and ours != theirs {
      players.push(player)
    }
  }

  players
}

// One machine went on from a guess on this tick, and nothing shows that the other ran on the same
// inputs.
pub spec fn strays(first: Record, second: Record, tick: Tick) -> Bool {
  (stands_on_guess(first, tick) or stands_on_guess(second, tick))
    and not (stands(first, tick) and stands(second, tick) and have_same_inputs(first, second, tick))
}

pub spec fn stands_on_guess(machine: Record, tick: Tick) -> Bool {
  stands(machine, tick) and not is_final(machine, tick)
}

pub fn has_stray_guess(first: Record, second: Record, tick: Tick) -> Bool {
  claim result == strays(first, second, tick)

  (is_left_on_guess(first, tick) or is_left_on_guess(second, tick))
    and first.live(tick)?.inputs != second.live(tick)?.inputs
}

pub fn is_left_on_guess(machine: Record, tick: Tick) -> Bool {
  claim result == stands_on_guess(machine, tick)

  machine.live(tick) is not none and machine.final_version(tick) is none
}

// Every machine has a final, confirmed version of the tick, and they're all the same.
pub spec fn all_agree(records: [Record], tick: Tick) -> Bool {
  every first in records {
    every second in records { agree(first, second, tick) }
  }
}

pub spec fn any_differ(records: [Record], tick: Tick) -> Bool {
  any first in records {
    any second in records { differ(first, second, tick) }
  }
}

pub spec fn any_inputs_differ(records: [Record], tick: Tick) -> Bool {
  any first in records {
    any second in records {
      are_final(first, second, tick) and not have_same_inputs(first, second, tick)
    }
  }
}

pub spec fn any_lack(records: [Record], tick: Tick) -> Bool {
  any machine in records { machine.versions(tick).is_empty() }
}

pub spec fn right_verdict(records: [Record], tick: Tick) -> Verdict {
  opaque

  claim (result == :agreed) == all_agree(records, tick)
  claim result.is_difference == any_differ(records, tick)
  claim (result == :inputs_differ) == any_inputs_differ(records, tick)
  claim (result == :missing) == (any_lack(records, tick) and not any_differ(records, tick))

  if any_inputs_differ(records, tick) { return :inputs_differ }
  if any_differ(records, tick) { return :results_differ }
  if any_lack(records, tick) { return :missing }
  if all_agree(records, tick) { :agreed } else { :unconfirmed }
}

// Two machines are enough to show a difference, but agreement takes them all.
pub fn of_all(records: [Record], tick: Tick) -> Verdict {
  claim result == right_verdict(records, tick)
  claim (result == :agreed) == all_agree(records, tick)
  claim result.is_difference == any_differ(records, tick)
  claim (result == :inputs_differ) == any_inputs_differ(records, tick)

  // The harm: a tick that some machine never recorded passes for agreement.
  claim if result == :agreed {
    every machine in records { not machine.versions(tick).is_empty() }
  }

  // If any two machines differ, one of them differs from the first with a final version.
  if records.first_where(machine => machine.final_version(tick) is not none) is some(reference) {
    if records.any(other => of_pair(reference, other, tick) == :inputs_differ) {
      return :inputs_differ
    }

    if records.any(other => of_pair(reference, other, tick) == :results_differ) {
      return :results_differ
    }
  }

  if records.all(machine => machine.final_version(tick) is not none) { return :agreed }
  if records.any(machine => machine.standing(tick) == :missing) { :missing } else { :unconfirmed }
}
