// A version in which ann's input is known, and bo's may be a guess.
fn version(bo_input: Str, is_guessed: Bool, state: Str = "0") -> Version {
  Version { inputs: ["idle", bo_input], is_guessed: [false, is_guessed], state, line_number: 1 }
}

fn new_record() -> Record { Record("ann", ["ann", "bo"]) }

test "a right guess is final when it's confirmed, with no redo" {
  var record = new_record()
  record.add_version(7, version("idle", true))
  expect record.standing(7) == :guessed and record.final_version(7) is none
  record.confirm(7, 1, "idle")
  expect record.standing(7) == :final
}

test "a wrong guess is final only when it's redone" {
  var record = new_record()
  record.add_version(7, version("idle", true, "wrong"))
  record.confirm(7, 1, "jump")
  expect record.standing(7) == :uncorrected
  record.add_version(7, version("jump", false, "right"))
  expect record.final_version(7)?.state == "right" and record.versions(7).size == 2
}

test "a record that ends during a rollback leaves the later ticks not final" {
  var record = new_record()
  record.add_version(7, version("idle", true))
  record.add_version(8, version("idle", false))
  record.add_version(7, version("jump", false))
  expect record.standing(7) == :final and record.standing(8) == :rolled_back
}

test "inputs alone don't make a tick present" {
  var record = new_record()
  for player in 0..2 { record.confirm(7, player, "idle") }
  expect record.standing(7) == :missing and record.standing(8) == :missing
}

type FewTicks = Int where 0 <= it <= 2
type Action = guess | run | confirm
data Step { tick: FewTicks, action: Action, input: Bool }

// Works a standing out from the whole list of steps, with no state.
fn model_standing(steps: [Step], tick: Tick) -> Standing {
  last_run = steps.find_last_where(step => step.tick == tick and step.action != :confirm)
    else return :missing
  if steps[last_run..].any(step => step.tick < tick and step.action != :confirm) {
    return :rolled_back
  }

  truth = steps.last_where(step => step.tick == tick and step.action != :guess) else return :guessed
  if truth.input == steps[last_run].input { :final } else { :uncorrected }
}

test "standings agree with a model, whatever order things happen in" (steps: List<Step>) {
  var record = new_record()
  for index, step in steps {
    input = "{step.input}"
    match step.action {
      :guess => record.add_version(step.tick, version(input, true, "{index}"))
      :run => record.add_version(step.tick, version(input, false, "{index}"))
      :confirm => record.confirm(step.tick, 1, input)
    }
  }

  for tick in 0..=2 { expect record.standing(tick) == model_standing(steps, tick) }
}
