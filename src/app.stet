// What the user is looking at. The analysis is kept apart, since this is copied for every key.
import ./analysis { Analysis }
import ./cursor { Direction, Landmark }
import ./details { Sheet }
import ./excerpts { Labels }
import ./fitting { Wording }
import ./parting { any_lasting, any_part }
import ./pattern { Pattern }
import ./record { Tick }

pub table Pane | title: Str {
  fields       | "Fields"
  corrections  | "Corrections"
  spread       | "Spread"
}

pub table Dialog | title: Str {
  help           | "Keys, verdicts and lanes"
  go_to          | "Go to tick"
  whole_row      | "In full"
  add_pattern    | "Add a pattern of fields to set aside"
  patterns       | "Patterns in force"
}

pub data App {
  tick: Tick,
  // The chosen machine's position among the records.
  machine: Size = 0,
  // From opening or a change of patterns until the next key, which machine is chosen depends on the
  // size of the screen.
  is_opening: Bool = true,
  pane: Pane = :fields,
  row: Size = 0,
  dialog: Dialog? = none,
  typed_tick: Text = "",
  typed_pattern: Text = "",
  // Why the pattern that was last entered in the box is malformed, or else empty.
  refusal: Text = "",
  // The chosen pattern's position in their list.
  pattern_row: Size = 0,
  is_rounding: Bool = false,
  // What the last key switched, or why it did nothing, or else empty.
  notice: Text = "",
  // These are kept, since cutting a large state's paths is slow.
  wordings: List<Wording>,
  labels: Frozen<Labels>,
}

pub fn App.new(found: Analysis) -> App {
  // Rule 5: if there's a lasting difference, it opens at one, and none comes earlier.
  claim every tick: Tick {
    if any_lasting(found.records, tick) {
      any_lasting(found.records, result.tick) and result.tick <= tick
    }
  }

  prove if found.partings.first() is some(start) {
    parting.is_right(start.pairs[0], found.records, start.tick)
  }

  App {
    tick: cursor.opening_tick(found),
    wordings: fitting.wordings(found),
    labels: Frozen.of(Labels([], 0)),
  }
}

pub fn App.sheet(self, found: Analysis) -> Sheet {
  match @pane {
    :fields => details.fields(found, @tick)
    :corrections => details.corrections(found.records[@machine], @tick)
    :spread => details.spread(found, @tick)
  }
}

pub fn App.open(edit self, pane: Pane) { (@pane, @row) = (pane, 0) }

pub fn App.go_to(edit self, tick: Tick) {
  @tick = tick

  // Only the spread has the same rows on every tick.
  if @pane != :spread { @row = 0 }
}

pub fn App.step(edit self, found: Analysis, offset: Int) {
  @go_to(cursor.moved(found, @tick, offset))
}

pub fn App.go_to_parting(edit self, found: Analysis) {
  if found.partings.first() is some(start) { return @go_to(start.tick) }
  @notice = "There's no lasting difference."
}

pub fn App.go_to_next_parting(edit self, found: Analysis) {
  // Rule 7: it only stops where a pair parts, and passes over no such tick.
  claim @tick == old @tick or (@tick > old @tick and any_part(found.records, @tick))
  claim every tick: Tick {
    if tick > old @tick and any_part(found.records, tick) { old @tick < @tick <= tick }
  }

  if found.partings.first_where(later => later.tick > @tick) is some(next) {
    return @go_to(next.tick)
  }

  @notice = "There's no later parting."
}

pub fn App.go_to_typed(edit self, found: Analysis) {
  (first, last) = (found.timeline.first(), found.timeline.last())
  @dialog = none
  if @typed_tick.trim().to_int() is some(tick) and first <= tick <= last { return @go_to(tick) }
  @notice = "The ticks run from {first} to {last}."
}

pub fn App.switch_rounding(edit self) {
  @is_rounding = not @is_rounding
  @notice = "Rounding is {if @is_rounding { "on" } else { "off" }}."
}

pub fn App.ask_for_pattern(edit self, found: Analysis) {
  sheet = @sheet(found)
  @typed_pattern = if sheet.rows.get(@row) is some(row) and row.kind.is_path {
    row.label
  } else {
    ""
  }

  (@dialog, @refusal) = (:add_pattern, "")
}

pub fn App.add_typed_pattern(edit self, edit found: Frozen<Analysis>) {
  added = pattern.parse(@typed_pattern) catch e {
    @refusal = "That's malformed: {e.reason}."
    return
  }

  @dialog = none
  if not found.patterns.has(added) { @set_aside(edit found, found.patterns + [added]) }
}

pub fn App.remove_chosen_pattern(edit self, edit found: Frozen<Analysis>) {
  row = @pattern_row
  left = found.patterns[..row] + found.patterns[row + 1..]
  @set_aside(edit found, left)
  if not left.is_empty() {
    (@dialog, @pattern_row) = (:patterns, min(row, left.size - 1))
  }
}

// Works the match out again, and starts over in the same pane.
fn App.set_aside(edit self, edit found: Frozen<Analysis>, patterns: [Pattern]) {
  found = Frozen.of(found.setting_aside(patterns))
  self = App { ..App(found.value), pane: @pane, is_rounding: @is_rounding }
}

pub fn App.jump(edit self, found: Analysis, landmark: Landmark, direction: Direction) {
  if cursor.nearest(found, @tick, landmark, direction) is some(tick) { return @go_to(tick) }
  @notice = "There's no {if direction == :back { "earlier" } else { "later" }} {landmark.noun}."
}

// `in_sight` is how many machines have both a lane and a column.
pub fn App.choose_opening_machine(edit self, found: Analysis, in_sight: Size) {
  @machine = if cursor.odd_machine(found) is some(odd) and odd >= in_sight { odd } else { 0 }
}

pub fn App.change_machine(edit self, found: Analysis, offset: Int) {
  @machine = (@machine + offset).floor_mod(found.records.size)
}

// Goes from a field of the spread to the tick where it first differs. Other rows open in full.
pub fn App.follow_row(edit self, found: Analysis) {
  if @pane != :spread {
    @dialog = :whole_row
    return
  }

  reach = found.spread[@row]
  (@pane, @tick) = (:fields, reach.first)
  @row = @sheet(found).rows.find_where(row => row.label == reach.path)
    else panic("a field is listed on a tick where it differs")
}
