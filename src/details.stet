// What the panes below the lanes say, as rows of text. It's all as written, so whatever draws it
// has to spell out its unseen characters.
import json
import ./analysis { Analysis }
import ./compare { any_differ, any_inputs_differ, are_final }
import ./pattern { is_covered }
import ./record { Record, Tick, Value, Version, is_final }
import ./spread { counts_as_different, field_differs }
import ./values { Field }

// A state that lacks a field shows this, which can't be mistaken for a JSON value.
const absent = "(absent)"

// A row's relation to the divergence. Fields lists most of its rows in this order.
pub table Flag  | sign: Str | is_difference: Bool {
  newly_differs | "»"       | true
  differs       | "≠"       | true
  plain         | " "       | false
  set_aside     | "~"       | false
}

// What a row is about. Fields has the first three kinds, Corrections the next three, and Spread the
// last. `is_path` says that the label is a field's path, which `x` offers as a pattern. A change
// has two cells, for before and after, which share one column.
pub table Kind  | is_path: Bool | is_change: Bool | is_compared: Bool | can_round: Bool {
  versions      | false         | false           | false             | false
  input         | false         | false           | true              | false
  field         | true          | false           | true              | true
  listed_inputs | false         | false           | false             | false
  input_change  | false         | true            | true              | false
  field_change  | false         | true            | true              | true
  reach         | true          | false           | false             | false
}

// What stands between the two cells of a change.
pub const arrow = " → "

pub data Cell {
  text: Text,
  // The value is from a machine with no final version of the tick, so it's only shown.
  is_provisional: Bool = false,
}

pub data Row { kind: Kind, label: Text, cells: List<Cell>, flag: Flag = :plain }
  where not kind.is_change or cells.size == 2

// A change is set in from the row that it belongs to.
pub fn Row.indent(self) -> Str {
  if @kind.is_change { "  " } else { "" }
}

// Returns each value that's compared with the row's others, once.
pub fn Row.compared_values(self) -> List<Text> {
  if not @kind.is_compared or @flag == :set_aside { return [] }
  Set.of(@cells.filter(cell => not cell.is_provisional).map(cell => copy cell.text)).keys()
}

pub data Sheet { title: Text, headings: List<Text>, rows: List<Row> }

fn text_row(kind: Kind, label: Str, texts: [Text], flag: Flag = :plain) -> Row {
  Row { kind, label, cells: texts.map(text => Cell { text }), flag }
}

// Each machine's last version of a tick, side by side.
pub fn fields(found: Analysis, tick: Tick) -> Sheet {
  // The harm: a guess, or a version that was thrown away, is flagged as a difference.
  claim every row in result.rows {
    not row.flag.is_difference or any_differ(found.records, tick)
  }

  // Rule 3: no field that differs is lost on its way to the pane.
  claim every path: Text {
    if counts_as_different(found.records, tick, path, found.patterns) {
      any row in result.rows { row.label == path and row.flag.is_difference }
    }
  }

  records = found.records
  versions = text_row(:versions, "(version)", records.map(machine => version_text(machine, tick)))
  var rows = [versions] + input_rows(found, tick) + state_rows(found, tick)
  rows.sort_by(row => rank_in_fields(row))
  Sheet {
    title: "Tick {tick}: {compare.of_all(records, tick).description}",
    headings: records.map(machine => copy machine.machine),
    rows,
  }
}

// Inputs that differ come before any field, since they explain the rest.
fn rank_in_fields(row: Row) -> Int {
  if row.kind == :versions { return 0 }
  if row.kind == :input and row.flag == :differs { 1 } else { 2 + Int(row.flag) }
}

fn input_rows(found: Analysis, tick: Tick) -> List<Row> {
  // Rule 4: an input is only blamed if two machines' confirmed inputs differ.
  claim every row in result { row.flag == :plain or any_inputs_differ(found.records, tick) }

  List.filled_by(found.players().size, player => {
    inputs = found.records.map(machine => shown_input(machine, tick, player))
    compared_row(:input, found.records, tick, Field {
      path: "input {found.players()[player]}",
      values: inputs,
    })
  })
}

// A machine with no run of the tick shows what it confirmed there.
fn shown_input(machine: Record, tick: Tick, player: Size) -> Value? {
  last = machine.versions(tick).last() else return machine.confirmed_input(tick, player)
  last.inputs[player]
}

pub fn differing_input_count(found: Analysis, tick: Tick) -> Size {
  input_rows(found, tick).count(row => row.flag == :differs)
}

fn state_rows(found: Analysis, tick: Tick) -> List<Row> {
  // Rules 1 and 3: just the fields that differ between final versions are flagged, unless they're
  // set aside.
  claim every row in result {
    row.flag.is_difference == counts_as_different(found.records, tick, row.label, found.patterns)
      and (row.flag == :set_aside) == is_covered(row.label, found.patterns)
  }

  claim every path: Text {
    if field_differs(found.records, tick, path) {
      any row in result { row.label == path }
    }
  }

  reached_now =
    Set.of(found.spread.filter(reach => reach.first == tick).map(reach => copy reach.path))

  last_fields(found.records, tick).map(field => {
    var row = compared_row(:field, found.records, tick, field)
    if reached_now.has(field.path) { row.flag = :newly_differs }
    if is_covered(field.path, found.patterns) { row.flag = :set_aside }
    row
  })
}

// Lines up each machine's last state, whether or not it's final.
fn last_fields(records: [Record], tick: Tick) -> List<Field> {
  claim every field in result {
    differs_where_final(field, records, tick) == field_differs(records, tick, field.path)
  }

  claim every path: Text {
    if field_differs(records, tick, path) {
      any field in result { field.path == path }
    }
  }

  states = records.map(machine => machine.last_state(tick))
  prove every index, machine in records {
    if machine.final_version(tick) is some(version) { states[index] == version.state }
  }

  values.line_up(states)
}

spec fn differs_where_final(field: Field, records: [Record], tick: Tick) -> Bool {
  any first, ours in records {
    any second, theirs in records {
      are_final(ours, theirs, tick) and field.values.get(first) != field.values.get(second)
    }
  }
}

fn compared_row(kind: Kind, records: [Record], tick: Tick, field: Field) -> Row {
  require field.values.size == records.size
  claim result.label == field.path
  claim result.flag == if differs_where_final(field, records, tick) { :differs } else { :plain }

  cells = List.filled_by(records.size, index => {
    standing = records[index].standing(tick)
    text = field.values[index] else (if standing == :missing { "" } else { absent })
    Cell { text, is_provisional: standing != :final }
  })

  differs = cells.find_where(cell => not cell.is_provisional) is some(reference)
    and any index, cell in cells {
      not cell.is_provisional and field.values[index] != field.values[reference]
    }

  Row { kind, label: field.path, cells, flag: if differs { :differs } else { :plain } }
}

fn version_text(machine: Record, tick: Tick) -> Text {
  if machine.final_version(tick) is some(last) { return "final, line {last.line_number}" }
  machine.standing(tick).brief
}

// Every version of a tick on one machine, each followed by what it changed.
pub fn corrections(machine: Record, tick: Tick) -> Sheet {
  versions = machine.versions(tick)
  var rows = List<Row>()
  for index, version in versions {
    name = if index == 0 { "first run" } else { "redo {index}" }
    rows.push(text_row(:listed_inputs, "{name}, line {version.line_number}", [
      inputs_text(machine.players, version),
    ]))
    if versions.get(index - 1) is some(earlier) {
      rows.append(input_changes(machine.players, earlier.inputs, version.inputs))
      rows.append(changes(:field_change, "", earlier.state, version.state))
    }
  }

  if machine.histories.get(tick) is some(history) {
    known = List.filled_by(machine.players.size, player => {
      "{machine.players[player]}={history.confirmed[player] else "(never)"}"
    })

    rows.push(text_row(:listed_inputs, "confirmed inputs", [known.join(" ")]))
    if versions.last() is some(last) {
      // Nothing shows that an input was wrong if it was never confirmed.
      real = List.filled_by(
        last.inputs.size,
        player => copy (history.confirmed[player] else last.inputs[player]),
      )
      rows.append(input_changes(machine.players, last.inputs, real))
    }
  }

  Sheet {
    title: "Tick {tick}: {machine.standing(tick).description}",
    headings: ["{machine.machine} (? follows a guess)"],
    rows,
  }
}

fn inputs_text(players: [Text], version: Version) -> Text {
  List
    .filled_by(players.size, player => {
      "{players[player]}={version.inputs[player]}{if version.is_guessed[player] { "?" } else { "" }}"
    })
    .join(" ")
}

// Rule 13: the inputs are split and named as a state with a member for each player would be.
fn input_changes(players: [Text], earlier: [Value], later: [Value]) -> List<Row> {
  if earlier == later { return [] }

  // Splitting every player's input would be slow in a large match.
  var before = List<Text>(), after = List<Text>()
  for player, name in players {
    if earlier[player] == later[player] { continue }
    before.push("{json.quote(name)}:{earlier[player]}")
    after.push("{json.quote(name)}:{later[player]}")
  }

  changes(:input_change, "input ", "\{{before.join(",")}}", "\{{after.join(",")}}")
}

fn changes(kind: Kind, prefix: Str, earlier: Str, later: Str) -> List<Row> {
  changed = values.line_up([earlier, later]).filter(field => field.differs())
  changed.map(field => Row {
    kind,
    label: prefix + field.path,
    cells: field.values.map(value => Cell { text: value else absent }),
  })
}

// The fields that the divergence reached, with a row for each item of `found.spread`.
pub fn spread(found: Analysis, tick: Tick) -> Sheet {
  start = found.partings.first()?.tick else return Sheet {
    title: "Tick {tick}: there's no lasting difference",
    headings: [],
    rows: [],
  }

  reached = found.spread.count(reach => reach.first <= tick)
  Sheet {
    title: "Tick {tick}: {reached} of {found.spread.size.with_noun("field", "fields")} reached",
    headings: ["first differs", "last differs", "tick count"],
    rows: found.spread.map(
      reach => text_row(
        :reach,
        reach.path,
        ["{reach.first} (+{reach.first - start})", "{reach.last}", "{reach.tick_count}"],
        if reach.first == tick { :newly_differs } else { :plain },
      )
    ),
  }
}
