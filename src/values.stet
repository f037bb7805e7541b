// Inputs and states are JSON values. Each is kept as one piece of text, which is small and quick to
// compare, and is only split into fields where the viewer has to name them.
import json
import ./record { Value }

// Sorts members, drops whitespace and escapes strings in one way. Numbers keep their spelling, and
// never pass through a float, which could round two different ones together.
pub fn canonical(node: json.Node) -> Value {
  var text = ""
  node.write_sorted_json(edit text)
  text
}

// One field across several states. A state that lacks the field has none for it.
pub data Field { path: Text, values: List<Value?> }

pub fn Field.differs(self) -> Bool { @values.any(value => value != @values[0]) }

// Lines up the fields of several states, by paths such as `ships[2].hull`.
pub fn line_up(states: [Str]) -> List<Field> {
  var by_path = Map<Text, List<Value?>>()
  for index, state in states {
    document = json.parse(state) catch _ { panic("a state is valid JSON") }
    var path = ""
    each_field(document.root(), edit path, (name, node) => {
      by_path.get_or_insert_by(name, () => List.filled(states.size, none))[index] = canonical(node)
    })
  }

  by_path.map((path, values) => Field { path, values })
}

// An empty list or object counts as a field, or it would look the same as one that's absent.
fn each_field(node: json.Node, edit path: Text, visit: fn(Str, json.Node)) {
  parent_size = path.size
  var child_count = 0
  match node.value() {
    :list(items) => for item in items {
      path.add("[{child_count}]")
      each_field(item, edit path, visit)
      path.truncate(parent_size)
      child_count += 1
    }
    :object(members) => for member in members {
      add_name(edit path, member.name)
      each_field(member.value, edit path, visit)
      path.truncate(parent_size)
      child_count += 1
    }
    else => {}
  }

  if child_count == 0 and not path.is_empty() { visit(path, node) }
}

// An unusual name is quoted, so that a member called "a.b" isn't mistaken for b inside a.
fn add_name(edit path: Text, name: Str) {
  is_plain = name.bytes.all(byte => byte.is_letter() or byte.is_digit() or byte is '_' | '-')
  if name.is_empty() or not is_plain { return path.add("[{json.quote(name)}]") }
  if not path.is_empty() { path.push('.') }
  path.add(name)
}
