// Inputs and states are JSON values. Each is kept as one piece of text, which is small and quick to
// compare, and is only split into fields where the viewer has to name them.
import json
import unicode
import ./record { Value }

// Sorts members, drops whitespace and escapes strings in one way. Numbers keep their spelling, and
// never pass through a float, which could round two different ones together.
pub fn canonical(node: json.Node) -> Value {
  var text = ""
  node.write_sorted_json(edit text)
  text
}

// The screen drops all but the first 16 characters of a grapheme, and text beside one may join it.
const max_grapheme_chars = 14

// Rule 3: spells out, as JSON would, each character that could pass for another or for none.
pub fn visible(text: Str) -> Text {
  if text.bytes.all(byte => byte is ' '..='~') { return text }

  is_normal = unicode.nfc(text) == text
  var shown = "", previous: Char = ' '
  for grapheme in unicode.graphemes(text) {
    var count = 0
    for char in grapheme.chars {
      count += 1
      if char is ' '..='~'
          or (count <= max_grapheme_chars and stands_out(char, previous, is_normal)) {
        shown.push_char(char)
      } else {
        for unit in "{char}".to_utf16() { shown.add("\\u{Int(unit).hex(4)}") }
      }

      previous = char
    }
  }

  shown
}

// If the whole text is in normal form, so is each character, which is slow to check by itself.
fn stands_out(char: Char, previous: Char, is_normal: Bool) -> Bool {
  unicode.is_printable(char)
    and not unicode.is_default_ignorable(char)
    and unicode.char_width(char) > 0
    and (is_normal or unicode.nfc("{char}") == "{char}")
    and unicode.compose_chars(previous, char) is none
}

// One field across several states. A state that lacks the field has none for it.
pub data Field { path: Text, values: List<Value?> }

pub fn Field.differs(self) -> Bool {
  claim result == any first in @values {
    any second in @values { first != second }
  }

  @values.any(value => value != @values[0])
}

// What a state has at a path. Splitting a state into fields is only tested.
pub spec fn value_at(state: Str, path: Str) -> Value? { (try fields_of(state)).get(path) }

// Lines up the fields of several states, by paths such as `ships[2].hull`.
pub fn line_up(states: [Str]) -> List<Field> {
  claim every field in result { is_lined_up(field, states) }
  claim every state in states {
    every path: Text {
      if value_at(state, path) is not none {
        any field in result { field.path == path }
      }
    }
  }

  split = states.map(state => fields_of(state) else panic("a state is valid JSON"))
  paths_in(split).map(path => Field { path, values: split.map(fields => copy fields.get(path)) })
}

pub spec fn is_lined_up(field: Field, states: [Str]) -> Bool {
  field.values.size == states.size
    and every index, state in states { field.values[index] == value_at(state, field.path) }
}

// Lists each path once, in the order that they first appear.
fn paths_in(split: [Map<Text, Value>]) -> List<Str> {
  claim every fields in split {
    every path, _ in fields { result.has(path) }
  }

  var paths = List<Str>()
  for done, fields in split {
    for path, _ in fields {
      if not split[..done].any(earlier => earlier.has(path)) { paths.push(path) }
    }
  }

  paths
}

pub fn fields_of(state: Str) -> Map<Text, Value>? {
  document = json.parse(state) catch _ { return none }
  var fields = Map<Text, Value>(), path = ""

  // Growing the map slows a long match's loading. A comma follows every field but the last.
  fields.reserve(state.bytes.count(byte => byte == ',') + 1)
  each_field(document.root(), edit path, (name, node) => fields[name] = canonical(node))
  fields
}

pub fn each_path(state: Str, visit: fn(Str)) {
  document = json.parse(state) catch _ { panic("a state is valid JSON") }
  var path = ""
  each_field(document.root(), edit path, (name, _) => visit(name))
}

// An empty list or object counts as a field, or it would look the same as one that's absent.
fn each_field(node: json.Node, edit path: Text, visit: fn(Str, json.Node)) {
  parent_size = path.size
  var child_count = 0
  match node.value() {
    :list(items) => for item in items {
      path.add("[{child_count}]")
      each_field(item, edit path, visit)
      path.truncate(parent_size)
      child_count += 1
    }
    :object(members) => for member in members {
      add_name(edit path, member.name)
      each_field(member.value, edit path, visit)
      path.truncate(parent_size)
      child_count += 1
    }
    else => {}
  }

  if child_count == 0 and not path.is_empty() { visit(path, node) }
}

// An unusual name is quoted, so that a member called "a.b" isn't mistaken for b inside a.
fn add_name(edit path: Text, name: Str) {
  if is_plain(name) { add_step(edit path, name) } else { add_step(edit path, quoted(name)) }
}

pub fn is_plain(name: Str) -> Bool {
  not name.is_empty()
    and name.bytes.all(byte => byte.is_letter() or byte.is_digit() or byte is '_' | '-')
}

pub fn quoted(name: Str) -> Text { "[{visible(json.quote(name))}]" }

pub fn add_step(edit path: Text, step: Str) {
  if not path.is_empty() and not step.starts_with("[") { path.push('.') }
  path.add(step)
}
