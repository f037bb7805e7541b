// Patterns, which name the fields that are meant to differ.
import json
import ./values

// Says why some text isn't a pattern.
pub data Malformed { reason: Text }

// A *step* is one name or position of a path, such as `shots`, `[2]` or `["u.v"]`. Both the text
// and the steps are in the viewer's own spelling, so they can be compared with its paths as text.
pub type Pattern { pub readonly text: Text, steps: List<Text> }

const any_name = "*"
const any_position = "[*]"

pub fn parse(typed: Str) -> Pattern {
  if typed.is_empty() { fail Malformed { reason: "it's empty" } }

  var text = "", steps = List<Text>(), rest = typed
  while not rest.is_empty() {
    has_dot = not steps.is_empty() and rest.starts_with(".")
    (written, after) = first_step(if has_dot { rest[1..] } else { rest })
    step = if written.starts_with("[") and not has_dot {
      read_brackets(written)
    } else if steps.is_empty() or has_dot {
      read_name(written)
    } else {
      fail Malformed { reason: "only a dot or a [ can follow a ]" }
    }

    values.add_step(edit text, step)
    steps.push(step)
    rest = after
  }

  Pattern { text, steps }
}

fn read_name(step: Str) -> Text {
  if step == any_name or values.is_plain(step) { return step }
  if step.is_empty() or step.starts_with("[") { fail Malformed { reason: "a name is missing" } }
  if step.has('*') {
    fail Malformed { reason: "* stands for a whole name, not for part of one" }
  }

  fail Malformed { reason: `a name with more than letters, digits, _ and - goes in ["…"]` }
}

fn read_brackets(step: Str) -> Text {
  inside = step[1..].strip_suffix("]") else fail Malformed { reason: "a [ is never closed" }
  is_position = not inside.is_empty()
    and inside.bytes.all(byte => byte.is_digit())
    and (inside == "0" or not inside.starts_with("0"))
  if is_position or step == any_position { return step }
  if not inside.starts_with(`"`) {
    fail Malformed { reason: "a position is * or a number such as 0, 1 or 2" }
  }

  if json.try_decode<Text>(inside) is some(name)
      and inside.ends_with(`"`)
      and not json.has_lone_surrogate(inside) {
    return if values.is_plain(name) { name } else { values.quoted(name) }
  }

  fail Malformed { reason: "a quoted name has to be one JSON string" }
}

// Splits off all that comes before the second step, or before its dot.
fn first_step(path: Str) -> (Str, Str) {
  if not path.starts_with("[") {
    end = path.bytes.find_where(byte => byte is '.' | '[') else path.size
    return (path[..end], path[end..])
  }

  var is_quoted = false, is_escaped = false
  for at, byte in path.bytes {
    if byte == ']' and not is_quoted { return (path[..=at], path[at + 1..]) }
    if byte == '"' and not is_escaped { is_quoted = not is_quoted }
    is_escaped = byte == '\\' and not is_escaped
  }

  (path, "")
}

// Whether a field's path is the pattern's, or is beneath it.
pub fn Pattern.covers(self, path: Str) -> Bool {
  var rest = path
  for wanted in @steps {
    (step, after) = first_step(rest.trim_prefix("."))
    if step.is_empty() or (wanted != step and wanted != wildcard_for(step)) { return false }
    rest = after
  }

  true
}

fn wildcard_for(step: Str) -> Str {
  if step.starts_with("[") and not step.starts_with(`["`) { any_position } else { any_name }
}

pub fn is_covered(path: Str, patterns: [Pattern]) -> Bool {
  claim result == any one in patterns { one.covers(path) }

  patterns.any(one => one.covers(path))
}

// Rule 11: sorts patterns and drops repeats, so that nothing shows how they were given.
pub fn in_order(patterns: [Pattern]) -> List<Pattern> {
  claim every one: Pattern { result.has(one) == patterns.has(one) }

  var sorted = patterns.sorted_by(one => one.text[..])
  sorted.dedup()
  sorted
}
