fn spelled(source: Str) -> Value { canonical(json.parse(source).root()) }

fn differing_paths(first: Str, second: Str) -> List<Text> {
  (left, right) = (spelled(first), spelled(second))
  line_up([left, right]).filter(field => field.differs()).map(field => field.path)
}

test "the order of members, whitespace and escapes don't matter" {
  expect spelled(`{"b": {"y": 1, "x": "\u0041"}, "a": 2}`) == spelled(`{"a":2,"b":{"x":"A","y":1}}`)
}

test "no difference is too small" {
  (first, second) = each(
    ("0.3", "0.30000000000000004"),
    ("0.1", "0.1000000000000000000000001"),
    ("9007199254740992", "9007199254740993"),
    ("0.0", "-0.0"),
    ("0", "-0"),
    ("1", "1.0"),
    ("1e5", "1E5"),
    ("1e999", "2e999"),
    (`"\u00e9"`, `"e\u0301"`),
    (`"a"`, `"a "`),
    (`"a\u0000b"`, `"a\u0000c"`),
    ("1", `"1"`),
    (`"a"`, `"A"`),
    ("[]", "\{}"),
  )
  expect differing_paths(`{"x":` + first + "}", `{"x":` + second + "}") == ["x"]
}

test "a field that one state lacks is a difference, even from null" {
  expect differing_paths(`{"x":null}`, `{}`) == ["x"]
  expect differing_paths(`{"ships":[{"hp":1}]}`, `{"ships":[{"hp":1},{"hp":1}]}`) == ["ships[1].hp"]
}

test "lists are compared by position" {
  expect differing_paths(`{"x":[1,2,3]}`, `{"x":[2,1,3]}`) == ["x[0]", "x[1]"]
}

test "no two fields share a path, however they're named" {
  names = ["", "a", "0", ".", "a.a", "[0]", "a[0]", `[""]`, `"`, `"]["`, "input a", "é"]
  inner = "\{{names.map(name => "{json.quote(name)}:0").join(",")}}"
  member = each("0", "[0]", inner)
  state = "\{{names.map(name => "{json.quote(name)}:{if name == "a" { member } else { "0" }}").join(",")}}"
  expect line_up([state]).size == if member == inner { 2 * names.size - 1 } else { names.size }
}

test "a name with a dot in it isn't a nested field" {
  expect differing_paths(`{"a.b":1}`, `{"a":{"b":1}}`) == [`["a.b"]`, "a.b"]
}

test "two states differ exactly when some field does" (first: json.Sample, second: json.Sample) {
  left = json.object().put("x", first.tree()).finish()
  right = json.object().put("x", second.tree()).finish()
  expect differing_paths(left, right).is_empty() == (spelled(left) == spelled(right))
  expect differing_paths(left, left).is_empty()
}
