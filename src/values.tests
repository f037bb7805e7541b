fn spelled(source: Str) -> Value { canonical(json.parse(source).root()) }

fn differing_paths(first: Str, second: Str) -> List<Text> {
  (left, right) = (spelled(first), spelled(second))
  line_up([left, right]).filter(field => field.differs()).map(field => field.path)
}

test "the order of members, whitespace and escapes don't matter" {
  expect spelled(`{"b": {"y": 1, "x": "\u0041"}, "a": 2}`) == spelled(`{"a":2,"b":{"x":"A","y":1}}`)
}

test "no difference is too small" {
  (first, second) = each(
    ("0.3", "0.30000000000000004"),
    ("0.1", "0.1000000000000000000000001"),
    ("9007199254740992", "9007199254740993"),
    ("0.0", "-0.0"),
    ("1", "1.0"),
    ("1", `"1"`),
    (`"a"`, `"A"`),
    ("[]", "\{}"),
  )
  expect differing_paths(`{"x":` + first + "}", `{"x":` + second + "}") == ["x"]
}

test "a field that one state lacks is a difference, even from null" {
  expect differing_paths(`{"x":null}`, `{}`) == ["x"]
  expect differing_paths(`{"ships":[{"hp":1}]}`, `{"ships":[{"hp":1},{"hp":1}]}`) == ["ships[1].hp"]
}

test "a name with a dot in it isn't a nested field" {
  expect differing_paths(`{"a.b":1}`, `{"a":{"b":1}}`) == [`["a.b"]`, "a.b"]
}

test "two states differ exactly when some field does" (first: json.Sample, second: json.Sample) {
  left = json.object().put("x", first.tree()).finish()
  right = json.object().put("x", second.tree()).finish()
  expect differing_paths(left, right).is_empty() == (spelled(left) == spelled(right))
  expect differing_paths(left, left).is_empty()
}
