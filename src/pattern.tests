import random

fn covered(typed: Str, state: Str) -> List<Text> {
  parsed = parse(typed)
  values.line_up([state]).map(field => copy field.path).filter(path => parsed.covers(path))
}

test "a pattern covers its path and all beneath it, by whole names, from the top" {
  state = `{"cam":0,"camera":{"x":1,"y":[2,[]]},"u":{"camera":3,"v":4},"u.v":5,"*":6}`
  cases: List<(Str, List<Text>)> = [
    ("cam", ["cam"]),
    ("came", []),
    ("camera", ["camera.x", "camera.y[0]", "camera.y[1]"]),
    ("camera.x.z", []),
    ("camera.y[1]", ["camera.y[1]"]),
    ("camera.y[1][*]", []),
    ("camera.y.*", []),
    ("camera[*]", []),
    ("*.*[*]", ["camera.y[0]", "camera.y[1]"]),
    ("*.camera", ["u.camera"]),
    ("x", []),
    ("u.v", ["u.v"]),
    (`["u.v"]`, [`["u.v"]`]),
    (`["*"]`, [`["*"]`]),
  ]
  for (typed, paths) in cases { expect covered(typed, state) == paths }
  expect covered("*", state).size == 8
  expect covered("x[1]", `{"x":[0,1,2,3,4,5,6,7,8,9,10]}`) == ["x[1]"]
}

test "a malformed pattern is refused with its reason" {
  cases: List<(Str, List<Str>)> = [
    ("it's empty", [""]),
    ("a name is missing", ["a..b", ".a", "a.", ".", "a.[0]", `a.["b"]`]),
    ("* stands for a whole name, not for part of one", ["cam*", "**", "a.*b"]),
    (`a name with more than letters, digits, _ and - goes in ["…"]`, ["input p", " a", "é", "a]"]),
    ("a [ is never closed", ["shots[", "[", "a[1", `["a`]),
    ("a position is * or a number such as 0, 1 or 2", ["shots[-1]", "a[]", "a[01]", "a[b]"]),
    ("only a dot or a [ can follow a ]", ["a[0]b", "a[0]]", `["a"]*`]),
    ("a quoted name has to be one JSON string", [`["a]`, `["a"b]`, `["a" ]`, `["\ud800"]`]),
  ]
  for (reason, texts) in cases {
    for typed in texts {
      expect (parse(typed).text catch e { e.reason }) == reason
    }
  }
}

test "a quoted name gets the viewer's spelling" {
  expect parse(`["a"]["\u0062"]`) == parse("a.b")
  expect parse("[\"\u{a0}\"]").text == `["\u00a0"]`
}

test "any text is refused, or reads back as it's shown" (picks: List<u8>) {
  pieces = ["a", ".", "*", "[", "]", "0", `"`, `\`, "é", `["`, `"]`, ".b", "[1]"]
  typed = picks.first_items(6).map(pick => pieces[pick % pieces.size]).join("")
  parsed = parse(typed) catch _ { return }
  expect parse(parsed.text) == parsed
}

const odd_names: List<Text> = [
  "a",
  "ab",
  "",
  "0",
  "*",
  ".",
  "a.a",
  "[0]",
  "[*]",
  "]",
  `"`,
  `"]`,
  `\`,
  `\"]`,
  "é",
  "\u{200b}",
]

type Step = name(Text) | position(Size)

fn random_steps(edit rng: random.Rng) -> List<Step> {
  List.filled_by(1 + rng.below(4), depth => if depth > 0 and rng.below(3) == 0 {
    Step.position([0, 1, 10][rng.below(3)])
  } else {
    Step.name(odd_names[rng.below(odd_names.size)])
  })
}

// Returns the viewer's path for the field that these steps lead to.
fn path_of(steps: [Step]) -> Text {
  var state = "0"
  for step in reverse steps {
    state = match step {
      :name(name) => "\{{json.quote(name)}:{state}}"
      :position(position) => "[{"0,".repeat(position)}{state}]"
    }
  }

  values.line_up([state]).last()?.path else panic("it has a field")
}

test "a pattern covers a field just when each of its steps matches, however they're named" {
  var rng = random.new(u64(each(0..20))), covered_count = 0
  for _ in 0..200 {
    field = random_steps(edit rng)
    var typed = "", matches = true
    for depth, other in random_steps(edit rng) {
      step = if depth < field.size and rng.below(4) > 0 { field[depth] } else { other }
      if rng.below(4) == 0 {
        typed.add(if step is :name(_) { ".*" } else { "[*]" })
        matches =
          matches and depth < field.size and (step is :name(_)) == (field[depth] is :name(_))
      } else {
        typed.add(path_of([Step.name("top"), step]).trim_prefix("top"))
        matches = matches and field.get(depth) == step
      }
    }

    expect parse(typed.trim_prefix(".")).covers(path_of(field)) == matches
    expect parse(path_of(field)).text == path_of(field)
    if matches { covered_count += 1 }
  }

  expect 20 < covered_count < 180
}
