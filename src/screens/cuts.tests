// Rule 9: values and paths that are cut to fit can still be told apart.
import json
import random
import extra/term_ui as ui
import /src/app { App }
import /src/sketches { run, with_x, wordy }
import /src/view
import ./session { after, choosing, last_words, parts_of, summary_on }

test "the place where two long values differ is on the screen" {
  shared = each("a", "界", "e\u{301}").repeat(each(0, 10, 14, 20, 29, 60))
  tail = each("", "z".repeat(40))
  states = ["@", "%"].map(mark => with_x("\"{shared}{mark}{tail}\""))
  screen = after("", sketches.of_states(states)).screen
  expect screen.contains("@") and screen.contains("%")
}

test "a third machine's value doesn't hide the last digit of two floats" {
  states = ["0.30000000000000004", "0.3000000000000001", "0.5"].map(
    value => `{"players":{"ann":{"velocity":` + value + "}}}"
  )
  [a, b, c] =
    last_words(after("", sketches.of_states(states)).screen, 3) else panic("there are three")
  expect a.ends_with("4") and b.ends_with("1") and c == "0.5"
}

test "a guess's long value is cut where it differs from a final one" {
  states = ["@", "%"].map(last => with_x("\"{"a".repeat(70)}{last}\""))
  records = sketches.pair([run(states[0])], [run(states[1], ["0?"])])
  screen = after("", sketches.analyze(records)).screen
  expect screen.contains("unconfirmed") and screen.contains(`a%"`)
}

test "a correction to the end of a long value shows both ends" {
  var records = sketches.records(["", "0"])
  for last in ["@", "%"] {
    state = `{"x":"` + "a".repeat(70) + last + `"}`
    records[0].add_version(0, run(state))
  }

  screen = after("\t", sketches.analyze(records)).screen
  expect screen.contains(`a@" → `) and screen.contains(`a%"`)
}

// Each text but the first is like an earlier one, with a character changed or added, or its end
// lost, or no change at all.
fn similar_texts(seed: Int, count: Size) -> List<Text> {
  var rng = random.new(u64(seed))
  filler = ["0", "0", "界", "\u{200b}", "👍", "🇦"][rng.below(6)]
  var texts: List<List<Str>> = [List.filled([8, 14, 30, 90][rng.below(4)], filler)]
  for index in 1..count {
    var chars = texts[rng.below(index) * (seed % 2)]
    (at, mark) = (rng.below(chars.size), ["0", "1", "2", "間", "🏽", "🇧", "…"][rng.below(7)])
    match rng.below(6) {
      0 => chars.insert(at, mark)
      1 => chars.truncate(at + 1)
      2 => {}
      else => chars[at] = mark
    }

    texts.push(chars)
  }

  texts.map(chars => chars.join(""))
}

test "two compared values look the same in their row just when they're equal" {
  set_time_limit(120s)
  seed = each(0..300)
  texts = similar_texts(seed, 2 + seed % 11)
  found = sketches.of_states(texts.map(text => json.object().put("x", text).finish()))
  cells = List.filled_by(texts.size, machine => {
    screen = choosing(machine, found, [80, 87, 120][seed % 3])
    parts = parts_of(
      screen.lines().first_where(row => row.words().get(0) == "x" or row.starts_with("» x")) else ""
    )
    copy parts[min(machine + if parts[0] == "x" { 1 } else { 2 }, parts.size - 1)]
  })

  for first, text in texts {
    for second in 0..first {
      expect (cells[first] == cells[second]) == (text == texts[second])
    }
  }
}

test "the two sides of a correction never look the same" {
  seed = each(0..100)
  texts = similar_texts(seed, 2)
  var records = sketches.records(["", "0"])
  for text in texts {
    state = json.object().put("x", text).finish()
    records[0].add_version(0, run(state))
  }

  rows = after("\t", sketches.analyze(records)).screen.lines().map(row => parts_of(row))
  expect rows.any(row => row is ["x", before, "→", now] and before != now) == (texts[0] != texts[1])
}

test "fields whose paths end alike can be told apart" {
  players = [1, 2].map(ammo => `{"inventory":{"primary_weapon":{"ammo":` + "{ammo}}}}")
  found = sketches.of_states(players.map(player => `{"players":[` + "{player},{player}]}"))
  screen = after(each("", "\t\t"), found).screen
  expect screen.contains("» players[0]") and screen.contains("» players[1]")
}

test "fields whose paths differ in the middle and at the end show both parts" {
  found = sketches.of_states([0, 1].map(value => {
    entity = `{"components":{"transform":{"position":` + "\{\"x\":{value},\"y\":{value}}}}}"
    `{"world":{"simulation":{"entities":` + "\{\"e17\":{entity},\"e42\":{entity}}}}}"
  }))

  rows = after(each("", "\t\t"), found).screen.lines().filter(row => row.starts_with("»"))
  expect rows.size == 4
  for index, (entity, axis) in [("17", ".x"), ("17", ".y"), ("42", ".x"), ("42", ".y")] {
    label = parts_of(rows[index])[1]
    expect label.contains(entity) and label.ends_with(axis)
  }

  expect after("jjj\r", found).screen
    .contains("world.simulation.entities.e42.components.transform.position.x")
}

test "different paths never share a label, in any pane or in the summary" {
  seed = each(0..150)
  keys = Set.of(similar_texts(seed, 2 + seed % 40)).keys()
  var records = sketches.records(["", "0"])
  for value in 0..3 {
    state = "\{{keys.map(key => "{json.quote("k{key}")}:{value}").join(",")},\"x\":0}"
    records[0].add_version(0, run(state))
  }

  found = sketches.analyze(records)
  screens =
    [0, 1, 2].map(tabs => after("\t".repeat(tabs), found, ([80, 87, 120][seed % 3], 120)).screen)
  for screen in [screens[0], screens[2]] {
    labels = screen.lines().filter(row => row.starts_with("»")).map(row => copy parts_of(row)[1])
    expect Set.of(labels).size == keys.size
  }

  // Both redos changed every field, and give it the same label.
  changed = screens[1].lines().filter(row => row.contains(" → ")).map(row => copy parts_of(row)[0])
  expect Set.of(changed).size == keys.size and changed[..keys.size] == changed[keys.size..]

  origins = (try summary_on(screens[0]).cut_text("Began in").1).cut(';').0.cut_text(" and ").0
  expect Set.of(origins.replace(" ", "").replace(",", " ").words().list()).size == min(keys.size, 3)
}

test "the labels that are kept follow a change of size" {
  found = wordy(["0", "1"], 60)
  var state = App(found), shown = Frozen.of(found), session = ui.Session.new((80, 24))
  for size in [(80, 24), (120, 24), (80, 24)] {
    session.resize(size)
    frame = session.render((edit provider) => with ui.View = edit provider {
      view.show(edit state, edit shown)
    })

    expect frame.text() == after("", found, size).screen
  }
}

test "two players' inputs never share a label" {
  long = "p".repeat(40)
  players: List<Text> = each(["{long}1{long}", "{long}2{long}"], ["p", "p "], ["\u{a0}", `\u00a0`])
  runs = [run(with_x(0), ["0", "0"])]
  records = sketches.pair(runs, runs, players)
  rows = after("", sketches.analyze(records)).screen.lines()
  version = try rows.find_where(row => row.contains("(version)"))
  expect rows[version + 1] != rows[version + 2]
}
