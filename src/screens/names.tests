// Machines' names can be told apart, and unseen characters are spelled out.
import json
import /src/analysis { Analysis }
import /src/record { Record }
import /src/sketches { run, with_x }
import ./session { after, box_rows }

// Analyzes a match of one tick, on which no two of these machines agree.
fn named(machines: [Text], player: Str = "ann") -> Analysis {
  sketches.analyze(
    List.filled_by(machines.size, x => sketches.machine(machines[x], [run(with_x(x))], [player]))
  )
}

test "machines whose names end alike can be told apart in the lanes" {
  screen = after("", named(["alice-workstation", "bob-workstation"])).screen
  expect screen.contains("▸alice") and screen.contains("\n bob")
}

test "two machines never share a lane's name or a heading, wherever their names differ" {
  filler = each("a", "界")
  (start, finish) = (filler.repeat(each(0, 4, 12, 60)), filler.repeat(each(0, 4, 12, 60)))
  marks: List<Text> = each(["b", "c"], ["", "\u{200b}"], ["\x01", "\x02"])
  rows = after("", named(marks.map(mark => "m{start}{mark}{finish}"))).screen.lines()

  lane = try rows.find_where(row => row.starts_with("▸"))
  expect rows[lane].trim_prefix("▸").trim_suffix("A").trim()
    != rows[lane + 1].trim_suffix("B").trim()

  title = try rows.find_where(row => row.starts_with("Tick 0"))
  words = rows[title + 1].words().list()
  expect words.size is 2 | 4 and words[..words.size / 2] != words[words.size / 2..]
}

test "a difference in a character that can't be seen is spelled out" {
  (seen, unseen, spelled) = each(
    ("Zo\u{eb}", "Zoe\u{308}", `"Zoe\u0308"`),
    ("ab", "a\u{200b}b", `"a\u200bb"`),
    ("a b", "a\u{a0}b", `"a\u00a0b"`),
    ("a?", "a\u{7f}", `"a\u007f"`),
    ("a", "a\u{e0001}", `"a\udb40\udc01"`),
  )
  found = sketches.of_states([seen, unseen].map(name => json.object().put("x", name).finish()))
  screen = after(each("", "j\r"), found).screen
  expect screen.contains("\"{seen}\"") and screen.contains(spelled)
}

test "Enter spells out a zero-width space in the name of a machine or a player" {
  found = named(["pc", "pc\u{200b}"], player: "p\u{200b}")
  expect box_rows(after("j\r", found).screen) == ["x", "pc", "0", `pc\u200b`, "1"]
  expect box_rows(after("jj\r", found).screen)[0] == `input p\u200b`
}

test "on any row, Enter spells names as if they had been written that way" {
  (unseen, spelled) = each(
    ("\u{200b}", `\u200b`),
    ("\u{a0}", `\u00a0`),
    ("\u{301}", `\u0301`),
    ("\t", `\u0009`),
    ("\n", `\u000a`),
    ("\u{e0001}", `\udb40\udc01`),
  )
  keys = each("", "j", "jj", "\t", "\tj", "\tm")
  boxes = [unseen, spelled].map(mark => {
    box_rows(after("{keys}\r", named(["a{mark}", "{mark}b"], player: "p{mark}")).screen)
  })

  expect boxes[0] == boxes[1] and boxes[0].any(row => row.contains(spelled))
}

test "a name can't send codes to the terminal" {
  records = sketches.records(["0"]) + [Record("\x1b[2J", ["ann"])]
  expect not after(each("", "\tm", "\r"), sketches.analyze(records)).screen.contains("\x1b")
}
