// What gives way to keep a lane and the first field on the screen.
import random
import /src/analysis { Analysis }
import /src/record { Record }
import /src/record_file { Loaded }
import /src/sketches { analyzed, run, with_x, wordy }
import /src/summary
import ./session { after, last_words, summary_on }

test "a long name of a field doesn't push the lanes off the screen" {
  key = "k".repeat(2000)
  screen = after("", sketches.of_states([0, 1].map(x => "\{\"{key}\":{x}}"))).screen
  expect screen.contains("▸m0") and last_words(screen, 2) == ["0", "1"]
}

test "the lanes and the first field stay on the screen, whatever the summary has to name" {
  (name, key) = ("n".repeat(each(1, 500)), "k".repeat(each(1, 500)))
  (count, is_cut_off) = (each(2, 30), each(false, true))
  files = List.filled_by(count, index => {
    var record = Record("{name}{index}", ["ann"])
    state = "\{{List.filled_by(5, field => "\"{key}{field}\":{index}").join(",")}}"
    record.add_version(1, run(state))
    Loaded { record, is_cut_off }
  })

  screen = after("", Analysis.of(files)).screen
  expect screen.contains("\n▸") and screen.contains("\n» ") and screen.contains("q quit")
}

test "a guess and a later parting among long names leave room for a lane and the first field" {
  screen =
    after("", wordy(["0c000", "00001", "0000i", "000g2", "0g1", "0g2", "0g3", "0g4"], 60)).screen
  expect screen.contains("\n▸") and screen.contains("\n» ") and screen.contains("q quit")

  // The guess and all of the later causes are still told.
  told = summary_on(screen)
  expect told.contains("nm4 (for …n")
  expect told.contains("may have parted, after a guess")
}

// From seed 60 on, inputs may differ before the first parting too.
fn crowded_match(seed: Size) -> Analysis {
  var rng = random.new(u64(seed))
  early = if seed < 60 { "00g" } else { "00gl" }
  drawn = List.filled_by(2 + seed % 60 / 2, _ => {
    marks = [early, "001i", "00g", "001i"].map(choices => Char(choices[rng.below(choices.size)]))
    "c{marks[0]}{marks[1]}{marks[2]}{marks[3]}"
  })

  wordy(["002"] + drawn.map(sketch => sketch[..]), [1, 12, 500][seed % 3])
}

test "a lane, the first field and each line's start are on the screen, however the machines part" {
  var most_lines = 0
  for seed in 0..120 {
    found = crowded_match(seed)
    (report, screen) = (summary.said(found), after("", found).screen)
    expect screen.contains("\n▸") and screen.contains("\n» ") and screen.contains("q quit")
    expect report.all(line => screen.contains(line.first_bytes(8)))
    most_lines = max(most_lines, report.size)
  }

  expect most_lines == 14  // That's every line that a summary can have with no patterns.
}

test "the patterns' line fits beside a lane and the first field, however the machines part" {
  patterns = List.filled_by(5, index => "{"p".repeat(200)}{index}")
  var most_lines = 0
  for seed in 0..120 {
    found = crowded_match(seed).setting_aside(sketches.patterns(patterns.map(text => text[..])))
    (report, screen) = (summary.said(found), after("", found).screen)
    expect screen.contains("\nSet aside") and screen.contains("\n▸") and screen.contains("\n» ")
    expect report.all(line => screen.contains(line.first_bytes(8))) and screen.contains("q quit")
    most_lines = max(most_lines, report.size)
  }

  expect most_lines == 15
}

test "with all four causes, machines share their headlines' rows only if the screen is short" {
  found = analyzed(["c000", "000i", "00i", "0l1", "002", "0g3"])
  screen = after("", found).screen
  expect screen.starts_with(
    "Worlds parted at tick 2: different inputs. Machines: m0 ≠ m2 and 4 more"
  )
  expect screen.count("Machines: ") == 4 and screen.contains("\n» x")
  expect after("", found, (80, 30)).screen.count("\nMachines: ") == 4
}

test "the lanes give way to inputs that differ, if that brings the first field into sight" {
  (player_count, lane_count) = each((1, 3), (8, 1), (30, 3))
  records = List.filled_by(3, index => {
    var record = Record("m{index}", List.filled_by(player_count, player => "p{player}"))
    for _ in 0..2 {
      record.add_version(0, run(with_x(index), List.filled(player_count, "{index}")))
    }

    record
  })

  screen = after("", sketches.analyze(records)).screen
  expect screen.count("redo 1") == lane_count and screen.contains("\n» x") == (player_count < 30)
}
