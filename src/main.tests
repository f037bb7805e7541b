// These tests run the real main on a fake terminal. Time is simulated, so waiting takes no time.
import sockets { FakeSignals }
import system { FakeDisk, FakeEnv, FakeLog, FakeStdin, FakeStdout }
import unix { FakeTerminal }

fn disk_with_records() -> FakeDisk {
  var disk = FakeDisk.new()
  for (name, score) in [("a", "1"), ("b", "2"), ("broken", "oops")] {
    disk.files["{name}.jsonl"] = concat([
      `{"machine":"` + name + `","players":["ann"]}` + "\n",
      `{"tick":5,"confirmed":{"ann":0},"state":{"score":` + score + "}}\n",
    ])
  }

  disk
}

with Env = FakeEnv { vars: Map(), arguments: ["a.jsonl", "b.jsonl"] },
  Fs, Disk = disk_with_records(),
  Log = FakeLog.new(),
  Signals = FakeSignals.new(),
  Stdin = FakeStdin { input: [], stays_open: true },
  Stdout, Console = FakeStdout.new(),
  Terminal = FakeTerminal.new()

test "q quits, and the terminal is put back" {
  // If the q were lost, the program would rightly keep running.
  run_as_written()
  Stdin.after(2s, "q")
  expect main() == 0 and Terminal.mode is :normal
  expect Stdout.out.contains("Worlds parted at tick 5")
}

test "Ctrl-C isn't a success" {
  run_as_written()
  Stdin.after(1s, "\x03")
  expect main() == 130
}

test "the terminal is put back after SIGTERM" {
  run_as_written()  // If the signal were lost, the program would rightly keep running.
  Signals.after(1s, :term)
  _ = main()
  expect Terminal.mode is :normal and Signals.exit_signal == :term
}

test "it says so if there's no terminal" {
  Terminal.attached = false
  expect main() == 1 and Log.lines.any(line => line.contains("can't use the terminal"))
}

test "records that can't be loaded are reported before the screen opens" {
  (second, message) = each(
    ("absent.jsonl", "absent.jsonl: no such file or folder"),
    ("broken.jsonl", "broken.jsonl:2: the line must be JSON"),
    ("a.jsonl", "two records are from the machine a"),
  )
  Env.arguments = ["a.jsonl", second]
  expect main() == 1 and Stdout.out.is_empty()
  expect Log.lines[0].starts_with("diverge: {message}")
}

test "it takes two records, or else the demo" {
  Env.arguments = each("", "a.jsonl", "--demo a.jsonl b.jsonl").words().map(word => copy word)
  expect main() == 2
}

test "--ignore may be repeated, and works with records or with the demo" {
  run_as_written()
  (arguments, shown) = each(
    ("--ignore score a.jsonl b.jsonl", "No divergence outside the fields set aside"),
    ("--demo --ignore karts.*.speed --ignore coin", "Set aside: coin, karts.*.speed"),
  )
  Env.arguments = arguments.words().map(word => copy word)
  Stdin.after(2s, "q")
  expect main() == 0 and Stdout.out.contains(shown)
}

test "--round opens with rounding on, and works with the other options" {
  run_as_written()
  Fs.files["c.jsonl"] = Fs.files["b.jsonl"].replace(":2}", ":2.71828}")
  (arguments, shown) = each(
    ("a.jsonl c.jsonl", "2.71828"),
    ("--round a.jsonl c.jsonl", "≈2.718"),
    ("--round --ignore score a.jsonl c.jsonl", "≈2.718"),
    ("--demo --round", "Worlds parted at tick 137"),
  )
  Env.arguments = arguments.words().map(word => copy word)
  Stdin.after(2s, "q")
  expect main() == 0 and Stdout.out.contains(shown) and not Stdout.out.contains("Rounding is")
}

test "a malformed pattern is refused by name, before any record is read" {
  typed = each("a..b", "cam*", "shots[", "shots[-1]", "")
  Env.arguments = ["a.jsonl", "absent.jsonl", "--ignore", "score", "--ignore", typed]
  expect main() == 2 and Stdout.out.is_empty()
  expect Log.lines[0].contains("the pattern '{typed}' is malformed: ")
}
