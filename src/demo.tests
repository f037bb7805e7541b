// The game knows nothing of how records are compared, so these tests check the whole analysis, from
// the text of the records on, against a bug that was planted at a known tick.
import ./parting { Cause }
import ./summary

test "a sound game never diverges, however much it mispredicts" {
  found = play(u64(each(0..12)), none)
  expect found.partings.is_empty() and found.timeline.redone.size > 50
  expect found.timeline.count(:agreed) == 237 and found.timeline.count(:missing) == 3
}

test "a planted bug is found at its tick, as the right kind, on the right machine" {
  tick: Tick = each(0, 1, 60, 127, 239)
  (bug, cause) =
    each((Bug.rounds_differently(tick), Cause.results), (Bug.garbles_input(tick), Cause.inputs))
  found = play(u64(each(0..3)), bug)
  start = try found.partings.first()
  expect start.tick == tick and not start.pairs.is_empty()
  expect start.pairs.all(pair => pair.cause == cause and (pair.first == 1 or pair.second == 1))

  origins = found.spread.filter(reach => reach.first == tick).map(reach => reach.path)
  expect origins.has("karts.ann.speed")
}

test "the sample's rounding error ends up changing a score" {
  expect sample().spread.any(reach => reach.path.ends_with("score") and reach.last == 239)
}

// Plays a sound game, and returns the lines of each machine's record.
fn sound_records(seed: u64) -> List<List<Text>> {
  var rng = random.new(seed)
  pressed = List.filled_by(tick_count, _ => players.map(_ => Pedal.all[rng.below(2)]))
  List.filled_by(
    2,
    owner => record_text(owner, pressed, none, edit rng).lines().map(line => copy line),
  )
}

test "a sound game is never said to have parted, wherever a record stops" {
  [ann, bo] = sound_records(u64(each(0..3))) else panic("two machines played")
  whole = record_file.parse(ann[..400].join("\n"))
  var doubted = 0
  for kept in 1..150 {
    found = Analysis.of([whole, record_file.parse(bo[..kept].join("\n"))])
    start = found.partings.first() else continue
    doubted += 1
    expect summary.lines(found).all(line => not line.text.starts_with("Worlds parted"))
    expect start.pairs.all(pair => pair.cause is :guess(_))
    expect summary.lines(found).any(line => line.text.starts_with("It may have begun earlier"))
  }

  expect doubted > 0  // Otherwise this test has checked nothing.
}
