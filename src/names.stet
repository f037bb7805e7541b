// Shortens names for the screen, in a way that tells them apart.
import unicode
import ./values

// The part of a name that's kept. The end comes first, since it says the most about a path.
type Kept = end | start | both_ends

// Cuts every name in the same way, which is the one that leaves the most of them different.
pub fn shortened(names: [Text], width: Size) -> List<Text> {
  spelled = names.map(name => values.visible(name))
  if spelled.all(name => unicode.display_width(name) <= width) { return spelled }

  var best = List<Text>(), most = 0
  for kept in Kept.all {
    cuts = spelled.map(name => cut(name, kept, width))
    count = Set.of(cuts).size
    if count == names.size { return cuts }
    if count > most { (best, most) = (cuts, count) }
  }

  best
}

// Like `shortened`, but if two would still be the same, they're all numbered from 1.
pub fn distinct(names: [Text], width: Size) -> List<Text> {
  short = shortened(names, width)
  if Set.of(short).size == names.size { return short }
  List.filled_by(names.size, index => {
    unicode.truncate("{index + 1} {values.visible(names[index])}", width)
  })
}

fn cut(name: Str, kept: Kept, width: Size) -> Text {
  if unicode.display_width(name) <= width { return name }
  match kept {
    :end => unicode.truncate_start(name, width)
    :start => unicode.truncate(name, width)
    :both_ends =>
      unicode.truncate(name, width / 2, "") + unicode.truncate_start(name, width - width / 2)
  }
}

test "a cut keeps the part of the names that differs" {
  expect shortened(["server-1", "server-2", "ann"], 5) == ["…er-1", "…er-2", "ann"]
  expect shortened(["ann-laptop", "bo-laptop"], 5) == ["ann-…", "bo-l…"]
  expect shortened(["a.hull.x", "a.hull.y", "b.hull.x"], 5) == ["a.….x", "a.….y", "b.….x"]
}

test "names that no cut tells apart are numbered" {
  expect distinct(["rack-1-of-four", "rack-2-of-four"], 5) == ["1 ra…", "2 ra…"]
}
