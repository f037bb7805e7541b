// Cuts the texts of a pane to fit, so that different ones never look the same, and equal ones do.
// A text's *forks* are the places where it first differs from each of the others. Paths and
// values both come as written, and their unseen characters are spelled out here.
import unicode
import ./names
import ./values

// How much of what values share is kept ahead of their first difference.
const context_chars = 4

// The room that a fork needs, for a wide character and an ellipsis.
const min_piece_width = 3

pub fn of_paths(paths: [Text], width: Size) -> List<Text> {
  cuts = names.shortened(paths, width)
  if ambiguous(paths, cuts).is_empty() { return cuts }
  spelled = paths.map(path => values.visible(path))
  numbered(paths, cut_each(spelled, (path, forks) => cut_around_forks(path, forks, width)), width)
}

// The last answer of `of_paths`. The view runs several times for each key, and a large state's
// paths seldom change.
pub type Labels { paths: List<Text>, width: Size, pub readonly cuts: List<Text> }

pub fn Labels.new(take paths: List<Text>, width: Size) -> Labels {
  Labels { cuts: of_paths(paths, width), paths, width }
}

pub fn Labels.are_for(self, paths: [Text], width: Size) -> Bool {
  @width == width and @paths == paths
}

// The values of one row, which may be cut more than once. Those at the `provisional` positions
// needn't be told from the others, and don't change how those are cut.
pub type Values { spelled: List<Text>, provisional: List<Size> }

pub fn Values.new(written: [Str], take provisional: List<Size> = []) -> Values {
  Values { spelled: written.map(value => values.visible(value)), provisional }
}

// The same row, with each rounded number in place of its value.
pub fn Values.rounded_to(self, numbers: [Text?]) -> Values {
  spelled = List.filled_by(numbers.size, index => copy (numbers[index] else @spelled[index]))
  Values { spelled, provisional: @provisional }
}

pub fn Values.full_width(self, index: Size) -> Int { unicode.display_width(@spelled[index]) }

pub fn Values.cut(self, width: Size) -> List<Text> {
  var distinct = Set<Text>()
  for index, value in @spelled {
    if not @provisional.has(index) { distinct.add(value) }
  }

  firm = distinct.keys()
  cuts = told_apart(firm, width)

  // A value shares with these two just the start that it shares with them all.
  extremes = [firm.min(), firm.max()].filter_map(value => copy value)
  @spelled.map(value => {
    if firm.find(value) is some(index) { return copy cuts[index] }
    without_start(value, droppable_start(value, extremes), width).text
  })
}

// Long values often differ only near their ends, so this first tries dropping their shared start.
// If that hides a fork, each keeps all of its forks instead.
fn told_apart(texts: [Text], width: Size) -> List<Text> {
  if texts.all(value => unicode.display_width(value) <= width) { return texts }

  dropped = droppable_start(texts[0], texts)
  cuts = texts.map(value => without_start(value, dropped, width))
  if not hides_a_fork(cuts) { return cuts.map(cut => copy cut.text) }

  numbered(
    texts,
    cut_each(texts, (value, forks) => cut_value_around_forks(value, forks, width)),
    width,
  )
}

// A value as it's shown, and the same without its exponent.
data Cut { text: Text, body: Text }

// Has `shorten` cut all but a number's exponent, in the room that's left beside that. Without its
// exponent, a number would read as another size.
fn cut_value(value: Str, width: Size, shorten: fn(Str, Size) -> Text) -> Cut {
  exponent = kept_exponent(value, width)
  body = shorten(value.trim_suffix(exponent), width - exponent.size)
  Cut { text: body + exponent, body }
}

// Returns a number's exponent, if it has one that fits beside an ellipsis.
fn kept_exponent(value: Str, width: Size) -> Str {
  if value.get(0) is not some('-' | '0'..='9') { return "" }
  start = value.bytes.find_where(byte => byte is 'e' | 'E') else return ""
  if value.size - start < width { value[start..] } else { "" }
}

// Returns how many bytes of its start a value can lose, and still show where it first differs from
// any of the others.
fn droppable_start(value: Str, others: [Text]) -> Size {
  shared = others.filter_map(other => {
    if other == value { none } else { other.common_prefix(value).size }
  })

  var dropped = shared.min() else 0
  for _ in 0..context_chars {
    if dropped > 0 { dropped = value.first_bytes(dropped - 1).size }
  }

  // Dropping one character for an ellipsis would gain nothing.
  if value[..dropped].char_count() > 1 { dropped } else { 0 }
}

// Makes a value fit by dropping up to this many bytes of its start, and then its end.
fn without_start(value: Str, dropped: Size, width: Size) -> Cut {
  cut_value(value, width, (body, room) => {
    if dropped == 0 or unicode.display_width(body) <= room { return unicode.truncate(body, room) }
    rest = "…{body[min(dropped, body.size)..]}"

    // If that leaves room, keep more of the start. A character may be two columns wide, or none.
    if unicode.display_width(rest) < room { return unicode.truncate_start(body, room) }
    unicode.truncate(rest, room)
  })
}

// These are the cuts of different values.
fn hides_a_fork(cuts: [Cut]) -> Bool {
  any first, cut in cuts {
    any second, other in cuts { first != second and cut.could_be(other) }
  }
}

// Nothing in this cut shows that its value isn't the other's. They needn't look the same for that:
// beside 0.1234, the ellipsis of 0.123… stands just where the two may differ.
fn Cut.could_be(self, other: Cut) -> Bool {
  @text == other.text or (@body.strip_suffix("…") is some(shown) and other.text.starts_with(shown))
}

fn cut_value_around_forks(value: Str, forks: [Size], width: Size) -> Text {
  cut_value(value, width, (body, room) => {
    // A fork in an exponent is in sight anyway.
    in_body = forks.filter(fork => fork < body.size or body.size == value.size)
    cut_around_forks(body, in_body, room)
  }).text
}

// Finds each text's forks, and has `cut` take out what lies between them.
fn cut_each(texts: [Text], cut: fn(Str, [Size]) -> Text) -> List<Text> {
  order = List.filled_by(texts.size, index => index).sorted_by(index => texts[index][..])
  sorted: List<Str> = order.map(index => texts[index][..])
  (before, after) = (forks_with_earlier(sorted), forks_with_earlier(sorted.reversed()))

  var cuts = texts.map(_ => Text())
  for rank, index in order {
    cuts[index] = cut(texts[index], before[rank] + after[order.size - 1 - rank])
  }

  cuts
}

// In a sorted list, a text forks from the one before it, and has that one's earlier forks too. So
// only neighbors need to be compared. The forks are offsets in bytes.
fn forks_with_earlier(sorted: [Str]) -> List<List<Size>> {
  var found = List<List<Size>>(), forks = List<Size>()
  for index, text in sorted {
    if sorted.get(index - 1) is some(previous) {
      shared = text.common_prefix(previous).size
      fork = min(unicode.grapheme_start(text, shared), unicode.grapheme_start(previous, shared))
      forks.retain(earlier => earlier < fork)
      forks.push(fork)
    }

    found.push(forks)
  }

  found
}

// Splits a text into pieces that each begin at a fork, and shortens the longest, so that every fork
// stays in sight. If there's no room for them all, the last ones do.
fn cut_around_forks(text: Str, take forks: List<Size>, width: Size) -> Text {
  if unicode.display_width(text) <= width { return text }

  forks.push(0)
  forks.sort()
  forks.dedup()

  // A text that ends at a fork leaves a blank where the other goes on.
  var widths = List.filled_by(
    forks.size,
    index => max(unicode.display_width(from_fork_to_next(text, forks, index)), 1),
  )
  while widths.size > 1 and width_if_capped(widths, min_piece_width) > width {
    forks.remove(1)
    joined = widths.remove(1)
    widths[0] += joined
  }

  // Short pieces stay whole, and the long ones share the rest equally.
  var cap = width / widths.size
  while cap < width and width_if_capped(widths, cap + 1) <= width { cap += 1 }

  var cut = ""
  for index, wanted in widths {
    piece = from_fork_to_next(text, forks, index)
    if wanted <= cap { cut.add(piece) } else { cut.add(without_middle(piece, cap)) }
  }

  cut
}

fn from_fork_to_next(text: Str, forks: [Size], index: Size) -> Str {
  text[forks[index]..(forks.get(index + 1) else text.size)]
}

// How wide the pieces are together, if none may be wider than `cap`.
fn width_if_capped(widths: [Int], cap: Int) -> Int { widths.sum(wanted => min(wanted, cap)) }

// The start of a piece gets more of the room, since that's what differs.
fn without_middle(text: Str, width: Int) -> Text {
  end_width = max(width - min_piece_width, 0) / 2
  unicode.truncate(text, width - end_width) + unicode.truncate_start(text, end_width, "")
}

// Returns the cuts that stand for more than one text. A space at the end can't be seen.
fn ambiguous(texts: [Text], cuts: [Text]) -> Set<Text> {
  var owners = Map<Text, Int>(), found = Set<Text>()
  for index, cut in cuts {
    owner = owners.get_or_insert(cut.trim_end(), index)
    if texts[owner] != texts[index] { found.add(cut.trim_end()) }
  }

  found
}

// Numbers the texts that share a cut, in sorted order, so that a row keeps its number when it
// moves. No value or label begins with a # of its own.
fn numbered(texts: [Text], take cuts: List<Text>, width: Size) -> List<Text> {
  shared = ambiguous(texts, cuts)
  alike =
    List.filled_by(texts.size, index => index).filter(index => shared.has(cuts[index].trim_end()))

  var numbers = Map<Text, Int>()
  for index in alike.sorted_by(index => texts[index][..]) {
    number = numbers.get_or_insert(texts[index], numbers.size + 1)
    tag = "#{number} "
    cuts[index] = tag + unicode.truncate_start(cuts[index], width - tag.size)
  }

  cuts
}
