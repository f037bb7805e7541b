// Cuts the texts of a pane to fit, so that different ones never look the same, and equal ones do.
// A text's *forks* are the places where it first differs from each of the others. A number
// keeps its exponent, without which it would read as another size.
import unicode
import ./names
import ./values

// How much of what values share is kept ahead of their first difference.
const context_chars = 4

// The room that a fork needs, for a wide character and an ellipsis.
const min_piece_width = 3

pub fn of_paths(paths: [Text], width: Size) -> List<Text> {
  cuts = names.shortened(paths, width)
  if ambiguous(paths, cuts).is_empty() { return cuts }
  spelled = paths.map(path => values.visible(path))
  numbered(paths, around_forks(spelled, (path, forks) => keeping(path, forks, width)), width)
}

// The last answer of `of_paths`. The view runs several times for each key, and a large state's
// paths seldom change.
pub type Labels { paths: List<Text>, width: Size, pub readonly cuts: List<Text> }

pub fn Labels.new(take paths: List<Text>, width: Size) -> Labels {
  Labels { cuts: of_paths(paths, width), paths, width }
}

pub fn Labels.are_for(self, paths: [Text], width: Size) -> Bool {
  @width == width and @paths == paths
}

// The values have been spelled out already.
pub fn of_values(texts: [Text], width: Size) -> List<Text> {
  if texts.all(text => unicode.display_width(text) <= width) { return texts }

  cuts = from_first_fork(texts, width)
  endings = texts.map(text => "…{kept_exponent(text, width)}")
  hides_fork = any first, cut in cuts {
    any second, other in cuts {
      (cut == other
          or (cut.strip_suffix(endings[first]) is some(start) and other.starts_with(start)))
        and texts[first] != texts[second]
    }
  }

  if not hides_fork { return cuts }
  numbered(texts, around_forks(texts, (text, forks) => value_keeping(text, forks, width)), width)
}

// Long values often differ only near their ends, so this drops their shared start to make room.
pub fn from_first_fork(texts: [Text], width: Size) -> List<Text> {
  shared = texts.filter_map(text => {
    if text == texts[0] { none } else { text.common_prefix(texts[0]).size }
  })

  var dropped = shared.min() else 0
  for _ in 0..context_chars {
    if dropped > 0 { dropped = texts[0].first_bytes(dropped - 1).size }
  }

  // Dropping one character for an ellipsis would gain nothing.
  is_worth_it = dropped > 0 and texts[0][..dropped].char_count() > 1
  texts.map(text => {
    exponent = kept_exponent(text, width)
    if not is_worth_it or unicode.display_width(text) <= width {
      return cut_before(exponent, text, width)
    }

    rest = "…{text[dropped..]}"

    // If that leaves room, keep more of the start. A character may be two columns wide, or none.
    if unicode.display_width(rest) < width { return unicode.truncate_start(text, width) }
    cut_before(exponent, rest, width)
  })
}

// Returns a number's exponent, if it has one that fits beside an ellipsis.
fn kept_exponent(value: Str, width: Size) -> Str {
  if value.get(0) is not some('-' | '0'..='9') { return "" }
  start = value.bytes.find_where(byte => byte is 'e' | 'E') else return ""
  if value.size - start < width { value[start..] } else { "" }
}

// Cuts the end of a text, but for this much of it.
fn cut_before(ending: Str, text: Str, width: Size) -> Text {
  unicode.truncate(text.trim_suffix(ending), width - ending.size) + ending
}

// Finds each text's forks, and has `cut` take out what lies between them.
fn around_forks(texts: [Text], cut: fn(Str, [Size]) -> Text) -> List<Text> {
  order = List.filled_by(texts.size, index => index).sorted_by(index => texts[index][..])
  sorted: List<Str> = order.map(index => texts[index][..])
  (before, after) = (forks_with_earlier(sorted), forks_with_earlier(sorted.reversed()))

  var cuts = texts.map(_ => Text())
  for rank, index in order {
    cuts[index] = cut(texts[index], before[rank] + after[order.size - 1 - rank])
  }

  cuts
}

// In a sorted list, a text forks from the one before it, and has that one's earlier forks too. So
// only neighbors need to be compared. The forks are offsets in bytes.
fn forks_with_earlier(sorted: [Str]) -> List<List<Size>> {
  var found = List<List<Size>>(), forks = List<Size>()
  for index, text in sorted {
    if sorted.get(index - 1) is some(previous) {
      shared = text.common_prefix(previous).size
      fork = min(unicode.grapheme_start(text, shared), unicode.grapheme_start(previous, shared))
      forks.retain(earlier => earlier < fork)
      forks.push(fork)
    }

    found.push(forks)
  }

  found
}

// Splits a text at its forks, and cuts the longest pieces. If there are too many, the last are
// kept.
fn keeping(text: Str, take forks: List<Size>, width: Size) -> Text {
  if unicode.display_width(text) <= width { return text }

  forks.push(0)
  forks.sort()
  forks.dedup()

  // A text that ends at a fork leaves a blank where the other goes on.
  var widths =
    List.filled_by(forks.size, index => max(unicode.display_width(piece(text, forks, index)), 1))
  while widths.size > 1 and total(widths, min_piece_width) > width {
    forks.remove(1)
    joined = widths.remove(1)
    widths[0] += joined
  }

  var share = width / widths.size
  while share < width and total(widths, share + 1) <= width { share += 1 }

  var cut = ""
  for index, wanted in widths {
    whole = piece(text, forks, index)
    if wanted <= share { cut.add(whole) } else { cut.add(without_middle(whole, share)) }
  }

  cut
}

fn value_keeping(value: Str, forks: [Size], width: Size) -> Text {
  exponent = kept_exponent(value, width)
  if exponent.is_empty() { return keeping(value, forks, width) }

  digits = value.trim_suffix(exponent)
  keeping(digits, forks.filter(fork => fork < digits.size), width - exponent.size) + exponent
}

fn piece(text: Str, starts: [Size], index: Size) -> Str {
  text[starts[index]..(starts.get(index + 1) else text.size)]
}

fn total(widths: [Int], share: Int) -> Int { widths.sum(wanted => min(wanted, share)) }

// The start of a piece gets more of the room, since that's what differs.
fn without_middle(text: Str, width: Int) -> Text {
  end_width = max(width - min_piece_width, 0) / 2
  unicode.truncate(text, width - end_width) + unicode.truncate_start(text, end_width, "")
}

// Returns the cuts that stand for more than one text. A space at the end can't be seen.
fn ambiguous(texts: [Text], cuts: [Text]) -> Set<Text> {
  var owners = Map<Text, Int>(), found = Set<Text>()
  for index, cut in cuts {
    owner = owners.get_or_insert(cut.trim_end(), index)
    if texts[owner] != texts[index] { found.add(cut.trim_end()) }
  }

  found
}

// Numbers the texts that share a cut, in sorted order, so that a row keeps its number when it
// moves. No value or label begins with a # of its own.
fn numbered(texts: [Text], take cuts: List<Text>, width: Size) -> List<Text> {
  shared = ambiguous(texts, cuts)
  alike =
    List.filled_by(texts.size, index => index).filter(index => shared.has(cuts[index].trim_end()))

  var numbers = Map<Text, Int>()
  for index in alike.sorted_by(index => texts[index][..]) {
    number = numbers.get_or_insert(texts[index], numbers.size + 1)
    tag = "#{number} "
    cuts[index] = tag + unicode.truncate_start(cuts[index], width - tag.size)
  }

  cuts
}
