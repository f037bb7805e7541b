// Wraps a text for "In full", so that it can be read back exactly. Wrapping at spaces would hide
// them.
import unicode

const space_mark = "␣"

// A text's own mark is spelled out, as an unseen character is.
const spelled_mark = `\u2423`

// The text's unseen characters have been spelled out already.
pub fn rows(text: Str, width: Size) -> List<Text> {
  spelled = text.replace(space_mark, spelled_mark)
  pieces(spelled, width).map(piece => with_marks(piece))
}

// Fills each row in turn, so that the same place in two texts is at the same place in their rows.
fn pieces(text: Str, width: Size) -> List<Str> {
  var found = List<Str>(), start = 0, used = 0
  for (at, char) in unicode.char_indices(text) {
    wanted = unicode.char_width(char)
    if used > 0 and used + wanted > width {
      found.push(text[start..at])
      (start, used) = (at, 0)
    }

    used += wanted
  }

  found.push(text[start..])
  found
}

// Only a single space between two other characters can be counted without a mark.
fn with_marks(row: Str) -> Text {
  if not row.has(' ') { return row }

  words = row.split(' ').list()
  var marked = ""
  for index, word in words {
    if words.get(index - 1) is some(previous) {
      marked.add(if previous.is_empty() or word.is_empty() { space_mark } else { " " })
    }

    marked.add(word)
  }

  marked
}

test "spaces are marked in a run and at either end of a row" {
  expect rows("a b  c d e f", 7) == ["a b␣␣c␣", "d e f"]
  expect rows("ab c", 2) == ["ab", "␣c"] and rows("", 2) == [""]
}

test "a row that a wide character leaves short isn't taken to end in a space" {
  expect rows("ab界", 3) == ["ab", "界"] and rows("ab 界", 3) == ["ab␣", "界"]
}
