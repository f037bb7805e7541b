# Notes

## Open questions about the spec
There are none.

## Rules that must always hold
1. An ordinary misprediction is never blamed. Only the final version of a tick, with all of its
   inputs confirmed, can count as a divergence.
2. A tick that's missing or unconfirmed on any machine is never shown as agreement, and never makes
   a difference look healed, whatever is set aside.
3. In an input, or a field that no pattern covers, no difference is too small to see, and no pattern
   hides one. Values are compared exactly, as written, so `1` isn't `1.0`.
4. I'm never sent to debug my simulation when two machines had different inputs, or my netcode when
   they had the same ones. So the summary never blames results or a guess for a pair whose confirmed
   inputs differed between their last agreement and their parting, and never blames inputs that
   didn't differ.
5. The viewer opens at the first lasting difference: not at one that healed, and not at a later one.
6. Every field that isn't set aside and differs from then on is listed, at the tick where it first
   did.
7. `D` can reach each tick where a pair parts later, and never stops where no pair parts.
8. Nobody is named for a guess whose input was right and confirmed.
9. On 80 by 24 or more, cutting text never makes two different paths of a pane, or two different
   compared values of a row, look the same, and equal values look the same. "In full" never shows
   any two different values of a row alike. The two sides of a correction count as compared.
10. While any pattern is in force, the summary says so, and never gives the plain all-clear.
11. The answers depend only on which patterns are in force, not on their order or how they got
    there. Removing them all gives the answers of a match that never had any.
12. With rounding on, a field's number with more than three digits after its point is shown to
    three, in Fields and in the changes of Corrections. It always carries `≈`, and no other number
    does. But two different compared values of a row that would round to the same text stay as
    written, as does any value there that equals one. Rounding changes nothing above the panes, and
    with it off, the panes show numbers as written.
13. Corrections has a row for each part of an input that a redo changed, and none for a part that it
    didn't.

## Other rules

### Reading records
- A bad line refuses its whole file, with the line's number and exit code 1. That includes unknown
  members, a player with no input, a tick outside 0 to 2^56, nesting past 100 levels and half of a
  surrogate pair. But a last line that has no newline and isn't JSON is left out, with a warning on
  the screen.
- Records are refused if two name the same machine, if their players differ or if none has a tick.

### Comparing
- A field that one state lacks differs from any value, even `null`. Lists are compared by position.
- Two machines are enough for a difference, and for it to heal, whatever a third one lacks. One that
  heals is still marked on the timeline, and one on the last tick that the two share is lasting.
- "Confirmed" covers a tick's own inputs, so a difference after a guess that was never redone still
  counts. The guess is its cause only if one of the pair was left on it since they last agreed, and
  nothing shows that the other ran that tick on the same inputs.
- If two machines part without ever having agreed, it may have begun as early as tick 0, wherever
  their records begin.

### The timeline
- With no lasting difference, the viewer opens at the first tick.
- A tick that was rolled back and never redone is `?`, and not `░`. In a cell of the `match` row, a
  difference is the worst verdict, then `░`, then `?`.
- In a difference, a machine gets the letter of the first machine that it agrees with. If that's past
  the 26th it gets `*`, and two machines with `*` needn't agree.

### Making room
- To keep a lane and the opening tick's first field on the screen, the lanes give way, then the
  summary's lists name fewer than three, then a summary of over 11 lines joins machines to their
  headlines, and then its lines are cut, shortest first. If the "Set aside" line is all that would
  still push that field off, it takes the row of the rule below the summary. Inputs that differ come
  before that field, so enough of them push it out of sight.
- The summary never wraps just after a cut name's leading `…`, and `+60 more (m)` is never cut.

### Showing text
- A long name or path is cut at the end that leaves the most of them different, or in the middle. If
  that would give two paths one label, each of the pane's long paths keeps the places where it first
  differs from the others. So do a row's values, if dropping their shared start isn't enough.
- Machines that would still look the same are numbered in the order of their files, and paths and
  values in sorted order, within their pane or row.
- A cut keeps an exponent only if the whole value is a number. An input that's a list or an object is
  cut as text in Fields.
- If more than 14 characters join into one letter or emoji, the rest are spelled out.
- "In full" wraps where a line is full, even inside a word. If a change doesn't fit on one line, its
  `→` gets a line of its own between the two sides.
- Under "confirmed inputs", there's no row for an input that was never confirmed, or if the tick was
  never run.

### Rounding
- A number is rounded from its written digits, with a half going away from zero. It keeps its sign,
  trailing zeros and exponent, so `-0.0004` is `≈-0.000`, and `9.9996E+3` is `≈10.000E+3`. If it's
  still too long, it's cut or numbered after its `≈`.
- `≈` is enough to tell two values apart, so `1.5004` beside `1.500` is `≈1.500`. A value that isn't
  final and confirmed isn't compared, so it may round to the same text as another.

### Patterns
- Patterns are listed in sorted order, in the viewer's spelling, so `["camera"]` repeats `camera`.
  Adding a repeat leaves the cursor where it is. A position with a leading zero is malformed, and so
  is a space outside quotes. `*` stands for a quoted name too, and `["*"]` is just the name `*`.
- "Only inputs were compared" is said if every field of every version is covered, even of versions
  that don't count.
- A change of patterns keeps the pane, and goes to its first row. After a removal, the list stays
  open if any pattern is left.
