# Multiplayer Divergence Viewer

Compares several machines' records of one match, tick by tick. It looks past the guesses that
rollback netcode corrects, and opens at the first lasting difference, with the fields that it began
in and those that it later spread to.

    stet build
    tmp/main examples/ann.jsonl examples/bo.jsonl    # one file for each machine
    tmp/main --demo                                  # the match below

```
Worlds parted at tick 137: same inputs, different results
Machines: ann-pc ≠ bo-mac, bo-mac ≠ cy-deck
Began in karts.ann.position, karts.ann.speed; later spread to 4 fields
────────────────────────────────────────────────────────────────────────────────
 match      ===================================░░==RRRRRRRRRRRRRRRRRRRRRRRRRRRRR
 tick       ╷120                ╷130                ╷140                ╷150
 verdict    = = = = = = ░ ░ ░ = = = = = = = = R R R R R R R R R R R R R R R R R
▸ann-pc     ● ● ● ● ● ● ● ● ● ● ● ● ● ● ● ● ● A A A A A A A A A A A A A A A A A
   redo 1           ▲ 2 2 2 2 ▲ ▲ 2 3 3 2 ▲   ▲ ▲                     ▲ ▲     ▲
 bo-mac     ● ● ● ● ● ● ● ● ● ● ● ● ● ● ● ● ● B B B B B B B B B B B B B B B B B
   redo 1   2 ▲         ▲ ▲ 2 3 2 2 2 2 2 ▲             ▲                     ▲
 cy-deck    ● ● ● ● ● ● ░ ░ ░ ● ● ● ● ● ● ● ● A A A A A A A A A A A A A A A A A
   redo 1           ▲ ▲       2 2 2 ▲ ▲ ▲ ▲   ▲         ▲ ▲         ▲ 2 ▲
────────────────────────────────────────────────────────────────────────────────
Tick 137: same inputs, different results            Fields  Corrections  Spread
                     ann-pc            bo-mac            cy-deck
  (version)          final, line 417   final, line 424   final, line 399       ┃
» karts.ann.position 3490              3491              3490                  ┃
» karts.ann.speed    139               140               139                   ┃
```

## Reading the screen
Two machines part once, at their first lasting difference. The opening tick, the headline and the
spread go by the first pair to do so. If others part later, a line that begins "Later" gives the
next such tick, with its pairs and their causes, and counts the rest. `D` goes to each in turn.

After a guess that was never redone, a pair only "may have parted". Under that headline, a line such
as "The guess was at tick 1, by b (for q)" gives the earliest guess that counts, each machine that
was left on one there, and the players whose inputs it had wrong or unconfirmed.

The viewer opens with the first machine chosen. But if that would hide the lane or the column of the
first machine to part from an earlier one on the opening tick, that one is chosen instead.

`match` is the whole match in one row, and `verdict` is the ticks around the cursor.

| Row | Marks |
|-|-|
| Match and verdict | `=` all agree, `I` different inputs, `R` same inputs but different results, `?` not final on some machine, `░` missing from some record |
| A machine | `●` final and confirmed, `?` an input was never confirmed, `!` a wrong guess was never redone, `<` rolled back and never redone, `░` missing. In a difference, machines with the same letter agree with each other |
| Its corrections | `▲` the redo changed the state, `·` it didn't. A digit counts redos that there's no room to stack, and `+` is more than nine |

Below the lanes, Fields sets the machines' values side by side: `≠` marks a row that differs, and
`»` a field that the divergence reaches on this tick. Corrections has each version of the tick on
the chosen machine, and Spread has the fields in the order that they were reached. A character that
can't be seen by itself, such as a no-break space or a combining accent, is spelled out as `\u00a0`.
A path or a value that's too long keeps the parts that tell it from the others, with `…` for the
rest. Any that would still look the same are numbered `#1`, `#2` and so on.

| Key | Action |
|-|-|
| `←` `→` or `h` `l`, `[` `]`, `Home` `End` | Move by a tick, by a screen, or to either end |
| `d` | Go to where the worlds first parted |
| `D` | Go to the next tick where any two machines part |
| `s` `S` | Next or previous tick where it spread to a new field |
| `c` `C`, `n` `N` | Next or previous correction, or change of verdict |
| `g` | Go to a tick by its number |
| `m` `M` | Next or previous machine. Lanes and columns that don't fit scroll to it, and `+2 more` counts the hidden columns |
| `Tab` | Next pane |
| `↑` `↓` or `k` `j`, `PgUp` `PgDn` | Move through the pane's rows |
| `Enter` | Show a row in full, or in Spread, go to where the field first differs |
| `x` `X` | Add a pattern of fields to set aside, or list and remove them |
| `r` | Turn rounding of long numbers on or off |
| `?`, `q` | Help, quit |

## Rounding long numbers
`r` turns rounding on and off, and `--round` opens with it on. In Fields, and in the changes of
Corrections, a field's number with more than three digits after its point is then shown to three,
after a `≈`. So `16.368348697767152` is `≈16.368`, and `1.2345678e-05` is `≈1.235e-05`. Strings and
inputs aren't rounded, `Enter` shows a row as written, and values are still compared exactly.

Rounding never hides a difference. If two final, confirmed values of a row, or the two sides of a
correction, differ but would round to the same text, they stay as written. A `~` row isn't compared,
so its numbers are always rounded.

## Setting fields aside
Some fields are meant to differ, such as a camera or a sprite's handle. Set them aside with patterns:

    tmp/main --ignore camera --ignore 'shots[*].sprite' a.jsonl b.jsonl

A pattern is a path as the viewer spells it in full, such as `camera.x`, `shots[2]` or `["u.v"]`. `*`
stands for any one name, and `[*]` for any one position. It covers that path and all beneath it, by
whole names, from the top of the state. An empty list or object is a field of its own, so `fx[*]`
doesn't cover an empty `fx`, and `fx` does.

- `--ignore` may be repeated, and works with `--demo`. A malformed pattern exits with 2.
- `x` opens a box to type one in, which starts with the chosen field's path in Fields or Spread.
  `Enter` adds it, or says why it's malformed, and `Esc` cancels.
- `X` lists those in force. The arrows choose one, `Enter` removes it, and `Esc` closes the list.

After a change, the match is worked out again without rereading the files, and the cursor and the
chosen machine are as if it had just opened.

Two states are equal when every field that no pattern covers is equal, and the verdicts, letters,
partings and spread all follow from that. Fields shows the covered rows last, marked `~`. Patterns
have no effect on inputs, on which version counts, on missing or unconfirmed ticks, or on corrections.

A line of the summary that begins "Set aside" names the patterns. It counts those that cover no field
in any version in any record, which `X` marks, and says if only inputs were compared. The all-clear
becomes "No divergence outside the fields set aside".

## Writing a record
A record has one JSON object on each line, in the order that things happened on that machine.

```
{"machine":"ann-pc","players":["ann","bo"]}
{"tick":0,"confirmed":{"ann":"run"},"guessed":{"bo":"idle"},"state":{"ball":{"x":0.1},"score":0}}
{"tick":0,"confirmed":{"bo":"idle"}}
{"tick":1,"confirmed":{"ann":"run"},"guessed":{"bo":"idle"},"state":{"ball":{"x":0.1},"score":0}}
{"tick":1,"confirmed":{"ann":"run","bo":"kick"},"state":{"ball":{"x":0.2},"score":0}}
```

- The first line names the machine and every player of the match.
- Write a line with a `state` each time the game runs or redoes a tick. The state is the object that
  the tick ended with. Each player's input is under `confirmed` or `guessed`, and may be any JSON
  value, such as `null` for a player who has left.
- A line with no `state` confirms inputs that came late, so a right guess needs no redo.
- Running a tick rolls back all later ones, so record their redos too.
- Numbers are compared as written, so `1` isn't `1.0`. Print floats the same way everywhere, with
  all of their digits, and put NaN and the infinities in quotes. The order of members doesn't matter.

Records are held in memory. An hour at 60 ticks a second, from four machines with 100 fields
(1.8 GB of records), took 18 seconds and 4.7 GB to open on four cores. Twenty minutes (300 MB) took
4 seconds and 0.8 GB to open with three patterns. A change of patterns then took 5 to 7 seconds and
1.5 GB, since it runs on one core and works on a copy of the records.

## What's proved, and what's tested
The proofs are about calls that return: they don't rule out a panic. They begin where a line's JSON
has been taken apart, and end at the marks, lines and rows that are handed over to be drawn.

Proved, for any records and patterns:
- **What's set aside.** With patterns, two final states count as equal just when they're equal in
  every field that no pattern covers, whatever the patterns' order or history. With none, they have
  to be equal as a whole. That's what equal states are in all that follows. Patterns change no
  version or input, so machines only agree where both are final and confirmed on the same inputs.
  While there's a pattern, the summary has a line that begins "Set aside", and any all-clear has the
  words above. Reading a pattern, which paths it covers, and the rest of that line are only tested.
- **Which version counts.** A machine's tick is compared only by its last run, and just when no
  earlier tick was run after it, and it used the input that was last confirmed for every player. A
  line adds just its own run or confirmations, and only an input that it lists as confirmed is taken
  as one. Splitting a file into lines, and getting a line's tick, inputs and state out of its JSON,
  are only tested.
- **A tick's verdict.** It's agreement just when every machine has such a version, with equal inputs
  and states, and a difference just when two such versions differ. That's "different inputs" if any
  two of them had different inputs, and otherwise "different results". The timeline has that verdict
  for every tick from the lowest in any record to the highest. That values keep their exact spelling
  is only tested.
- **The marks.** A cell of the `match` or `verdict` row is `=` just when all machines agree on all of
  its ticks, and `I` or `R` just when one of them is a difference. A `match` cell takes its worst
  tick's verdict, and no tick falls between two cells. In a lane, a tick that isn't final and
  confirmed never gets `●` or a letter, and machines with one letter agree. Putting each mark in its
  place, and which of `?`, `!`, `<` and `░` is drawn, are only tested.
- **Where the worlds parted.** It's the earliest tick on which two machines differ and never agree
  again. It's found whenever there is one, with just the pairs that parted there, and the cursor
  starts on it.
- **Later partings.** Each pair's own first lasting difference is found, with its cause, so two
  machines that end apart are found whoever parted before them. The move that `D` makes goes to the
  nearest such tick after the cursor, and stays if there's none. The "Later" line is only tested.
- **The summary.** The all-clear is given just when every machine agrees on every tick. Each pair
  of the first parting gets a headline with that tick and its own cause: different inputs, different
  results, or a guess that was never redone. There's no other such headline. It never blames results
  if the pair's records show them running on different inputs since they last agreed. If such a pair
  may have been apart on an earlier tick, a warning that it "may have begun earlier" goes back to
  that tick. The other lines' words and counts, the machines' names, and cutting the lines to fit a
  crowded screen are only tested.
- **Whose guess it was.** The tick that's found is the earliest with a guess that counts as the cause
  for a pair of the first parting. With it come just those pairs' machines that were left on a guess
  there, and for each, just the players whose inputs it had wrong or unconfirmed. Putting that into
  the summary's line is only tested.
- **The spread.** It has just the fields that aren't set aside and differ between any two final,
  confirmed versions from the parting on, each once, with the first and last ticks where it does.
  Splitting a state into named fields is only tested, as are the spread's order, its counts and its
  pane.
- **The Fields pane.** It flags nothing unless the tick is a difference, and no input unless
  confirmed inputs differ. A field's row is flagged just when two final, confirmed versions differ
  in it and it isn't set aside, and each such field has a flagged row on the pane. A field's row is
  marked as set aside just when a pattern covers it. The rows' order, the values in their cells and
  which inputs are flagged are only tested.
- **Rounding.** Two different compared values of a row are never rounded to the same text, and only
  such a clash keeps one of the row's long numbers from being rounded. The step that marks a row
  puts `≈` before each rounded number, and before nothing else. Which values are long numbers, their
  rounded digits, which rows are rounded, which values count as compared, and cutting and drawing
  the cells are only tested.

Checked at run time: that each version has one input for every player, and that a stored state is
JSON.

Only tested, besides what's named above: refusing bad files, the corrections, the layout, the keys,
which machine is chosen at first, that rounding changes nothing above the panes, and that cut paths
and values still look different. Random matches of up to six machines, with and without patterns,
are checked against a plain model (src/model.tests), from the text of their records to the screen. A
small rollback game with planted bugs tests the analysis from end to end.

Not promised: that a sound game never shows a difference. If a record stops while a redo is still
due, a later tick whose own inputs were confirmed can be marked `R`, under the headline "Worlds may
have parted". Records can't tell a redo that was forgotten from one that was still due.
