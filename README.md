# Multiplayer Divergence Viewer

This terminal program helps a game developer find out why players finished the same match with
different results. Their games guess at late inputs, and redo recent ticks (steps of play) when the
real inputs arrive, so many brief disagreements are normal. The viewer compares each machine's record
of the match, and looks past those. It opens at the first lasting difference, says whether the inputs
or the simulation are to blame, and lists the fields that the difference began in and spread to.

The comparison is proved, while reading the files and drawing the screen are only tested.
[The last section](#whats-proved-and-whats-tested) says exactly what that covers.

## Running it
Build the viewer, and give it one record for each machine:

    stet build
    tmp/main examples/ann.jsonl examples/bo.jsonl

On a terminal of 80 by 24, it shows this screen:

```
Worlds parted at tick 2: same inputs, different results
Machines: ann-pc ≠ bo-mac
Began in ball.x; later spread to 1 field
────────────────────────────────────────────────────────────────────────────────
 match      ==RR
 tick       ╷0
 verdict    = = R R
▸ann-pc     ● ● A A
   redo 1     ▲
 bo-mac     ● ● B B
   redo 1
────────────────────────────────────────────────────────────────────────────────
Tick 2: same inputs, different results              Fields  Corrections  Spread
            ann-pc                          bo-mac
  (version) final, line 6                   final, line 4
» ball.x    0.3                             0.30000000000000004
  input ann "run"                           "run"
  input bo  "idle"                          "idle"
  score     0                               0




←→ tick  d divergence  s spread  m machine 1/2  Tab pane  ? help  q quit
```

On tick 1, ann-pc guessed an input wrongly and redid the tick (`▲`), so the machines still agree
there (`=`). On tick 2 they had the same inputs but got different results (`R`), because `ball.x`
differs in its last digits. Press `s` to go to tick 3, where the difference reaches `score`. Press
`?` for help, and `q` to quit.

## Writing a record
Have your game write a record on each machine. A record has one JSON object on each line, in the
order that things happened there. This is how examples/ann.jsonl begins:

```
{"machine":"ann-pc","players":["ann","bo"]}
{"tick":0,"confirmed":{"ann":"run"},"guessed":{"bo":"idle"},"state":{"ball":{"x":0.1},"score":0}}
{"tick":0,"confirmed":{"bo":"idle"}}
{"tick":1,"confirmed":{"ann":"run"},"guessed":{"bo":"idle"},"state":{"ball":{"x":0.1},"score":0}}
{"tick":1,"confirmed":{"ann":"run","bo":"kick"},"state":{"ball":{"x":0.2},"score":0}}
```

- The first line names the machine and every player of the match.
- Write a line with a `state` each time the game runs or redoes a tick. The state is the object that
  the tick ended with. Each player's input is under `confirmed` or `guessed`, and may be any JSON
  value, such as `null` for a player who has left.
- A line with no `state` confirms inputs that came late, so a right guess needs no redo.
- Running a tick rolls back all later ones, so record their redos too.
- Numbers are compared as written, so `1` isn't `1.0`. Print floats the same way everywhere, with
  all of their digits, and put NaN and the infinities in quotes. The order of members doesn't matter.

## Reading the screen
The screen has a summary at the top, a lane for each machine in the middle, and one of three panes at
the bottom. `tmp/main --demo` opens a longer match of three machines, whose screen begins like this:

```
Worlds parted at tick 137: same inputs, different results
Machines: ann-pc ≠ bo-mac, bo-mac ≠ cy-deck
Began in karts.ann.position, karts.ann.speed; later spread to 4 fields
────────────────────────────────────────────────────────────────────────────────
 match      ===================================░░==RRRRRRRRRRRRRRRRRRRRRRRRRRRRR
 tick       ╷120                ╷130                ╷140                ╷150
 verdict    = = = = = = ░ ░ ░ = = = = = = = = R R R R R R R R R R R R R R R R R
▸ann-pc     ● ● ● ● ● ● ● ● ● ● ● ● ● ● ● ● ● A A A A A A A A A A A A A A A A A
   redo 1           ▲ 2 2 2 2 ▲ ▲ 2 3 3 2 ▲   ▲ ▲                     ▲ ▲     ▲
 bo-mac     ● ● ● ● ● ● ● ● ● ● ● ● ● ● ● ● ● B B B B B B B B B B B B B B B B B
   redo 1   2 ▲         ▲ ▲ 2 3 2 2 2 2 2 ▲             ▲                     ▲
 cy-deck    ● ● ● ● ● ● ░ ░ ░ ● ● ● ● ● ● ● ● A A A A A A A A A A A A A A A A A
   redo 1           ▲ ▲       2 2 2 ▲ ▲ ▲ ▲   ▲         ▲ ▲         ▲ 2 ▲
────────────────────────────────────────────────────────────────────────────────
Tick 137: same inputs, different results            Fields  Corrections  Spread
                     ann-pc            bo-mac            cy-deck
  (version)          final, line 417   final, line 424   final, line 399       ┃
» karts.ann.position 3490              3491              3490                  ┃
» karts.ann.speed    139               140               139                   ┃
```

A machine's last run of a tick is *final* if it used every player's confirmed input and wasn't rolled
back. Only final runs are compared.

### The summary
Two machines part once, at their first lasting difference. The opening tick, the headline and the
spread go by the first pair to do so. If others part later, a line that begins "Later" gives the
next such tick, with its pairs and their causes, and counts the rest. `D` goes to each in turn.

A pair that parts on the same inputs does so "after different inputs" if their records confirm
different inputs for one player on an earlier tick, since they last agreed or from the start if they
never did. That tick may be missing or not final. Each record's last confirmation counts, and an
input that only one confirms shows nothing. Under that headline, a line such as "The inputs differed
at tick 1 (for p)" gives the earliest such tick for its pairs, and the players who differ there.

Otherwise, after a guess that was never redone, a pair only "may have parted". Under that headline, a
line such as "The guess was at tick 1, by b (for q)" gives the earliest guess that counts, each
machine that was left on one there, and the players whose inputs it had wrong or unconfirmed.

### The lanes
The viewer opens with the first machine chosen. But if that would hide the lane or the column of the
first machine to part from an earlier one on the opening tick, that one is chosen instead.

`match` is the whole match in one row, and `verdict` is the ticks around the cursor.

| Row | Marks |
|-|-|
| Match and verdict | `=` all agree, `I` different inputs, `R` same inputs but different results, `?` not final on some machine, `░` missing from some record |
| A machine | `●` final and confirmed, `?` an input was never confirmed, `!` a wrong guess was never redone, `<` rolled back and never redone, `░` missing. In a difference, machines with the same letter agree with each other |
| Its corrections | `▲` the redo changed the state, `·` it didn't. A digit counts redos that there's no room to stack, and `+` is more than nine |

### The panes
Fields sets the machines' values side by side: `≠` marks a row that differs, and
`»` a field that the divergence reaches on this tick. A machine with no run of the tick shows the
inputs that it confirmed there, which never flag a row.

Corrections has each version of the tick on the chosen machine. Under a redo are the parts of inputs
that changed from the run before, such as `input q.jump  false → true`, and then the fields that did.
Under "confirmed inputs" are the parts that differ from the last run's. Inputs are split and named as
if they were a state with a member for each player. Spread has the fields in the order that they were
reached.

### Long or unseen text
A character that can't be seen by itself, such as a no-break space or a combining accent, is spelled
out as `\u00a0`. Text that's too long is cut, with `…` for what's left out. A path keeps the parts
that tell it from the pane's other paths, and a compared value keeps those that tell it from the
other compared values of its row. Any of these that would still look the same are numbered `#1`, `#2`
and so on. A value from a run that isn't final has no such promise (see [Limits](#limits)). A number
keeps its whole exponent, as in `5.551115123…e-17`, unless its cell has no room both for that and to
tell it from the others.

`Enter` opens "In full", which has every character of a row's path and values. A space there is drawn
as `␣` if it's next to another or at either end of a line, and a real `␣` is spelled out as `\u2423`.

### The keys
| Key | Action |
|-|-|
| `←` `→` or `h` `l`, `[` `]`, `Home` `End` | Move by a tick, by a screen, or to either end |
| `d` | Go to where the worlds first parted |
| `D` | Go to the next tick where any two machines part |
| `s` `S` | Next or previous tick where it spread to a new field |
| `c` `C`, `n` `N` | Next or previous correction, or change of verdict |
| `g` | Go to a tick by its number |
| `m` `M` | Next or previous machine. Lanes and columns that don't fit scroll to it, and `+2 more` counts the hidden columns |
| `Tab` | Next pane |
| `↑` `↓` or `k` `j`, `PgUp` `PgDn` | Move through the pane's rows |
| `Enter` | Show a row in full, or in Spread, go to where the field first differs |
| `x` `X` | Add a pattern of fields to set aside, or list and remove them |
| `r` | Turn rounding of long numbers on or off |
| `?`, `q` | Help, quit |

## Rounding long numbers
`r` turns rounding on and off, and `--round` opens with it on. In Fields, and in the changes of
Corrections, a field's number with more than three digits after its point is then shown to three,
after a `≈`. So `16.368348697767152` is `≈16.368`, and `1.2345678e-05` is `≈1.235e-05`. Strings and
inputs aren't rounded, `Enter` shows a row as written, and values are still compared exactly.

Rounding never hides a difference. If two final, confirmed values of a row, or the two sides of a
correction, differ but would round to the same text, they stay as written. A `~` row isn't compared,
so its numbers are always rounded.

## Setting fields aside
Some fields are meant to differ, such as a camera or a sprite's handle. Set them aside with patterns:

    tmp/main --ignore camera --ignore 'shots[*].sprite' a.jsonl b.jsonl

A pattern is a path as the viewer spells it in full, such as `camera.x`, `shots[2]` or `["u.v"]`. `*`
stands for any one name, and `[*]` for any one position. It covers that path and all beneath it, by
whole names, from the top of the state. An empty list or object is a field of its own, so `fx[*]`
doesn't cover an empty `fx`, and `fx` does.

- `--ignore` may be repeated, and works with `--demo`. A malformed pattern exits with 2.
- `x` opens a box to type one in, which starts with the chosen field's path in Fields or Spread.
  `Enter` adds it, or says why it's malformed, and `Esc` cancels.
- `X` lists those in force. The arrows choose one, `Enter` removes it, and `Esc` closes the list.

After a change, the match is worked out again without rereading the files, and the cursor and the
chosen machine are as if it had just opened.

Two states are equal when every field that no pattern covers is equal, and the verdicts, letters,
partings and spread all follow from that. Fields shows the covered rows last, marked `~`. Patterns
have no effect on inputs, on which version counts, on missing or unconfirmed ticks, or on corrections.

A line of the summary that begins "Set aside" names the patterns. It counts those that cover no field
in any version in any record, which `X` marks, and says if only inputs were compared. The all-clear
becomes "No divergence outside the fields set aside".

## Limits
- A cause is sought only since the pair last agreed, even if they agreed only because of a pattern.
- A reset after the match heals a difference, and a rematch is read as redos, so a record should end
  with its match.
- The spread can include the effects of a guess that was never redone.
- Two long inputs on a tick that isn't final can be cut alike in Fields, even where the summary says
  that they differed. `Enter` shows them whole.
- Dozens of machines are slow to open, and tens of thousands of fields slow the keys.

Records are held in memory. An hour at 60 ticks a second, from four machines with 100 fields
(1.8 GB of records), took 18 seconds and 4.7 GB to open on four cores. Twenty minutes (300 MB) took
4 seconds and 0.8 GB to open with three patterns. A change of patterns then took 5 to 7 seconds and
1.5 GB, since it runs on one core and works on a copy of the records.

## What's proved, and what's tested
The proofs cover the steps between reading the records and drawing the screen. They don't rule out a
panic. These jobs, which several of the rules rely on, are only tested:
- Splitting a file into lines, and reading each line's tick, inputs and state exactly as written.
- Splitting a state into named fields.
- Reading a pattern, and deciding which fields it covers.
- Drawing the answers, cutting them to fit, and showing the new ones after a change of patterns.

These rules are proved, for any records and patterns:
- **Which version counts.** Only a machine's last run of a tick is compared. It counts just when it
  used every player's last confirmed input, and no earlier tick was run after it. That's what makes it
  final. An input is confirmed only if a line lists it as confirmed.
- **What's set aside.** Two final states count as equal just when they match in every field that no
  pattern covers, whatever the patterns' order or history. With no patterns, they have to match as a
  whole. Patterns change no input, and don't change which run is final.
- **A tick's verdict.** It's agreement just when every machine has a final run, with equal inputs
  and states, and a difference just when two final runs differ. That's "different inputs" if any
  two of them had different inputs, and otherwise "different results". Every tick gets its verdict,
  from the lowest in any record to the highest.
- **The marks.** A cell of the `match` or `verdict` row is `=` just when all machines agree on all of
  its ticks, and `I` or `R` just when one of them is a difference. A `match` cell takes its worst
  tick's verdict, and no tick falls between two cells. In a lane, a tick that isn't final never gets
  `●` or a letter, and machines with the same letter agree. Which of `?`, `!`, `<` and `░` is drawn
  is only tested.
- **Where the worlds parted.** It's the earliest tick on which two machines differ and never agree
  again. It's found whenever there is one, with just the pairs that parted there, and the cursor
  starts on it.
- **Later partings.** Each pair's own first lasting difference is found, with its cause, even if
  others parted before them. `D` goes to the nearest such tick after the cursor, and stays if there's
  none. The "Later" line is only tested.
- **The all-clear.** It's given just when every machine agrees on every tick. While there's a
  pattern, the summary has a line that begins "Set aside", and any all-clear reads "No divergence
  outside the fields set aside".
- **The headlines.** Each pair of the first parting gets a headline with that tick and its own cause:
  different inputs there or earlier, different results, or a guess that was never redone. There's no
  other such headline.
- **When inputs are blamed.** Any pair's cause is its inputs just when the two records' last
  confirmations differ for some player, on a tick after their last agreement and up to their parting.
  At the first parting, results also aren't blamed if both machines went on from runs of such a tick
  that used different inputs, even as guesses.
- **Whose inputs differed.** If the first parting came after different inputs, the earliest such tick
  of those pairs is found, with just the players who differ there.
- **The warning.** If a pair of the first parting may have been apart on earlier ticks, the summary
  has a warning that goes back to the first of them. The warning's wording, with the ticks that it
  prints, is only tested. So are the summary's other words, counts and names.
- **Whose guess it was.** If the first parting is put down to a guess, the earliest guess that could
  explain it is found. So are just the machines of those pairs that were left on a guess there, and
  just the players whose inputs each had wrong or unconfirmed.
- **The spread.** It has just the fields that aren't set aside and differ between any two final runs
  from the parting on. Each is there once, with the first and last ticks where it differs. The
  spread's order, its counts and its pane are only tested.
- **The Fields pane.** It flags nothing unless the tick is a difference, and no input unless
  confirmed inputs differ. A field's row is flagged just when two final runs differ in it and it
  isn't set aside, and each such field has a flagged row on the pane. A field's row is marked as set
  aside just when a pattern covers it. That the other rows reach the pane is only tested, as are the
  rows' order, the values in their cells and which inputs are flagged.
- **Rounding.** Two different compared values of a row are never rounded to the same text, and only
  such a clash keeps one of the row's long numbers from being rounded. A cell gets `≈` just when it's
  handed over as rounded. Handing over the right cells is only tested, as are the rounded digits,
  which rows are rounded, and which values count as long numbers or as compared.

Two things are checked at run time: that each version has one input for every player, and that a
stored state is JSON.

Everything else is only tested. That includes refusing bad files, the corrections, the layout, the
keys, and which machine is chosen at first. It's also only tested that rounding changes nothing above
the panes, that cut paths and compared values still look different, that cut numbers keep their
exponents, and that "In full" can be read back exactly.

Random matches of up to six machines, with and without patterns, and with all or only some of their
states, are checked against a plain model (src/model.tests), from the text of their records to the
screen. A small rollback game with planted bugs tests the analysis from end to end. To run the checks,
use `stet prove` and `stet test --scripts`.

The viewer doesn't promise that a sound game never shows a difference. If a record stops while a redo
is still due, a later tick whose own inputs were confirmed can be marked `R`, under the headline
"Worlds may have parted". Records can't tell a redo that was forgotten from one that was still due.
