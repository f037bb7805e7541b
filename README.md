# Multiplayer Divergence Viewer

Compares several machines' records of one match, tick by tick. It looks past the guesses that
rollback netcode corrects, and opens at the first lasting difference, with the fields that it began
in and those that it later spread to.

    stet build
    tmp/main examples/ann.jsonl examples/bo.jsonl    # one file for each machine
    tmp/main --demo                                  # the match below

```
Worlds parted at tick 137: same inputs, different results
Machines: ann-pc ≠ bo-mac, bo-mac ≠ cy-deck
Began in karts.ann.position, karts.ann.speed, and later spread to 4 fields
────────────────────────────────────────────────────────────────────────────────
 match      ===================================░░==RRRRRRRRRRRRRRRRRRRRRRRRRRRRR
 tick       ╷120                ╷130                ╷140                ╷150
 verdict    = = = = = = ░ ░ ░ = = = = = = = = R R R R R R R R R R R R R R R R R
▸ann-pc     ● ● ● ● ● ● ● ● ● ● ● ● ● ● ● ● ● A A A A A A A A A A A A A A A A A
   redo 1           ▲ 2 2 2 2 ▲ ▲ 2 3 3 2 ▲   ▲ ▲                     ▲ ▲     ▲
 bo-mac     ● ● ● ● ● ● ● ● ● ● ● ● ● ● ● ● ● B B B B B B B B B B B B B B B B B
   redo 1   2 ▲         ▲ ▲ 2 3 2 2 2 2 2 ▲             ▲                     ▲
 cy-deck    ● ● ● ● ● ● ░ ░ ░ ● ● ● ● ● ● ● ● A A A A A A A A A A A A A A A A A
   redo 1           ▲ ▲       2 2 2 ▲ ▲ ▲ ▲   ▲         ▲ ▲         ▲ 2 ▲
────────────────────────────────────────────────────────────────────────────────
Tick 137: same inputs, different results            Fields  Corrections  Spread
                     ann-pc            bo-mac            cy-deck
  (version)          final, line 417   final, line 424   final, line 399       ┃
» karts.ann.position 3490              3491              3490                  ┃
» karts.ann.speed    139               140               139                   ┃
```

## Reading the screen
`match` is the whole match in one row, and `verdict` is the ticks around the cursor.

| Row | Marks |
|-|-|
| Match and verdict | `=` all agree, `I` different inputs, `R` same inputs but different results, `?` not final on some machine, `░` missing from some record |
| A machine | `●` final and confirmed, `?` an input was never confirmed, `!` a wrong guess was never redone, `<` rolled back and never redone, `░` missing. In a difference, machines with the same letter agree with each other |
| Its corrections | `▲` the redo changed the state, `·` it didn't. A digit counts redos that there's no room to stack, and `+` is more than nine |

Below the lanes, Fields sets the machines' values side by side: `≠` marks a row that differs, and
`»` a field that the divergence reaches on this tick. Corrections has each version of the tick on
the chosen machine, and Spread has the fields in the order that they were reached.

| Key | Action |
|-|-|
| `←` `→` or `h` `l`, `[` `]`, `Home` `End` | Move by a tick, by a screen, or to either end |
| `d` | Go to where the worlds parted |
| `s` `S` | Next or previous tick where it spread to a new field |
| `c` `C`, `n` `N` | Next or previous correction, or change of verdict |
| `g` | Go to a tick by its number |
| `m` `M` | Next or previous machine. Lanes and columns that don't fit scroll to it |
| `Tab` | Next pane |
| `↑` `↓` or `k` `j`, `PgUp` `PgDn` | Move through the pane's rows |
| `Enter` | Show a row in full, or in Spread, go to where the field first differs |
| `?`, `q` | Help, quit |

## Writing a record
A record has one JSON object on each line, in the order that things happened on that machine.

```
{"machine":"ann-pc","players":["ann","bo"]}
{"tick":0,"confirmed":{"ann":"run"},"guessed":{"bo":"idle"},"state":{"ball":{"x":0.1},"score":0}}
{"tick":0,"confirmed":{"bo":"idle"}}
{"tick":1,"confirmed":{"ann":"run"},"guessed":{"bo":"idle"},"state":{"ball":{"x":0.1},"score":0}}
{"tick":1,"confirmed":{"ann":"run","bo":"kick"},"state":{"ball":{"x":0.2},"score":0}}
```

- The first line names the machine and every player of the match.
- Write a line with a `state` each time the game runs or redoes a tick. The state is the object that
  the tick ended with. Each player's input is under `confirmed` or `guessed`, and may be any JSON
  value, such as `null` for a player who has left.
- A line with no `state` confirms inputs that came late, so a right guess needs no redo.
- Running a tick rolls back all later ones, so record their redos too.
- Numbers are compared as written, so `1` isn't `1.0`. Print floats the same way everywhere, with
  all of their digits, and put NaN and the infinities in quotes. The order of members doesn't matter.

Records are held in memory. An hour at 60 ticks a second, from four machines with 100 fields
(1.8 GB of records), took 18 seconds and 4.7 GB to open on four cores.

## What's proved, and what's tested
Proved, for any records once they've been read:
- A machine's tick is compared only by its last version, and just when that ran on every player's
  confirmed input and isn't marked as rolled back.
- A tick's verdict is agreement just when every machine has such a version, with equal inputs and
  states. So a tick that's missing anywhere is never agreement.
- It's a difference just when two such versions differ. It's "different inputs" if any two of them
  had different inputs, and otherwise "different results".
- The tick where the worlds parted is the earliest on which two machines differ and never agree
  again, and it's found whenever there is one.

Checked at run time: that each version has one input for every player.

Only tested: reading the files; keeping track of confirmations and rollbacks (against a model); that
values keep their exact spelling; which machines are named; the spread; and the timeline, the screen
and the keys. A small rollback game with planted bugs tests the analysis from end to end.
