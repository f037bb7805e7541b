# Reviews

## 2027-01-08, at 892df7d
I ran the built program on a terminal, and found one bug.

### Bug: the simulation is blamed though the records have different confirmed inputs
Machine a learns the input of tick 1, but its record lacks that tick's run:

```
{"machine":"a","players":["p"]}
{"tick":0,"confirmed":{"p":"idle"},"state":{"x":0}}
{"tick":1,"confirmed":{"p":"left"}}
{"tick":2,"confirmed":{"p":"idle"},"state":{"x":-1}}
```
```
{"machine":"b","players":["p"]}
{"tick":0,"confirmed":{"p":"idle"},"state":{"x":0}}
{"tick":1,"confirmed":{"p":"right"},"state":{"x":1}}
{"tick":2,"confirmed":{"p":"idle"},"state":{"x":1}}
```

- **The right answer.** It opens at tick 2, since tick 1 can't count, but doesn't put that down to
  the simulation. Since they last agreed, a confirmed "left" where b confirmed "right". Rule 4 in
  NOTES.md says "I'm never sent to debug my simulation when two machines had different inputs".
- **What it did.** It said "Worlds parted at tick 2: same inputs, different results", and "It may
  have begun earlier: tick 1 couldn't be compared." Nothing says that the inputs differed. To see
  a's input, you have to open its Corrections on tick 1.
- **The same happens** if both records have just the input on tick 1, as from a game that logs every
  input but only some states. Fields then shows both inputs as blank. It also happens if a ran tick 1
  on a confirmed "left", redid tick 0, and has no redo of tick 1.

### For the owner to decide
I saw each of these. They follow README.md or NOTES.md, but could mislead or hold up a user.
1. **A pattern can turn an input bug into a simulation bug, with no warning.** The inputs differ on
   tick 0 and move only `camera`, and on tick 2 `aim` takes its value. With `--ignore camera`, it says
   "Worlds parted at tick 2: same inputs, different results". Only the timeline has tick 0's `I`.
   Should the summary tell of earlier inputs that differed?
2. **One agreeing tick at the end heals a whole match.** Scores of 0, 1, 2, 0 and 0, 2, 3, 0, as when a
   game resets after the final whistle, give "No lasting difference was found" and an empty Spread.
3. **A rematch under the same header is read as redos.** If ticks 0 to 2 end on different scores, and
   are then played again alike, it gives the plain all-clear. Should a rollback to the start get a
   warning?
4. **A record that stops while a redo is due still gets an `R`.** The summary says "may have parted",
   but the pane's title says "same inputs, different results".
5. **A guess is named ahead of confirmed inputs that differ.** On tick 1, a confirms 1 for p and b
   confirms 2, and a's right guess for q is never confirmed. It says "The guess was at tick 1, by a
   (for q)", and p's row isn't flagged.
6. **Different things can still look alike.** With rounding, 1.11111 and 1.11112 are both `≈1.111` on
   a `~` row, or if one is a guess. Latin `a` and Cyrillic `а` aren't spelled out, and machines past
   the 26th that disagree both get `*`.
7. **`--ignore 'fx[*]'` still reports a parting** between `"fx":[]` and `"fx":[1]`, and shows the second
   machine's `fx` as `(absent)`.
8. **A large lobby is slow to open, with a blank screen.** One minute of play with 100 players and one
   field took 0.3 s from 4 machines, 4.5 s from 25, and 57 s from 100 (373 MB).

### Tried, with nothing found
- Rounding: 1,600 random rows of close numbers from two to four machines, with exponents, carries,
  guesses and cuts, against decimal arithmetic. I checked the digits, the marks and rule 9.
- Reading: repeated keys, `1e999`, `-0`, escapes, a byte-order mark, CR LF, bad UTF-8, last lines cut
  inside a character or padded with zero bytes, and ticks 0 and 2^56 together.
- The screen: 5,000 bursts of random keys at sizes from 1 by 1 to 200 by 50, with wide and control
  characters in names; "In full" with 12 machines, and with long values; and 12 inputs that differ.
- Size: 36,000 ticks with Cyrillic field names, or with over 100,000 fields in the spread.

## 2027-01-08, a second look, at c80f2c9
I ran the built program on a terminal, looking where the review above didn't. I found two bugs, both
in the box that Enter opens. Neither changes a verdict. The code is the same, so the bug above stands.

### Bug 1: "In full" drops spaces, so different values look the same
Each state has a board of 200 cells as a string, with a space for an empty cell. The one piece is in
cell 100 on a, and in cell 110 on b:

```
for m in a:100 b:110; do
  printf '{"machine":"%s","players":["p"]}\n' ${m%:*} > ${m%:*}.jsonl
  printf '{"tick":0,"confirmed":{"p":0},"state":{"board":"%*s#%*s"}}\n' \
    ${m#*:} '' $((199 - ${m#*:})) '' >> ${m%:*}.jsonl
done
tmp/main a.jsonl b.jsonl    # then j and Enter
```

- **The right answer.** Each board has all 200 cells, with the pieces ten apart. README.md says that
  Enter shows a row "in full" and "as written", and rule 3 says "no difference is too small to see".
- **What it did.** The row is rightly flagged, and its cut cells differ. But the box gives both
  machines these same three lines, on 80 by 24 and on 200 by 50:
  ```
  "
  #
  "
  ```
- **The same happens** to the two sides of a correction from one of these boards to the other, and to
  70 letters followed by one space and `end` on a, and by two spaces and `end` on b.

### Bug 2, a small one: "In full" doesn't spell out the names of machines or players
Name the machines `"pc"` and `"pc\u200b"`, give them different values of `x` on tick 0, and press `j`
and Enter.

- **The right answer.** The values are headed `pc` and `pc\u200b`, as in the lanes and the pane.
  README.md says that a character that can't be seen by itself is spelled out.
- **What it did.** Both are headed `pc`. A player's name loses its spelling too, on an input's row.

### For the owner to decide
I saw each of these. They follow README.md or NOTES.md, but could mislead or hold up a user.
1. **A machine that leaves during a brief difference takes over the summary.** Over ticks 0 to 4, b's
   `fx` is off on tick 1 only, and its `score` from tick 3 on. With a and b, it opens at tick 3, "Began
   in score". Add c, which matches a and stops after tick 1, and it opens at tick 1, "Began in fx; later
   spread to 1 field". Tick 3 moves to the "Later" line. Should the summary say that c's record ends there?
2. **A misprediction can be listed as spread, with no warning.** `fx` differs from tick 0. A wrong guess
   on tick 1 changes a's `score`, and a's record stops after a confirmed tick 2, with the redo still due.
   Spread has `score` at tick 2, and the summary doesn't mention a guess. Only tick 1's marks show it.
3. **Cutting a number can drop its exponent.** With three machines and rounding off,
   `1.1102230246251565e-16` and `2.2204460492503131e+16` are `1.110223024625156…` and `2.220446049250313…`.
4. **Corrections can hide which input was corrected.** With two players whose inputs are objects of six
   buttons, the first run, the redo and the confirmed inputs are all cut to the same text on 80 columns.
   The second player and the `?` of the guess are out of sight until you press Enter.
5. **Keys lag on a large state.** With 256 by 256 tiles, a key takes 0.09 s, and with 512 by 512, 0.4 s.
   After holding `j` for three seconds on the smaller one, the next key waited 4 s, even Ctrl-C.

### Tried, with nothing found
- Files: links, a named pipe, `<(…)`, a folder, odd file names, one record under two names, and files
  removed or emptied before a change of patterns. Ticks such as `1.0`, `1e2`, `"5"` and `-1` are refused.
- The terminal: Ctrl-Z and `fg`, Ctrl-C in a box, a hangup, and redirected input or output.
- Patterns: `x` and Enter on 277 random paths with quotes, brackets, stars and unseen characters, from
  records with different escapes and orders of members. Each set just one field aside. Memory stayed
  level through 40 changes of patterns.
- Rule 9: 3,385 random rows of nearly equal paths and strings, in Fields and in Corrections.
- Size: 25,000 fields under UUIDs, a value of 1 MB, 3,600 runs of one tick, and 200,000 ticks in reverse
  or 2^32 apart. Each opened in under a second.
