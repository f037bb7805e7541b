# Reviews

## 2027-01-08, at 892df7d
I ran the built program on a terminal, and found one bug.

### Bug: the simulation is blamed though the records have different confirmed inputs
Machine a learns the input of tick 1, but its record lacks that tick's run:

```
{"machine":"a","players":["p"]}
{"tick":0,"confirmed":{"p":"idle"},"state":{"x":0}}
{"tick":1,"confirmed":{"p":"left"}}
{"tick":2,"confirmed":{"p":"idle"},"state":{"x":-1}}
```
```
{"machine":"b","players":["p"]}
{"tick":0,"confirmed":{"p":"idle"},"state":{"x":0}}
{"tick":1,"confirmed":{"p":"right"},"state":{"x":1}}
{"tick":2,"confirmed":{"p":"idle"},"state":{"x":1}}
```

- **The right answer.** It opens at tick 2, since tick 1 can't count, but doesn't put that down to
  the simulation. Since they last agreed, a confirmed "left" where b confirmed "right". Rule 4 in
  NOTES.md says "I'm never sent to debug my simulation when two machines had different inputs".
- **What it did.** It said "Worlds parted at tick 2: same inputs, different results", and "It may
  have begun earlier: tick 1 couldn't be compared." Nothing says that the inputs differed. To see
  a's input, you have to open its Corrections on tick 1.
- **The same happens** if both records have just the input on tick 1, as from a game that logs every
  input but only some states. Fields then shows both inputs as blank. It also happens if a ran tick 1
  on a confirmed "left", redid tick 0, and has no redo of tick 1.

### For the owner to decide
I saw each of these. They follow README.md or NOTES.md, but could mislead or hold up a user.
1. **A pattern can turn an input bug into a simulation bug, with no warning.** The inputs differ on
   tick 0 and move only `camera`, and on tick 2 `aim` takes its value. With `--ignore camera`, it says
   "Worlds parted at tick 2: same inputs, different results". Only the timeline has tick 0's `I`.
   Should the summary tell of earlier inputs that differed?
2. **One agreeing tick at the end heals a whole match.** Scores of 0, 1, 2, 0 and 0, 2, 3, 0, as when a
   game resets after the final whistle, give "No lasting difference was found" and an empty Spread.
3. **A rematch under the same header is read as redos.** If ticks 0 to 2 end on different scores, and
   are then played again alike, it gives the plain all-clear. Should a rollback to the start get a
   warning?
4. **A record that stops while a redo is due still gets an `R`.** The summary says "may have parted",
   but the pane's title says "same inputs, different results".
5. **A guess is named ahead of confirmed inputs that differ.** On tick 1, a confirms 1 for p and b
   confirms 2, and a's right guess for q is never confirmed. It says "The guess was at tick 1, by a
   (for q)", and p's row isn't flagged.
6. **Different things can still look alike.** With rounding, 1.11111 and 1.11112 are both `≈1.111` on
   a `~` row, or if one is a guess. Latin `a` and Cyrillic `а` aren't spelled out, and machines past
   the 26th that disagree both get `*`.
7. **`--ignore 'fx[*]'` still reports a parting** between `"fx":[]` and `"fx":[1]`, and shows the second
   machine's `fx` as `(absent)`.
8. **A large lobby is slow to open, with a blank screen.** One minute of play with 100 players and one
   field took 0.3 s from 4 machines, 4.5 s from 25, and 57 s from 100 (373 MB).

### Tried, with nothing found
- Rounding: 1,600 random rows of close numbers from two to four machines, with exponents, carries,
  guesses and cuts, against decimal arithmetic. I checked the digits, the marks and rule 9.
- Reading: repeated keys, `1e999`, `-0`, escapes, a byte-order mark, CR LF, bad UTF-8, last lines cut
  inside a character or padded with zero bytes, and ticks 0 and 2^56 together.
- The screen: 5,000 bursts of random keys at sizes from 1 by 1 to 200 by 50, with wide and control
  characters in names; "In full" with 12 machines, and with long values; and 12 inputs that differ.
- Size: 36,000 ticks with Cyrillic field names, or with over 100,000 fields in the spread.
