# Reviews

## 2027-01-07, at 086e9e4
Two bugs, both in the picture. I found no wrong figure or result.

### Bugs
1. **Without color, a passage that's blocked by pillars is drawn as open.** At 80 by 24, start
   `NO_COLOR=1 tmp/main --commission --seed 4`. Run until year 5,000, press v four times, run until
   it's lost, and press Enter. Rows 12 and 13 begin:

       ╶─┬┴───━  ≈    ▀▀▀▀▀▀▀▀ ▀▀▀▀▀▀▀▀▀▀  ≈
       ██│█████  ≈  ▄▄▄▄▄▄▄▄▄▄▄▄▄▄▄▄▄▄▄▄ ▲ ≈

   That's a clear passage, two metres tall, from one shaft to the next. But dripstone fills it from
   roof to floor in columns 20, 22, 26 and 31, as the same game shows in color. The pillars should
   be seen: NOTES.md's rule 10 says that the picture shows every cell, and this isn't among the
   things that it says are hidden without color. Instead, the survey marks the middle of the passage
   as cut off, with nothing in the way. It's common: in 24 random games, about two in five of the
   cells that dripstone had filled were drawn as empty, beside a `▀` or `▄` of stone.
2. **With 16 colors, the streams' arrows can't be seen.** Start `TERM=xterm tmp/main --seed 11`,
   with COLORTERM unset. `TERM=linux` and `TERM=screen` do the same. Each stream should have an arrow
   over its crack, as NOTES.md says. All three are drawn in blue on the same blue (`ESC[0;34;44m▼`),
   in any rain but a drought. Their numbers still show. Press ↑ twice, and the river is the sky's
   blue too, so it can't be seen either.

### What I tried
I looked where the review below didn't.
- The built program with true color, 256 colors, 16 and none, and with TERM dumb or unset.
- 28 unusual inputs at a commission's explanation, such as function keys, Alt, Ctrl, the keypad, a
  paste and a bad byte. None did harm.
- The clock, which kept to about 500 years a second at the fast speed, even in the largest young
  hill. An arrow held down, a terminal that stopped reading for 20 s, and 800 new hills in a row,
  with no growth in memory.
- README.md's first cave, in six hills. Each had over 250 m² to walk, and dripstone.
- By a caller that isn't committed: 24 games of 25,000 years with random controls. Dripstone and
  rubble kept NOTES.md's rules at every step, and 2,400 surveys had the same walkable area, hall,
  grotto and trek as a separate model. Each of commissions 0 to 39 can be won.

### For the owner to decide
1. **With 256 colors, a survey can lose the hill's outline.** Start `--seed 11` with
   `TERM=xterm-256color` and COLORTERM unset, and press ↑ twice and Enter. The sky and the rock are
   nearly the same gray, and in places just the same. The lit cells are still plain to see.
2. **A narrow window cuts figures off.** README.md only says that 80 columns is best. At 60, the top
   line ends at "Walkab…", before its figure, and a commission's survey says "Gold by year 10,00",
   with no sign that it's been cut.

## 2027-01-07, at 478b444
No bug found.

### What I tried
- The built program in a terminal: the ticket's winning game with its undos, which gave the ticket's
  figures, a lost commission, each mark, twelve v's and ten u's, and u after n, c and a result.
- Bad options, the largest seed and the hill after it, redirected input and output, Ctrl-C, Ctrl-Z,
  SIGTERM and a hangup. Windows from 1 by 1 to 500 by 150, which left a survey as it was.
- The largest hill, through 84,000 years of monsoon and 64 v's, then each mark, then back by u. One
  key took at most 0.35 s, 70 u's together took 2 s, and it used about 330 MB.
- By a caller that isn't committed: the first 100,000 commission hills, 20,000 hills of random seed
  and size, and 120 long games with random controls, undos, marks and windows. None panicked, and
  no open cell was ever without a water level.

### For the owner to decide
README.md or NOTES.md names each of these, so I don't count them as bugs.
1. **u can't rescue a lost commission.** Start `--commission --seed 11`, press v, and run until it's
   lost. Press Enter, u and Enter. It's year 0, but the survey says "Commission lost in year 20,000",
   and the cave is never judged again. After a win, too, q prints the earlier cave's survey over
   the later result. The ticket says that u takes "the whole game" back, and a loss is when a
   player most wants it. This is NOTES.md's open question.
2. **Blocks that hang in the air make a roof.** Start `--seed 11` at 80 by 24, press ↑ twice and v six
   times in the first moments, and run until year 75,000. The middle of the hill is a few blocks
   with open sky on both sides, and nothing under them. The survey counts the air below them, and
   says "A fine cave: 441 m² to walk". The streams pour from mid-air, where their cracks once began.
3. **A narrow window can hide a stream's crack.** In `--commission --seed 11` at 70 by 24, the top of
   stream 1's crack is in a column that's left out, so its arrow points at solid stone.
