# Reviews

## 2027-01-07, at 478b444
No bug found.

### What I tried
- The built program in a terminal: the ticket's winning game with its undos, which gave the ticket's
  figures, a lost commission, each mark, twelve v's and ten u's, and u after n, c and a result.
- Bad options, the largest seed and the hill after it, redirected input and output, Ctrl-C, Ctrl-Z,
  SIGTERM and a hangup. Windows from 1 by 1 to 500 by 150, which left a survey as it was.
- The largest hill, through 84,000 years of monsoon and 64 v's, then each mark, then back by u. One
  key took at most 0.35 s, 70 u's together took 2 s, and it used about 330 MB.
- By a caller that isn't committed: the first 100,000 commission hills, 20,000 hills of random seed
  and size, and 120 long games with random controls, undos, marks and windows. None panicked, and
  no open cell was ever without a water level.

### For the owner to decide
README.md or NOTES.md names each of these, so I don't count them as bugs.
1. **u can't rescue a lost commission.** Start `--commission --seed 11`, press v, and run until it's
   lost. Press Enter, u and Enter. It's year 0, but the survey says "Commission lost in year 20,000",
   and the cave is never judged again. After a win, too, q prints the earlier cave's survey over
   the later result. The ticket says that u takes "the whole game" back, and a loss is when a
   player most wants it. This is NOTES.md's open question.
2. **Blocks that hang in the air make a roof.** Start `--seed 11` at 80 by 24, press ↑ twice and v six
   times in the first moments, and run until year 75,000. The middle of the hill is a few blocks
   with open sky on both sides, and nothing under them. The survey counts the air below them, and
   says "A fine cave: 441 m² to walk". The streams pour from mid-air, where their cracks once began.
3. **A narrow window can hide a stream's crack.** In `--commission --seed 11` at 70 by 24, the top of
   stream 1's crack is in a column that's left out, so its arrow points at solid stone.
