# Grow a Cave

A game for the terminal. Steer rainwater into a hill of cracked limestone, and over thousands of
years the busiest cracks widen into caverns. Lower the valley to drain them, and they grow
stalactites or fall in. You finish with a survey of the passages that a person could walk.

    stet build
    tmp/main              # a new hill
    tmp/main --seed 4     # the same hill each time, in a window of the same size

It's best in a color terminal of at least 80 by 24. A larger window gives a larger hill.

| Key | What it does |
|-|-|
| 1, 2, 3 or Tab | Chooses a stream |
| ← → | Moves that stream to the next crack |
| ↑ ↓ | Changes the rain, from drought to monsoon |
| v | Lowers the valley by two metres, for good |
| Space | Pauses |
| f | Switches between 100 and 500 years a second |
| Enter | Surveys the cave. From there, Enter or Esc goes back, and n starts a new hill |
| q | Quits, and prints the survey |

Bright blue water is fresh, green water is nearly saturated, and dark blue water is still. Cream is
dripstone, rust is rubble, and the survey lights what it counts in yellow.

For a first cave, press f and wait until a passage two lines tall crosses the hill. Press v three
or four times to start another level, and do the same again. Stop the rain just before the survey,
since a waterfall or a streamway isn't dry.

## What's proved
- **Water divides by width and drop.** Where water leaves a cell, each way down gets its share by
  its width squared times its drop, to within one unit. None is lost or made there, and none goes
  by a way that's level, uphill or closed (src/water.stet).
- **Saturated water dissolves nothing.** Water that touches stone takes some unless it's saturated,
  never takes more than it can hold, and carries all that it takes (src/water.stet).
- **The survey is exact.** Given which cells are outdoors and which are dry and open, it finds a
  cell if and only if a person two cells tall can get to it from outdoors (src/walk.stet).

## What's only tested
- Finding the water table, and so each way's width and drop.
- That over the whole hill, all the rain reaches the river and carries off just the stone that
  dissolved.
- Which cells are dry and open. The whole survey is compared with a plain one all through a game,
  and with the cells that are lit on the screen.
- That dripstone grows and roofs fall only where it has drained.
- Making hills, the picture and the keys, including random keys and window sizes. test/run.stet
  plays the built program, at 80 by 24 and at the largest size.

That water always has a way down is checked each time it divides.
