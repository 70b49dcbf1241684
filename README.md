# Grow a Cave

This is a game for the terminal. You steer three streams of rainwater into a hill of cracked
limestone, and over thousands of years the busiest cracks widen into caverns. Lower the valley to
drain them, and they grow stalactites or fall in. The aim is a cave that a person could walk
through, and you finish with a survey of it.

## Your first cave
Build the game and start it, ideally in a color terminal of at least 80 by 24.

    stet build
    tmp/main

1. Press f to speed up time, and wait until a passage two lines tall crosses the hill.
2. Press v three or four times to lower the valley. The passage drains, and another starts under it.
3. When that one has grown too, press ↓ twice to stop the rain, since only dry cave counts.
4. Press Enter. The survey lights what a person can walk to, and gives its area.

Bright blue water is fresh and eats rock, green water is nearly saturated, and dark blue water is
still. Dripstone is cream, rubble is rust, and the survey's light is yellow.

Each run makes a new hill to fit the window. `tmp/main --seed 4` gives the same hill each time, in a
window of the same size.

| Key | What it does |
|-|-|
| 1, 2, 3 or Tab | Chooses a stream |
| ← → | Moves that stream to the next crack |
| ↑ ↓ | Changes the rain, from drought to monsoon |
| v | Lowers the valley by two metres |
| u | Goes back to just before the last v that lowered the valley, and pauses |
| Space | Pauses, or carries on |
| f | Switches between 100 and 500 years a second |
| Enter | Opens the survey |
| q | Quits, and prints the survey |

In the survey, Enter or Esc goes back, Tab marks the picture, c starts a commission in this hill,
and n starts the next hill.

If you lowered the valley too soon, u takes back the year, the hill, the rain and the streams. The
speed and the chosen stream stay. Each u goes back one more v, as far as this cave's first. There's
no redo, and u does nothing in the survey.

## What the survey counts
The hill is made of cells that are a metre square. A cell counts if it's open and dry, and a person
two metres tall can reach it from outdoors. They wade through brooks and waterfalls, but a cell
that's more than half under water stops them. Both are wet, so neither counts.

Don't wear the roof away. A cell *sees the sky* if it and every cell above it are open or outdoors,
and an open cell is *gorge* if it's one of seven or more side by side that all see the sky. A
narrower shaft is still cave. To the survey, gorge is outdoors, whether wet or dry, so a person can
cross it, but it's in no figure. Dry gorge is drawn as sky. The rule has a limit: any stone overhead
makes a roof, even a small hanging block.

The survey also takes three measures. A cell's *distance* is the fewest steps left, right, up or
down that bring a person's head or feet into it, starting with head or feet outdoors or in a gorge.
Steps may be waded.

| Measure | What it is | A commission's goal |
|-|-|-|
| Hall | The area of the largest rectangle of counted cells that's at least 7 wide and 4 tall, or 0 | 200 m² |
| Grotto | How many of the survey's dripstones are at a distance of 15 or more | 25 |
| Trek | The greatest distance of a counted cell, or 0 | 45 m |

Tab marks in turn the hall, the grotto's dripstones, a shortest route to the trek's farthest cell,
the dry cells that are cut off, and then nothing. Marks are pink, and the line under the picture
gives their figure.

## Commissions
A commission asks for all three goals at once, in steady rain or heavier. Its hill is always the one
that a window of 80 by 24 gives, stretched to fit, so you can compare results. It starts paused, the
line under the picture shows how far you've got, and surveying doesn't end it.

The cave is judged each time ten years have passed. It's won the first time that all the goals hold,
with gold up to year 10,000, silver up to 15,000 and bronze up to 20,000. If year 20,000 doesn't win
it, it's lost. Either way, time stops and the survey opens with the result. Enter or Esc then
carries on as free play, c tries again, and n starts a commission in the next hill. Until there's a
result, u costs nothing and gives you the years back, but it never takes back a result.

Here is a game that wins.

    tmp/main --commission --seed 11

1. Press 1, and hold ← until that stream is at the leftmost crack. Do the same for 2 and 3.
2. Press ↑ twice for a monsoon, press v twice, and press space to start the clock.
3. Press space to pause in year 5,000, press v four times, and press space again.
4. When the survey opens by itself, press q. The game prints this:

       A fine cave: 583 m² to walk, in hill 11 after 7,530 years
       23 m deep, 20 m tall, 49 dripstones. Left out: 103 m² wet, 36 m² cut off
       Commission won, gold, in year 7,530: hall 200 m², grotto 39, trek 56 m

A pause in any other year from 4,800 to 5,300 also wins gold, with other figures.

## Other windows and terminals
**A larger window** gives a larger hill. If you enlarge the window later, you see the same cave with
larger cells. Each v keeps a copy of the cave for u, so the largest hill takes about 370 MB of
memory with its valley at the lowest.

**A window that's smaller than the hill** leaves some cells out. Down to half the hill's width,
every crack that a stream can take keeps the column where it reaches the surface. Deeper parts of a
crack may still be missing, and so may a pillar, or in a shorter window a crack's top row. The lines
of text use shorter words, and a number is shown whole or not at all.

**With 16 or 256 colors,** the sky is always blue and bedrock is gray. With 16, dripstone is white,
rubble is red, and water is bright cyan while it's fresh, and dull cyan when it's saturated or
still.

**Without color,** as with NO_COLOR=1, each thing has shapes of its own.

| Thing | Shapes |
|-|-|
| Stone | `▀`, `▄` or `█`, with lines for its cracks |
| Water | `≈`, or `~` in half a character, `≂` under stone and `≃` over it |
| The survey's light | Dots, or `;` where it shares a character with water |
| Dripstone | `▾` or `▴` while it's small, then `▼` or `▲`, and `║` for a pillar |
| Dripstone that fills its cell | `╥` under stone, `╨` over it, `▽` over water, `△` under it, and otherwise `▼`, `▲` or `║` |
| A mark | `X`, or `*` in the upper half of a character and `x` in the lower |

Some things can still be hidden without color. Stone or water hides dripstone in the same character
until that fills its cell, and stone hides the light. A mark hides whatever shares its character. As
in color, words that are drawn over the hill cover some cells.

## What's proved
`stet prove` proves these rules for every control, and every step of ten years, that finishes.

- When a cell passes its water on, each neighbor's share goes by its width squared times the drop,
  and is as fresh as the rest, to within rounding. None climbs, or enters solid rock or the sky.
- The water table reaches just the cells that are joined to the river, and neither time nor lowering
  the valley seals a cell that water could pass through.
- All the rain reaches the river, and carries just the stone that's dissolving.
- Saturated water dissolves nothing, and no water takes more than it can hold.
- Dripstone grows only in the rain, and only where it had drained. A step leaves none hanging in a
  chamber. A roof falls only where the cell under it had drained.
- The survey is of the cave as it is now, and counts exactly the cells described above. The hall,
  the grotto and the trek are exact, and the trek's route is a shortest one that can be walked.
- Given a year, the rain and the three measures, the judge awards just what a commission's rules
  say. Only passing time brings a result, and it stays until a new cave begins.
- u restores the cave exactly as it was before the last v that lowered the valley.
- Neither time nor lowering the valley changes the rain or the streams.
- Where there's room, the layout gives each cell one unbroken block, in order and of nearly equal
  size.
- Without color, two cells are drawn as `▀`, `▄` or `█` only if one is stone. If dripstone fills one
  and neither is marked, they're drawn in one of dripstone's shapes.

## What's only tested
`stet test --scripts` tests the rest, often against slow and simple versions of the same rules.

- **The cave.** The tests cover making hills, how high the water stands, how it moves through a
  whole hill, which stone it wears and how fast, when dripstone does grow or break off, when roofs
  do fall, and where rubble lands.
- **The figures.** They cover the survey's other figures and its verdict. They check that the judge
  is given the real cave, every ten years at either speed, and that a commission grows the same cave
  as free play.
- **The keys.** They check which key works which control, that a stream moves without the others,
  that pausing, surveying and resizing leave the cave alone, and that a new cave has nothing for u
  to take back.
- **The screen.** They check that the picture follows the layout and keeps the cracks' tops. They
  also cover its colors and other shapes, the light, the marks, the advice and all the words.
- **Crashes.** They try random keys and windows, and play the built program at its largest size.
- **Small lookups.** The claims share a few with the code, such as `Hill.cell`, `WaterTable.level`
  and the size of a stream, so only a test would catch a mistake in one.

As it runs, the game also checks that water always has a way down to the river, and that no cell
loses more stone than it has. If a check fails, it undoes that key or tick, says so on the last row
and carries on. It prints the details when you quit, and still exits with 0.
