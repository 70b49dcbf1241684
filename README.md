# Grow a Cave

A game for the terminal. Steer rainwater into a hill of cracked limestone, and over thousands of
years the busiest cracks widen into caverns. Lower the valley to drain them, and they grow
stalactites or fall in. You finish with a survey of the passages that a person could walk.

    stet build
    tmp/main              # a new hill
    tmp/main --seed 4     # the same hill each time, in a window of the same size
    tmp/main --commission # grow a cave to order, against the clock

It's best in a color terminal of at least 80 by 24. A larger window gives a larger hill. If you
enlarge the window later, you see the same cave, with each cell as a block of whole columns and half
rows. Where the window is narrower or shorter than the hill, some cells are left out. Down to
half the hill's width, every crack that a stream can take keeps the column where it reaches the
surface. Deeper parts of a crack may still be missing, and so may a pillar, or in a shorter window a
crack's top row.

In a narrow window the lines use shorter words. From 60 columns, the top line gives the year, the
pace, the rain and the walkable area, and a commission's line and its result keep all their figures.
A line that still doesn't fit ends with "…", and a number is always shown whole or not at all.

| Key | What it does |
|-|-|
| 1, 2, 3 or Tab | Chooses a stream |
| ← → | Moves that stream to the next crack |
| ↑ ↓ | Changes the rain, from drought to monsoon |
| v | Lowers the valley by two metres |
| u | Goes back to just before the last v that lowered the valley, and pauses |
| Space | Pauses |
| f | Switches between 100 and 500 years a second |
| Enter | Surveys the cave. From there, Enter or Esc goes back, Tab marks the picture, c starts a commission in this hill, and n starts a new hill |
| q | Quits, and prints the survey |

Bright blue water is fresh, green water is nearly saturated, and dark blue water is still. Cream is
dripstone, rust is rubble, and the survey lights what it counts in yellow. With 16 or 256
colors, the sky is always blue and bedrock is gray. With 16, dripstone is white, rubble is red, and
water is bright cyan while it's fresh, and dull cyan when it's saturated or still.

Without color, as with NO_COLOR=1, the blocks `▀▄█` are always stone. Water is `≈`, or `~` in half a
character, `≂` under stone and `≃` over it. The survey's light is dots, and `;` is half lit and half
water. Dripstone is `▾▴` while it's small, then `▼▲`, and a pillar is `║`. Where it fills its cell,
it's `╥` under stone, `╨` over stone, `▽` over water and `△` under it, and otherwise `▼`, `▲` or `║`.

Some things can still be hidden without color. Stone or water hides dripstone in the same character
until that fills its cell, and stone hides the light. A mark hides whatever shares its character. As
in color, a window that's smaller than the hill leaves cells out, and words drawn over it cover some.

For a first cave, press f and wait until a passage two lines tall crosses the hill. Press v three
or four times to start another level, and do the same again. The surveyor wades through brooks and
waterfalls, and is stopped by a cell that's more than half under water. But only dry cells count, so
stop the rain just before the survey.

If you lowered the valley too soon, press u. The year, the hill, the rain and the streams go back to
how they were, and the speed and the chosen stream stay. Each u goes back one more v, as far as this
cave's first. There's no redo, and u does nothing in the survey. Each step keeps a copy of the cave,
so the largest hill takes about 370 MB of memory with its valley at the lowest.

Don't wear the roof away. A cell *sees the sky* if it and every cell above it are open or outdoors,
and an open cell is *gorge* if it's one of seven or more side by side that all see the sky. A
narrower shaft is still cave. To the survey, gorge is outdoors, whether wet or dry: a person can
cross it and step into the cave from it, but it's never lit, and it's in no figure. Dry gorge is
drawn as sky. The rule has a limit: any stone overhead makes a roof, even a small hanging block.

## Three measures
A cell's *distance* is the fewest steps that bring the surveyor's head or feet into it, starting with
head or feet outdoors or in a gorge. A step is one cell left, right, up or down, and may be waded.

| Measure | What it is | A commission's goal |
|-|-|-|
| Hall | The area of the largest rectangle of counted cells that's at least 7 wide and 4 tall, or 0 | 200 m² |
| Grotto | How many of the survey's dripstones are at a distance of 15 or more | 25 |
| Trek | The greatest distance of a counted cell, or 0 | 45 m |

In any survey, Tab marks in turn the hall, the grotto's dripstones, a shortest route from outside to
the trek's farthest cell, the dry cells that are cut off, and then nothing. The line under the
picture gives the figure. Marks are pink. Without color they're `X`, or `*` in the upper half of a
character and `x` in the lower.

## Commissions
A commission asks for all three goals at once, in steady rain or heavier. Start one with
`--commission`, or with c in any survey. Its hill is always the one that a window of 80 by 24 gives,
stretched to fit, so you can compare results. It starts paused, and the line under the picture shows
how far you've got. Surveying doesn't end it.

The cave is judged each time ten years have passed, and never on a key. It's won the first time that
all the goals hold: gold up to year 10,000, silver up to 15,000 and bronze up to 20,000. If year
20,000 doesn't win it, it's lost. Either way, time stops and the survey opens with the result, which
never changes. Enter or Esc then carries on as free play, c tries again, n starts a commission in
the next hill, and q prints the result under the survey.

Until then, u costs nothing and gives you the years back. After a result it still takes the cave
back, but the result stays, and the cave isn't judged again.

Here is a game that wins. Run `tmp/main --commission --seed 11`.
1. While it's still paused, move all three streams to the leftmost crack, press ↑ twice for a
   monsoon, and press v twice.
2. Press space. Pause in year 5,000, press v four times, and let time run again.
3. The survey opens by itself, and says:

       Commission won, gold, in year 7,530: hall 200 m², grotto 39, trek 56 m

## What's proved
Time passes in *steps* of ten years. These rules hold for every step or control that finishes. That
none crashes is only tested. So is which key works which control, and so is what the screen shows,
apart from the last four rules.

- **Water divides by width and drop.** When a cell passes its water on, each neighbor gets its share
  by its width squared times the fall in the water level, to within one unit. None climbs, or goes
  into solid rock or the sky (src/flow.stet). The water table reaches just the cells that are joined
  to the river (src/water_table.stet). How high it stands in them is only tested.
- **Each branch of a fork gets water that's as fresh as the rest,** to within one unit of what it
  can still dissolve (src/flow.stet, src/water.stet). This rule and the one above are proved for one
  cell at a time. That nothing else moves or mixes the water is only tested.
- **No water is lost or made.** After any step or control, what reaches the river is the rain in the
  sinks and the three streams. It carries just the stone that's dissolving (src/cave.stet).
- **Saturated water dissolves nothing,** and no water takes more than it can hold. Other water
  takes some of any stone that it touches (src/water.stet, src/erosion.stet). Which stone it
  touches, and how fast that wears, is only tested.
- **The survey counts exactly the right cells.** A cell counts if and only if it's open, isn't gorge,
  is no more than half under water, has no brook, and a person two cells tall can walk or wade to it
  from outdoors or a gorge (src/survey.stet, src/gorge.stet, src/walk.stet). The survey is always of
  the cave as it is now (src/app.stet). Its other figures and its verdict are only tested.
- **The three measures are exact.** Each counted cell's distance is that of a route that can be
  walked, and no shorter one reaches it (src/walk.stet, src/survey.stet). The hall, the grotto and
  the trek follow from those cells as the table above says (src/hall.stet, src/measures.stet).
- **The trek's route can be walked,** from outside to a farthest cell, and no shorter one reaches
  that cell (src/marks.stet, src/walk.stet).
- **A commission is judged by its rules.** Given a year, the rain and the three measures, the judge
  awards that year's medal just when all the goals hold by year 20,000. Otherwise it's lost just when
  that year has come (src/commission.stet). That the judge is given the cave's real year, rain and
  measures is only tested.
- **Only passing time decides a commission.** It's judged each time the clock moves on. A result
  pauses the game, opens the survey, and stays until c or n starts a new cave (src/app.stet). At the
  fast speed the clock moves 50 years at once, and that the years in between are judged is only
  tested.
- **u puts the cave back exactly.** A v that lowers the river first saves a copy of the cave, and one
  that doesn't changes nothing. Only u removes a copy, and nothing alters one. u restores the latest
  in every part, even the chances that decide which roofs will fall. It pauses, and leaves the speed,
  the chosen stream and any commission's result alone. With no copy, it changes nothing
  (src/app.stet). That u is ignored in the survey, and that c and n start with no copies, is only
  tested.
- **Dripstone only grows where it has drained,** and never in a drought, in a gap one metre high or
  in one with a brook (src/dripstone.stet, src/cave.stet).
- **No dripstone is left hanging in a chamber.** After a step, each stalactite hangs from bedrock or
  more stalactite, and no stalagmite is over a hollow or a stalactite (src/dripstone.stet,
  src/cave.stet). That new growth never holds up dripstone that should have broken off, and that
  none breaks off while it's held, is only tested.
- **A roof only falls where it has drained.** The cell under it is dry. Also, either it's over a dry
  chamber of 7 m by 3 m, or it touches no other bedrock (src/collapse.stet). For roofs and
  dripstone, "drained" is as the step began. That dripstone does grow and roofs do fall is only
  tested.
- **Water's ways stay open.** No step seals a cell that water could pass through, and nor does
  lowering the valley (src/cave.stet, src/hill.stet).
- **The rain and the streams stay as you left them,** until u takes them back. A step, or lowering
  the valley, changes neither. Changing the rain moves no stream, moving a stream doesn't change the
  rain, and neither changes the stone (src/cave.stet). That moving one stream leaves the other two,
  and that the other controls, such as pausing and surveying, leave the cave alone, is only tested.
- **Stretching gives each cell one block.** In each direction that has room for the hill, a cell
  gets one unbroken run of columns or half rows. The runs fill the picture in the cells' order, and
  differ in length by at most one (src/layout.stet). That the picture is drawn by this layout is
  only tested.
- **Narrowing keeps the columns that it's asked to.** Down to half the hill's width, such a column is
  in the picture, unless it's the last or is beside another (src/layout.stet). That those are the
  tops of the cracks, which are never placed so, and that each arrow is over its own, is only tested.
- **Without color, full dripstone shows.** A character with a cell that dripstone fills has one of
  the shapes `▼▲║╥╨▽△`, unless one of its cells is marked (src/picture.stet). Which shape it has, and
  that a character of the hill with no dripstone has none of them, is only tested.
- **Without color, a block is stone.** A character of the hill is only `▀`, `▄` or `█` if one of its
  cells is bedrock or rubble (src/picture.stet). That NO_COLOR is noticed, and that water looks like
  nothing else, is only tested.

The claims share a few small lookups with the code, such as `Hill.cell`, `WaterTable.level` and the
size of a stream, so the proofs wouldn't catch a mistake in one of those.

## What's checked as it runs
A step or a key panics if a sink has no way to the river, if water has no way down from a cell, or
if a cell would lose more stone than it has. The game then undoes that key or tick, says so on the
last row and carries on. It prints the details when you quit, and still exits with 0. That a new
hill's sinks all lead to the river is tested.

## What's only tested
Besides what's named above:
- The water table, the volume and freshness of the water in each cell, and every figure of the
  survey are compared with plain versions, in small hills of any shape. The survey is also compared
  all through a game, and with the cells that are lit on the screen. test/worn_away.stet surveys a
  hill after 300,000 years of monsoon.
- The three measures and the marks are compared with plain versions too. Whole commissions are
  played to gold, silver and a loss, and one ending is played with random speeds, pauses and surveys.
- That a commission grows the same cave as free play, and what the screen says about it.
- Games with random controls and u are compared with a replay that leaves out what was taken back.
- That more rain raises the water table, and grows dripstone faster.
- Where rubble lands.
- Making hills, the picture, the advice and the keys. A new hill is compared cell for cell with the
  screen, from 40 to 82 columns.
- An enlarged picture. Hills of any shape are drawn at many sizes, with and without color, and each
  half character is compared with its cell. The lines are compared with the cracks, and the arrows
  with the lines. A commission is won in six sizes of window.
- The picture with 16 and 256 colors, as xterm shows them. Hills of any shape are read back from a
  terminal emulator in every rain, and the colors of each thing are compared with all the others'.
- The words in a narrow window. Each line is compared with a wide window's at every width up to 82,
  and a commission's explanation is read back in windows of many sizes.
- That no key or window crashes the game, and that resizing leaves the cave alone. The tests try
  random keys and windows, and an old cave in windows from 0 by 0 to 1,000 wide. test/run.stet plays
  the built program, at 80 by 24 and at the largest size, where it also plays without color. It
  shows each mark there, and begins a commission. test/undo.stet lowers the largest valley all the
  way, and takes it all back.
