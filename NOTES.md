# Notes

## Open questions about the spec
None.

## Rules that must always hold
1. Water divides among connected cracks by their width and the drop along them. It never climbs to
   a higher water level, passes through solid rock or crosses the sky. Each branch of a fork gets
   water that's as fresh as the rest.
2. No water is lost or made: all that falls on the hill comes out in the valley.
3. Saturated water dissolves nothing, and no water takes more rock than it can hold.
4. Dripstone grows, and roofs fall, only in chambers that have drained.
5. The survey counts exactly the dry, open cells, other than gorge, that a person can walk or wade
   to from outdoors, and lights just those. The hall, the grotto and the trek are exact. The marked
   route can be walked, and no shorter one reaches that cell.
6. A seed gives the same hill in the same window, whatever the list of keys says. The same controls
   in the same years grow the same cave, commission or not. After u, the cave grows exactly as if
   that v, and everything since, had never happened.
7. A commission is won in exactly the first judged year in which its goals hold. Speed, pauses,
   surveys and the window never change the result, and nor does anything that comes after it. After
   a result, u takes back only the cave and the year, and play goes on as free play.
8. No key or window size crashes the game, and resizing the window never changes the cave.
9. In a window that's at least as large as the hill, the picture shows every cell once, and cells
   touch on the screen just when they touch in the cave. Down to half the hill's width, the column
   where a crack that a stream can take reaches the surface is never left out. Which columns are
   left out doesn't change as the streams move.
10. No window shows part of a number, and a line that's cut short ends with "…".
11. Without color, a cell that dripstone fills never looks empty, or like stone or water, whatever
    shares its character, except a mark.
12. With 16 or 256 colors, in every rain, growing or surveying: sky, solid bedrock and water are
    plainly different, the sky is a blue, and an arrow stands out from it. Under the grass, solid
    bedrock is in shades of one color, which rubble and full dripstone never have. Only counted
    cells have the light's color, and only marked cells the mark's.

## Other rules

### Water and stone
- More rain means larger streams, a higher water table and faster dripstone. In a drought there are
  no streams, and nothing dissolves or drips, but pools stay.
- The water table slopes with the rain, even in an abandoned passage. So the floor of a level
  passage is wet beyond 41 m from its outlet in steady rain, and beyond 16 m in a monsoon.
- Several streams can share a sink. A stream begins where its crack once did, even if the stone
  there has gone.
- Water in a passage also wears the roof over it, and a larger stream reaches higher.
- Rubble and dripstone let water through, and fresh water dissolves them again.
- Dripstone grows only under a roof of bedrock, and not over a brook or in a gap one metre high. All
  of a stalactite or a stalagmite breaks off as soon as what it grew on goes, and falling stone
  smashes any that hasn't filled its cell.
- A roof may fall over a drained chamber that's at least 7 m wide and 3 m high, with no pillar in
  it, nor any dripstone that fills a cell. A single cell of rock that's left hanging right over a
  drained, open cell falls at once, unless a full stalactite hangs from it. Larger hanging blocks
  stay, since the rock behind the cut holds them.
- The air over a pool has drained. A stalactite grows over a still pool, or over a stream that's
  spread so thinly through one that no cell has a brook. A roof may fall if there are 3 m of air
  under it, whatever is below that.
- Water, dripstone and rubble treat gorge as any other hollow. Rain falls in it and daylight reaches
  down from it, but its floor has no grass.
- The valley stops falling just above the bottom of the picture.

### The survey
- A person needs their headroom all the way, so a crawl one cell high ends the walk. They have a
  rope for shafts, and for passing over a pool that has headroom above it. They can enter anywhere
  from outdoors, from the valley or down a sinkhole.
- A crack counts as open only once all of its stone has gone. Rubble isn't open. A cell with
  dripstone is open until the dripstone fills it.
- The rain that seeps down one crack is only a trickle, and leaves it dry.
- The verdict goes by the walkable cells for each metre of the hill's width and height.
- Each survey opens unmarked. Marks show at once, without waiting for the light, and the trek's
  covers every cell that a person's head or feet pass through, from outside on.

### Playing
- Free play has no time limit. Time runs slower than it says if the machine can't keep up, as it may
  not with the largest hill.
- In free play, a hill is made to fit the window, from 40 by 28 cells up to 400 by 200. In any other
  window, the picture is stretched.
- A cave that's begun by n or c has the normal speed, steady rain and stream 1 chosen. The hill
  after 4,294,967,295 is hill 0.
- With nothing to take back, u doesn't even pause. It never brings back a commission's explanation,
  or rewinds the raindrops and ripples.
- Nothing is saved. Ctrl-C quits without printing the survey.

### Commissions
- Each new commission explains itself. Any key puts that away, even one that does nothing else.
- Its line gives the deadline of the best medal that can still be won. So in year 10,000, which has
  been judged already, it gives silver's.
- A figure is ticked when it meets its goal, even while the rain is too light. If the rain is too
  light in year 20,000, steady rain is among the goals missed.
- A survey shows the result, or the line of goals while there's none, across the top of the sky,
  where it hides nothing.

### Words on the screen
- A line takes the longest of its wordings that fits. A figure is left out if the "…" would touch
  it. What q prints always has the usual words.
- From 60 columns, the top line gives the year, the pace, the rain and the walkable area, and a
  commission's line and its result keep all their figures.
- The list of keys takes one row from 76 columns, and two from 40. Under 10 columns, its end may be
  cut off. A window of one or two rows has no keys, and no explanation of a commission.
- In a window so short that a commission's explanation may reach the lines of words, it takes the
  full width.

### The picture
- An enlarged cell is a block of whole columns and half rows. Blocks differ by at most one of each.
- A stretched crack is one line through the middle of its cells. It doesn't show in a character
  that's half open. Rubble in the same character can hide it only if the picture isn't enlarged.
- A stream's arrow is in the last whole character of sky over its crack's line.
- The symbol for a dripstone or a raindrop may repeat within its block. Stretching makes no
  dripstone's symbol larger by counting it twice, and a pillar is still drawn as one.
- In color, a dripstone's symbol has its lower cell's air or water behind all of it.
- With 16 or 256 colors, the chosen stream's label is white, since yellow is the light's. A crack
  keeps the color of bedrock until it's open, and a cell takes dripstone's once it's a little over
  half full. With 16, the rain and the survey's dusk don't darken anything.
- Without color, rubble is `▀` at the hill's own size, and so is grass until the survey. Both are
  `█` in an enlarged picture, where half blocks would look like gaps.
