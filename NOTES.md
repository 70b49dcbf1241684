# Notes

## Open questions about the spec
- **How tall is "tall enough to walk"?** A cell is a metre square, and a person needs two dry, open
  cells, one above the other, all the way. So a crawl one cell high ends the survey.
- **Does a shaft count?** Yes. It's tall enough, and the spec asks only about height, so the
  surveyor has a rope, and also passes over a pool if there's headroom above it.
- **What's an entrance?** Any place where that person can step in from outdoors, whether from the
  valley or down a sinkhole.
- **Has a chamber with a pool in it "drained"?** Its air has. A stalactite grows over a still pool,
  and a roof may fall if there are 3 m of air under it, whatever is below that.
- **When does the game end?** When the player asks for the survey. There's no time limit, and they
  can go back from the survey and carry on.

## Rules that must always hold
1. Water divides among connected cracks by their width and the drop along them. It never climbs to
   a higher water level, passes through solid rock or crosses the sky.
2. No water is lost or made: all that falls on the hill comes out in the valley.
3. Saturated water dissolves nothing, and no water takes more rock than it can hold.
4. The survey counts exactly the dry, open cells that connect to an entrance through passages tall
   enough to walk.
5. Dripstone grows, and roofs fall, only in chambers that have drained.
6. No key or window size crashes the game, and resizing the window never changes my cave.

## Other rules
- A cell is wet if it's more than half under water, or a brook runs through it. The rain that seeps
  down one crack is only a trickle, and leaves it dry.
- A crack counts as open only once all of its stone has gone. Rubble isn't open. A cell with
  dripstone is open until the dripstone fills it.
- Rubble and dripstone let water through, and fresh water dissolves them again.
- More rain means larger streams, a higher water table and faster dripstone. In a drought there are
  no streams, and nothing dissolves or drips, but pools stay.
- Dripstone doesn't grow over a running stream, or in a gap one metre high.
- Dripstone grows only under a roof of bedrock. It breaks off if what it grew on goes, and falling
  stone smashes any that hasn't filled its cell.
- A roof may fall over a drained chamber that's at least 7 m wide and 3 m high, with no pillar in
  it. A single cell of rock that's left hanging over a drained space falls at once. Larger blocks
  are taken to be held by the rock behind the cut.
- Several streams can share a sink.
- The valley stops falling just above the bottom of the picture.
- A hill is made to fit the window, from 40 by 28 cells up to 400 by 200. Outside those sizes, or
  after the window changes, the picture is stretched.
- The survey's verdict goes by the walkable cells for each metre of the hill's width and height.
- Nothing is saved. Ctrl-C quits without printing the survey.
