# Notes

## Open questions about the spec
- **Is a gorge with no roof a cave?** It's counted as one. Stone that dissolves never becomes
  outdoors, so a hill that has worn away altogether still scores. After 10,000 years of busy play,
  about a quarter of the count at 80 by 24 is open to the sky. The alternative is to count only
  cells with stone somewhere over them.
- **May the surveyor wade?** No. A waterfall or a streamway with no headroom over it ends the walk,
  though water outdoors doesn't. The spec could also mean that only the counted cells need be dry.
- **Is an abandoned passage dry?** Not always. The water table slopes with the rain, whether or not
  any water passes. So the floor of a level passage is wet beyond 41 m from its outlet in steady
  rain, and beyond 16 m in a monsoon. The alternative is a slope that goes by the water in it.
- **How tall is "tall enough to walk"?** A cell is a metre square, and a person needs two dry, open
  cells, one above the other, all the way. So a crawl one cell high ends the survey.
- **Does a shaft count?** Yes. It's tall enough, and the spec asks only about height, so the
  surveyor has a rope, and also passes over a pool if there's headroom above it.
- **What's an entrance?** Any place where that person can step in from outdoors, whether from the
  valley or down a sinkhole.
- **Has a chamber with a pool in it "drained"?** Its air has. A stalactite grows over a still pool,
  and over a stream that's spread so thinly through a pool that no one cell has a brook. A roof may
  fall if there are 3 m of air under it, whatever is below that, and nearly half of all falls are
  over water. The alternative is to wait until the floor is dry.
- **Should rock that's left in the air fall?** Only a single cell does, and not while a full
  stalactite hangs from it. Larger blocks are taken to be held by the rock behind the cut. The
  alternative is to drop whatever isn't joined to the hill.
- **When does the game end?** When the player asks for the survey. There's no time limit, and they
  can go back from the survey and carry on.

## Rules that must always hold
1. Water divides among connected cracks by their width and the drop along them. It never climbs to
   a higher water level, passes through solid rock or crosses the sky.
2. No water is lost or made: all that falls on the hill comes out in the valley.
3. Saturated water dissolves nothing, and no water takes more rock than it can hold.
4. The survey counts exactly the dry, open cells that connect to an entrance through passages tall
   enough to walk.
5. Dripstone grows, and roofs fall, only in chambers that have drained.
6. No key or window size crashes the game, and resizing the window never changes my cave.

## Other rules
- A cell is wet if it's more than half under water, or a brook runs through it. The rain that seeps
  down one crack is only a trickle, and leaves it dry.
- A crack counts as open only once all of its stone has gone. Rubble isn't open. A cell with
  dripstone is open until the dripstone fills it.
- Water in a passage also wears the roof over it, and a larger stream reaches higher.
- Rubble and dripstone let water through, and fresh water dissolves them again.
- More rain means larger streams, a higher water table and faster dripstone. In a drought there are
  no streams, and nothing dissolves or drips, but pools stay.
- Dripstone doesn't grow over a brook, or in a gap one metre high.
- Dripstone grows only under a roof of bedrock. All of a stalactite or a stalagmite breaks off as
  soon as what it grew on goes, and falling stone smashes any that hasn't filled its cell.
- A roof may fall over a drained chamber that's at least 7 m wide and 3 m high, with no pillar in
  it, nor any dripstone that fills a cell. A single cell of rock that's left hanging right over a
  drained, open cell falls at once.
- Several streams can share a sink.
- The valley stops falling just above the bottom of the picture.
- A hill is made to fit the window, from 40 by 28 cells up to 400 by 200. Outside those sizes, or
  after the window changes, the picture is stretched.
- The survey's verdict goes by the walkable cells for each metre of the hill's width and height.
- Time runs slower than it says if the machine can't keep up, as it may not with the largest hill.
- Nothing is saved. Ctrl-C quits without printing the survey.
