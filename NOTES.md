# Notes

## Open questions about the spec
- **How tall is "tall enough to walk"?** A cell is a metre square, and a person needs two dry, open
  cells, one above the other, all the way. So a crawl one cell high ends the survey.
- **Does a shaft count?** Yes. It's tall enough, and the spec asks only about height, so the
  surveyor has a rope, and also passes over a pool if there's headroom above it.
- **What's an entrance?** Any place where that person can step in from outdoors, whether from the
  valley or down a sinkhole.
- **When does the game end?** When the player asks for the survey. There's no time limit, and they
  can go back from the survey and carry on.

## Rules that must always hold
1. Water divides among connected cracks by their width and the drop along them. It never climbs to
   a higher water level, or passes through solid rock.
2. No water is lost or made: all that falls on the hill comes out in the valley.
3. Saturated water dissolves nothing, and no water takes more rock than it can hold.
4. The survey counts exactly the dry, open cells that connect to an entrance through passages tall
   enough to walk.
5. Dripstone grows, and roofs fall, only in chambers that have drained.
6. No key or window size crashes the game or loses my cave.
