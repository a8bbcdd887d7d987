# Notes

## Open questions for the owner
1. **How is a gap measured?** Here it's the number of hours that have no reading. Readings at 01:00
   and 08:00 leave a gap of six hours, which is filled. If the six hours are meant to run from one
   reading to the next, that gap should be refused.
2. **What does the model do at a refused gap?** Here banked portions stay, and the first stage
   starts again from nothing, since a warm spell in the gap could have destroyed it. Carrying it
   over would give about one portion more for each such gap, at most.
3. **Can a block have two stations?** Here a block has one temperature for each hour. Two different
   ones fail the block, and aren't averaged. To compare stations, give each a block of its own.
4. **When does the season begin?** Here the count runs from a block's first row to its last, so the
   app has to pass just that season's files.

## Rules that must always hold
1. A gap longer than six hours is never interpolated, and its hours are reported as missing.
2. Every interpolated temperature lies between the two readings it came from.
3. A block's accumulated portions never decrease from one hour to the next.
4. Readings from one block are never used in another block's total.
5. No hour is counted twice, and none goes missing without my being told.
6. The portions are those of the published dynamic model, so I can compare them with my variety's
   chill requirement.
