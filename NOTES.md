# Notes

## Open questions for the owner
None.

## Rules that must always hold
They hold with or without seasons.
1. A gap longer than six hours is never interpolated, and its hours are reported as missing.
2. Every interpolated temperature lies between the two readings it came from.
3. A block's accumulated portions never decrease from one hour to the next.
4. Readings from one block are never used in another block's total, even if that block fails.
5. Each hour of a block's record, or of a season with data, has one temperature or is reported
   missing, and never both.
6. The portions are those of the published dynamic model, so I can compare them with my variety's
   chill requirement.
7. If a block gets a total, each line of its files below the headings was read as a row of its own,
   or was empty. No note can hide a reading from me, however the lines end, and no empty row changes
   a total, wherever it is.
8. A block is told to try again only when one of its own files was replaced, and that never changes
   another block's report.
9. A season's answer doesn't depend on which other seasons I ask for. No reading outside it counts
   toward its totals, except as one end of a filled gap with hours inside it.
10. A variety is called met just when the season's total reaches its requirement, and at the first
    hour that it does. It's never called short while an hour is missing.
11. A spare reading never takes the place of a main one, and an hour is listed as spare just when
    its temperature is a spare reading. So a block with no spare files gets just the totals, gaps
    and verdicts of its main ones.

## Other rules that a user would notice
These are the ones that neither SPEC.md nor README.md gives.

### Times and temperatures
- A time at half past goes to the later hour. A file with several readings an hour fails as soon as
  two of them differ, and so can an hourly one whose times wander either side of half past.
- A reading stands for the hour that begins at its time, so one at midnight belongs to the new day.
  A time that's only a date means midnight.
- A temperature is rounded to a thousandth of a degree, and an interpolated one toward the earlier
  reading. The model takes 0 °C as 273 K, as the published version does.
- Rows with no reading at the start or the end of a block's record are a refused gap, however short,
  since there's nothing on one side to interpolate from. Without seasons, the hours before the first
  row and after the last aren't counted as missing.
- A spare reading is taken with no correction for how the two loggers differ. It's then a reading
  like any other, so it can end a gap, split a long one or give a season data.

### The text of a file
- Files are read as UTF-8. In another encoding, a block's name with an accent doesn't match, and a
  `time` or `temp_c` heading with a no-break space isn't recognized.
- Headings may be in any case, and any kind of space around a heading or a cell is ignored. A space
  isn't a visible character, so `b lock` heads the `block` column too.
- A file is refused if it has two `time`, `temp_c` or `block` columns. Other headings may repeat.
- Quotes have to be as standard CSV has them, even in a column that isn't used. So `6" snow`, or a
  space outside a quoted cell, fails the block.
- An empty row has only commas and spaces, and on the first line, byte-order marks. It still counts
  in line numbers. Any other row needs a cell for each heading. A file with only empty rows fails at
  line 1, as an empty file does.

### Failures
- A block with no rows fails, and doesn't get a total of zero or seasons without data.
- All paths are looked up before any file is read. One that can't be fails its block, even if the
  file could be read a moment later, since it might be another block's.
- A file that a sync takes away during the call is unreadable, and not replaced. Adding rows to a
  file doesn't replace it either.
- If several of a block's files can't be used, its problem is that of the first, taking its main
  files before its spare ones. A conflict is reported only if every file could be used, and one
  between main rows comes before one between spare rows.
- A call with several mistakes fails for the first. Its seasons are checked, then its varieties, and
  then whether two blocks share a name or a file.

### Blocks, seasons and varieties
- Names of blocks and varieties are compared exactly, so `Mid` and `mid` are two varieties.
- One block may list a file as both main and spare, and then its readings are main ones.
- Rows with no reading don't give a season data.
- The hour that meets a requirement may be a filled one.
- A season that's asked for twice counts twice in a tally.

### The small caller
- A block fails if it has a `.csv` file whose name isn't UTF-8, or if its `spare` can't be listed or
  is a link that leads nowhere. A plain file named `spare` is ignored.
- No totals are printed if a block's own name isn't UTF-8, or if a variety names a block that isn't
  in the orchard's folder.
