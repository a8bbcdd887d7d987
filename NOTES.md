# Notes

## Open questions for the owner
1. **How is a gap measured?** Here it's the number of hours that have no reading. Readings at 01:00
   and 08:00 leave a gap of six hours, which is filled. If the six hours are meant to run from one
   reading to the next, that gap should be refused. Times go to the nearest hour first, so even
   readings at 00:30 and 08:29, almost eight hours apart, are bridged as a gap of six.
2. **What does the model do at a refused gap?** Here banked portions stay, and the first stage
   starts again from nothing, since a warm spell in the gap could have destroyed it. Carrying it
   over would give about one portion more for such a gap in mild weather. Frost stores up more: a
   gap of seven hours costs 3 portions after a week at -2 °C, and 8 after a month at -10 °C.
3. **Can a block have two stations?** Here a block has one temperature for each hour. Two different
   ones fail the block, and aren't averaged. To compare stations, give each a block of its own.
4. **When does the season begin?** Here the count runs from a block's first row to its last, so the
   app has to pass just that season's files.
5. **Should a copy of another block's file be refused?** Here it counts for both blocks, unless it
   has a `block` column. Requiring that column would stop it, but would refuse most loggers' files.
   Comparing contents would only catch a copy that's exact.
6. **Should a last line with no line break count?** Here it does, since many programs save files
   that way. So if a file is cut short in its last temperature, 12.5 can be read as 1, or -9999 as
   -9, with no warning. The alternative is to report that hour as missing.
7. **Should a file that's replaced during a call fail its block?** Here it does, since it can't be
   told from another block's file that was moved there. So an app that calls while a sync program is
   running has to call again. The library could retry instead, and take longer.

## Rules that must always hold
1. A gap longer than six hours is never interpolated, and its hours are reported as missing.
2. Every interpolated temperature lies between the two readings it came from.
3. A block's accumulated portions never decrease from one hour to the next.
4. Readings from one block are never used in another block's total.
5. No hour is counted twice, and none goes missing without my being told.
6. The portions are those of the published dynamic model, so I can compare them with my variety's
   chill requirement.
7. If a block gets a total, each line of its files, other than the headings and empty rows, was read
   as a row of its own. No note can hide a reading from me.

## Other rules that a user would notice
- A reading counts for the nearest hour, and half past goes to the later one. So a file with several
  readings an hour fails as soon as two of them differ. So can an hourly one whose times wander
  either side of half past.
- A time that's only a date means midnight.
- A temperature is rounded to a thousandth of a degree, and an interpolated one toward the earlier
  reading.
- Rows with no reading at the start or the end of a block's record are a refused gap, however short,
  since there's nothing on one side to interpolate from.
- A reading stands for the hour that begins at its time, so one at midnight belongs to the new day.
- Every day from a block's first row to its last is listed, even if it has no readings. Hours before
  the first row and after the last aren't counted as missing.
- A block with no rows fails, and doesn't get a total of zero.
- Two paths are the same file if they're spelled alike, or lead to one file by a symbolic or hard
  link. All paths are looked up before any file is read. One that can't be fails its block, even if
  the file could be read a moment later, since it might be another block's.
- For the same reason, a block fails if one of its files is moved or replaced between being looked
  up and being read. The message says to try again. Adding rows to a file doesn't replace it.
  Replacing one block's files doesn't affect the other blocks.
- Headings may be in any case, and any kind of space around a heading or a cell is ignored. A
  block's name has to match exactly.
- Files are read as UTF-8. In another encoding, a block's name with an accent doesn't match, and a
  heading with a no-break space isn't recognized.
- Quotes have to be as standard CSV has them, even in a column that isn't used. So `6" snow`, or a
  space outside a quoted cell, fails the block.
- A line ends with LF or CRLF. A CR alone fails the block, unless it's inside a quoted cell, where
  it's just part of that cell.
- A file is refused if it has two `time`, `temp_c` or `block` columns. Other headings may repeat.
- A row of only commas and spaces is skipped. Any other needs a cell for each heading.
- The model takes 0 °C as 273 K, as the published version does.
