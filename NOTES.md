# Notes

## Open questions for the owner
None.

## Rules that must always hold
1. A gap longer than six hours is never interpolated, and its hours are reported as missing.
2. Every interpolated temperature lies between the two readings it came from.
3. A block's accumulated portions never decrease from one hour to the next.
4. Readings from one block are never used in another block's total, even if that block fails.
5. No hour is counted twice, and none goes missing without my being told.
6. The portions are those of the published dynamic model, so I can compare them with my variety's
   chill requirement.
7. If a block gets a total, each line of its files, other than the headings and empty rows, was read
   as a row of its own. No note can hide a reading from me, however the lines end.
8. A block is told to try again only when one of its own files was replaced, and that never changes
   another block's report.
9. A season's answer doesn't depend on which other seasons I ask for. No reading outside it counts
   toward its totals, except as one end of a filled gap with hours inside it.
10. A variety is called met just when the season's total reaches its requirement, and at the first
    hour that it does. It's never called short while an hour is missing.
11. Rules 1 to 8 also hold in every season. Each hour of a season with data has one temperature or
    is reported missing, never both.
12. A spare reading never takes the place of a main one.
13. An hour is listed as spare just when its temperature is a spare reading.
14. A block with no spare files gets just the totals, gaps and verdicts of its main ones.
15. Empty rows never change a block's totals, wherever they are.

## Other rules that a user would notice
- A reading counts for the nearest hour, and half past goes to the later one. So a file with several
  readings an hour fails as soon as two of them differ. So can an hourly one whose times wander
  either side of half past.
- A gap is its count of whole hours with no reading, after times have gone to the nearest hour. So
  readings at 01:00 and 08:00 leave a gap of six, which is filled, and so do 00:30 and 08:29.
- A time that's only a date means midnight.
- A temperature is rounded to a thousandth of a degree, and an interpolated one toward the earlier
  reading.
- Rows with no reading at the start or the end of a block's record are a refused gap, however short,
  since there's nothing on one side to interpolate from.
- A reading stands for the hour that begins at its time, so one at midnight belongs to the new day.
- Without seasons, every day from a block's first row to its last is listed, even if it has no
  readings. Hours before the first row and after the last aren't counted as missing.
- A block with no rows fails, and doesn't get a total of zero or seasons without data.
- Two paths are the same file if they're spelled alike, or lead to one file by a symbolic or hard
  link. All paths are looked up before any file is read. One that can't be fails its block, even if
  the file could be read a moment later, since it might be another block's.
- For the same reason, a block fails if one of its paths is found to lead to a different file from
  the one first looked up, at any stage of the call. That's a problem of its own kind, which holds
  the path and says to try again. The library doesn't retry. A file that's missing, or can't be
  looked up, opened or read, is unreadable, even if a sync took it away during the call. Adding rows
  to a file doesn't replace it.
- If several of a block's files can't be used, its problem is that of the first, taking its main
  files before its spare ones. A conflict is reported only if every file could be used, and one
  between main rows comes before one between spare rows.
- Headings may be in any case, and any kind of space around a heading or a cell is ignored. A
  block's name has to match exactly.
- Files are read as UTF-8. In another encoding, a block's name with an accent doesn't match, and a
  `time` or `temp_c` heading with a no-break space isn't recognized.
- Spaces aren't visible characters, so `b lock` heads the `block` column too.
- Quotes have to be as standard CSV has them, even in a column that isn't used. So `6" snow`, or a
  space outside a quoted cell, fails the block.
- A line ends with LF or CRLF. A CR alone fails the block, even inside quotes. No other character,
  such as U+2028, is taken for a line break.
- A file is refused if it has two `time`, `temp_c` or `block` columns. Other headings may repeat.
- A row of only commas and spaces is skipped, above the headings or below, and still counts in line
  numbers. So is a first line that also has byte-order marks. Any other row needs a cell for each
  heading. A file with only empty rows fails at line 1, as an empty file does.
- The small caller fails a block that has a `.csv` file whose name isn't UTF-8. If a block's own
  name isn't, it prints no totals at all.
- The model takes 0 °C as 273 K, as the published version does.

### Spare files
- An hour with no reading in the main files takes the spare reading, if there is one, however short
  the outage. It's taken as it is, with no correction for how the two loggers differ.
- Gaps are found after that. A spare reading that was taken is a reading like any other, so it can
  end a gap, split a long one into two that are filled, or give a season data.
- A block's rows are those of all its files, main or spare, so even a blank spare row can lengthen
  its record. It may have only spare rows.
- A main and a spare reading may differ. Two spare rows that differ for one hour fail the block, as
  does a spare file that can't be used, even if no hour needed them.
- Each unbroken run of hours that were taken from spare files is listed once, even if it came from
  several files. A filled hour is in no run. A season lists just the hours inside it, so a spare
  reading outside it isn't listed even if it's one end of a gap that's filled inside.
- A spare file belongs to one block, by rule 4. The call fails if another block lists it too, as
  main or spare, so two blocks can't share a spare logger or use each other's stations as spares.
  One block may list a file as both, and then its readings are main ones.
- The small caller takes spare files from a folder named exactly `spare`. If that can't be listed,
  or is a link that leads nowhere, the block fails. A plain file of that name is ignored.

### Seasons and varieties
- A season runs from 00:00 on its first date through the 23:00 hour of its last, on the orchard's
  clock. It starts from zero, with an empty first stage. Seasons may overlap, repeat and come in any
  order, and the answer follows the order of the blocks, seasons and varieties.
- Whether a gap is filled is decided from all of the block's rows. A filled gap with any hour in the
  season is listed whole, but only its hours inside count.
- A refused gap is listed by just its hours inside the season. Hours before the block's first row or
  after its last are refused too, however few, and an unbroken run of missing hours is one gap.
- A season with no reading in it has no data: no days, gaps or verdicts. A row with no reading isn't
  a reading.
- A variety that isn't met is short if none of the season's hours is missing, and otherwise unsure.
  The total is compared unrounded, and the hour that meets a requirement may be a filled one.
- Each block counts its own varieties' seasons that were met, short, unsure and without data. A
  season that's asked for twice counts twice, and a block that fails has no counts.
- The library doesn't know today's date. Hours of a season that are still to come are missing.
- A bad line or a conflict fails its block, even if it's outside every season.
- The whole call fails, before any path is looked up, if there are no seasons, a season ends before
  it starts or has more than 366 days, a requirement isn't a finite number above zero, or one block
  lists a variety's name twice. Only the first mistake is reported, and seasons are checked first.
- Varieties' names are compared exactly, so `Mid` and `mid` are two varieties.
- The small caller prints no totals if a variety names a block that isn't in the orchard's folder.
