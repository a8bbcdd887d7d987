# Reviews

## 2027-01-07, at dfe1cb4
One small bug, which fails a block with a message. No wrong total from whole files, and no panic.

**Tried,** on a release build, through the small caller and a Rust caller that isn't committed:
- 5,000 drawn orchards, in both calls, against a separate Python version of the rules and the
  equations. They had spare files, shuffled and repeated rows, gaps of 1 to 13 hours, overlapping
  seasons and odd offsets. Every gap, spare run, verdict and tally matched, and every total to 1e-9.
  That version isn't an outside chill calculator.
- About 130 odd times, temperatures, headings, line ends, dates and paths. Hard and symbolic links,
  a pipe, a folder inside another, files cut short, and 1,000 calls while a file was rewritten.
- 30 years in order, reversed and shuffled, a million tied rows, and 100,000 files, blocks or
  varieties. None took over 2 s.

Below, the offset is 0 unless it's given, and "the full file" has 6.0 °C for every hour from
2026-12-01 00:00 to 2026-12-03 23:00. Mid needs 1.5 portions, in the season of those three days.

### Bug: an empty row above the headings fails the block
- **Input:** the full file, with a line of just `,` above `time,temp_c`, which is how a spreadsheet
  saves an empty first row. A line of one space does the same, and so does such a spare file.
- **Right answer:** days of 0.00, 0.98 and 1.96. NOTES.md says "A row of only commas and spaces is
  skipped". It is below the headings, and a wholly empty line is skipped above them.
- **What it did:** `hill has no total: …/a.csv:1: there's no column named time`.

### For the owner to decide
These follow README.md or NOTES.md, but could hurt a grower. The worst is first.
1. **A file that's cut short can turn unsure into met, with no warning.** Should a last line with no
   line break count?
   - Take the full file without 2026-12-02 00:00 to 09:00, and add a file that ends with
     `2026-12-02 04:00,-9999`. Ten hours are refused, and Mid is unsure at 0.98. Cut that to `-9`,
     and the outage is filled as two gaps, and Mid is met at 2.32 with 0 h missing. A good spare
     reading for that hour doesn't help, since the cut one is a main reading.
   - A cut time does it too, which README.md didn't say. At offset -300, with columns `temp_c,time`
     in UTC, one file has the full file's hours to `6.0,2026-12-02 05:00Z`, and another those from
     16:00Z. Ten hours are refused, and Mid is unsure. Cut off the first file's last `Z`, and that
     reading moves five hours, the outage is filled, and Mid is met at 1.96 with 0 h missing.
2. **An invisible character in the `block` heading turns that check off.** A file headed
   `block,time,temp_c`, whose rows all say `river`, rightly fails when it's listed for hill. Hill
   gets river's 1.96 with no warning if the file starts with two byte-order marks (as after a tool
   adds one to a file that has one), or has a Latin-1 no-break space after `block`. A zero-width
   space there also gets past the check. NOTES.md names only the Latin-1 case.
3. **A copy of another block's file counts for both,** if it has no `block` column. Copying is also
   the obvious way around the refusal of a shared spare logger, which is NOTES.md's open question.
4. **One more missing hour can cost three portions.** After a week at -2 °C, an outage, and 6 °C for
   the rest of that day, the total is 2.99 if the outage is six hours and 0.02 if it's seven. The
   gap is reported, and the verdict is unsure.
5. **Readings almost eight hours apart are bridged.** 00:30 and 08:29 give a filled gap of six.
6. **Rows that end with a lone CR can hide between two ditto marks.** Two readings of 20 °C that
   were hidden that way were filled as 6 °C. It takes a file with mixed line ends.
7. **The small caller passes over other folders in a block's without a word,** even one named
   `Spare`. The hours that they'd have covered are reported as gaps.

## 2027-01-07, a second review, at 2af7cad
One more bug, in the small caller, which takes two mistakes at once. None new in the library, and no
panic. The code hasn't changed since the review above, so its bug and its seven gaps are still open.

**Tried,** on a release build, through the small caller and a Rust caller that isn't committed:
- Awaiting: 3,000 calls at once on four threads, a new thread for every poll, 2,000 calls dropped
  after up to 24 polls, pauses of 25 s, and a thread with a 16 KB stack. Every answer matched that
  of a call alone. Dropped and repeated calls leaked no memory or open files.
- Limits on memory and on open files, and offsets, dates and requirements that are out of range.
  Each gave an error or failed its block, and none gave a wrong total.
- About 55 times, mostly near misses of ISO 8601, and 20 spellings of a path, such as `..` after a
  link. Files that were joined, padded with NULs, empty or in UTF-16, and the line that's named.
- The small caller's folders: hidden, misplaced, linked and not UTF-8, and two faults together.
- A 30-year file while it was added to or rewritten, 20,000 columns, and 1,000 overlapping seasons.

The offset, the full file and Mid are as above. "The broken file" is the full one without the ten
rows from 2026-12-02 00:00 to 09:00.

### Bug: the small caller counts river's readings for hill, if river has a fault of its own
- **Input:** `o/hill/a.csv` is the broken file, and `o/river/a.csv` is the full one. `o/hill/spare`
  is a link to `../river`, and `o/river/spare` is a link that leads nowhere, as to a card that's
  been taken out. Run `chill-report o 0 --season 2026-12-01 2026-12-03 --variety hill Mid 1.5`.
- **Right answer:** no total for hill from river's file. SPEC.md says "Readings from one block are
  never used in another block's total", and NOTES.md that the call fails if two blocks list a file.
  Without river's dead link, it does: `o/river/a.csv is listed for both hill and river`. From its
  own file alone, hill has 0.98 and Mid is unsure.
- **What it did:** it gave hill 1.96, `spare 10 h from 2026-12-02 00:00`, and `Mid: met at
  2026-12-03 08:00, with 0 h missing before it`. It exited with 1, but its only complaint was
  `river has no total: o/river/spare: No such file or directory`. Without seasons it gives 1.96 too.
- **Another way in,** with no spare folders: `o/hill/b.csv` is a hard link to river's file, and
  river also has a `.csv` file whose name isn't UTF-8. Hill gets 1.96, with no spare hours or gaps.

### For the owner to decide
These follow README.md or NOTES.md, but could hurt a grower. The worst is first.

8. **A broken sensor or the wrong unit gives a firm verdict, with no warning.** Any number from -90
   to 60 is a reading, and a winter in Fahrenheit can fit in that range.
   - The broken file, with a spare that says 42.8 (6 °C in °F) for all 72 hours, makes Mid short by
     0.54. With no spare it's unsure, and with the spare in °C it's met.
   - A main sensor that's stuck at -40 from 2026-12-02 makes Mid short by 1.50, though the full file
     is its spare. With `NA` in those rows, it's met.
9. **A sync that rewrites a file in place isn't `Replaced`, and the total stops early.** While a
   30-year file was being rewritten over and over, only 6 of 25 runs gave its 9170.70. At least 10
   gave less with no failure, one of them 348.85. Without seasons, the only sign is the last day's
   date.
10. **A time written with a dash, as `2026-12-01 05-00`, is taken as UTC,** since `-00` is read as
    an offset. At offset -480, the full file written that way moves eight hours earlier, and starts
    on 2026-11-30. `05-30` is refused, but hourly rows never show that. An hour's span, such as
    `05:00-06:00`, is also read as a time and an offset, and goes to 11:00 at offset 0.
11. **One blank row with a placeholder date costs about 60 MB a block,** without seasons. With
    `0001-01-01T00:00:00,` added to the full file, every day since the year 1 is listed. A hundred
    such blocks took the small caller 27 s and 5.8 GB. By season they took under 0.1 s.
12. **The small caller trips over stray names,** though it says so. A Mac's hidden `._a.csv` fails
    its block, a `.git` folder is a block that fails, and one block folder whose name isn't UTF-8
    stops every block's total.
13. **A near miss prints as `short by 0.00`.** The full file shows a total of 1.96, and a variety
    that needs 1.96 gets that line, since the total is compared unrounded.
