# Reviews

## 2027-01-07, at dfe1cb4
One small bug, which fails a block with a message. No wrong total from whole files, and no panic.

**Tried,** on a release build, through the small caller and a Rust caller that isn't committed:
- 5,000 drawn orchards, in both calls, against a separate Python version of the rules and the
  equations. They had spare files, shuffled and repeated rows, gaps of 1 to 13 hours, overlapping
  seasons and odd offsets. Every gap, spare run, verdict and tally matched, and every total to 1e-9.
  That version isn't an outside chill calculator.
- About 130 odd times, temperatures, headings, line ends, dates and paths. Hard and symbolic links,
  a pipe, a folder inside another, files cut short, and 1,000 calls while a file was rewritten.
- 30 years in order, reversed and shuffled, a million tied rows, and 100,000 files, blocks or
  varieties. None took over 2 s.

Below, the offset is 0 unless it's given, and "the full file" has 6.0 °C for every hour from
2026-12-01 00:00 to 2026-12-03 23:00. Mid needs 1.5 portions, in the season of those three days.

### Bug: an empty row above the headings fails the block
- **Input:** the full file, with a line of just `,` above `time,temp_c`, which is how a spreadsheet
  saves an empty first row. A line of one space does the same, and so does such a spare file.
- **Right answer:** days of 0.00, 0.98 and 1.96. NOTES.md says "A row of only commas and spaces is
  skipped". It is below the headings, and a wholly empty line is skipped above them.
- **What it did:** `hill has no total: …/a.csv:1: there's no column named time`.

### For the owner to decide
These follow README.md or NOTES.md, but could hurt a grower. The worst is first.
1. **A file that's cut short can turn unsure into met, with no warning.** Should a last line with no
   line break count?
   - Take the full file without 2026-12-02 00:00 to 09:00, and add a file that ends with
     `2026-12-02 04:00,-9999`. Ten hours are refused, and Mid is unsure at 0.98. Cut that to `-9`,
     and the outage is filled as two gaps, and Mid is met at 2.32 with 0 h missing. A good spare
     reading for that hour doesn't help, since the cut one is a main reading.
   - A cut time does it too, which README.md didn't say. At offset -300, with columns `temp_c,time`
     in UTC, one file has the full file's hours to `6.0,2026-12-02 05:00Z`, and another those from
     16:00Z. Ten hours are refused, and Mid is unsure. Cut off the first file's last `Z`, and that
     reading moves five hours, the outage is filled, and Mid is met at 1.96 with 0 h missing.
2. **An invisible character in the `block` heading turns that check off.** A file headed
   `block,time,temp_c`, whose rows all say `river`, rightly fails when it's listed for hill. Hill
   gets river's 1.96 with no warning if the file starts with two byte-order marks (as after a tool
   adds one to a file that has one), or has a Latin-1 no-break space after `block`. A zero-width
   space there also gets past the check. NOTES.md names only the Latin-1 case.
3. **A copy of another block's file counts for both,** if it has no `block` column. Copying is also
   the obvious way around the refusal of a shared spare logger, which is NOTES.md's open question.
4. **One more missing hour can cost three portions.** After a week at -2 °C, an outage, and 6 °C for
   the rest of that day, the total is 2.99 if the outage is six hours and 0.02 if it's seven. The
   gap is reported, and the verdict is unsure.
5. **Readings almost eight hours apart are bridged.** 00:30 and 08:29 give a filled gap of six.
6. **Rows that end with a lone CR can hide between two ditto marks.** Two readings of 20 °C that
   were hidden that way were filled as 6 °C. It takes a file with mixed line ends.
7. **The small caller passes over other folders in a block's without a word,** even one named
   `Spare`. The hours that they'd have covered are reported as gaps.
