# Orchard chill accumulator

Fruit trees need enough winter chill to bloom evenly. This library tells a grower's Rust app how
much each block of an orchard has had, and whether that's enough for each of its varieties.

It reads the hourly temperature files of each block's weather station, and adds up chill portions
with the two-stage dynamic model (Fishman, Erez and Couvillon, 1987). It returns the running total
by day, the short gaps that it filled and the long ones that it refused. A spare logger's readings
can stand in while a station is down.

## Count a winter and judge a variety
Build the crate, and run the small caller in hosts/rust on sample/, which has a folder for each
block. -480 is the orchard's standard time, in minutes from UTC. A season is given by its first and
last dates, and a variety by its block, its name and the portions that it needs.

    stet release chill.stet --lib rust -o dist/rust
    cargo run --quiet --manifest-path hosts/rust/Cargo.toml -- sample -480 \
      --season 2026-12-01 2026-12-04 --variety hill Mid 1.5 --variety river Late 3

```text
hill, 2026-12-01 to 2026-12-04
  2026-12-01   0.00
  2026-12-02   1.31
  2026-12-03   1.31
  2026-12-04   2.54
  filled 3 h from 2026-12-02 07:00, between 4.500 and 9.300 °C
  Mid: met at 2026-12-04 04:00, with 0 h missing before it
hill, all seasons
  Mid: 1 met, 0 short, 0 unsure, 0 without data
river, 2026-12-01 to 2026-12-04
  2026-12-01   0.00
  2026-12-02   1.08  (6 h missing)
  2026-12-03   1.08  (4 h missing)
  2026-12-04   1.84
  refused 10 h from 2026-12-02 18:00
  Late: unsure, with 1.16 still needed and 10 h missing
river, all seasons
  Late: 0 met, 0 short, 1 unsure, 0 without data
```

A variety is **met** at the first hour whose unrounded total reaches its requirement. If that never
happens, it's **short** when no hour is missing, and **unsure** when any is.

To do the same in your app, add `stet_chill = { path = "dist/rust" }` to its dependencies. Run from
this folder, the program below prints `hill: Mid was met at 2026-12-04 04:00`.

```rust
use stet_chill::{accumulate_by_season, stet, Block, HistoryOutcome, Planting, Season};
use stet_chill::{SeasonOutcome, TimeDate, Variety, Verdict};

async fn judge_winter() -> Result<(), Box<dyn std::error::Error>> {
    let orchard = [Planting {
        block: Block {
            name: "hill".into(),
            files: vec!["sample/hill/station.csv".into()],
            spare_files: vec![],
        },
        varieties: vec![Variety { name: "Mid".into(), requirement: 1.5 }],
    }];
    let winter = Season {
        first: TimeDate { year: 2026, month: 9, day: 1 },
        last: TimeDate { year: 2027, month: 2, day: 28 },
    };
    for report in accumulate_by_season(&orchard, -480, &[winter]).await? {
        let history = match report.outcome {
            HistoryOutcome::Counted(history) => history,
            HistoryOutcome::Failed(problem) => {
                eprintln!("{}: {problem}", report.block);
                continue;
            }
        };
        let SeasonOutcome::Counted { varieties, .. } = &history.seasons[0].outcome else {
            println!("{}: no data", report.block);
            continue;
        };
        for judged in varieties {
            print!("{}: {} ", report.block, judged.variety);
            match &judged.verdict {
                Verdict::Met { hour, .. } => println!("was met at {hour}"),
                Verdict::Short { still_needed } => println!("is {still_needed:.2} short"),
                Verdict::Unsure { missing_hours, .. } => println!("lacks {missing_hours} h"),
            }
        }
    }
    Ok(())
}

fn main() -> Result<(), Box<dyn std::error::Error>> {
    stet::block_on(judge_winter()) // Or await it on any executor.
}
```

A counted season also has a `chill`, with its `days`, its `filled` and `refused` gaps and its
`spare` hours. The other call, `accumulate(&blocks, -480)`, gives just a `chill` for each block,
with every day from its first row to its last. The small caller uses it if you give no season or
variety, and hosts/rust/src/main.rs shows both calls.

A call works on your thread, and hands it back between files. Dropping the future cancels it. A
hundred blocks with 30 years of hours each (530 MB) take 4 to 8 seconds, with seasons or without,
and about twice that if each has a spare file as long.

## Station files
A file is CSV with a row of headings. Empty rows are skipped wherever they are, and other columns
than these are ignored.

| Column | What it holds |
|-|-|
| `time` | An ISO 8601 time, such as `2026-12-01 05:00` or `2026-12-01T13:00Z`, which counts for the nearest hour. With no offset, it's the orchard's standard time, so a station that follows daylight saving has to write its offset. |
| `temp_c` | Degrees Celsius, from -90 to 60. An empty cell, `NA`, `N/A`, `NaN`, `-999` or `-9999` means no reading. |
| `block` | The block's name. This column is optional, and is described under "Shared files". |

A row is one line, which ends with LF or CRLF and nothing else. A CR with no LF after it fails the
block, even in quotes. So does a quote that isn't closed on its own line, in any column or heading.
That rules out a note of several lines, and a bare ditto mark (`"`), which CSV writes as `""""`.

A block's files and rows may be in any order and may overlap, if they agree. Two main rows that
differ for one hour fail the block, and so do two spare ones. To compare two stations, give each a
block of its own.

## How chill is counted
**Spare loggers.** A block may list `spare_files`, which have the same form as its main ones. An
hour with no main reading takes the spare one, if there is one, however short the outage. A spare
reading never replaces a main one, and the two may differ. Each unbroken run of hours that were
taken is listed once. A block runs from the first row to the last of all its files, and may have
only spare rows. The small caller takes these files from a folder named `spare` inside the block's,
as in sample-with-spare/.

**Gaps.** After that, a run of up to six hours with no reading is filled along a straight line. A
longer one is refused, and adds no chill. A gap is counted once each time has gone to the nearest
hour, so the readings around a filled one can be almost eight hours apart.

**Seasons.** Each season starts from zero, and runs from 00:00 on its first date through the 23:00
hour of its last. Hours that are still to come are missing, so in midwinter, end it yesterday.
Seasons may overlap, repeat and come in any order, and the answers follow the order of your blocks,
seasons and varieties. A season with no reading is `NoData`, and has no total or verdicts. Each
variety also gets a tally of its seasons that were met, short, unsure and without data.

Whether a gap is filled is decided from all of the block's rows. A season lists a filled gap at its
edge whole, but a refused gap or a spare run only by its hours inside. Its hours before the block's
first row or after the last are refused, however few they are.

## When something fails
A file that can't be used fails its own block, with the path and any line, and the other blocks
still get totals. That's so even if the fault is outside every season, or is in a spare file that no
hour needed. A file that's missing, or can't be looked up, opened or read, is `Problem::Unreadable`.
If a path comes to lead to a different file during the call, that's `Problem::Replaced`. The library
doesn't retry, so call again when your sync has ended.

The whole call fails with a `BadRequest`, before any file is touched, if there are no seasons, a
season ends before it starts or has more than 366 days, a requirement isn't a finite number above
zero, or one block lists a variety twice.

## Shared files
One block's readings must never count for another. So the whole call fails with a `Mixup` if two
blocks have the same name, or list the same file as either main or spare. Two paths are the same
file if they're spelled alike, or lead to one file by a symbolic or hard link.

Only the files that you list are checked, so list even a block that you know will fail. The small
caller checks every station file that it can find, whatever else is wrong with its block. If one is
shared, it prints no totals, names both blocks and exits with 1.

Files are told apart by their device and inode numbers, so the check has these limits:
- A copy of another block's file isn't noticed, and counts for both. Nor is a new file that takes
  over both the path and the inode of one that's removed during the call.
- A path that can't be looked up, or is found to be replaced before the check, fails its block and
  is compared only by its spelling. A folder that the small caller can't list fails its block too,
  and its files aren't compared at all. Another block that links to such a file counts it as its
  own. On Windows, the same goes for a hard link to a file whose name isn't Unicode.

To guard against these, give your files a `block` column. Every row then has to name the block that
the file is listed for. A heading is that column if its visible ASCII characters spell `block`, in
any case, whatever other bytes it has. Another spelling, such as `block_id`, guards nothing.

## Other limits
- **A stuck sensor isn't noticed, and nor is Fahrenheit that's within range.** Either can give a
  firm verdict.
- **A refused gap usually leaves the total a little low.** Banked portions stay, but the model's
  first stage starts again, since carrying it over would be a way of bridging the gap. That costs
  about one portion in mild weather, and several after long frost: a gap of seven hours costs 3
  after a week at -2 °C, and 8 after a month at -10 °C.
- **A file that's cut short within its last cell can give one wrong reading,** with no warning,
  since a last line with no line break counts. 12.5 could be read as 1, or -9999 as -9, and a time
  that loses its offset goes to another hour. That reading can split a long gap into two that are
  filled, and so change a verdict.
- **A file that's rewritten in place can be read half written,** and isn't reported as replaced.
- **A time that gives only its hour can't have a numeric offset,** of either sign, since `05-00`
  would otherwise be read as UTC. Write `05:00-08:00` and not `05-08`. `13Z` is read.
- **`05:00-06:00` is a time with an offset, and never a span.** It means 11:00 UTC, so a file that
  labels its hours that way is misread, with no warning.
- **Without seasons, a block is counted from its first row to its last.** So count by season to
  compare a total with a requirement. One row with a placeholder date, such as the year 1, lists
  every day since.
- **The small caller takes every folder for a block,** even `.git`, and every `.csv` file in it,
  even a hidden one. It passes over any inner folder but `spare`.
- **A near miss can print as `short by 0.00`,** since the total is compared unrounded.

## What's proved, and what's only tested
These are proved for every input, starting from the rows that were found in a block's files:
- A block gets a total only if all of its files were read, and only from those files. Two blocks
  with one name or one path get no reports, and two whose paths were found to lead to one file
  don't both get totals. A block is told to try again only if a different file was found at one of
  its own paths.
- Each time goes to the nearest hour on the orchard's clock. Joining files neither drops a reading
  nor makes one up. A spare reading is taken, and listed, just where there's no main one.
- Only a gap of up to six hours is filled, along the straight line between its readings, to a
  thousandth of a degree. Every gap is reported, and each hour has one temperature or is missing,
  never both.
- Every day is listed, with its missing hours and the total at its end. The total never falls. That
  rests on two checks of the model's arithmetic, which run on every call.
- A season's totals come from the temperatures of its own hours, whatever other seasons are asked
  for. Each verdict and tally agrees with those totals and the missing hours.
- A call fails with `BadRequest` just for the mistakes above, and before it touches a file.

These are only tested:
- The portions are the right numbers, and the model starts afresh in each season and after each
  refused gap. Generated orchards are compared with a plain version of the published equations, but
  not with another chill calculator.
- A file's text is read correctly, including its quotes, line ends, times and `block` column, and
  an hour is shown as the right date and time.
- A block with good files gets a total, and one with a bad or replaced file gets the right problem,
  in the right words, without changing another block's report.
- Real paths, links and failing disks behave as described, and so do awaiting, canceling and calls
  on several threads.
- The small caller does what this page says. It's tested on Unix only.

`stet prove --thorough` runs the proofs, and `stet test --thorough --scripts` runs the tests.
