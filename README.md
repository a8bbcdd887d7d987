# Orchard chill accumulator

A library for a grower's Rust app. It reads hourly temperature files for each block of an orchard,
and accumulates chill portions with the two-stage dynamic model (Fishman, Erez and Couvillon, 1987).
For each block it returns the running total by day, the gaps that it filled and the gaps that it
refused. A second call does that for each season, and says when each variety had enough chill. In
both, a spare logger's readings can stand in while a station is down.

## Try it
Build the crate, and run the small caller in hosts/rust on the files in sample/, which has a folder
for each block. -480 is the orchard's standard time, in minutes from UTC.

    stet release chill.stet --lib rust -o dist/rust
    cargo run --quiet --manifest-path hosts/rust/Cargo.toml -- sample -480

```text
hill
  2026-12-01   0.00
  2026-12-02   1.31
  2026-12-03   1.31
  2026-12-04   2.54
  filled 3 h from 2026-12-02 07:00, between 4.500 and 9.300 °C
river
  2026-12-01   0.00
  2026-12-02   1.08  (6 h missing)
  2026-12-03   1.08  (4 h missing)
  2026-12-04   1.84
  refused 10 h from 2026-12-02 18:00
```

To count by season, give each season's first and last dates. A variety needs its block, its name and
its requirement in portions.

    cargo run --quiet --manifest-path hosts/rust/Cargo.toml -- sample -480 \
      --season 2026-12-01 2026-12-04 --season 2025-12-01 2025-12-04 \
      --variety hill Mid 1.5 --variety hill Late 3 --variety river Late 3

```text
hill, 2026-12-01 to 2026-12-04
  2026-12-01   0.00
  2026-12-02   1.31
  2026-12-03   1.31
  2026-12-04   2.54
  filled 3 h from 2026-12-02 07:00, between 4.500 and 9.300 °C
  Mid: met at 2026-12-04 04:00, with 0 h missing before it
  Late: short by 0.46
hill, 2025-12-01 to 2025-12-04
  no data
hill, all seasons
  Mid: 1 met, 0 short, 0 unsure, 1 without data
  Late: 0 met, 1 short, 0 unsure, 1 without data
river, 2026-12-01 to 2026-12-04
  2026-12-01   0.00
  2026-12-02   1.08  (6 h missing)
  2026-12-03   1.08  (4 h missing)
  2026-12-04   1.84
  refused 10 h from 2026-12-02 18:00
  Late: unsure, with 1.16 still needed and 10 h missing
river, 2025-12-01 to 2025-12-04
  no data
river, all seasons
  Late: 0 met, 0 short, 1 unsure, 1 without data
```

## Call it
Add `stet_chill = { path = "dist/rust" }` to your dependencies.

```rust
use stet_chill::{accumulate, stet, Block, Outcome, Problem};

async fn show_chill() -> Result<(), Box<dyn std::error::Error>> {
    let orchard = [Block {
        name: "hill".into(),
        files: vec!["sample/hill/station.csv".into()],
        spare_files: vec![],
    }];
    for report in accumulate(&orchard, -480).await? {
        match report.outcome {
            Outcome::Counted(chill) => {
                for day in &chill.days {
                    println!("{} {} {:.2}", report.block, day.date, day.portions);
                }
                println!("{} gaps filled, {} refused", chill.filled.len(), chill.refused.len());
            }
            Outcome::Failed(Problem::Replaced { path }) => {
                eprintln!("{}: call again once {path} has been synced", report.block)
            }
            Outcome::Failed(problem) => eprintln!("{}: {problem}", report.block),
        }
    }
    Ok(())
}

fn main() -> Result<(), Box<dyn std::error::Error>> {
    stet::block_on(show_chill()) // Or await it on any executor.
}
```

A file that can't be used fails its own block, with the path and line, and the other blocks still
get totals. The whole call fails if two blocks have the same name or list the same file. The call
works on your thread, and hands it back between files. Dropping the future cancels it.

Only the files that you list are checked for sharing, so list even a block that you know will fail.
The small caller checks every station file that it can find, whatever else is wrong with its block.
If one is shared, it prints no totals, names both blocks and exits with 1.

If a path comes to lead to a different file while the call waits to read it, its block fails with
`Problem::Replaced`, which holds the path. The library doesn't retry, so call again when your sync
has ended. A file that's missing, or can't be looked up, opened or read, is `Problem::Unreadable`.

## Count by season
`accumulate_by_season` reads the same files, and starts each season from zero. A season runs from
00:00 on its first date through the 23:00 hour of its last, so in midwinter, end it yesterday.
Seasons may overlap, repeat and come in any order.

```rust
use stet_chill::{accumulate_by_season, Block, HistoryOutcome, Planting, Season, SeasonOutcome};
use stet_chill::{TimeDate, Variety, Verdict};

async fn show_winters() -> Result<(), Box<dyn std::error::Error>> {
    let orchard = [Planting {
        block: Block {
            name: "hill".into(),
            files: vec!["sample/hill/station.csv".into()],
            spare_files: vec![],
        },
        varieties: vec![Variety { name: "Mid".into(), requirement: 1.5 }],
    }];
    let winters = [2025, 2026].map(|year| Season {
        first: TimeDate { year, month: 9, day: 1 },
        last: TimeDate { year: year + 1, month: 2, day: 28 },
    });
    for report in accumulate_by_season(&orchard, -480, &winters).await? {
        let history = match report.outcome {
            HistoryOutcome::Counted(history) => history,
            HistoryOutcome::Failed(problem) => {
                eprintln!("{}: {problem}", report.block);
                continue;
            }
        };
        for winter in history.seasons {
            let SeasonOutcome::Counted { varieties, .. } = winter.outcome else {
                println!("{} {}: no data", report.block, winter.season);
                continue;
            };
            for judged in varieties {
                print!("{} {}: {} ", report.block, winter.season, judged.variety);
                match judged.verdict {
                    Verdict::Met { hour, .. } => println!("was met at {hour}"),
                    Verdict::Short { still_needed } => println!("is {still_needed:.2} short"),
                    Verdict::Unsure { missing_hours, .. } => println!("lacks {missing_hours} h"),
                }
            }
        }
        for tally in history.tallies {
            println!("{} was met in {} of {}", tally.variety, tally.met, winters.len());
        }
    }
    Ok(())
}
```

A season with no reading in it is `NoData`, and has no total. Any other has a `chill` with its days
and gaps, and a verdict for each variety.

| Verdict | When | What it holds |
|-|-|-|
| `Met` | The unrounded total reached the requirement. | The first hour that it did, and the hours missing before that |
| `Short` | It didn't, and no hour is missing. | The portions still needed |
| `Unsure` | It didn't, and some hour is missing. | The portions still needed, and the hours missing |

Whether a gap is filled is decided from all of the block's rows. A filled gap at a season's edge is
listed whole, and a refused one by its hours inside. Hours before the block's first row or after its
last are refused too.

Whatever fails a block or a call without seasons does so here, even if it's outside every season.
The call also fails with a `BadRequest`, before any file is read, if there are no seasons, a season
ends before it starts or has more than 366 days, a requirement isn't a finite number above zero, or
one block lists a variety twice.

## Use a spare logger
In either call, a block may list `spare_files`, which have the same form as its main ones. An hour
with no main reading takes the spare reading, if there is one, however short the outage. Gaps are
filled or refused after that. A spare reading never replaces a main one, and the two may differ.

The small caller takes them from a folder named `spare` inside the block's folder. Here's river from
above, with a spare logger that has nine of its ten missing hours.

    cargo run --quiet --manifest-path hosts/rust/Cargo.toml -- sample-with-spare -480

```text
river
  2026-12-01   0.00
  2026-12-02   1.08
  2026-12-03   2.08
  2026-12-04   3.09
  spare 5 h from 2026-12-02 18:00
  spare 4 h from 2026-12-03 00:00
  filled 1 h from 2026-12-02 23:00, between 5.100 and 2.900 °C
```

In your app, `chill.spare` has each unbroken run of hours that were taken, in order of time. A
season lists just the hours inside it.

```rust
use stet_chill::{accumulate, Block, Outcome};

async fn show_spare_hours() -> Result<(), Box<dyn std::error::Error>> {
    let path = |name| format!("sample-with-spare/river/{name}");
    let orchard = [Block {
        name: "river".into(),
        files: vec![path("before-outage.csv"), path("after-outage.csv")],
        spare_files: vec![path("spare/shed.csv")],
    }];
    for report in accumulate(&orchard, -480).await? {
        match report.outcome {
            Outcome::Counted(chill) => {
                for run in &chill.spare {
                    println!("{} took {} h from {}", report.block, run.hours, run.first);
                }
            }
            Outcome::Failed(problem) => eprintln!("{}: {problem}", report.block),
        }
    }
    Ok(())
}
```

A block runs from the first row to the last of all its files, and may have only spare rows. A spare
file that can't be used fails its block, even if no hour needed it, and so do two spare rows that
differ for one hour. Like any file, a spare one can't be listed for two blocks.

## Station files
A file is CSV with a row of headings. Empty rows are skipped wherever they are, and other columns
than these are ignored.

| Column | What it holds |
|-|-|
| `time` | An ISO 8601 time, such as `2026-12-01 05:00` or `2026-12-01T13:00Z`. With no offset, it's the orchard's standard time, so a station that follows daylight saving has to write its offset. |
| `temp_c` | Degrees Celsius, from -90 to 60. An empty cell, `NA`, `N/A`, `NaN`, `-999` or `-9999` means no reading. |
| `block` | Optional. If it's there, every row has to name the block that the file is listed for. |

A heading is the `block` column if its visible ASCII characters spell `block`, in any case.
Everything else in it is ignored, even bytes that aren't UTF-8.

**A row is one line.** A quote that isn't closed on the line where it opens fails the block, and the
failure names the file and that line. That holds in every column, used or not, and in the headings.
So a note of several lines is refused, and so is a bare ditto mark (`"`), which CSV writes as `""""`.
A line ends with LF or CRLF. A CR with no LF after it fails the block at its line, even in quotes.

A block's files and rows may be in any order and may overlap, if they agree. Two main rows that
differ for one hour fail the block, and so do two spare ones. To compare two stations, give each a
block of its own.

A run of up to six hours with no reading is filled along a straight line. A longer one is refused,
and adds no chill.

## Limits
- **A refused gap usually leaves the total a little low.** Banked portions stay, but the model's
  first stage starts again, since carrying it over would be a way of bridging the gap. That costs
  about one portion in mild weather, and several after long frost: a gap of seven hours costs 3
  after a week at -2 °C, and 8 after a month at -10 °C.
- **`accumulate` counts from a block's first row to its last.** To compare a total with a variety's
  requirement, count by season.
- **A copy of another block's file isn't looked for,** and counts for both blocks. To guard against
  that, give your files a `block` column. Another spelling, such as `block_id`, guards nothing.
- **A file that can't be found can't be checked for sharing.** If a folder can't be listed, the
  small caller fails its block, but doesn't know what files are in it. Another block that links to
  one of them then counts it as its own, and only a `block` column stops that. The same goes for a
  path that can't be looked up, and on Windows for a hard link to a file whose name isn't Unicode.
- **A time that gives only its hour can't have a numeric offset,** of either sign, since `05-00`
  would otherwise be read as UTC. Write `05:00-08:00` and not `05-08`. `13Z` is still read.
- **`05:00-06:00` is a time with an offset, and never a span.** It means 11:00 UTC, so a file that
  labels its hours that way is misread, with no warning.
- **A file that's cut short within its last cell can give one wrong reading,** with no warning,
  since a last line with no line break counts. 12.5 could be read as 1, or -9999 as -9, and a time
  that loses its offset goes to another hour. That reading can split a long gap into two that are
  filled, and so change a verdict.

## What's proved, and what's tested
The rules from "Gaps" to "Calling again" are proved for every input. Both calls read files, fill
gaps and keep blocks apart in the same way. The rules depend on three things that are only tested:
- **That the portions are the right numbers.** The proofs say which temperatures are counted and
  that the total never falls, but not how much an hour adds. So a verdict is proved to agree with
  the total, and the total itself is tested.
- **That a file's text is read correctly.** The proofs start from the rows that were found in it.
- **That a block with good files gets a total.** Most of the rules are about a block that does.

Unless a rule tells main from spare, a block's files include its spare ones, and its readings
include the spare ones that were taken.

**Gaps**
- An interpolated temperature is in a gap of at most six hours. It lies between the readings on
  either side, and within a thousandth of a degree of the straight line that joins them.
- A gap is counted in whole hours, after each time has gone to the nearest hour. So the readings
  around a filled gap can be almost eight hours apart.
- Each gap between two readings is listed once, with its first hour and its length: as filled if
  it's six hours or less, and otherwise as refused. A filled gap shows the temperatures that were
  used.
- Each hour from a block's first row to its last has one temperature or is in one refused gap, and
  never both. That includes blank rows at either end.

**From the files to the days**
- A block gets a total only if every one of its files was read.
- The rows of all its main files are joined, and so are those of all its spare ones. Joining neither
  drops a reading nor makes one up, and fails just when two readings differ for one hour.
- Every time goes to the nearest hour on the orchard's clock, by the offset that the app passed.
- Every day from the first row to the last is listed, as is every day of a season with data. Each
  has its date, its missing hours and the running total at its end.
- The model is run once for each temperature that counts, in order of time.
- The total never falls, from one hour to the next or one day to the next. This relies on two checks
  of the model's arithmetic, which run on every call and would stop it if they failed. A test tries
  them at every possible temperature.

**Spare files**
- Before gaps are filled, each hour has its main reading, or else its spare one if there is one. So
  a spare reading never takes the place of a main one.
- A block runs from the first row to the last of all its files, main or spare.
- An hour is listed as spare just when its temperature is a spare reading. A season lists just those
  inside it. The runs are in order of time, and an unbroken run is listed as one.
- A block with no spare rows is counted from its main files alone.

**Seasons**
- A season's answer depends only on the block's rows, that season and the block's varieties. The
  answers follow the order of the blocks, seasons and varieties.
- A season's totals come from just the temperatures of its own hours, once gaps have been filled
  from all of the block's rows.
- A season lists a filled gap just when some hour of it is inside, and then lists the whole gap.
- Each hour of a season with data has one temperature or is in one refused gap, and never both. The
  refused gaps lie inside the season, and an unbroken run of missing hours is one gap.
- A season has no data just when it has no reading.
- A call fails with `BadRequest` just for the mistakes listed above, and before it touches any file.

**Varieties**
- A variety is met just when the total of the season's last day reaches its requirement. The hour
  that's given is the first whose total does, and the count of missing hours before it is exact.
- Otherwise it's short if no hour is missing, and unsure if any is. The portions still needed are
  the requirement less the total, and the missing hours are those of the refused gaps.
- Each variety's tally counts its own verdicts, and the seasons without data.

**Keeping blocks apart**
- A block's total comes only from the files that are listed for it. That each path reaches the
  operating system as it was written is only tested.
- A call gives no reports if two blocks have the same name or list the same path. Nor do two blocks
  both get totals if their paths lead to one file. Blocks with different names and files pass this
  check.
- Every block's files go through that check, even those of a block that fails. A path that couldn't
  be looked up, or was found to be replaced before the check, is compared only by its spelling.
- A file is read only if it's still the one that the call first found at its path. So a file
  that's moved or linked during the call can't count for two blocks.
- Files are told apart by their device and inode numbers, and not by what's in them. A copy of
  another block's file isn't noticed, unless it has a `block` column. Nor is a new file that takes
  over both the path and the inode of one that's removed during the call.

**Calling again**
- A block fails with `Replaced` only for one of its own paths, and only if the call found a file
  there that it hadn't found at first. So a file that stays missing never gets it.

**Only tested**
- Splitting a file into rows and cells, finding its columns, skipping empty rows, reading a time and
  a temperature from each row, and refusing a row that names another block. Generated files have
  invisible characters anywhere in the `block` heading, and empty rows anywhere.
- Which times are refused, including an hour alone with a numeric offset.
- That each line is a row of its own, so that no note hides a reading. Generated files have quotes
  in the headings and the rows, and any mix of LF, CRLF and CR. They have to give every row or fail
  at the first line that's wrong.
- Turning a count of hours into the date and time shown for a gap, a spare run or a verdict.
- The value of each hour's total, that a season starts from zero with an empty first stage, and that
  the first stage starts again after a refused gap. Generated orchards are written to files, and
  their reports and seasons are compared with a plain version of the published equations, but not
  with another chill calculator.
- That a file that's found to be replaced is always reported as `Replaced`, and changes no other
  block's report.
- The wording of a failure, and the file, line, season or variety that it names. That a block fails
  with the same problem in both calls, and which it gets if it has several.
- The Rust caller and its `spare` folder, real files and links, awaiting and canceling, calls on
  several threads, and what's reported when the disk fails.
- That the small caller checks a faulty block's files for sharing. It's run on combinations of two
  blocks' faults, with hard and symbolic links, on Unix only.

A hundred blocks with 30 years of hours each (530 MB) took 4 to 7 seconds. Asking for 30
winters and five varieties from such files takes about 2% more work. With a spare file as long for
each block, a call took about twice the time.
