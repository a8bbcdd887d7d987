# Orchard chill accumulator

A library for a grower's Rust app. It reads hourly temperature files for each block of an orchard,
and accumulates chill portions with the two-stage dynamic model (Fishman, Erez and Couvillon, 1987).
For each block it returns the running total by day, the gaps that it filled and the gaps that it
refused.

## Try it
Build the crate, and run the small caller in hosts/rust on the files in sample/, which has a folder
for each block. -480 is the orchard's standard time, in minutes from UTC.

    stet release chill.stet --lib rust -o dist/rust
    cargo run --quiet --manifest-path hosts/rust/Cargo.toml -- sample -480

```text
hill
  2026-12-01   0.00
  2026-12-02   1.31
  2026-12-03   1.31
  2026-12-04   2.54
  filled 3 h from 2026-12-02 07:00, between 4.500 and 9.300 °C
river
  2026-12-01   0.00
  2026-12-02   1.08  (6 h missing)
  2026-12-03   1.08  (4 h missing)
  2026-12-04   1.84
  refused 10 h from 2026-12-02 18:00
```

## Call it
Add `stet_chill = { path = "dist/rust" }` to your dependencies.

```rust
use stet_chill::{accumulate, stet, Block, Outcome};

async fn show_chill() -> Result<(), Box<dyn std::error::Error>> {
    let orchard = [Block { name: "hill".into(), files: vec!["sample/hill/station.csv".into()] }];
    for report in accumulate(&orchard, -480).await? {
        match report.outcome {
            Outcome::Counted(chill) => {
                for day in &chill.days {
                    println!("{} {} {:.2}", report.block, day.date, day.portions);
                }
                println!("{} gaps filled, {} refused", chill.filled.len(), chill.refused.len());
            }
            Outcome::Failed(problem) => eprintln!("{}: {problem}", report.block),
        }
    }
    Ok(())
}

fn main() -> Result<(), Box<dyn std::error::Error>> {
    stet::block_on(show_chill()) // Or await it on any executor.
}
```

A file that can't be used fails its own block, with the path and line, and the other blocks still
get totals. The whole call fails if two blocks have the same name or list the same file. The call
works on your thread, and hands it back between files. Dropping the future cancels it.

## Station files
A file is CSV with a row of headings. Other columns than these are ignored.

| Column | What it holds |
|-|-|
| `time` | An ISO 8601 time, such as `2026-12-01 05:00` or `2026-12-01T13:00Z`. With no offset, it's the orchard's standard time, so a station that follows daylight saving has to write its offset. |
| `temp_c` | Degrees Celsius, from -90 to 60. An empty cell, `NA`, `N/A`, `NaN`, `-999` or `-9999` means no reading. |
| `block` | Optional. If it's there, every row has to name the block that the file is listed for. |

A block's files and rows may be in any order and may overlap, if they agree. A run of up to six
hours with no reading is filled along a straight line. A longer one is refused, and adds no chill.

## What's proved, and what's tested
Proved, for every input:
- An interpolated temperature is in a gap of at most six hours, and lies between the readings on
  either side of it.
- Each gap between two readings is listed with its first hour and its length: as filled if it's six
  hours or less, and otherwise as refused. No hour of a refused gap is given a temperature.
- No hour has two temperatures, and the hours with one and the refused hours add up to all the hours
  from a block's first row to its last. Merging a block's rows neither drops a reading nor makes one up.
- No step of the model lowers the portions, and no day's total is below that of the day before. This
  relies on two checks at run time: that the first stage is finite, and that the share of it that's
  banked is from 0 to 1. A test tries them at every possible temperature.
- A block's report comes from a function that's given that block alone, and reads only its files.

The proofs about gaps assume that the merged readings are in order, which is checked on every call.

Only tested:
- Reading times and temperatures from the files, and passing them on to the steps above.
- The values of the portions, and each day's date and missing hours. They're compared with a plain
  version of the published equations, but not with another chill calculator.
- That interpolation follows a straight line.
- Refusing readings that disagree, a row that names another block, and a file that's listed for two
  blocks. A copy of a file isn't noticed, unless it has a `block` column.
- The Rust caller, awaiting and canceling, calls on several threads, and a failing disk.

A hundred blocks with 30 years of hours each (530 MB) took about 4 seconds.
