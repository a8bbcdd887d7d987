//! Calls the library on real files, as a grower's app would.

mod common;

use common::{full_rows, Folder};
use std::fmt::Write;
use std::future::Future;
use std::process::Command;
use std::sync::Arc;
use std::task::{Context, Wake, Waker};
use std::{fs, thread};
use stet_chill::stet::{block_on, Error};
use stet_chill::{
    accumulate, accumulate_by_season, AccumulateBySeasonFailure, BadRequest, Block, Chill,
    HistoryOutcome, Mixup, Outcome, Planting, Problem, Report, Season, SeasonOutcome, TimeDate,
    Variety,
};

/// Writes a block's files for November to February, one for each day, at a steady temperature.
fn write_winter(folder: &Folder, name: &str, celsius: i32) -> Block {
    let mut files = Vec::new();
    for (month, days) in [
        ("2026-11", 30),
        ("2026-12", 31),
        ("2027-01", 31),
        ("2027-02", 28),
    ] {
        for day in 1..=days {
            let mut rows = String::new();
            for hour in 0..24 {
                writeln!(rows, "{month}-{day:02} {hour:02}:00,{celsius}").unwrap();
            }
            files.push(folder.write(&format!("{name}-{month}-{day}.csv"), &rows));
        }
    }
    Block {
        name: name.into(),
        files,
        spare_files: Vec::new(),
    }
}

fn block(name: &str, file: &str) -> Block {
    Block {
        name: name.into(),
        files: vec![file.into()],
        spare_files: Vec::new(),
    }
}

fn chill(report: &Report) -> &Chill {
    match &report.outcome {
        Outcome::Counted(chill) => chill,
        Outcome::Failed(problem) => panic!("{problem}"),
    }
}

#[test]
fn a_large_orchard_gives_each_block_its_own_total() {
    let folder = Folder::new("large");
    let orchard: Vec<_> = (0..50)
        .map(|n| write_winter(&folder, &format!("b{n}"), [6, 14][n % 2]))
        .collect();

    let reports = block_on(accumulate(&orchard, -480)).unwrap();
    assert_eq!(reports.len(), 50);
    for (n, report) in reports.iter().enumerate() {
        let chill = chill(report);
        assert_eq!(report.block, orchard[n].name);
        assert_eq!(
            (chill.days.len(), chill.filled.len(), chill.refused.len()),
            (120, 0, 0)
        );
        assert!((chill.days[29].portions - [24.432564407894958, 0.0][n % 2]).abs() < 1e-9);
    }
}

#[test]
fn calls_on_several_threads_keep_their_blocks_apart() {
    let folder = Folder::new("threads");
    let orchards =
        [2, 6, 12, 14].map(|celsius| [write_winter(&folder, &format!("b{celsius}"), celsius)]);
    let alone = orchards
        .each_ref()
        .map(|orchard| block_on(accumulate(orchard, 0)).unwrap());

    let together = thread::scope(|scope| {
        let calls = orchards.each_ref().map(|orchard| {
            let call = accumulate(orchard, 0);
            scope.spawn(|| block_on(call).unwrap())
        });
        calls.map(|call| call.join().unwrap())
    });
    assert_eq!(together, alone);
}

struct IgnoreWakes;

impl Wake for IgnoreWakes {
    fn wake(self: Arc<Self>) {}
}

#[test]
fn a_call_gives_way_between_files_and_can_be_dropped() {
    let folder = Folder::new("waits");
    // The call gives way about once a millisecond, and these 2,400 files take some tens of them.
    let orchard: Vec<_> = (0..20)
        .map(|n| write_winter(&folder, &format!("b{n}"), 6))
        .collect();
    let waker = Waker::from(Arc::new(IgnoreWakes));

    let mut call = Box::pin(accumulate(&orchard, 0));
    for _ in 0..3 {
        assert!(call
            .as_mut()
            .poll(&mut Context::from_waker(&waker))
            .is_pending());
    }
    drop(call);

    assert_eq!(
        chill(&block_on(accumulate(&orchard, 0)).unwrap()[0])
            .days
            .len(),
        120
    );
}

#[test]
fn a_mistyped_year_is_one_long_gap() {
    let folder = Folder::new("year");
    let file = folder.write("a.csv", "2026-12-01 00:00,4\n2926-12-01 01:00,4\n");

    let reports = block_on(accumulate(&[block("north", &file)], 0)).unwrap();
    let chill = chill(&reports[0]);
    assert_eq!(
        chill
            .refused
            .iter()
            .map(|gap| gap.hours)
            .collect::<Vec<_>>(),
        [328_718 * 24]
    );
    assert_eq!(chill.days.len(), 328_719);
}

#[test]
fn the_widest_record_reports_every_hour() {
    let folder = Folder::new("widest");
    let file = folder.write("a.csv", "0000-01-01 00:00,\n9999-12-31 23:00,\n");

    let reports = block_on(accumulate(&[block("north", &file)], 0)).unwrap();
    let chill = chill(&reports[0]);
    assert_eq!(chill.days.len(), 3_652_425);
    assert!(chill.days.iter().all(|day| day.missing_hours == 24));
    assert_eq!(chill.refused.len(), 1);
    assert_eq!(chill.refused[0].hours, 3_652_425 * 24);
}

#[test]
fn a_file_that_cannot_be_read_fails_its_block() {
    let folder = Folder::new("unreadable");
    for file in [
        folder.path("lost.csv"),
        folder.path(""),
        String::new(),
        "a\0b".into(),
    ] {
        let reports = block_on(accumulate(&[block("north", &file)], 0)).unwrap();
        let Outcome::Failed(Problem::Unreadable { path, .. }) = &reports[0].outcome else {
            panic!("{reports:?}");
        };
        assert_eq!(*path, file);
    }
}

#[cfg(unix)]
#[test]
fn a_link_to_another_blocks_file_is_refused() {
    let folder = Folder::new("link");
    let file = folder.write("north.csv", "2026-12-01 00:00,4\n");
    let link = folder.path("south.csv");
    std::os::unix::fs::symlink(&file, &link).unwrap();

    let result = block_on(accumulate(
        &[block("north", &file), block("south", &link)],
        0,
    ));
    assert!(matches!(
        result,
        Err(Error::Failed(Mixup::SharedFile { .. }))
    ));
}

#[test]
fn a_hard_link_to_another_blocks_file_is_refused() {
    let folder = Folder::new("hard-link");
    let file = folder.write("north.csv", "2026-12-01 00:00,4\n");
    let link = folder.path("south.csv");
    fs::hard_link(&file, &link).unwrap();

    let result = block_on(accumulate(
        &[block("north", &file), block("south", &link)],
        0,
    ));
    assert!(matches!(
        result,
        Err(Error::Failed(Mixup::SharedFile { .. }))
    ));
}

/// Makes a call, and runs `change` after every path is looked up and before these blocks are read.
#[cfg(unix)]
fn accumulate_during(
    folder: &Folder,
    blocks: &[Block],
    change: impl FnOnce() + Send + 'static,
) -> Vec<Report> {
    // An extra block comes first. Its file is a pipe, which holds the call up.
    let slow = folder.path("slow.csv");
    assert!(Command::new("mkfifo")
        .arg(&slow)
        .status()
        .unwrap()
        .success());
    let orchard = [&[block("slow", &slow)], blocks].concat();
    let meddler = thread::spawn(move || {
        let mut pipe = fs::File::create(slow).unwrap();
        change();
        std::io::Write::write_all(&mut pipe, b"time,temp_c\n2026-12-01 00:00,4\n").unwrap();
    });

    let mut reports = block_on(accumulate(&orchard, 0)).unwrap();
    assert_eq!(chill(&reports.remove(0)).days.len(), 1);
    meddler.join().unwrap();
    reports
}

#[cfg(unix)]
#[test]
fn a_link_made_during_the_call_does_not_count_for_two_blocks() {
    let folder = Folder::new("late-link");
    let north = folder.write("north.csv", "2026-12-01 00:00,4\n");
    let south = folder.write("south.csv", "2026-12-25 00:00,20\n");
    let orchard = [block("north", &north), block("south", &south)];

    let path = south.clone();
    let reports = accumulate_during(&folder, &orchard, move || {
        fs::remove_file(&south).unwrap();
        std::os::unix::fs::symlink(north, south).unwrap();
    });
    assert_eq!(chill(&reports[0]).days.len(), 1);
    assert_eq!(
        reports[1].outcome,
        Outcome::Failed(Problem::Replaced { path })
    );
}

#[cfg(unix)]
#[test]
fn an_app_can_tell_when_to_call_again() {
    let folder = Folder::new("again");
    let rows = full_rows();
    let [hill, river, new] = ["hill.csv", "river.csv", "new"].map(|name| folder.write(name, &rows));
    let orchard = [block("hill", &hill), block("river", &river)];
    let totals = |report: &Report| -> Vec<String> {
        let days = chill(report).days.iter();
        days.map(|day| format!("{:.2}", day.portions)).collect()
    };

    let path = hill.clone();
    let reports = accumulate_during(&folder, &orchard, || fs::rename(new, hill).unwrap());
    assert_eq!(
        reports[0].outcome,
        Outcome::Failed(Problem::Replaced { path })
    );
    assert_eq!(totals(&reports[1]), ["0.00", "0.98", "1.96"]);

    let again = block_on(accumulate(&orchard, 0)).unwrap();
    assert_eq!(totals(&again[0]), ["0.00", "0.98", "1.96"]);
    assert_eq!(again[1], reports[1]);
}

fn winter_from(year: i64) -> Season {
    let date = |year, month, day| TimeDate { year, month, day };
    Season {
        first: date(year, 9, 1),
        last: date(year + 1, 8, 31),
    }
}

fn planted(block: Block, requirement: f64) -> [Planting; 1] {
    let varieties = vec![Variety {
        name: "Mid".into(),
        requirement,
    }];
    [Planting { block, varieties }]
}

#[test]
fn thirty_winters_are_counted_from_thirty_years_on_several_threads() {
    // Each month has 28 days of readings. They're cold in December, and in every third January.
    let folder = Folder::new("thirty");
    let mut files = Vec::new();
    for year in 1996..=2026 {
        let mut rows = String::new();
        for month in 1..=12 {
            let celsius = if month == 12 || (month == 1 && year % 3 == 0) {
                6
            } else {
                20
            };
            for hour in 0..28 * 24 {
                let (day, hour) = (hour / 24 + 1, hour % 24);
                writeln!(rows, "{year}-{month:02}-{day:02} {hour:02}:00,{celsius}").unwrap();
            }
        }
        files.push(folder.write(&format!("{year}.csv"), &rows));
    }
    let orchard = planted(
        Block {
            name: "hill".into(),
            files,
            spare_files: Vec::new(),
        },
        30.0,
    );
    let winters: Vec<_> = (1996..2026).map(winter_from).collect();

    let [all, early, late] = thread::scope(|scope| {
        let calls = [&winters[..], &winters[..10], &winters[10..]].map(|asked| {
            let call = accumulate_by_season(&orchard, 0, asked);
            scope.spawn(|| block_on(call).unwrap().remove(0).outcome)
        });
        calls.map(|call| match call.join().unwrap() {
            HistoryOutcome::Counted(history) => history,
            HistoryOutcome::Failed(problem) => panic!("{problem}"),
        })
    });
    assert_eq!([early.seasons, late.seasons].concat(), all.seasons);
    let tally = &all.tallies[0];
    assert_eq!(
        (tally.met, tally.short, tally.unsure, tally.no_data),
        (10, 0, 20, 0)
    );
    for report in &all.seasons {
        let SeasonOutcome::Counted { chill, .. } = &report.outcome else {
            panic!("{} has no data", report.season);
        };
        let missing: i64 = chill.refused.iter().map(|gap| gap.hours).sum();
        assert_eq!(missing + 12 * 28 * 24, chill.days.len() as i64 * 24);
    }
}

#[test]
fn an_app_can_tell_which_requirement_is_wrong() {
    for requirement in [0.0, -1.0, f64::INFINITY, f64::NAN] {
        let orchard = planted(block("hill", "lost.csv"), requirement);
        let result = block_on(accumulate_by_season(&orchard, 0, &[winter_from(2027)]));
        let Err(Error::Failed(AccumulateBySeasonFailure::BadRequest(bad))) = result else {
            panic!("{result:?}");
        };
        let (block, variety) = ("hill".into(), "Mid".into());
        assert_eq!(bad, BadRequest::BadRequirement { block, variety });
    }
}
