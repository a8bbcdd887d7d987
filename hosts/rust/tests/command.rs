//! Runs the built caller.

mod common;

use common::{broken_rows, full_rows, run, run_on, Folder};

const SAMPLE: &str = concat!(env!("CARGO_MANIFEST_DIR"), "/../../sample");

// The totals were checked against a separate calculation of the published equations.
#[test]
fn prints_the_sample_orchard() {
    let output = run(&[SAMPLE, "-480"]);
    assert_eq!(output.code, 0);
    assert_eq!(
        output.totals,
        "\
hill
  2026-12-01   0.00
  2026-12-02   1.31
  2026-12-03   1.31
  2026-12-04   2.54
  filled 3 h from 2026-12-02 07:00, between 4.500 and 9.300 °C
river
  2026-12-01   0.00
  2026-12-02   1.08  (6 h missing)
  2026-12-03   1.08  (4 h missing)
  2026-12-04   1.84
  refused 10 h from 2026-12-02 18:00
"
    );
}

#[test]
fn bad_arguments_print_no_totals() {
    let one_block = format!("{SAMPLE}/hill");
    let cases: [(&[&str], i32); 5] = [
        (&[], 2),
        (&[SAMPLE, "PST"], 1),
        (&[SAMPLE, "1440"], 1),
        (&["no-such-folder", "0"], 1),
        (&[&one_block, "0"], 1),
    ];
    for (args, code) in cases {
        let output = run(args);
        assert_eq!(output.code, code, "{args:?}");
        assert!(
            output.totals.is_empty() && !output.errors.is_empty(),
            "{args:?}"
        );
    }
}

#[test]
fn prints_the_sample_orchard_by_season() {
    let output = run_on(
        SAMPLE,
        "-480 --season 2026-12-01 2026-12-04 --season 2025-12-01 2025-12-04 \
         --variety hill Mid 1.5 --variety hill Late 3 --variety river Late 3",
    );
    assert_eq!(output.code, 0);
    assert_eq!(
        output.totals,
        "\
hill, 2026-12-01 to 2026-12-04
  2026-12-01   0.00
  2026-12-02   1.31
  2026-12-03   1.31
  2026-12-04   2.54
  filled 3 h from 2026-12-02 07:00, between 4.500 and 9.300 °C
  Mid: met at 2026-12-04 04:00, with 0 h missing before it
  Late: short by 0.46
hill, 2025-12-01 to 2025-12-04
  no data
hill, all seasons
  Mid: 1 met, 0 short, 0 unsure, 1 without data
  Late: 0 met, 1 short, 0 unsure, 1 without data
river, 2026-12-01 to 2026-12-04
  2026-12-01   0.00
  2026-12-02   1.08  (6 h missing)
  2026-12-03   1.08  (4 h missing)
  2026-12-04   1.84
  refused 10 h from 2026-12-02 18:00
  Late: unsure, with 1.16 still needed and 10 h missing
river, 2025-12-01 to 2025-12-04
  no data
river, all seasons
  Late: 0 met, 0 short, 1 unsure, 1 without data
"
    );
}

#[test]
fn a_near_miss_is_short_by_nothing_that_shows() {
    let folder = Folder::with("near-miss", &[("hill/a.csv", &full_rows())]);
    let output = folder
        .report("0 --season 2026-12-01 2026-12-03 --variety hill Mid 1.5 --variety hill mid 1.96");
    assert_eq!(output.code, 0);
    let verdicts = "  Mid: met at 2026-12-03 08:00, with 0 h missing before it
  mid: short by 0.00
";
    assert!(output.totals.contains(verdicts), "{}", output.totals);
}

#[test]
fn a_bad_season_or_variety_is_named_and_prints_no_totals() {
    let cases = [
        (
            "--season 2026-12-01",
            2,
            "can't use \"--season 2026-12-01\"",
        ),
        ("--season 26-12-01 26-12-03", 2, "26-12-01 isn't a date"),
        ("--season 2026-02-30 2026-03-01", 1, "seasons[0].first"),
        ("--season 2026-12-03 2026-12-01", 1, "ends before it starts"),
        ("--variety hill Mid 1.5", 1, "there are no seasons"),
        ("--variety hill Mid many", 2, "many isn't a number"),
        ("--variety hil Mid 1.5", 1, "there's no block named hil"),
        (
            "--season 2026-12-01 2026-12-03 --variety hill Mid NaN",
            1,
            "Mid in hill isn't a finite number",
        ),
    ];
    for (options, code, words) in cases {
        let output = run_on(SAMPLE, &format!("-480 {options}"));
        let errors = output.errors;
        assert_eq!(output.code, code, "{options}");
        assert!(
            output.totals.is_empty() && errors.contains(words),
            "{errors}"
        );
    }
}

#[test]
fn prints_times_on_the_orchards_clock() {
    let files = [
        ("hill/a.csv", "2026-12-02T04:00Z,4\n"),
        ("hill/B.CSV", "2026-12-02T06:00Z,6\n2026-12-02T08:00Z,\n"),
        ("hill/notes.txt", "not a station's file\n"),
    ];
    let output = Folder::with("clock", &files).report("-480");
    assert_eq!(output.code, 0);
    assert_eq!(
        output.totals,
        "\
hill
  2026-12-01   0.00  (1 h missing)
  2026-12-02   0.00  (1 h missing)
  filled 1 h from 2026-12-01 21:00, between 4.000 and 6.000 °C
  refused 2 h from 2026-12-01 23:00
"
    );
}

#[test]
fn a_failed_block_is_named_and_the_others_are_printed() {
    let files = [
        ("hill/a.csv", "2026-12-01 00:00,75\n"),
        ("river/a.csv", "2026-12-01 00:00,4\n"),
    ];
    let output = Folder::with("failed", &files).report("0");
    assert_eq!(output.code, 1);
    assert_eq!(output.totals, "river\n  2026-12-01   0.00\n");
    let errors = output.errors;
    assert!(errors.starts_with("hill has no total: "), "{errors}");
    assert!(errors.contains("a.csv:2: \"75\""), "{errors}");
}

#[cfg(unix)]
#[test]
fn a_block_whose_folder_cannot_be_reached_is_named() {
    // The link leads to a disk that isn't mounted, to itself, or through a file.
    for target in ["unmounted/hill", "hill", "notes.txt/hill"] {
        let files = [("river/a.csv", "2026-12-01 00:00,4\n"), ("notes.txt", "")];
        let folder = Folder::with("unreachable", &files);
        std::os::unix::fs::symlink(target, folder.join("hill")).unwrap();
        let output = folder.report("0");

        assert_eq!(output.code, 1, "{target}");
        assert_eq!(output.totals, "river\n  2026-12-01   0.00\n");
        let errors = output.errors;
        assert!(errors.starts_with("hill has no total: "), "{errors}");
        assert_eq!(errors.lines().count(), 1, "{errors}");
    }
}

#[test]
fn a_failed_block_is_named_by_season_too() {
    let files = [
        ("hill/a.csv", "2020-01-01 00:00,75\n"),
        ("river/a.csv", "2026-12-01 00:00,4\n"),
    ];
    let folder = Folder::with("failed-season", &files);
    let output = folder.report("0 --season 2026-12-01 2026-12-01");

    assert_eq!(output.code, 1);
    assert_eq!(
        output.totals,
        "\
river, 2026-12-01 to 2026-12-01
  2026-12-01   0.00  (23 h missing)
  refused 23 h from 2026-12-01 01:00
"
    );
    let errors = output.errors;
    assert!(errors.starts_with("hill has no total: "), "{errors}");
}

// The totals were checked against a separate calculation of the published equations.
#[test]
fn prints_the_hours_that_were_taken_from_spare_files() {
    let sample = format!("{SAMPLE}-with-spare");
    let output = run(&[&sample, "-480"]);
    assert_eq!(output.code, 0);
    assert_eq!(
        output.totals,
        "\
river
  2026-12-01   0.00
  2026-12-02   1.08
  2026-12-03   2.08
  2026-12-04   3.09
  spare 5 h from 2026-12-02 18:00
  spare 4 h from 2026-12-03 00:00
  filled 1 h from 2026-12-02 23:00, between 5.100 and 2.900 °C
"
    );

    let output = run(&[&sample, "-480", "--season", "2026-12-03", "2026-12-04"]);
    assert_eq!(output.code, 0);
    assert_eq!(
        output.totals,
        "\
river, 2026-12-03 to 2026-12-04
  2026-12-03   0.00
  2026-12-04   1.08
  spare 4 h from 2026-12-03 00:00
"
    );
}

#[test]
fn spare_files_are_the_station_files_in_a_folder_named_spare() {
    let files = [
        ("hill/spare/a.CSV", "2026-12-01 00:00,4\n"),
        ("hill/spare/notes.txt", "not a station's file\n"),
        ("hill/old/a.csv", "2026-12-01 01:00,4\n"),
        ("river/a.csv", "2026-12-01 00:00,4\n"),
        ("river/spare", "2026-12-01 01:00,4\n"),
    ];
    let output = Folder::with("spare", &files).report("0");
    assert_eq!(output.code, 0);
    assert_eq!(
        output.totals,
        "\
hill
  2026-12-01   0.00
  spare 1 h from 2026-12-01 00:00
river
  2026-12-01   0.00
"
    );
}

#[cfg(unix)]
#[test]
fn a_block_whose_spare_folder_cannot_be_reached_is_named() {
    let row = "2026-12-01 00:00,4\n";
    let folder = Folder::with("lost-spare", &[("hill/a.csv", row), ("river/a.csv", row)]);
    std::os::unix::fs::symlink("unmounted/shed", folder.join("hill/spare")).unwrap();
    let output = folder.report("0");

    assert_eq!(output.code, 1);
    assert_eq!(output.totals, "river\n  2026-12-01   0.00\n");
    let errors = output.errors;
    assert!(errors.starts_with("hill has no total: "), "{errors}");
    assert!(errors.contains("hill/spare"), "{errors}");
}

#[cfg(unix)]
#[test]
fn a_fault_in_a_folder_is_named_before_one_in_a_file() {
    let full = full_rows();
    let files = [
        ("hill/a.csv", &full.replacen("6.0", "x", 1)[..]),
        ("river/a.csv", &full),
        ("valley/a.csv", &full),
    ];
    let folder = Folder::with("two-faults", &files);
    std::os::unix::fs::symlink("unmounted", folder.join("river/spare")).unwrap();
    let errors = format!(
        "\
river has no total: {}: No such file or directory (os error 2)
hill has no total: {}:2: \"x\" isn't a temperature from -90 to 60 °C
",
        folder.path("river/spare"),
        folder.path("hill/a.csv"),
    );
    let days = "  2026-12-01   0.00\n  2026-12-02   0.98\n  2026-12-03   1.96\n";
    for (options, heading) in [
        ("0", "valley"),
        (
            "0 --season 2026-12-01 2026-12-03",
            "valley, 2026-12-01 to 2026-12-03",
        ),
    ] {
        let output = folder.report(options);
        assert_eq!(output.code, 1);
        assert_eq!(output.totals, format!("{heading}\n{days}"));
        assert_eq!(output.errors, errors);
    }
}

fn write_stray_folders(test: &str) -> Folder {
    let files = [
        (".git/config", ""),
        ("hill/a.csv", &broken_rows()),
        ("hill/Spare/a.csv", &full_rows()),
    ];
    Folder::with(test, &files)
}

#[test]
fn a_hidden_folder_is_a_block_and_one_named_spare_with_a_capital_is_passed_over() {
    let output = write_stray_folders("stray").report("0");
    assert_eq!(output.code, 1);
    assert_eq!(
        output.totals,
        "\
hill
  2026-12-01   0.00
  2026-12-02   0.00  (10 h missing)
  2026-12-03   0.98
  refused 10 h from 2026-12-02 00:00
"
    );
    assert_eq!(
        output.errors,
        ".git has no total: there are no rows to count\n"
    );
}

#[test]
fn a_hidden_csv_file_is_a_station_file() {
    let folder = write_stray_folders("hidden-file");
    let hidden = folder.path("hill/._a.csv");
    std::fs::write(&hidden, "junk").unwrap();
    let output = folder.report("0");
    assert_eq!((output.code, &output.totals[..]), (1, ""));
    assert_eq!(
        output.errors,
        format!(
            "\
.git has no total: there are no rows to count
hill has no total: {hidden}:1: there's no column named time
"
        )
    );
}

#[cfg(unix)]
#[test]
fn a_block_whose_own_name_is_not_utf8_stops_every_total() {
    use std::{ffi::OsStr, os::unix::ffi::OsStrExt};

    let folder = write_stray_folders("block-name");
    let file = folder.join(OsStr::from_bytes(b"rivi\xe8re/a.csv"));
    common::write_station(&file, &full_rows());
    let output = folder.report("0");
    assert_eq!((output.code, &output.totals[..]), (1, ""));
    assert_eq!(output.errors, "chill-report: rivi\u{fffd}re isn't UTF-8\n");
}
