//! Runs the built caller on orchards in which a block is faulty, and may share a file with another.
#![cfg(unix)]

use std::ffi::OsStr;
use std::fs;
use std::os::unix::ffi::OsStrExt;
use std::os::unix::fs::symlink;
use std::path::{Path, PathBuf};
use std::process::{Command, Output};

/// Writes a row at 6 °C for each of these hours, counted from 2026-12-01 00:00.
fn write_station(path: &Path, hours: impl Iterator<Item = u32>) {
    let rows: String = hours
        .map(|hour| format!("2026-12-0{} {:02}:00,6.0\n", hour / 24 + 1, hour % 24))
        .collect();
    fs::create_dir_all(path.parent().unwrap()).unwrap();
    fs::write(path, format!("time,temp_c\n{rows}")).unwrap();
}

/// River has three whole days, and hill lacks the first ten hours of the second.
fn write_hill_and_river(test: &str) -> PathBuf {
    let name = format!("{test}-{}", std::process::id());
    let folder = Path::new(env!("CARGO_TARGET_TMPDIR")).join(name);
    write_station(&folder.join("hill/a.csv"), (0..24).chain(34..72));
    write_station(&folder.join("river/a.csv"), 0..72);
    folder
}

/// Runs the caller without seasons and then with one, and removes the orchard.
fn run_both_ways(folder: PathBuf) -> [Output; 2] {
    let by_season = "0 --season 2026-12-01 2026-12-03 --variety hill Mid 1.5";
    let outputs = ["0", by_season].map(|options| {
        Command::new(env!("CARGO_BIN_EXE_chill-report"))
            .arg(&folder)
            .args(options.split(' '))
            .output()
            .unwrap()
    });
    fs::remove_dir_all(folder).unwrap();
    outputs
}

fn expect_shared(folder: PathBuf, blocks: &str) {
    for output in run_both_ways(folder) {
        let errors = String::from_utf8(output.stderr).unwrap();
        assert_eq!(String::from_utf8(output.stdout).unwrap(), "", "{errors}");
        assert_eq!(output.status.code(), Some(1), "{errors}");
        assert!(errors.contains(&format!("for both {blocks}\n")), "{errors}");
    }
}

fn not_utf8() -> &'static Path {
    Path::new(OsStr::from_bytes(b"caf\xe9.csv"))
}

#[test]
fn a_dead_spare_link_does_not_hide_a_shared_file() {
    let folder = write_hill_and_river("dead-link");
    symlink("../river", folder.join("hill/spare")).unwrap();
    symlink("unmounted", folder.join("river/spare")).unwrap();
    expect_shared(folder, "hill and river");
}

#[test]
fn a_name_that_is_not_utf8_does_not_hide_a_shared_file() {
    for shared in [Path::new("a.csv"), not_utf8()] {
        let folder = write_hill_and_river("not-utf8");
        let river = folder.join("river");
        fs::copy(river.join("a.csv"), river.join(not_utf8())).unwrap();
        fs::hard_link(river.join(shared), folder.join("hill/b.csv")).unwrap();
        expect_shared(folder, "hill and river");
    }
}

#[test]
fn a_faulty_block_that_shares_nothing_fails_alone() {
    let folder = write_hill_and_river("nothing-shared");
    symlink("unmounted", folder.join("river/spare")).unwrap();
    let days = "  2026-12-01   0.00
  2026-12-02   0.00  (10 h missing)
  2026-12-03   0.98
  refused 10 h from 2026-12-02 00:00
";
    let expected = [
        format!("hill\n{days}"),
        format!(
            "\
hill, 2026-12-01 to 2026-12-03
{days}  Mid: unsure, with 0.52 still needed and 10 h missing
hill, all seasons
  Mid: 0 met, 0 short, 1 unsure, 0 without data
"
        ),
    ];
    for (output, expected) in run_both_ways(folder).into_iter().zip(expected) {
        assert_eq!(output.status.code(), Some(1));
        assert_eq!(String::from_utf8(output.stdout).unwrap(), expected);
        let errors = String::from_utf8(output.stderr).unwrap();
        assert!(errors.starts_with("river has no total: "), "{errors}");
        assert_eq!(errors.lines().count(), 1, "{errors}");
    }
}
