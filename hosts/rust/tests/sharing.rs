//! Runs the built caller on orchards in which blocks share a file, or are faulty, or both.
#![cfg(unix)]

mod common;

use common::{broken_rows, full_rows, rows, write_station, Folder, Output};
use std::ffi::OsStr;
use std::fs;
use std::os::unix::ffi::OsStrExt;
use std::os::unix::fs::{symlink, PermissionsExt};
use std::path::{Path, PathBuf};
use std::process::Command;

fn write_hill_and_river(test: &str) -> Folder {
    Folder::with(
        test,
        &[
            ("hill/a.csv", &broken_rows()),
            ("river/a.csv", &full_rows()),
        ],
    )
}

/// Runs the caller without seasons and then with one.
fn run_both_ways(folder: &Folder) -> [Output; 2] {
    let by_season = "0 --season 2026-12-01 2026-12-03 --variety hill Mid 1.5";
    ["0", by_season].map(|options| folder.report(options))
}

fn expect_shared(folder: &Folder, blocks: &str) {
    for output in run_both_ways(folder) {
        let errors = output.errors;
        assert_eq!(output.totals, "", "{errors}");
        assert_eq!(output.code, 1, "{errors}");
        assert!(errors.contains(&format!("for both {blocks}\n")), "{errors}");
    }
}

fn not_utf8() -> &'static Path {
    Path::new(OsStr::from_bytes(b"caf\xe9.csv"))
}

#[test]
fn two_blocks_cannot_share_a_spare_folder() {
    let row = "2026-12-01 00:00,4\n";
    let folder = Folder::with("shared", &[("hill/spare/a.csv", row), ("river/a.csv", row)]);
    symlink("../hill/spare", folder.join("river/spare")).unwrap();
    let output = folder.report("0");

    assert_eq!(output.code, 1);
    assert!(output.totals.is_empty());
    let errors = output.errors;
    assert!(errors.contains("for both hill and river"), "{errors}");
}

#[test]
fn a_dead_spare_link_does_not_hide_a_shared_file() {
    let folder = write_hill_and_river("dead-link");
    symlink("../river", folder.join("hill/spare")).unwrap();
    symlink("unmounted", folder.join("river/spare")).unwrap();
    expect_shared(&folder, "hill and river");
}

#[test]
fn a_name_that_is_not_utf8_does_not_hide_a_shared_file() {
    for shared in [Path::new("a.csv"), not_utf8()] {
        let folder = write_hill_and_river("not-utf8");
        let river = folder.join("river");
        fs::copy(river.join("a.csv"), river.join(not_utf8())).unwrap();
        fs::hard_link(river.join(shared), folder.join("hill/b.csv")).unwrap();
        expect_shared(&folder, "hill and river");
    }
}

#[test]
fn a_faulty_block_that_shares_nothing_fails_alone() {
    let folder = write_hill_and_river("nothing-shared");
    symlink("unmounted", folder.join("river/spare")).unwrap();
    let days = "  2026-12-01   0.00
  2026-12-02   0.00  (10 h missing)
  2026-12-03   0.98
  refused 10 h from 2026-12-02 00:00
";
    let expected = [
        format!("hill\n{days}"),
        format!(
            "\
hill, 2026-12-01 to 2026-12-03
{days}  Mid: unsure, with 0.52 still needed and 10 h missing
hill, all seasons
  Mid: 0 met, 0 short, 1 unsure, 0 without data
"
        ),
    ];
    for (output, expected) in run_both_ways(&folder).into_iter().zip(expected) {
        assert_eq!(output.code, 1);
        assert_eq!(output.totals, expected);
        let errors = output.errors;
        assert!(errors.starts_with("river has no total: "), "{errors}");
        assert_eq!(errors.lines().count(), 1, "{errors}");
    }
}

#[derive(Clone, Copy, Debug, PartialEq)]
enum Fault {
    DeadSpareLink,
    DeadFileLink,
    BadLine,
    MainNameNotUtf8,
    SpareNameNotUtf8,
}

/// What may be wrong with a block, and where it keeps a file that another block may have too.
#[derive(Clone, Copy, Debug)]
struct Layout {
    fault: Option<Fault>,
    file: &'static Path,
}

impl Layout {
    fn all() -> Vec<Layout> {
        let faults = [
            None,
            Some(Fault::DeadSpareLink),
            Some(Fault::DeadFileLink),
            Some(Fault::BadLine),
            Some(Fault::MainNameNotUtf8),
            Some(Fault::SpareNameNotUtf8),
        ];
        let files = [Path::new("b.csv"), Path::new("spare/b.csv"), not_utf8()];
        faults
            .into_iter()
            .flat_map(|fault| files.map(|file| Layout { fault, file }))
            .filter(|it| !(it.fault == Some(Fault::DeadSpareLink) && it.file.starts_with("spare")))
            .collect()
    }

    fn is_faulty(self) -> bool {
        self.fault.is_some() || self.file == not_utf8()
    }

    /// Gives the block its fault, and returns the path for its file.
    fn prepare(self, block: &Path) -> PathBuf {
        let write_at = |name| write_station(&block.join(OsStr::from_bytes(name)), &rows(0..1));
        match self.fault {
            None => {}
            Some(Fault::DeadSpareLink) => symlink("unmounted", block.join("spare")).unwrap(),
            Some(Fault::DeadFileLink) => symlink("unmounted", block.join("0.csv")).unwrap(),
            Some(Fault::BadLine) => fs::write(block.join("0.csv"), "time\n").unwrap(),
            Some(Fault::MainNameNotUtf8) => write_at(b"0\xff.csv"),
            Some(Fault::SpareNameNotUtf8) => write_at(b"spare/0\xff.csv"),
        }
        let path = block.join(self.file);
        fs::create_dir_all(path.parent().unwrap()).unwrap();
        path
    }
}

/// Returns the orchard, with a sound third block, and the paths for hill's file and river's.
fn lay_out(test: &str, hill: Layout, river: Layout) -> (Folder, PathBuf, PathBuf) {
    println!("hill: {hill:?}, river: {river:?}");
    let folder = write_hill_and_river(test);
    write_station(&folder.join("valley/a.csv"), &full_rows());
    let hills = hill.prepare(&folder.join("hill"));
    let rivers = river.prepare(&folder.join("river"));
    write_station(&rivers, &full_rows());
    (folder, hills, rivers)
}

#[test]
fn a_shared_file_stops_the_run_whatever_is_wrong_with_either_block() {
    for hill in Layout::all() {
        for river in Layout::all() {
            for link in [fs::hard_link, symlink] {
                let (folder, hills, rivers) = lay_out("linked", hill, river);
                link(rivers, hills).unwrap();
                expect_shared(&folder, "hill and river");
            }
        }
    }
}

#[test]
fn with_no_shared_file_just_the_faulty_blocks_fail() {
    for hill in Layout::all() {
        for river in Layout::all() {
            // Hill has one of its own files twice, which isn't sharing.
            let (folder, hills, _) = lay_out("apart", hill, river);
            fs::hard_link(folder.join("hill/a.csv"), hills).unwrap();
            let blocks = [
                ("hill", hill.is_faulty()),
                ("river", river.is_faulty()),
                ("valley", false),
            ];
            let code = i32::from(hill.is_faulty() || river.is_faulty());
            for output in run_both_ways(&folder) {
                let totals = output.totals;
                let errors = output.errors;
                assert_eq!(output.code, code, "{errors}");
                for (name, is_faulty) in blocks {
                    assert_eq!(totals.contains(name), !is_faulty, "{totals}{errors}");
                    assert_eq!(errors.contains(&format!("{name} has no total")), is_faulty);
                }
            }
        }
    }
}

#[test]
fn a_block_whose_own_name_is_not_utf8_is_named_for_a_shared_file() {
    let folder = write_hill_and_river("block-name");
    let river = folder.join(OsStr::from_bytes(b"rivi\xe8re"));
    fs::rename(folder.join("river"), &river).unwrap();
    symlink(river, folder.join("hill/spare")).unwrap();
    expect_shared(&folder, "hill and rivi\u{fffd}re");
}

// Root can list any folder, so this only tells something when another user runs it.
#[test]
fn spare_files_are_checked_even_if_the_folder_above_cannot_be_listed() {
    let folder = write_hill_and_river("unlisted");
    let river = folder.join("river");
    write_station(&river.join("spare/a.csv"), &full_rows());
    symlink("../river/spare", folder.join("hill/spare")).unwrap();
    fs::set_permissions(&river, fs::Permissions::from_mode(0o300)).unwrap();
    expect_shared(&folder, "hill and river");

    // The folder has to be listed to be removed.
    fs::set_permissions(&river, fs::Permissions::from_mode(0o700)).unwrap();
}

#[test]
fn a_faulty_blocks_varieties_do_not_stop_the_run() {
    let folder = write_hill_and_river("varieties");
    symlink("unmounted", folder.join("river/spare")).unwrap();
    let options = "0 --season 2026-12-01 2026-12-03 --variety river Mid 0";
    let output = folder.report(options);

    assert_eq!(output.code, 1);
    assert!(output.totals.starts_with("hill, 2026-12-01"));
}

// Opening the pipe would wait for a writer, and hold up hill's total.
#[test]
fn a_faulty_blocks_files_are_not_read() {
    let folder = write_hill_and_river("unread");
    symlink("unmounted", folder.join("river/spare")).unwrap();
    let pipe = folder.join("river/0.csv");
    assert!(Command::new("mkfifo").arg(pipe).status().unwrap().success());
    for output in run_both_ways(&folder) {
        assert_eq!(output.code, 1);
        assert!(output.totals.starts_with("hill"));
    }
}
