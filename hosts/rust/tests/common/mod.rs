//! Writes station files to a scratch folder, and runs the built caller.
#![allow(dead_code)] // Each file of tests is built alone, and uses only some of these.

use std::path::{Path, PathBuf};
use std::process::Command;
use std::{fs, thread};

/// A folder for one test's files, which is removed when the test ends.
pub struct Folder(PathBuf);

impl Folder {
    pub fn new(test: &str) -> Folder {
        let name = format!("{test}-{}", std::process::id());
        let path = Path::new(env!("CARGO_TARGET_TMPDIR")).join(name);
        fs::create_dir_all(&path).unwrap();
        Folder(path)
    }

    /// Makes a folder of these station files, each given as its path and its rows.
    pub fn with(test: &str, files: &[(&str, &str)]) -> Folder {
        let folder = Folder::new(test);
        for (name, rows) in files {
            folder.write(name, rows);
        }
        folder
    }

    pub fn join(&self, name: impl AsRef<Path>) -> PathBuf {
        self.0.join(name)
    }

    /// Returns a path as the library takes it.
    pub fn path(&self, name: &str) -> String {
        self.join(name).to_str().unwrap().into()
    }

    pub fn write(&self, name: &str, rows: &str) -> String {
        write_station(&self.join(name), rows);
        self.path(name)
    }

    /// Runs the caller with this folder as the orchard.
    pub fn report(&self, options: &str) -> Output {
        run_on(self.0.to_str().unwrap(), options)
    }
}

impl Drop for Folder {
    fn drop(&mut self) {
        let removed = fs::remove_dir_all(&self.0);
        if !thread::panicking() {
            removed.unwrap();
        }
    }
}

pub fn write_station(path: &Path, rows: &str) {
    fs::create_dir_all(path.parent().unwrap()).unwrap();
    fs::write(path, format!("time,temp_c\n{rows}")).unwrap();
}

/// Returns a row at 6 °C for each of these hours, counted from 2026-12-01 00:00.
pub fn rows(hours: impl Iterator<Item = u32>) -> String {
    hours
        .map(|hour| format!("2026-12-0{} {:02}:00,6.0\n", hour / 24 + 1, hour % 24))
        .collect()
}

/// Three whole days.
pub fn full_rows() -> String {
    rows(0..72)
}

/// The full rows, less the first ten of the second day.
pub fn broken_rows() -> String {
    rows((0..24).chain(34..72))
}

/// The caller's exit code, and what it printed to standard output and to standard error.
pub struct Output {
    pub code: i32,
    pub totals: String,
    pub errors: String,
}

pub fn run(args: &[&str]) -> Output {
    let output = Command::new(env!("CARGO_BIN_EXE_chill-report"))
        .args(args)
        .output()
        .unwrap();
    Output {
        code: output.status.code().unwrap(),
        totals: String::from_utf8(output.stdout).unwrap(),
        errors: String::from_utf8(output.stderr).unwrap(),
    }
}

/// `options` has the arguments after the folder, with a space between each two.
pub fn run_on(folder: &str, options: &str) -> Output {
    run(&[vec![folder], options.split(' ').collect()].concat())
}
