//! Finds each block's station files in the orchard's folder.

use std::fs;
use std::path::{Path, PathBuf};

/// Includes anything that can't be looked up, since it may be a folder on a disk that's missing.
fn may_be_folder(path: &Path) -> bool {
    fs::metadata(path).map_or(true, |found| found.is_dir())
}

pub fn find_block_folders(folder: &Path) -> Result<Vec<PathBuf>, String> {
    let (mut paths, listed) = list(folder);
    listed?;
    paths.retain(|path| may_be_folder(path));
    if paths.is_empty() {
        return Err(format!(
            "{} has no folders of station files",
            folder.display()
        ));
    }
    Ok(paths)
}

/// Every station file that could be found for a block, whatever else is wrong with it.
pub struct Found<'a> {
    folder: &'a Path,
    pub files: Vec<PathBuf>,
    pub spare_files: Vec<PathBuf>,
    listed: Result<(), String>,
}

impl Found<'_> {
    pub fn name(&self) -> &Path {
        Path::new(self.folder.file_name().expect("a listed path has a name"))
    }

    pub fn paths(&self) -> impl Iterator<Item = &PathBuf> {
        self.files.iter().chain(&self.spare_files)
    }

    pub fn problem(&self) -> Option<String> {
        let bad_path = || self.paths().find_map(|path| to_text(path).err());
        self.listed.clone().err().or_else(bad_path)
    }
}

pub fn find_files(folder: &Path) -> Found<'_> {
    let ((paths, listed), spare) = (list(folder), folder.join("spare"));

    // A folder that can't be listed may still have a spare folder that can.
    let may_have_spare = listed.is_err() || paths.contains(&spare);
    let (spare_paths, spare_listed) = if may_have_spare && may_be_folder(&spare) {
        list(&spare)
    } else {
        (Vec::new(), Ok(()))
    };
    Found {
        folder,
        files: station_files(paths),
        spare_files: station_files(spare_paths),
        listed: listed.and(spare_listed),
    }
}

fn station_files(mut paths: Vec<PathBuf>) -> Vec<PathBuf> {
    paths.retain(|path| {
        path.extension()
            .is_some_and(|end| end.eq_ignore_ascii_case("csv"))
    });
    paths
}

/// Returns the paths that were found before any error, and whether that's all of them.
fn list(folder: &Path) -> (Vec<PathBuf>, Result<(), String>) {
    let mut paths = Vec::new();
    let listed = fs::read_dir(folder)
        .and_then(|mut entries| entries.try_for_each(|entry| entry.map(|it| paths.push(it.path()))))
        .map_err(|error| format!("{}: {error}", folder.display()));
    paths.sort();
    (paths, listed)
}

pub fn utf8_paths(paths: &[PathBuf]) -> Vec<String> {
    paths.iter().filter_map(|path| to_text(path).ok()).collect()
}

pub fn to_text(path: &Path) -> Result<String, String> {
    path.to_str()
        .map(String::from)
        .ok_or_else(|| format!("{} isn't UTF-8", path.display()))
}
