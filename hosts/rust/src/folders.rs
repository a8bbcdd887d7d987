//! Finds each block's station files in the orchard's folder.

use std::fs;
use std::path::{Path, PathBuf};
use stet_chill::{Block, Planting, Variety};

/// Every station file that could be found for a block, whatever else is wrong with it.
pub struct BlockFolder {
    name: PathBuf,
    files: Vec<PathBuf>,
    spare_files: Vec<PathBuf>,
    /// Why the block can have no total, if that's known before the library is called: a folder
    /// can't be listed, or a path isn't UTF-8.
    pub fault: Option<String>,
}

impl BlockFolder {
    pub fn name(&self) -> &Path {
        &self.name
    }

    pub fn paths(&self) -> impl Iterator<Item = &PathBuf> {
        self.files.iter().chain(&self.spare_files)
    }

    /// Returns the block as the library takes it, with those of the varieties that name it. Fails
    /// if its own name isn't UTF-8.
    pub fn to_planting(&self, varieties: &[(String, Variety)]) -> Result<Planting, String> {
        let mut block = Block {
            name: to_text(&self.name)?,
            files: utf8_paths(&self.files),
            spare_files: utf8_paths(&self.spare_files),
        };

        // A faulty block is passed only so that the library refuses any file that it shares. No
        // file can have a path with a NUL, so the library then fails it without reading the rest.
        if self.fault.is_some() {
            block.files.insert(0, format!("\0{}", block.name));
            let varieties = Vec::new();
            return Ok(Planting { block, varieties });
        }

        let varieties = varieties
            .iter()
            .filter(|(name, _)| *name == block.name)
            .map(|(_, variety)| variety.clone())
            .collect();
        Ok(Planting { block, varieties })
    }
}

/// Returns the folder of each block, in the order of their names.
pub fn find_block_folders(orchard: &Path) -> Result<Vec<PathBuf>, String> {
    let (mut paths, error) = list(orchard);
    if let Some(error) = error {
        return Err(error);
    }
    paths.retain(|path| may_be_folder(path));
    if paths.is_empty() {
        return Err(format!(
            "{} has no folders of station files",
            orchard.display()
        ));
    }
    Ok(paths)
}

pub fn find_files(folder: &Path) -> BlockFolder {
    let ((paths, error), spare) = (list(folder), folder.join("spare"));

    // A folder that can't be listed may still have a spare folder that can.
    let may_have_spare = error.is_some() || paths.contains(&spare);
    let (spare_paths, spare_error) = if may_have_spare && may_be_folder(&spare) {
        list(&spare)
    } else {
        (Vec::new(), None)
    };

    let (files, spare_files) = (station_files(paths), station_files(spare_paths));
    let bad_path = || {
        files
            .iter()
            .chain(&spare_files)
            .find_map(|path| to_text(path).err())
    };
    BlockFolder {
        name: folder.file_name().expect("a listed path has a name").into(),
        fault: error.or(spare_error).or_else(bad_path),
        files,
        spare_files,
    }
}

/// Includes anything that can't be looked up, since it may be a folder on a disk that's missing.
fn may_be_folder(path: &Path) -> bool {
    fs::metadata(path).map_or(true, |found| found.is_dir())
}

fn station_files(mut paths: Vec<PathBuf>) -> Vec<PathBuf> {
    paths.retain(|path| {
        path.extension()
            .is_some_and(|end| end.eq_ignore_ascii_case("csv"))
    });
    paths
}

/// Returns the paths that were found before any error, and that error.
fn list(folder: &Path) -> (Vec<PathBuf>, Option<String>) {
    let mut paths = Vec::new();
    let error = fs::read_dir(folder)
        .and_then(|mut entries| entries.try_for_each(|entry| entry.map(|it| paths.push(it.path()))))
        .err()
        .map(|error| format!("{}: {error}", folder.display()));
    paths.sort();
    (paths, error)
}

fn utf8_paths(paths: &[PathBuf]) -> Vec<String> {
    paths.iter().filter_map(|path| to_text(path).ok()).collect()
}

fn to_text(path: &Path) -> Result<String, String> {
    path.to_str()
        .map(String::from)
        .ok_or_else(|| format!("{} isn't UTF-8", path.display()))
}
