//! Checks for shared files among those that the library can't be asked about.

use crate::folders::BlockFolder;
use std::collections::HashMap;
use std::fs;
use std::hash::Hash;
use std::path::Path;
use stet_chill::Mixup;

/// The library can't be given such a path, so this checks that no other block has its file.
pub fn check_paths_that_are_not_utf8(blocks: &[BlockFolder]) -> Result<(), String> {
    let files = || {
        blocks
            .iter()
            .flat_map(|block| block.paths().map(|path| (block.name(), path)))
    };
    let owners: HashMap<_, _> = files()
        .filter(|(_, path)| path.to_str().is_none())
        .filter_map(|(block, path)| Some((file_id(path)?, block)))
        .collect();
    if owners.is_empty() {
        return Ok(());
    }

    for (block, path) in files() {
        match file_id(path).and_then(|id| owners.get(&id)) {
            Some(&owner) if owner != block => {
                let mixup = Mixup::SharedFile {
                    path: path.display().to_string(),
                    first_block: block.min(owner).display().to_string(),
                    second_block: block.max(owner).display().to_string(),
                };
                return Err(mixup.to_string());
            }
            _ => {}
        }
    }
    Ok(())
}

/// What identifies a file, whichever path or link leads to it.
#[cfg(unix)]
fn file_id(path: &Path) -> Option<impl Eq + Hash> {
    use std::os::unix::fs::MetadataExt;
    fs::metadata(path).ok().map(|it| (it.dev(), it.ino()))
}

/// Rust gives no file numbers here, so this sees through symbolic links but not hard ones.
#[cfg(not(unix))]
fn file_id(path: &Path) -> Option<impl Eq + Hash> {
    fs::canonicalize(path).ok()
}
