//! Prints the chill of an orchard whose folder has a folder of CSV files for each block.

use std::error::Error;
use std::path::{Path, PathBuf};
use std::process::ExitCode;
use std::{env, fs, io};
use stet_chill::{accumulate, stet, Block, Chill, Outcome};

fn main() -> ExitCode {
    let args: Vec<String> = env::args().skip(1).collect();
    let [folder, offset] = &args[..] else {
        eprintln!("usage: chill-report FOLDER UTC_OFFSET_MINUTES");
        return ExitCode::from(2);
    };

    // An app that has an executor of its own would await this there.
    stet::block_on(report(Path::new(folder), offset)).unwrap_or_else(|error| {
        eprintln!("chill-report: {error}");
        ExitCode::FAILURE
    })
}

async fn report(folder: &Path, offset: &str) -> Result<ExitCode, Box<dyn Error>> {
    let offset = offset
        .parse()
        .map_err(|_| "the offset isn't a whole number of minutes")?;
    let mut code = ExitCode::SUCCESS;
    let mut orchard = Vec::new();
    for path in find_block_folders(folder)? {
        let name = to_text(path.strip_prefix(folder)?)?;
        match find_station_files(&path) {
            Ok(files) => orchard.push(Block { name, files }),
            Err(problem) => {
                eprintln!("{name} has no total: {problem}");
                code = ExitCode::FAILURE;
            }
        }
    }
    for report in accumulate(&orchard, offset).await? {
        match report.outcome {
            Outcome::Counted(chill) => print_chill(&report.block, &chill),
            Outcome::Failed(problem) => {
                eprintln!("{} has no total: {problem}", report.block);
                code = ExitCode::FAILURE;
            }
        }
    }
    Ok(code)
}

/// Includes anything that can't be looked up, since it may be a block on a disk that's missing.
fn find_block_folders(folder: &Path) -> Result<Vec<PathBuf>, String> {
    let mut paths = list(folder)?;
    paths.retain(|path| fs::metadata(path).map_or(true, |found| found.is_dir()));
    if paths.is_empty() {
        return Err(format!(
            "{} has no folders of station files",
            folder.display()
        ));
    }
    Ok(paths)
}

fn find_station_files(block: &Path) -> Result<Vec<String>, String> {
    list(block)?
        .iter()
        .filter(|path| {
            path.extension()
                .is_some_and(|end| end.eq_ignore_ascii_case("csv"))
        })
        .map(|path| to_text(path))
        .collect()
}

fn list(folder: &Path) -> Result<Vec<PathBuf>, String> {
    let mut paths = fs::read_dir(folder)
        .and_then(|entries| {
            entries
                .map(|entry| Ok(entry?.path()))
                .collect::<io::Result<Vec<_>>>()
        })
        .map_err(|error| format!("{}: {error}", folder.display()))?;
    paths.sort();
    Ok(paths)
}

fn to_text(path: &Path) -> Result<String, String> {
    path.to_str()
        .map(String::from)
        .ok_or_else(|| format!("{} isn't UTF-8", path.display()))
}

fn print_chill(block: &str, chill: &Chill) {
    println!("{block}");
    for day in &chill.days {
        match day.missing_hours {
            0 => println!("  {} {:6.2}", day.date, day.portions),
            hours => println!("  {} {:6.2}  ({hours} h missing)", day.date, day.portions),
        }
    }
    for gap in &chill.filled {
        let hours = gap.temperatures.len();
        println!(
            "  filled {hours} h from {}, between {} and {} °C",
            gap.first, gap.before, gap.after
        );
    }
    for gap in &chill.refused {
        println!("  refused {} h from {}", gap.hours, gap.first);
    }
}
