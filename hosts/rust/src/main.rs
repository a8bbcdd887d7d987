//! Prints the chill of an orchard whose folder has a folder of CSV files for each block.
//! A block's folder may have a folder named `spare`, with a spare logger's files.

use std::collections::{HashMap, HashSet};
use std::error::Error;
use std::fmt::Display;
use std::hash::Hash;
use std::path::{Path, PathBuf};
use std::process::ExitCode;
use std::{env, fs};
use stet_chill::{
    accumulate, accumulate_by_season, stet, Block, Chill, History, HistoryOutcome, Mixup, Outcome,
    Planting, Season, SeasonOutcome, TimeDate, Variety, Verdict,
};

const USAGE: &str = "usage: chill-report FOLDER UTC_OFFSET_MINUTES \
                     [--season FIRST LAST]... [--variety BLOCK NAME PORTIONS]...";

/// What's asked for by season. Each variety comes with the name of its block.
#[derive(Default)]
struct Options {
    seasons: Vec<Season>,
    varieties: Vec<(String, Variety)>,
}

fn main() -> ExitCode {
    let args: Vec<String> = env::args().skip(1).collect();
    let [folder, offset, rest @ ..] = &args[..] else {
        eprintln!("{USAGE}");
        return ExitCode::from(2);
    };
    let options = match parse_options(rest) {
        Ok(options) => options,
        Err(error) => {
            eprintln!("chill-report: {error}\n{USAGE}");
            return ExitCode::from(2);
        }
    };

    // An app that has an executor of its own would await this there.
    stet::block_on(report(Path::new(folder), offset, &options)).unwrap_or_else(|error| {
        eprintln!("chill-report: {error}");
        ExitCode::FAILURE
    })
}

fn parse_options(mut args: &[String]) -> Result<Options, String> {
    let mut options = Options::default();
    loop {
        args = match args {
            [] => return Ok(options),
            [flag, first, last, rest @ ..] if flag == "--season" => {
                let (first, last) = (parse_date(first)?, parse_date(last)?);
                options.seasons.push(Season { first, last });
                rest
            }
            [flag, block, name, portions, rest @ ..] if flag == "--variety" => {
                let name = name.clone();
                let requirement = portions
                    .parse()
                    .map_err(|_| format!("{portions} isn't a number of portions"))?;
                let variety = Variety { name, requirement };
                options.varieties.push((block.clone(), variety));
                rest
            }
            _ => return Err(format!("can't use \"{}\"", args.join(" "))),
        }
    }
}

/// The library refuses a date that isn't in the calendar.
fn parse_date(text: &str) -> Result<TimeDate, String> {
    let parts: Vec<_> = text.split('-').map(|n| (n.len(), n.parse())).collect();
    match parts[..] {
        [(4, Ok(year)), (2, Ok(month)), (2, Ok(day))] => Ok(TimeDate { year, month, day }),
        _ => Err(format!("{text} isn't a date such as 2026-12-01")),
    }
}

async fn report(
    folder: &Path,
    offset: &str,
    options: &Options,
) -> Result<ExitCode, Box<dyn Error>> {
    let offset = offset
        .parse()
        .map_err(|_| "the offset isn't a whole number of minutes")?;
    let folders = find_block_folders(folder)?;
    for (block, _) in &options.varieties {
        if !folders
            .iter()
            .any(|path| path.file_name() == Some(block.as_ref()))
        {
            return Err(format!("there's no block named {block}").into());
        }
    }

    let mut code = ExitCode::SUCCESS;
    let mut print_failure = |block: &str, problem: &dyn Display| {
        eprintln!("{block} has no total: {problem}");
        code = ExitCode::FAILURE;
    };
    let found: Vec<_> = folders.iter().map(|path| find_files(path)).collect();
    check_paths_that_are_not_utf8(&found)?;

    // A faulty block stays in the orchard, so that the library refuses any file that it shares.
    let (mut orchard, mut faulty) = (Vec::new(), HashSet::new());
    for block in &found {
        let name = to_text(block.name())?;
        let mut files = utf8_paths(&block.files);
        if let Some(problem) = block.problem() {
            print_failure(&name, &problem);
            faulty.insert(name.clone());

            // No file can have this path, so the library fails the block without reading the rest.
            files.insert(0, format!("\0{name}"));
        }
        orchard.push(Block {
            name,
            files,
            spare_files: utf8_paths(&block.spare_files),
        });
    }

    if options.seasons.is_empty() && options.varieties.is_empty() {
        for report in accumulate(&orchard, offset).await? {
            match report.outcome {
                Outcome::Counted(chill) => print_chill(&report.block, &chill),
                Outcome::Failed(_) if faulty.contains(&report.block) => {}
                Outcome::Failed(problem) => print_failure(&report.block, &problem),
            }
        }
    } else {
        let plantings: Vec<_> = orchard
            .into_iter()
            .map(|block| plant(block, options, &faulty))
            .collect();
        for report in accumulate_by_season(&plantings, offset, &options.seasons).await? {
            match report.outcome {
                HistoryOutcome::Counted(history) => print_history(&report.block, &history),
                HistoryOutcome::Failed(_) if faulty.contains(&report.block) => {}
                HistoryOutcome::Failed(problem) => print_failure(&report.block, &problem),
            }
        }
    }
    Ok(code)
}

fn plant(block: Block, options: &Options, faulty: &HashSet<String>) -> Planting {
    let varieties = options
        .varieties
        .iter()
        .filter(|(name, _)| *name == block.name && !faulty.contains(name))
        .map(|(_, variety)| variety.clone())
        .collect();
    Planting { block, varieties }
}

/// Includes anything that can't be looked up, since it may be a folder on a disk that's missing.
fn may_be_folder(path: &Path) -> bool {
    fs::metadata(path).map_or(true, |found| found.is_dir())
}

fn find_block_folders(folder: &Path) -> Result<Vec<PathBuf>, String> {
    let (mut paths, listed) = list(folder);
    listed?;
    paths.retain(|path| may_be_folder(path));
    if paths.is_empty() {
        return Err(format!(
            "{} has no folders of station files",
            folder.display()
        ));
    }
    Ok(paths)
}

/// Every station file that could be found for a block, whatever else is wrong with it.
struct Found<'a> {
    folder: &'a Path,
    files: Vec<PathBuf>,
    spare_files: Vec<PathBuf>,
    listed: Result<(), String>,
}

impl Found<'_> {
    fn name(&self) -> &Path {
        Path::new(self.folder.file_name().expect("a listed path has a name"))
    }

    fn paths(&self) -> impl Iterator<Item = &PathBuf> {
        self.files.iter().chain(&self.spare_files)
    }

    fn problem(&self) -> Option<String> {
        let bad_path = || self.paths().find_map(|path| to_text(path).err());
        self.listed.clone().err().or_else(bad_path)
    }
}

fn find_files(folder: &Path) -> Found<'_> {
    let ((paths, listed), spare) = (list(folder), folder.join("spare"));

    // A folder that can't be listed may still have a spare folder that can.
    let may_have_spare = listed.is_err() || paths.contains(&spare);
    let (spare_paths, spare_listed) = if may_have_spare && may_be_folder(&spare) {
        list(&spare)
    } else {
        (Vec::new(), Ok(()))
    };
    Found {
        folder,
        files: station_files(paths),
        spare_files: station_files(spare_paths),
        listed: listed.and(spare_listed),
    }
}

fn station_files(mut paths: Vec<PathBuf>) -> Vec<PathBuf> {
    paths.retain(|path| {
        path.extension()
            .is_some_and(|end| end.eq_ignore_ascii_case("csv"))
    });
    paths
}

/// Returns the paths that were found before any error, and whether that's all of them.
fn list(folder: &Path) -> (Vec<PathBuf>, Result<(), String>) {
    let mut paths = Vec::new();
    let listed = fs::read_dir(folder)
        .and_then(|mut entries| entries.try_for_each(|entry| entry.map(|it| paths.push(it.path()))))
        .map_err(|error| format!("{}: {error}", folder.display()));
    paths.sort();
    (paths, listed)
}

/// The library can't be given such a path, so this checks that no other block has its file.
fn check_paths_that_are_not_utf8(blocks: &[Found]) -> Result<(), String> {
    let files = || {
        blocks
            .iter()
            .flat_map(|block| block.paths().map(|path| (block.name(), path)))
    };
    let owners: HashMap<_, _> = files()
        .filter(|(_, path)| path.to_str().is_none())
        .filter_map(|(block, path)| Some((file_id(path)?, block)))
        .collect();
    if owners.is_empty() {
        return Ok(());
    }

    for (block, path) in files() {
        match file_id(path).and_then(|id| owners.get(&id)) {
            Some(&owner) if owner != block => {
                let mixup = Mixup::SharedFile {
                    path: path.display().to_string(),
                    first_block: block.min(owner).display().to_string(),
                    second_block: block.max(owner).display().to_string(),
                };
                return Err(mixup.to_string());
            }
            _ => {}
        }
    }
    Ok(())
}

/// What identifies a file, whichever path or link leads to it.
#[cfg(unix)]
fn file_id(path: &Path) -> Option<impl Eq + Hash> {
    use std::os::unix::fs::MetadataExt;
    fs::metadata(path).ok().map(|it| (it.dev(), it.ino()))
}

/// Rust gives no file numbers here, so this sees through symbolic links but not hard ones.
#[cfg(not(unix))]
fn file_id(path: &Path) -> Option<impl Eq + Hash> {
    fs::canonicalize(path).ok()
}

fn utf8_paths(paths: &[PathBuf]) -> Vec<String> {
    paths.iter().filter_map(|path| to_text(path).ok()).collect()
}

fn to_text(path: &Path) -> Result<String, String> {
    path.to_str()
        .map(String::from)
        .ok_or_else(|| format!("{} isn't UTF-8", path.display()))
}

fn print_chill(heading: &str, chill: &Chill) {
    println!("{heading}");
    for day in &chill.days {
        match day.missing_hours {
            0 => println!("  {} {:6.2}", day.date, day.portions),
            hours => println!("  {} {:6.2}  ({hours} h missing)", day.date, day.portions),
        }
    }
    for run in &chill.spare {
        println!("  spare {} h from {}", run.hours, run.first);
    }
    for gap in &chill.filled {
        let hours = gap.temperatures.len();
        println!(
            "  filled {hours} h from {}, between {} and {} °C",
            gap.first, gap.before, gap.after
        );
    }
    for gap in &chill.refused {
        println!("  refused {} h from {}", gap.hours, gap.first);
    }
}

fn print_history(block: &str, history: &History) {
    for report in &history.seasons {
        let heading = format!("{block}, {}", report.season);
        match &report.outcome {
            SeasonOutcome::Counted { chill, varieties } => {
                print_chill(&heading, chill);
                for judged in varieties {
                    println!("  {}: {}", judged.variety, describe(&judged.verdict));
                }
            }
            SeasonOutcome::NoData => println!("{heading}\n  no data"),
        }
    }
    if !history.tallies.is_empty() {
        println!("{block}, all seasons");
    }
    for tally in &history.tallies {
        println!(
            "  {}: {} met, {} short, {} unsure, {} without data",
            tally.variety, tally.met, tally.short, tally.unsure, tally.no_data
        );
    }
}

fn describe(verdict: &Verdict) -> String {
    match verdict {
        Verdict::Met {
            hour,
            missing_hours_before,
        } => format!("met at {hour}, with {missing_hours_before} h missing before it"),
        Verdict::Short { still_needed } => format!("short by {still_needed:.2}"),
        Verdict::Unsure {
            still_needed,
            missing_hours,
        } => format!("unsure, with {still_needed:.2} still needed and {missing_hours} h missing"),
    }
}
