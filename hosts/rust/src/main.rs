//! Prints the chill of an orchard whose folder has a folder of CSV files for each block.
//! A block's folder may have a folder named `spare`, with a spare logger's files.

use std::error::Error;
use std::fmt::Display;
use std::path::{Path, PathBuf};
use std::process::ExitCode;
use std::{env, fs, io};
use stet_chill::{
    accumulate, accumulate_by_season, stet, Block, Chill, History, HistoryOutcome, Outcome,
    Planting, Season, SeasonOutcome, TimeDate, Variety, Verdict,
};

const USAGE: &str = "usage: chill-report FOLDER UTC_OFFSET_MINUTES \
                     [--season FIRST LAST]... [--variety BLOCK NAME PORTIONS]...";

/// What's asked for by season. Each variety comes with the name of its block.
#[derive(Default)]
struct Options {
    seasons: Vec<Season>,
    varieties: Vec<(String, Variety)>,
}

fn main() -> ExitCode {
    let args: Vec<String> = env::args().skip(1).collect();
    let [folder, offset, rest @ ..] = &args[..] else {
        eprintln!("{USAGE}");
        return ExitCode::from(2);
    };
    let options = match parse_options(rest) {
        Ok(options) => options,
        Err(error) => {
            eprintln!("chill-report: {error}\n{USAGE}");
            return ExitCode::from(2);
        }
    };

    // An app that has an executor of its own would await this there.
    stet::block_on(report(Path::new(folder), offset, &options)).unwrap_or_else(|error| {
        eprintln!("chill-report: {error}");
        ExitCode::FAILURE
    })
}

fn parse_options(mut args: &[String]) -> Result<Options, String> {
    let mut options = Options::default();
    loop {
        args = match args {
            [] => return Ok(options),
            [flag, first, last, rest @ ..] if flag == "--season" => {
                let (first, last) = (parse_date(first)?, parse_date(last)?);
                options.seasons.push(Season { first, last });
                rest
            }
            [flag, block, name, portions, rest @ ..] if flag == "--variety" => {
                let name = name.clone();
                let requirement = portions
                    .parse()
                    .map_err(|_| format!("{portions} isn't a number of portions"))?;
                let variety = Variety { name, requirement };
                options.varieties.push((block.clone(), variety));
                rest
            }
            _ => return Err(format!("can't use \"{}\"", args.join(" "))),
        }
    }
}

/// The library refuses a date that isn't in the calendar.
fn parse_date(text: &str) -> Result<TimeDate, String> {
    let parts: Vec<_> = text.split('-').map(|n| (n.len(), n.parse())).collect();
    match parts[..] {
        [(4, Ok(year)), (2, Ok(month)), (2, Ok(day))] => Ok(TimeDate { year, month, day }),
        _ => Err(format!("{text} isn't a date such as 2026-12-01")),
    }
}

async fn report(
    folder: &Path,
    offset: &str,
    options: &Options,
) -> Result<ExitCode, Box<dyn Error>> {
    let offset = offset
        .parse()
        .map_err(|_| "the offset isn't a whole number of minutes")?;
    let folders = find_block_folders(folder)?;
    for (block, _) in &options.varieties {
        if !folders
            .iter()
            .any(|path| path.file_name() == Some(block.as_ref()))
        {
            return Err(format!("there's no block named {block}").into());
        }
    }

    let mut code = ExitCode::SUCCESS;
    let mut print_failure = |block: &str, problem: &dyn Display| {
        eprintln!("{block} has no total: {problem}");
        code = ExitCode::FAILURE;
    };
    let mut orchard = Vec::new();
    for path in folders {
        let name = to_text(path.strip_prefix(folder)?)?;
        match find_block(&name, &path) {
            Ok(block) => orchard.push(block),
            Err(problem) => print_failure(&name, &problem),
        }
    }

    if options.seasons.is_empty() && options.varieties.is_empty() {
        for report in accumulate(&orchard, offset).await? {
            match report.outcome {
                Outcome::Counted(chill) => print_chill(&report.block, &chill),
                Outcome::Failed(problem) => print_failure(&report.block, &problem),
            }
        }
    } else {
        let plantings: Vec<_> = orchard
            .into_iter()
            .map(|block| plant(block, options))
            .collect();
        for report in accumulate_by_season(&plantings, offset, &options.seasons).await? {
            match report.outcome {
                HistoryOutcome::Counted(history) => print_history(&report.block, &history),
                HistoryOutcome::Failed(problem) => print_failure(&report.block, &problem),
            }
        }
    }
    Ok(code)
}

fn plant(block: Block, options: &Options) -> Planting {
    let varieties = options
        .varieties
        .iter()
        .filter(|(name, _)| *name == block.name)
        .map(|(_, variety)| variety.clone())
        .collect();
    Planting { block, varieties }
}

/// Includes anything that can't be looked up, since it may be a folder on a disk that's missing.
fn may_be_folder(path: &Path) -> bool {
    fs::metadata(path).map_or(true, |found| found.is_dir())
}

fn find_block_folders(folder: &Path) -> Result<Vec<PathBuf>, String> {
    let mut paths = list(folder)?;
    paths.retain(|path| may_be_folder(path));
    if paths.is_empty() {
        return Err(format!(
            "{} has no folders of station files",
            folder.display()
        ));
    }
    Ok(paths)
}

fn find_block(name: &str, folder: &Path) -> Result<Block, String> {
    let (paths, spare) = (list(folder)?, folder.join("spare"));
    let spare_paths = if paths.contains(&spare) && may_be_folder(&spare) {
        list(&spare)?
    } else {
        Vec::new()
    };
    Ok(Block {
        name: name.into(),
        files: station_files(&paths)?,
        spare_files: station_files(&spare_paths)?,
    })
}

fn station_files(paths: &[PathBuf]) -> Result<Vec<String>, String> {
    paths
        .iter()
        .filter(|path| {
            path.extension()
                .is_some_and(|end| end.eq_ignore_ascii_case("csv"))
        })
        .map(|path| to_text(path))
        .collect()
}

fn list(folder: &Path) -> Result<Vec<PathBuf>, String> {
    let mut paths = fs::read_dir(folder)
        .and_then(|entries| {
            entries
                .map(|entry| Ok(entry?.path()))
                .collect::<io::Result<Vec<_>>>()
        })
        .map_err(|error| format!("{}: {error}", folder.display()))?;
    paths.sort();
    Ok(paths)
}

fn to_text(path: &Path) -> Result<String, String> {
    path.to_str()
        .map(String::from)
        .ok_or_else(|| format!("{} isn't UTF-8", path.display()))
}

fn print_chill(heading: &str, chill: &Chill) {
    println!("{heading}");
    for day in &chill.days {
        match day.missing_hours {
            0 => println!("  {} {:6.2}", day.date, day.portions),
            hours => println!("  {} {:6.2}  ({hours} h missing)", day.date, day.portions),
        }
    }
    for run in &chill.spare {
        println!("  spare {} h from {}", run.hours, run.first);
    }
    for gap in &chill.filled {
        let hours = gap.temperatures.len();
        println!(
            "  filled {hours} h from {}, between {} and {} °C",
            gap.first, gap.before, gap.after
        );
    }
    for gap in &chill.refused {
        println!("  refused {} h from {}", gap.hours, gap.first);
    }
}

fn print_history(block: &str, history: &History) {
    for report in &history.seasons {
        let heading = format!("{block}, {}", report.season);
        match &report.outcome {
            SeasonOutcome::Counted { chill, varieties } => {
                print_chill(&heading, chill);
                for judged in varieties {
                    println!("  {}: {}", judged.variety, describe(&judged.verdict));
                }
            }
            SeasonOutcome::NoData => println!("{heading}\n  no data"),
        }
    }
    if !history.tallies.is_empty() {
        println!("{block}, all seasons");
    }
    for tally in &history.tallies {
        println!(
            "  {}: {} met, {} short, {} unsure, {} without data",
            tally.variety, tally.met, tally.short, tally.unsure, tally.no_data
        );
    }
}

fn describe(verdict: &Verdict) -> String {
    match verdict {
        Verdict::Met {
            hour,
            missing_hours_before,
        } => format!("met at {hour}, with {missing_hours_before} h missing before it"),
        Verdict::Short { still_needed } => format!("short by {still_needed:.2}"),
        Verdict::Unsure {
            still_needed,
            missing_hours,
        } => format!("unsure, with {still_needed:.2} still needed and {missing_hours} h missing"),
    }
}
