//! Prints the chill of an orchard whose folder has a folder of CSV files for each block.
//! A block's folder may have a folder named `spare`, with a spare logger's files.

mod folders;
mod options;
mod print;
mod sharing;

use folders::{find_block_folders, find_files, to_text, utf8_paths};
use options::Options;
use print::{print_chill, print_history};
use sharing::check_paths_that_are_not_utf8;
use std::collections::HashSet;
use std::env;
use std::error::Error;
use std::fmt::Display;
use std::path::Path;
use std::process::ExitCode;
use stet_chill::{
    accumulate, accumulate_by_season, stet, Block, HistoryOutcome, Outcome, Planting,
};

const USAGE: &str = "usage: chill-report FOLDER UTC_OFFSET_MINUTES \
                     [--season FIRST LAST]... [--variety BLOCK NAME PORTIONS]...";

fn main() -> ExitCode {
    let args: Vec<String> = env::args().skip(1).collect();
    let [folder, offset, rest @ ..] = &args[..] else {
        eprintln!("{USAGE}");
        return ExitCode::from(2);
    };
    let options = match options::parse(rest) {
        Ok(options) => options,
        Err(error) => {
            eprintln!("chill-report: {error}\n{USAGE}");
            return ExitCode::from(2);
        }
    };

    // An app that has an executor of its own would await this there.
    stet::block_on(report(Path::new(folder), offset, &options)).unwrap_or_else(|error| {
        eprintln!("chill-report: {error}");
        ExitCode::FAILURE
    })
}

async fn report(
    folder: &Path,
    offset: &str,
    options: &Options,
) -> Result<ExitCode, Box<dyn Error>> {
    let offset = offset
        .parse()
        .map_err(|_| "the offset isn't a whole number of minutes")?;
    let folders = find_block_folders(folder)?;
    for (block, _) in &options.varieties {
        if !folders
            .iter()
            .any(|path| path.file_name() == Some(block.as_ref()))
        {
            return Err(format!("there's no block named {block}").into());
        }
    }

    let mut code = ExitCode::SUCCESS;
    let mut print_failure = |block: &str, problem: &dyn Display| {
        eprintln!("{block} has no total: {problem}");
        code = ExitCode::FAILURE;
    };
    let found: Vec<_> = folders.iter().map(|path| find_files(path)).collect();
    check_paths_that_are_not_utf8(&found)?;

    // A faulty block stays in the orchard, so that the library refuses any file that it shares.
    let (mut orchard, mut faulty) = (Vec::new(), HashSet::new());
    for block in &found {
        let name = to_text(block.name())?;
        let mut files = utf8_paths(&block.files);
        if let Some(problem) = block.problem() {
            print_failure(&name, &problem);
            faulty.insert(name.clone());

            // No file can have this path, so the library fails the block without reading the rest.
            files.insert(0, format!("\0{name}"));
        }
        orchard.push(Block {
            name,
            files,
            spare_files: utf8_paths(&block.spare_files),
        });
    }

    if options.seasons.is_empty() && options.varieties.is_empty() {
        for report in accumulate(&orchard, offset).await? {
            match report.outcome {
                Outcome::Counted(chill) => print_chill(&report.block, &chill),
                Outcome::Failed(_) if faulty.contains(&report.block) => {}
                Outcome::Failed(problem) => print_failure(&report.block, &problem),
            }
        }
    } else {
        let plantings: Vec<_> = orchard
            .into_iter()
            .map(|block| plant(block, options, &faulty))
            .collect();
        for report in accumulate_by_season(&plantings, offset, &options.seasons).await? {
            match report.outcome {
                HistoryOutcome::Counted(history) => print_history(&report.block, &history),
                HistoryOutcome::Failed(_) if faulty.contains(&report.block) => {}
                HistoryOutcome::Failed(problem) => print_failure(&report.block, &problem),
            }
        }
    }
    Ok(code)
}

fn plant(block: Block, options: &Options, faulty: &HashSet<String>) -> Planting {
    let varieties = options
        .varieties
        .iter()
        .filter(|(name, _)| *name == block.name && !faulty.contains(name))
        .map(|(_, variety)| variety.clone())
        .collect();
    Planting { block, varieties }
}
