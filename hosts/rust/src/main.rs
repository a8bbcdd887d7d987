//! Prints the chill of an orchard whose folder has a folder of CSV files for each block.
//! A block's folder may have a folder named `spare`, with a spare logger's files.
//!
//! `count` and `count_by_season` show the library's two calls.

mod folders;
mod options;
mod print;
mod sharing;

use folders::{find_block_folders, find_files, BlockFolder};
use options::Options;
use print::{print_chill, print_failure, print_history};
use std::env;
use std::error::Error;
use std::path::Path;
use std::process::ExitCode;
use stet_chill::{
    accumulate, accumulate_by_season, stet, Block, Chill, History, HistoryOutcome, Outcome,
    Planting, Problem, Season,
};

const USAGE: &str = "usage: chill-report FOLDER UTC_OFFSET_MINUTES \
                     [--season FIRST LAST]... [--variety BLOCK NAME PORTIONS]...";

/// What one block got, from either call.
enum Answer {
    Whole(Chill),
    BySeason(History),
    Failed(Problem),
}

/// Counts each block from its first row to its last. The answers are in the order of the blocks.
async fn count(orchard: &[Block], offset: i64) -> Result<Vec<Answer>, Box<dyn Error>> {
    let reports = accumulate(orchard, offset).await?;
    let answers = reports.into_iter().map(|report| match report.outcome {
        Outcome::Counted(chill) => Answer::Whole(chill),
        Outcome::Failed(problem) => Answer::Failed(problem),
    });
    Ok(answers.collect())
}

/// Counts each of a block's seasons from zero, and judges its varieties.
async fn count_by_season(
    orchard: &[Planting],
    offset: i64,
    seasons: &[Season],
) -> Result<Vec<Answer>, Box<dyn Error>> {
    let reports = accumulate_by_season(orchard, offset, seasons).await?;
    let answers = reports.into_iter().map(|report| match report.outcome {
        HistoryOutcome::Counted(history) => Answer::BySeason(history),
        HistoryOutcome::Failed(problem) => Answer::Failed(problem),
    });
    Ok(answers.collect())
}

fn main() -> ExitCode {
    let args: Vec<String> = env::args().skip(1).collect();
    let [folder, offset, rest @ ..] = &args[..] else {
        eprintln!("{USAGE}");
        return ExitCode::from(2);
    };
    let options = match options::parse(rest) {
        Ok(options) => options,
        Err(error) => {
            eprintln!("chill-report: {error}\n{USAGE}");
            return ExitCode::from(2);
        }
    };

    // An app that has an executor of its own would await this there.
    stet::block_on(report(Path::new(folder), offset, &options)).unwrap_or_else(|error| {
        eprintln!("chill-report: {error}");
        ExitCode::FAILURE
    })
}

async fn report(
    folder: &Path,
    offset: &str,
    options: &Options,
) -> Result<ExitCode, Box<dyn Error>> {
    let offset = offset
        .parse()
        .map_err(|_| "the offset isn't a whole number of minutes")?;
    let folders = find_block_folders(folder)?;
    options.check_varieties(&folders)?;
    let blocks: Vec<_> = folders.iter().map(|path| find_files(path)).collect();
    sharing::check_paths_that_are_not_utf8(&blocks)?;

    let mut orchard = Vec::new();
    for block in &blocks {
        orchard.push(block.to_planting(&options.varieties)?);
        if let Some(fault) = &block.fault {
            print_failure(block.name().display(), fault);
        }
    }

    let answers = if options.is_by_season() {
        count_by_season(&orchard, offset, &options.seasons).await?
    } else {
        let unplanted: Vec<_> = orchard.into_iter().map(|it| it.block).collect();
        count(&unplanted, offset).await?
    };
    Ok(print_answers(&blocks, answers))
}

/// Returns a code of failure if any block has no total.
fn print_answers(blocks: &[BlockFolder], answers: Vec<Answer>) -> ExitCode {
    let mut code = ExitCode::SUCCESS;
    for (block, answer) in blocks.iter().zip(answers) {
        let name = block.name().display();
        match answer {
            // Its fault was printed before the call, and says more than the library can.
            _ if block.fault.is_some() => code = ExitCode::FAILURE,
            Answer::Whole(chill) => print_chill(name, &chill),
            Answer::BySeason(history) => print_history(name, &history),
            Answer::Failed(problem) => {
                print_failure(name, problem);
                code = ExitCode::FAILURE;
            }
        }
    }
    code
}
