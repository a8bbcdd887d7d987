//! Prints the chill of an orchard whose folder has a folder of CSV files for each block.

use std::error::Error;
use std::path::{Path, PathBuf};
use std::process::ExitCode;
use std::{env, fs, io};
use stet_chill::{accumulate, stet, Block, Chill, Outcome};

fn main() -> ExitCode {
    let args: Vec<String> = env::args().skip(1).collect();
    let [folder, offset] = &args[..] else {
        eprintln!("usage: chill-report FOLDER UTC_OFFSET_MINUTES");
        return ExitCode::from(2);
    };

    // An app that has an executor of its own would await this there.
    stet::block_on(report(Path::new(folder), offset)).unwrap_or_else(|error| {
        eprintln!("chill-report: {error}");
        ExitCode::FAILURE
    })
}

async fn report(folder: &Path, offset: &str) -> Result<ExitCode, Box<dyn Error>> {
    let offset = offset
        .parse()
        .map_err(|_| "the offset isn't a whole number of minutes")?;
    let mut code = ExitCode::SUCCESS;
    for report in accumulate(&find_blocks(folder)?, offset).await? {
        match report.outcome {
            Outcome::Counted(chill) => print_chill(&report.block, &chill),
            Outcome::Failed(problem) => {
                eprintln!("{} has no total: {problem}", report.block);
                code = ExitCode::FAILURE;
            }
        }
    }
    Ok(code)
}

fn find_blocks(folder: &Path) -> Result<Vec<Block>, Box<dyn Error>> {
    let mut blocks = Vec::new();
    for block in list(folder)?.iter().filter(|path| path.is_dir()) {
        let files = list(block)?
            .iter()
            .filter(|path| {
                path.extension()
                    .is_some_and(|end| end.eq_ignore_ascii_case("csv"))
            })
            .map(|path| to_text(path))
            .collect::<Result<_, _>>()?;
        blocks.push(Block {
            name: to_text(block.strip_prefix(folder)?)?,
            files,
        });
    }
    if blocks.is_empty() {
        return Err(format!("{} has no folders of station files", folder.display()).into());
    }
    Ok(blocks)
}

fn list(folder: &Path) -> Result<Vec<PathBuf>, String> {
    let mut paths = fs::read_dir(folder)
        .and_then(|entries| {
            entries
                .map(|entry| Ok(entry?.path()))
                .collect::<io::Result<Vec<_>>>()
        })
        .map_err(|error| format!("{}: {error}", folder.display()))?;
    paths.sort();
    Ok(paths)
}

fn to_text(path: &Path) -> Result<String, String> {
    path.to_str()
        .map(String::from)
        .ok_or_else(|| format!("{} isn't UTF-8", path.display()))
}

fn print_chill(block: &str, chill: &Chill) {
    println!("{block}");
    for day in &chill.days {
        match day.missing_hours {
            0 => println!("  {} {:6.2}", day.date, day.portions),
            hours => println!("  {} {:6.2}  ({hours} h missing)", day.date, day.portions),
        }
    }
    for gap in &chill.filled {
        let hours = gap.temperatures.len();
        println!(
            "  filled {hours} h from {}, between {} and {} °C",
            gap.first, gap.before, gap.after
        );
    }
    for gap in &chill.refused {
        println!("  refused {} h from {}", gap.hours, gap.first);
    }
}
