//! Reads the arguments that come after the folder and the offset.

use std::path::PathBuf;
use stet_chill::{Season, TimeDate, Variety};

/// What's asked for by season. Each variety comes with the name of its block.
#[derive(Default)]
pub struct Options {
    pub seasons: Vec<Season>,
    pub varieties: Vec<(String, Variety)>,
}

impl Options {
    /// A variety with no season is by season too, so that the library says what's missing.
    pub fn is_by_season(&self) -> bool {
        !self.seasons.is_empty() || !self.varieties.is_empty()
    }

    /// Checks that each variety names the block of one of these folders.
    pub fn check_varieties(&self, folders: &[PathBuf]) -> Result<(), String> {
        for (name, _) in &self.varieties {
            if !folders
                .iter()
                .any(|path| path.file_name() == Some(name.as_ref()))
            {
                return Err(format!("there's no block named {name}"));
            }
        }
        Ok(())
    }
}

pub fn parse(mut args: &[String]) -> Result<Options, String> {
    let mut options = Options::default();
    loop {
        args = match args {
            [] => return Ok(options),
            [flag, first, last, rest @ ..] if flag == "--season" => {
                let (first, last) = (parse_date(first)?, parse_date(last)?);
                options.seasons.push(Season { first, last });
                rest
            }
            [flag, block, name, portions, rest @ ..] if flag == "--variety" => {
                let name = name.clone();
                let requirement = portions
                    .parse()
                    .map_err(|_| format!("{portions} isn't a number of portions"))?;
                let variety = Variety { name, requirement };
                options.varieties.push((block.clone(), variety));
                rest
            }
            _ => return Err(format!("can't use \"{}\"", args.join(" "))),
        }
    }
}

/// The library refuses a date that isn't in the calendar.
fn parse_date(text: &str) -> Result<TimeDate, String> {
    let parts: Vec<_> = text.split('-').map(|n| (n.len(), n.parse())).collect();
    match parts[..] {
        [(4, Ok(year)), (2, Ok(month)), (2, Ok(day))] => Ok(TimeDate { year, month, day }),
        _ => Err(format!("{text} isn't a date such as 2026-12-01")),
    }
}
