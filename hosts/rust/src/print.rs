//! Prints the library's answers.

use std::fmt::Display;
use stet_chill::{Chill, History, SeasonOutcome, Verdict};

pub fn print_failure(block: impl Display, problem: impl Display) {
    eprintln!("{block} has no total: {problem}");
}

pub fn print_chill(heading: impl Display, chill: &Chill) {
    println!("{heading}");
    for day in &chill.days {
        match day.missing_hours {
            0 => println!("  {} {:6.2}", day.date, day.portions),
            hours => println!("  {} {:6.2}  ({hours} h missing)", day.date, day.portions),
        }
    }
    for run in &chill.spare {
        println!("  spare {} h from {}", run.hours, run.first);
    }
    for gap in &chill.filled {
        let hours = gap.temperatures.len();
        println!(
            "  filled {hours} h from {}, between {} and {} °C",
            gap.first, gap.before, gap.after
        );
    }
    for gap in &chill.refused {
        println!("  refused {} h from {}", gap.hours, gap.first);
    }
}

pub fn print_history(block: impl Display, history: &History) {
    for report in &history.seasons {
        let heading = format!("{block}, {}", report.season);
        match &report.outcome {
            SeasonOutcome::Counted { chill, varieties } => {
                print_chill(&heading, chill);
                for judged in varieties {
                    println!("  {}: {}", judged.variety, describe(&judged.verdict));
                }
            }
            SeasonOutcome::NoData => println!("{heading}\n  no data"),
        }
    }
    if !history.tallies.is_empty() {
        println!("{block}, all seasons");
    }
    for tally in &history.tallies {
        println!(
            "  {}: {} met, {} short, {} unsure, {} without data",
            tally.variety, tally.met, tally.short, tally.unsure, tally.no_data
        );
    }
}

fn describe(verdict: &Verdict) -> String {
    match verdict {
        Verdict::Met {
            hour,
            missing_hours_before,
        } => format!("met at {hour}, with {missing_hours_before} h missing before it"),
        Verdict::Short { still_needed } => format!("short by {still_needed:.2}"),
        Verdict::Unsure {
            still_needed,
            missing_hours,
        } => format!("unsure, with {still_needed:.2} still needed and {missing_hours} h missing"),
    }
}
