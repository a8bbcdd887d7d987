// Counts one block's chill afresh in each season.

import time
import ./gaps { Record, Series }
import ./hours { HourNumber }
import ./spares
import ./totals { Chill }
import ./varieties { Variety, Verdict, is_right, judge }

// From 00:00 on the first date through the 23:00 hour of the last, on the orchard's clock.
pub data Season { first: time.Date, last: time.Date }

Season is Shown {
  fn text(self) -> Text { "{@first} to {@last}" }
}

pub fn Season.days(self) -> Int { @last.day_number() - @first.day_number() + 1 }

fn Season.first_hour(self) -> HourNumber { @first.day_number() * 24 }

fn Season.last_hour(self) -> HourNumber { @last.day_number() * 24 + 23 }

// A block's seasons, and a tally for each of its varieties, in the order that they were asked for.
pub data History { seasons: List<SeasonReport>, tallies: List<Tally> }

pub data SeasonReport { season: Season, outcome: SeasonOutcome }

pub type SeasonOutcome =
  | counted(chill: Chill, varieties: List<VarietyReport>)
  // There's no reading in the season, so it has no total, not even one of zero.
  | no_data

pub data VarietyReport { variety: Text, verdict: Verdict }

// How many of the seasons gave a variety each verdict, or none. One that's repeated counts again.
pub data Tally { variety: Text, met: Int, short: Int, unsure: Int, no_data: Int }

// Counts each season of a block's record, and tallies the verdicts of each variety.
pub fn count_history(record: Record, seasons: [Season], varieties: [Variety]) -> History {
  proved require can_be_counted(seasons, varieties)

  // **A season's answer doesn't depend on the others,** and the seasons stay in order.
  claim result.seasons.size == seasons.size
  claim every i, report in result.seasons {
    report.season == seasons[i]
      and identical(report.outcome, count_season(gaps.fill(record), seasons[i], varieties))
  }

  // **A season has no data just when it has no reading.**
  claim every report in result.seasons {
    (report.outcome is :no_data)
      == not any reading in record.readings { is_in(reading.hour, report.season) }
  }

  // **A season lists an hour as spare just when it's inside, and has a spare reading.**
  claim every report in result.seasons {
    if report.outcome is :counted(chill, _) {
      spares.are_unbroken(chill.spare) and every hour: Int {
        spares.is_listed(hour, chill.spare)
          == (is_in(hour, report.season) and spares.has_spare(hour, record.readings))
      }
    }
  }

  // **Each variety's tally counts its own verdicts.**
  claim result.tallies.size == varieties.size
  claim every i, counts in result.tallies {
    counts.variety == varieties[i].name and is_tally_of(counts, result.seasons, i)
  }

  // Gaps are filled first, so that cutting a long one at a season's edge doesn't make it short.
  series = gaps.fill(record)

  // A filled gap is shorter than a day, so one of its ends is in any season that it reaches into.
  prove every season in seasons {
    every used in series.temperatures {
      if is_in(used.hour, season) {
        any reading in record.readings { is_in(reading.hour, season) }
      }
    }
  }

  // Filling gaps neither adds a spare reading nor drops one.
  prove every hour: Int {
    spares.has_spare(hour, series.temperatures) == spares.has_spare(hour, record.readings)
  }

  reports =
    seasons.map(season => SeasonReport { season, outcome: count_season(series, season, varieties) })
  History {
    seasons: reports,
    tallies: List.filled_by(varieties.size, i => tally(reports, i, varieties[i].name)),
  }
}

fn count_season(whole: Series, season: Season, varieties: [Variety]) -> SeasonOutcome {
  proved require season.first.day_number() <= season.last.day_number(), whole.is_sorted()
  proved require every variety in varieties { variety.requirement > 0.0 }

  spec start = season.first.day_number() * 24
  spec end = season.last.day_number() * 24 + 23
  spec inside = whole.within(start, end)
  spec running = totals.by_hour(inside.temperatures)

  claim (result is :no_data) == not any used in whole.temperatures { is_in(used.hour, season) }

  // **The days and gaps come from the season's own hours,** with the model run from zero.
  claim if result is :counted(chill, _) {
    chill.filled == inside.filled
      and chill.refused == inside.refused
      and totals.are_the_days(chill.days, start, end, running)
      and every day in chill.days { totals.shows_its_total(day, running) }
  }

  claim if result is :counted(chill, _) {
    spares.are_unbroken(chill.spare) and every hour: Int {
      spares.is_listed(hour, chill.spare)
        == (is_in(hour, season) and spares.has_spare(hour, whole.temperatures))
    }
  }

  // **Never decreases.**
  claim if result is :counted(chill, _) {
    every i in 1..chill.days.size { chill.days[i - 1].portions <= chill.days[i].portions }
  }

  // **Each variety gets the verdict for its own requirement,** in order.
  claim if result is :counted(_, judged) {
    judged.size == varieties.size and every i, report in judged {
      report.variety == varieties[i].name
        and is_right(report.verdict, varieties[i].requirement, running, start, end)
    }
  }

  // **No verdict contradicts the days and gaps that are shown beside it.**
  claim if result is :counted(chill, judged) {
    every i, report in judged {
      (report.verdict is :met(_, _))
        == (chill.days[chill.days.size - 1].portions >= varieties[i].requirement)
    }
  }

  claim if result is :counted(chill, judged) {
    every report in judged {
      match report.verdict {
        :met(hour, _) => is_in(hour.number(), season)
        :short(_) => chill.refused.is_empty()
        :unsure(_, missing) => missing == chill.refused.sum(gap => gap.hours)
      }
    }
  }

  (first, last) = (season.first_hour(), season.last_hour())
  series = whole.within(first, last)

  // A filled gap is shorter than a day, so a season that has a temperature has a reading too.
  if series.temperatures.is_empty() { return :no_data }

  hourly = totals.by_hour(series.temperatures)
  chill = Chill(series, hourly, first, last)
  :counted(chill, varieties.map(variety => VarietyReport {
    variety: variety.name,
    verdict: judge(variety.requirement, hourly, first, last),
  }))
}

// Counts the verdicts of the variety that's at `position` in the block's list.
fn tally(reports: [SeasonReport], position: Size, variety: Str) -> Tally {
  claim result.variety == variety and is_tally_of(result, reports, position)

  var counts = Tally { variety, met: 0, short: 0, unsure: 0, no_data: 0 }
  for i, report in reports {
    invariant counts.variety == variety and is_tally_of(counts, reports[..i], position)

    match report.outcome {
      :no_data => counts.no_data += 1
      :counted(_, judged) => match judged[position].verdict {
        :met(_, _) => counts.met += 1
        :short(_) => counts.short += 1
        :unsure(_, _) => counts.unsure += 1
      }
    }
  }

  counts
}

// The terms of the claims above.

spec fn is_in(hour: Int, season: Season) -> Bool {
  season.first.day_number() <= hour.floor_div(24) <= season.last.day_number()
}

pub spec fn can_be_counted(seasons: [Season], varieties: [Variety]) -> Bool {
  (every season in seasons { season.first.day_number() <= season.last.day_number() })
    and every variety in varieties { variety.requirement > 0.0 }
}

spec fn is_tally_of(counts: Tally, reports: [SeasonReport], position: Int) -> Bool {
  counts.met == reports.count(report => verdict_in(report, position) is some(:met(_, _)))
    and counts.short == reports.count(report => verdict_in(report, position) is some(:short(_)))
    and counts.unsure
      == reports.count(report => verdict_in(report, position) is some(:unsure(_, _)))
    and counts.no_data == reports.count(report => report.outcome is :no_data)
}

spec fn verdict_in(report: SeasonReport, position: Int) -> Verdict? {
  :counted(_, judged) = report.outcome else return none
  judged.get(position)?.verdict
}
