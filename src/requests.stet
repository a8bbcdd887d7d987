// Checks what a call by season asks for, before any file is touched.

import ./seasons { Season }

const most_days = 366

// A mistake in what was asked for.
pub type BadRequest = no_seasons | ends_before_start(Season) | too_long(Season)

BadRequest is Shown {
  fn text(self) -> Text {
    match self {
      :no_seasons => "there are no seasons"
      :ends_before_start(season) => "the season {season} ends before it starts"
      :too_long(season) =>
        "the season {season} has {season.days()} days, and the most is {most_days}"
    }
  }
}

pub fn check_seasons(seasons: [Season]) fails BadRequest {
  if seasons.is_empty() { fail :no_seasons }

  for season in seasons {
    if season.days() < 1 { fail :ends_before_start(season) }
    if season.days() > most_days { fail :too_long(season) }
  }
}
