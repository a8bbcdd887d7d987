// Checks what a call by season asks for, before any file is touched.

import ./blocks { Planting }
import ./seasons { Season }
import ./varieties { Variety }

const most_days = 366

// A mistake in what was asked for.
pub type BadRequest =
  | no_seasons
  | ends_before_start(Season)
  | too_long(Season)
  // The requirement isn't a finite number above zero.
  | bad_requirement(block: Text, variety: Text)
  | repeated_variety(block: Text, variety: Text)

BadRequest is Shown {
  fn text(self) -> Text {
    match self {
      :no_seasons => "there are no seasons"
      :ends_before_start(season) => "the season {season} ends before it starts"
      :too_long(season) =>
        "the season {season} has {season.days()} days, and the most is {most_days}"
      :bad_requirement(block, variety) =>
        "the requirement of {variety} in {block} isn't a finite number above zero"
      :repeated_variety(block, variety) => "{block} lists {variety} twice"
    }
  }
}

pub fn check_seasons(seasons: [Season]) fails BadRequest {
  claim succeeds == are_good_seasons(seasons)

  if seasons.is_empty() { fail :no_seasons }

  for season in seasons {
    if season.days() < 1 { fail :ends_before_start(season) }
    if season.days() > most_days { fail :too_long(season) }
  }
}

pub fn check_varieties(planting: Planting) fails BadRequest {
  spec listed = planting.varieties

  claim succeeds == are_good_varieties(listed)

  var names = Set<Text>()
  for i, variety in planting.varieties {
    invariant every name: Text {
      names.has(name) == any j in 0..i { listed[j].name == name }
    }

    if not (variety.requirement.is_finite() and variety.requirement > 0.0) {
      fail :bad_requirement(planting.block.name, variety.name)
    }

    if not names.add(variety.name) { fail :repeated_variety(planting.block.name, variety.name) }
  }
}

// The terms of the claims above. They say 366 themselves, so that they check `most_days`.

pub spec fn are_good_seasons(seasons: [Season]) -> Bool {
  seasons.size > 0 and every season in seasons {
    0 <= season.last.day_number() - season.first.day_number() < 366
  }
}

pub spec fn are_good_varieties(varieties: [Variety]) -> Bool {
  every i, variety in varieties {
    0.0 < variety.requirement < F64.infinity()
      and every j in 0..i { varieties[j].name != variety.name }
  }
}
