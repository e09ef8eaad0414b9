// Where a hunt takes place: on one of the seven nights, or on a night of a season.
import ./caves
import ./hunt { Cave }
import ./nights { NightIndex }
import ./plan { Plan }
import ./season { Run, SeasonNumber }

pub type Venue = night(NightIndex) | season(Run)

pub fn Venue.season_number(self) -> SeasonNumber? {
  if self is :season(run) { run.season } else { none }
}

pub fn Venue.is_coached(self) -> Bool { self is :night(index) and nights.all[index].is_coached }

// The cave, and the strikes of its demonstration. The seven nights have none, since instinct
// demonstrates those.
pub fn Venue.plan(self) -> Plan {
  claim if self is :night(index) { identical(result.cave, nights.all[index].cave) }

  // How a season has been played decides its colony, and nothing else.
  claim if self is :season(run) {
    result.cave.bats == run.bats
      and identical(Cave { ..result.cave, bats: 300 }, caves.of(run.season, run.night).cave)
      and identical(result.strikes, caves.of(run.season, run.night).strikes)
  }

  match self {
    :night(index) => Plan { cave: nights.all[index].cave, strikes: [] }
    :season(run) => {
      var plan = caves.of(run.season, run.night)
      plan.cave.bats = run.bats
      plan
    }
  }
}

// Where another try begins. No night of a season is tried twice in one run.
pub fn Venue.restarted(self) -> Venue {
  claim match self {
    :night(_) => result == self
    :season(run) => result is :season(first)
      and first.season == run.season
      and first.night == 1
      and first.bats == 900
  }

  if self is :season(run) { :season(Run(run.season)) } else { self }
}
