// A season's numbers: which season it is, which night, and how many bats the player has brought.
import json { Json }

pub const last_number = 9999
pub const last_night = 10
pub const first_colony = 900
pub const newcomers = 300

pub type SeasonNumber = Int where 1 <= it <= last_number
pub type NightNumber = Int where 1 <= it <= last_night

// The season that someone has typed the number of.
pub fn parse(typed: Str) -> SeasonNumber? {
  claim match typed.trim().bytes.parse_digits(10) {
    some(number) if 1 <= number <= 9999 => result == number
    else => result is none
  }

  SeasonNumber.of(try typed.trim().bytes.parse_digits(10))
}

// How many seasons there are to draw from, while `open` is open.
pub fn count_besides(open: SeasonNumber?) -> Int {
  if open is none { last_number } else { last_number - 1 }
}

// The season that a random `lot` stands for.
pub fn drawn(lot: Int, open: SeasonNumber?) -> SeasonNumber {
  require 0 <= lot < count_besides(open)

  claim result != open

  if open is some(number) and lot + 1 >= number { lot + 2 } else { lot + 1 }
}

// How far a player has got in a season. Only this file can make one, or read back one that was
// kept, so a night's colony can come from nowhere but the night before.
pub type Run {
  pub readonly season: SeasonNumber,
  pub readonly night: NightNumber,
  pub readonly bats: Size,
}
  claim if @night == 1 { @bats == 900 }
  claim 300 <= @bats <= 600 + 300 * @night

pub Run is Json

pub fn Run.new(season: SeasonNumber) -> Run {
  claim result.season == season and result.night == 1 and result.bats == 900

  Run { season, night: 1, bats: first_colony }
}

// The night that a win leads to.
pub fn Run.after_win(self, to_spare: Int) -> Run? {
  require 0 <= to_spare <= @bats

  claim (result is none) == (@night == 10)
  claim if result is some(next) {
    next.season == @season and next.night == @night + 1 and next.bats == to_spare + 300
  }

  Run { season: @season, night: try NightNumber.of(@night + 1), bats: to_spare + newcomers }
}
