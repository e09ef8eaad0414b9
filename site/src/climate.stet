// A season's weather, and what it does to the stream and to the bats' sight.
import random { Rng }
import ./season { NightNumber, SeasonNumber }
import ./sight { Sight }
import ./stream { Stream }

pub table Weather | line: Str {
  clear           | "The air is clear, so bats see a strike from far off, and folds are long."
  mist            | "In the mist, only the nearest bats see a strike, so folds are short."
  gale            | "A gale is at the bats' backs, so they cross a ring in a moment."
  waterfall       | "Bats can't see through the waterfall, so the snake behind it can surprise them."
}

// The four kinds are dealt like cards, and shuffled again when they run out. No kind comes twice
// in a row.
pub fn weather_on(number: SeasonNumber, night: NightNumber) -> Weather {
  var rng = random.new(number), dealt = List<Weather>()
  while dealt.size < night {
    var deck = Weather.all.list()
    rng.shuffle(edit deck)
    if dealt.last() == deck.first() { deck.reverse() }
    dealt.append(deck)
  }

  dealt[night - 1]
}

pub fn Weather.draw_stream(self, edit rng: Rng) -> Stream {
  Stream {
    level: F64(rng.between(320, 385)),
    sway: F64(rng.between(25, 65)),
    sway_seconds: F64(rng.between(30, 65)) / 10.0,
    thickness: F64(rng.between(50, 90)),
    speed: F64(if self == :gale { rng.between(210, 245) } else { rng.between(150, 190) }),
    phase: rng.float(),
  }
}

// `waterfall` is where the water falls, if this is the weather for it.
pub fn Weather.draw_sight(self, edit rng: Rng, waterfall: F64) -> Sight {
  Sight {
    range: F64(if self == :mist { rng.between(65, 90) } else { rng.between(140, 200) }),
    waterfall: if self == :waterfall { waterfall } else { none },
  }
}
