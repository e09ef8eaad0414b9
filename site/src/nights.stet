// The nights of the game. Each is the same every time that it's played, so it can be learned.
import ./hunt { Cave }
import ./sight { Sight }
import ./snake { Perch, Species }
import ./stream { Stream }
import ./world { Point }

// A night has a snake to feed, and more bats than can come out in a session's head start.
pub data Night {
  title: Text,
  lesson: Text,
  cave: Cave,
  // How many bats have to be left inside for three stars.
  par: Int,
  // On a coached night, time slows and the player is told when a strike would catch.
  is_coached: Bool = false,
} where not cave.perches.is_empty() and cave.bats > 200

pub fn Night.stars_for(self, to_spare: Int) -> Int {
  claim 1 <= result <= 3 and (result == 3) == (to_spare >= @par)

  if to_spare >= @par { 3 } else if to_spare >= @par / 2 { 2 } else { 1 }
}

pub proof fn a_quicker_win_never_earns_less(night: Night, slow: Int, quick: Int) {
  require slow <= quick

  claim night.stars_for(slow) <= night.stars_for(quick)
}

pub type NightIndex = Int where 0 <= it < all.size

fn perch(species: Species, x: F64, y: F64) -> Perch { Perch { species, target: Point { x, y } } }

pub const all: List<Night> = [
  Night {
    title: "The Feint",
    lesson: "Feed both snakes before the cave empties. Calm bats dodge, so miss on purpose: strike "
      + "while the stream runs above Jade's ring, and it folds up into Coral's. "
      + "Then feed Jade a pale pup, which is too slow to dodge.",
    cave: Cave {
      perches: [perch(:jade, 470.0, 360.0), perch(:coral, 660.0, 240.0)],
      bats: 900,
      stream: Stream { speed: 155.0 },
    },
    par: 600,
    is_coached: true,
  },
  Night {
    title: "The Relay",
    lesson: "Startled bats glow gold, and can't dodge a second time. "
      + "One good fold can feed two snakes, if you follow it along the row.",
    cave: Cave {
      perches: [
        perch(:jade, 400.0, 360.0), perch(:coral, 560.0, 230.0), perch(:indigo, 700.0, 265.0),
      ],
      bats: 900,
    },
    par: 500,
    is_coached: true,
  },
  Night {
    title: "High and Low",
    lesson: "Indigo hangs below the stream, and needs bats driven down. Strike through the middle "
      + "to send some each way. From tonight, nobody tells you when.",
    cave: Cave {
      perches: [
        perch(:jade, 400.0, 335.0), perch(:indigo, 560.0, 445.0), perch(:coral, 690.0, 235.0),
      ],
      bats: 840,
      stream: Stream { level: 340.0, pup_dive: 45.0 },
    },
    par: 450,
  },
  Night {
    title: "The Waterfall",
    lesson: "Bats can't see through falling water, so Ivory can take a calm one by surprise. "
      + "Pick the moment, and that bite is also a feint for Orchid.",
    cave: Cave {
      perches: [
        perch(:jade, 350.0, 360.0), perch(:coral, 520.0, 235.0), perch(:ivory, 740.0, 365.0),
        perch(:orchid, 890.0, 245.0),
      ],
      bats: 840,
      sight: Sight { waterfall: 715.0 },
    },
    par: 450,
  },
  Night {
    title: "Backwash",
    lesson: "Alarm runs back up the stream as well as down it. Jade is last in the row, "
      + "so spend the others' turns early, and let her scare bats into the rings behind her.",
    cave: Cave {
      perches: [
        perch(:orchid, 560.0, 275.0), perch(:coral, 640.0, 245.0), perch(:jade, 720.0, 360.0),
      ],
      bats: 780,
      stream: Stream { level: 360.0, sway: 40.0 },
      sight: Sight { range: 220.0 },
    },
    par: 450,
  },
  Night {
    title: "Mist",
    lesson: "In the mist, only the nearest bats see a strike, and the rest must hear of it. "
      + "Folds are short, so aim for their middle.",
    cave: Cave {
      perches: [
        perch(:jade, 360.0, 350.0), perch(:coral, 520.0, 235.0), perch(:indigo, 700.0, 370.0),
        perch(:orchid, 870.0, 250.0),
      ],
      bats: 840,
      sight: Sight { range: 70.0 },
    },
    par: 450,
  },
  Night {
    title: "The Gale",
    lesson: "Five mouths, and a wind at the bats' backs. A snake that's fed can't feint, "
      + "so think about who eats last.",
    cave: Cave {
      perches: [
        perch(:jade, 330.0, 350.0), perch(:coral, 500.0, 235.0), perch(:indigo, 650.0, 370.0),
        perch(:orchid, 810.0, 245.0), perch(:ivory, 950.0, 275.0),
      ],
      bats: 840,
      stream: Stream { speed: 230.0, sway_seconds: 3.5 },
    },
    par: 450,
  },
]
