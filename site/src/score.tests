import ./rule_helpers { next_night, run_at }

const seventh = Score { season: 7, nights: 3, to_spare: 410 }

// The best after a run of season 8, whose nights are won with so many to spare.
fn best_after(wins: [Int]) -> Score? {
  var best = Best { score: seventh }, run = Run(8)
  for to_spare in wins {
    best.add(of(run, :won(to_spare)) else panic("a win has a score"))
    run = next_night(run, to_spare)
  }

  best.score
}

test "fewer nights leave the best, and so does a tie" {
  expect best_after([700, 800]) == seventh
  expect best_after([700, 800, 409]) == seventh and best_after([700, 800, 410]) == seventh
}

test "one more bat replaces the best, and so does one more night" {
  expect best_after([700, 800, 411]) == Score { season: 8, nights: 3, to_spare: 411 }
  expect best_after([700, 800, 411, 0]) == Score { season: 8, nights: 4, to_spare: 0 }
}

test "a loss scores the night before, if there was one" {
  expect of(Run(8), :lost) is none
  expect of(run_at(8, 2, 612), :lost) == Score { season: 8, nights: 1, to_spare: 612 }
}

test "ten wins score ten nights, with the last one's bats to spare" {
  expect of(run_at(8, 10, 200), :won(55))?.text() == "10 nights with 55 to spare"
}

test "the first score is the best, even with no bats to spare" {
  var best = Best {}
  expect best.text() == "You have no best season yet."
  best.add(Score { season: 8, nights: 1, to_spare: 0 })
  expect best.text() == "Your best is 1 night with 0 to spare, in season 8."
}
