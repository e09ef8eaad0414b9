import ./nights
import ./world { Point }

fn first_night(bats: Size, strikes: List<Int>) -> Plan {
  Plan { cave: Cave { ..nights.all[0].cave, bats }, strikes }
}

fn Plan.is_won(self) -> Bool {
  var hunt = Hunt(@cave)
  while hunt.outcome is none { @step(edit hunt) }
  hunt.outcome != :lost
}

test "a feint, a gold bat and a pup make a fair plan" {
  expect first_night(300, [222, 276, 438]).is_fair()
}

test "a plan that leaves a snake hungry isn't fair" {
  expect not first_night(300, [222, 276]).is_fair()
}

test "a win on pups alone isn't fair" {
  plan = first_night(300, [438, 612])
  expect plan.is_won() and not plan.is_fair()
}

// The last bite is on tick 453, when 182 bats are out.
test "a win isn't fair once the last bat is out" {
  plan = first_night(each(170, 182, 183), [222, 276, 438])
  expect plan.is_won() and plan.is_fair() == (plan.cave.bats == 183)
}

test "a plan isn't fair if a demonstration would open too late for its first strike" {
  plan = first_night(300, [10, 11, 222, 276, 438])
  expect plan.is_won() and not plan.is_fair()
}

test "rings that touch aren't apart, wherever they are in the row" {
  gap = each(0.0, 54.0, 55.0)
  row = [400.0, 600.0, 400.0 + gap].map(x => Perch {
    species: :jade,
    target: Point { x, y: 300.0 },
  })

  expect are_apart(row) == (gap == 55.0)
}
