fn is_seen(sight: Sight, x: F64, y: F64) -> Bool {
  sight.reaches(Point { x: 400.0, y: 300.0 }, Point { x, y })
}

test "a bat sees as far as its range, and no further" {
  expect is_seen(Sight { range: 100.0 }, 460.0, 220.0)
  expect not is_seen(Sight { range: 100.0 }, 461.0, 220.0)
}

test "a bat sees what's overhead, but not what it has left behind" {
  expect is_seen(Sight {}, 380.0, 250.0)
  expect not is_seen(Sight {}, 360.0, 300.0)
}

test "a waterfall hides only what's on its other side" {
  expect not is_seen(Sight { waterfall: 420.0 }, 440.0, 300.0)
  expect is_seen(Sight { waterfall: 450.0 }, 440.0, 300.0)
  expect is_seen(Sight { waterfall: 390.0 }, 440.0, 300.0)
}
