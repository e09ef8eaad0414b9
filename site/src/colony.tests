import ./stream { Course }

// A colony that's all in the air, in single file.
fn file_at(places: [F64]) -> Colony {
  flying = places.map(x => Bat { course: Course { x, level: 300.0, speed: 170.0 } })
  Colony { size: places.size, inside: 0, flying }
}

test "left alone, every bat comes out and escapes" {
  var colony = Colony(40)
  for _ in 0..600 {
    colony.release(Stream {})
    colony.fly(Sight {}, [])
    colony.see_off()
  }

  expect colony.is_gone() and colony.escaped == 40 and colony.caught == 0
}

test "one bat in 36 is a pup" {
  var colony = Colony(360)
  for _ in 0..360 { colony.release(Stream {}) }
  expect colony.flying.count(bat => bat.is_pup) == 10
}

test "of several bats in reach, only the nearest is caught" {
  var colony = file_at([485.0, 502.0, 515.0])
  expect colony.catch_nearest(Point { x: 500.0, y: 300.0 }, 28.0)
  expect colony.flying.map(bat => bat.course.x) == [485.0, 515.0]
}

test "of two bats in the very same place, only one is caught" {
  var colony = file_at([500.0, 500.0])
  expect colony.catch_nearest(Point { x: 500.0, y: 300.0 }, 28.0)
  expect colony.caught == 1 and colony.flying.size == 1
}

test "an alarm runs back along a file of bats that never saw the snake, and dies out" {
  var colony = file_at([500.0, 470.0, 440.0, 410.0, 380.0, 350.0])
  sight = Sight { range: 20.0 }
  spot = Point { x: 500.0, y: 310.0 }
  colony.fly(sight, [Danger { head: spot, target: spot }])
  expect colony.flying.count(bat => bat.is_startled()) == 1

  for _ in 0..60 { colony.fly(sight, []) }
  expect colony.flying.map(bat => Int(bat.alarm?.strength else 0)) == [100, 82, 64, 46, 28, 0]
}
