const perch = Perch { species: :jade, target: Point { x: 400.0, y: 350.0 } }

test "a lunge takes the head from its rest to the target" {
  var snake = Snake { perch, stage: :lunging }
  expect snake.head() == Point { x: 400.0, y: 245.0 }
  while not snake.is_biting() { snake = snake.advanced(false) }
  expect snake.head() == perch.target and snake.ticks == 14
}

test "each miss makes the climb half a second longer, up to four and a half" {
  var snake = Snake { perch }, climbs = List<Int>()
  for _ in 0..8 {
    snake = Snake { ..snake, stage: :lunging, ticks: lunge_ticks }.advanced(false)
    var ticks = 0
    while snake.stage != :ready {
      snake = snake.advanced(false)
      ticks += 1
    }

    climbs.push(ticks)
  }

  expect climbs == [90, 120, 150, 180, 210, 240, 270, 270]
}
