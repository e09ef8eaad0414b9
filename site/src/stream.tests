test "a bat holds its level all the way under the snakes" {
  course = Course { x: F64(each(300..1000)), level: 280.0, speed: 170.0 }
  expect course.position().y.is_near(280.0, 4.001)
}

test "a bat covers its speed in a second" {
  var course = Course { x: 100.0, level: 300.0, speed: 180.0 }
  for _ in 0..60 { course = course.advanced() }
  expect course.x.is_near(280.0, 0.001)
}

test "the stream starts low, and is high half a swing later" {
  stream = Stream { level: 350.0, sway: 50.0, sway_seconds: 5.0, thickness: 0.0 }
  expect stream.course(0).level.is_near(400.0, 0.001)
  expect stream.course(60).level.is_near(300.0, 0.001)
}

test "any eight pups in a row pass close to every level that a snake might strike at" {
  (first, level) = (each(0..20), F64(each(21..42)) * 10.0)
  levels = List.filled_by(8, i => Stream {}.stray_course(first + i).level)
  expect levels.any(other => other.is_near(level, 20.0))
}

test "a phase moves the stream on in its swing, and the pups to other levels" {
  stream = Stream { level: 350.0, sway: 50.0, thickness: 0.0, phase: 0.5 }
  expect stream.course(0).level.is_near(300.0, 0.001)
  expect stream.stray_course(0).level.is_near(312.5, 0.001)
}
