const lunge = Danger { head: Point { x: 500.0, y: 260.0 }, target: Point { x: 500.0, y: 340.0 } }

fn bat_at(x: F64, level: F64) -> Bat { Bat { course: Course { x, level, speed: 170.0 } } }

// How far below its course a bat is, some ticks after it has seen the lunge.
fn swerve_after(ticks: Int, calm: Bat) -> F64 {
  var bat = calm.flown(Sight {}, [lunge], [])
  for _ in 0..ticks { bat = bat.flown(Sight {}, [], []) }
  bat.position().y - bat.course.position().y
}

test "a bat above the target swerves up, and one below it swerves down" {
  expect swerve_after(50, bat_at(500.0, 320.0)).is_near(-115.0, 0.01)
  expect swerve_after(50, bat_at(500.0, 360.0)).is_near(115.0, 0.01)
}

test "a bat that can't see the lunge holds its course" {
  expect swerve_after(50, bat_at(each(300.0, 560.0), 320.0)) == 0.0
}

test "a pup hardly swerves at all" {
  expect swerve_after(50, Bat { ..bat_at(500.0, 320.0), is_pup: true }).is_near(-13.8, 0.01)
}

test "a bat is back on its course by the time that it calms down" {
  expect swerve_after(150, bat_at(500.0, 320.0)).is_near(0.0, 0.001)
  ending = Bat {
    ..bat_at(0.0, 0.0),
    alarm: Alarm { direction: :up, strength: 90, source: lunge.target, ticks: 150 },
  }

  expect not ending.flown(Sight {}, [], []).is_startled()
}

fn alarm_from_cry(x: F64, strength: Strength) -> Alarm? {
  cry = Cry {
    position: Point { x, y: 320.0 },
    alarm: Alarm { direction: :up, strength, source: lunge.target, ticks: 5 },
  }

  bat_at(500.0, 320.0).flown(Sight {}, [], [cry]).alarm
}

test "a neighbor's cry is passed on more weakly, unless it's too far off or too faint" {
  expect alarm_from_cry(each(470.0, 530.0), 80)
    == Alarm { direction: :up, strength: 62, source: lunge.target }
  expect alarm_from_cry(545.0, 80) is none
  expect alarm_from_cry(530.0, 30) is none
}
