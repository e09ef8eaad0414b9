const lunge = Danger { head: Point { x: 500.0, y: 260.0 }, target: Point { x: 500.0, y: 340.0 } }

fn bat_at(x: F64, level: F64) -> Bat { Bat { course: Course { x, level, speed: 170.0 } } }

// How far below its course a bat is, some ticks after it has seen the lunge.
fn swerve_after(ticks: Int, calm: Bat) -> F64 {
  var bat = calm.flown(Sight {}, [lunge], [])
  for _ in 0..ticks { bat = bat.flown(Sight {}, [], []) }
  bat.position().y - bat.course.position().y
}

test "a bat above the target swerves up, and one below it swerves down" {
  expect swerve_after(50, bat_at(500.0, 320.0)).is_near(-115.0, 0.01)
  expect swerve_after(50, bat_at(500.0, 360.0)).is_near(115.0, 0.01)
}

test "a bat that can't see the lunge holds its course" {
  expect swerve_after(50, bat_at(each(300.0, 560.0), 320.0)) == 0.0
}

test "a pup hardly swerves at all" {
  expect swerve_after(50, Bat { ..bat_at(500.0, 320.0), is_pup: true }).is_near(-13.8, 0.01)
}

test "a bat is back on its course by the time that it calms down" {
  expect swerve_after(150, bat_at(500.0, 320.0)).is_near(0.0, 0.001)
  ending = Bat {
    ..bat_at(0.0, 0.0),
    alarm: Alarm { direction: :up, strength: 90, source: lunge.target, ticks: 150 },
  }

  expect not ending.flown(Sight {}, [], []).is_startled()
}

fn alarm_from_cry(x: F64, strength: Strength) -> Alarm? {
  cry = Cry {
    position: Point { x, y: 320.0 },
    alarm: Alarm { direction: :up, strength, source: lunge.target, ticks: 5 },
  }

  bat_at(500.0, 320.0).flown(Sight {}, [], [cry]).alarm
}

test "a neighbor's cry is passed on more weakly, unless it's too far off or too faint" {
  expect alarm_from_cry(each(470.0, 530.0), 80)
    == Alarm { direction: :up, strength: 62, source: lunge.target }
  expect alarm_from_cry(545.0, 80) is none
  expect alarm_from_cry(530.0, 30) is none
}

test "a swerve of any strength goes its own way, smoothly, and no wider than its strength allows" {
  (direction, strength) = (each(Direction.up, Direction.down), each(1..=100))
  var widest = 0.0, last = 0.0
  for ticks in 0..=150 {
    alarm = Alarm { direction, strength, source: lunge.target, ticks }
    bat = Bat { ..bat_at(500.0, 320.0), alarm }
    drop = bat.position().y - bat.course.position().y
    away = if direction == :up { -drop } else { drop }
    expect away >= 0.0 and (away - last).abs() < 5.2
    (widest, last) = (max(widest, away), away)
  }

  expect widest.is_near(1.15 * F64(strength), 0.001) and last == 0.0
}

test "the further a bat is from a lunge, the less it swerves, down to half" {
  strengths = [500.0, 440.0, 350.0, 200.0, 100.0].map(x => {
    Int(lunge.alarm_at(Point { x, y: 320.0 }, Sight { range: 500.0 })?.strength else 0)
  })

  expect strengths == [100, 90, 75, 50, 50]
}
