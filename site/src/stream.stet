// The way that bats fly when nothing disturbs them. The cave aims them a little higher and lower in
// turn, like a hose, so the stream ripples although each bat holds its own level.
import math { tau }
import ./world { Point, ease, mix, scatter }

pub const throat = Point { x: 30.0, y: 385.0 }
pub const bats_per_second = 24

pub data Stream {
  // The middle of the stream swings by `sway` on either side of `level`.
  level: F64 = 350.0,
  sway: F64 = 50.0,
  sway_seconds: F64 = 5.0,
  thickness: F64 = 70.0,
  speed: F64 = 170.0,
  // The lowest pups fly this much lower still, for a snake that hangs below the stream.
  pup_dive: F64 = 0.0,
  // How far through its swing the stream starts, and the pups through their levels, from 0 to 1.
  phase: F64 = 0.0,
}

// One bat's way out of the cave, and how far along it the bat is.
pub data Course { x: F64, level: F64, speed: F64, flutter_phase: F64 = 0.0 }

// The course of an adult, which has `number` bats ahead of it.
pub fn Stream.course(self, number: Int) -> Course {
  leaves_at = F64(number) / F64(bats_per_second)
  middle = @level + @sway * (tau * leaves_at / @sway_seconds + tau * @phase).cos()
  Course {
    x: throat.x,
    level: middle + @thickness * (scatter(number, 1) - 0.5),
    speed: @speed * mix(0.96, 1.04, scatter(number, 2)),
    flutter_phase: tau * scatter(number, 3),
  }
}

// Pups ignore the ripple. Steps of the golden ratio spread their levels evenly, so that every snake
// is passed by one sooner or later.
pub fn Stream.stray_course(self, pups_ahead: Int) -> Course {
  part = (F64(pups_ahead) * 0.618034 + @phase).floor_mod(1.0)
  dive = if part < 0.15 { @pup_dive } else { 0.0 }
  Course { x: throat.x, level: @level + mix(85.0, -160.0, part) + dive, speed: @speed * 0.9 }
}

pub fn Course.advanced(self) -> Course { Course { ..self, x: @x + @speed * world.seconds(1) } }

pub fn Course.is_finished(self) -> Bool {
  // No bat escapes while it's in the picture, and none lingers far beyond it.
  claim if result { @x > 1200.0 } else { not (@x > 1215.0) }

  @x > world.width + 15.0
}

// A course fans out from the throat, runs level under the snakes, and then climbs into the sky.
pub fn Course.position(self) -> Point {
  fanned = mix(throat.y, @level, 0.3 + 0.7 * ease(@x, throat.x, 300.0))
  flutter = 4.0 * (@x / 19.0 + @flutter_phase).sin()
  climb = 260.0 * ease(@x, 1000.0, 1400.0)
  Point { x: @x, y: fanned + flutter - climb }
}
