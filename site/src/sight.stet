// What a bat can see. Bats always face right, toward the sky.
import ./world { Point }

// A bat's eyes are on the sides of its head, so it can see a little way back.
const backward_glance = 30.0

// `waterfall` is how far across the cave a sheet of water falls, if one does.
pub data Sight { range: F64 = 150.0, waterfall: F64? = none }

pub fn Sight.reaches(self, eye: Point, target: Point) -> Bool {
  // Nothing is seen that's too far off, well behind, or on the other side of the water.
  claim if result {
    eye.distance_to(target) <= @range and target.x >= eye.x - 30.0
  }

  claim if @waterfall is some(x) and (eye.x < x < target.x or target.x < x < eye.x) { not result }

  // Whatever is in plain view is seen.
  spec is_past_water = @waterfall is some(x) and (eye.x < x) != (target.x < x)
  claim if eye.distance_to(target) <= @range and target.x >= eye.x - 30.0 and not is_past_water {
    result
  }

  if @waterfall is some(x) and (eye.x < x) != (target.x < x) { return false }
  target.x >= eye.x - backward_glance and eye.distance_to(target) <= @range
}
