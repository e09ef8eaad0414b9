// One snake, which waits, lunges, and then either swallows or climbs back up.
import ./bat { Bat, Danger }
import ./world { Point, ease }

pub const lunge_ticks = 14
pub const lunge_length = 105.0
pub const bite_radius = 27.0

// From a press until the jaws have closed, which they do on the tick after the lunge's last.
pub const ticks_to_bite = lunge_ticks + 1

pub table Species | title: Str | skin: Literal | markings: Literal {
  jade            | "Jade"     | "#58d68d"     | "#17694a"
  coral           | "Coral"    | "#ff7a63"     | "#8c2230"
  indigo          | "Indigo"   | "#62b4ff"     | "#23429c"
  orchid          | "Orchid"   | "#f59bf0"     | "#8a2f94"
  ivory           | "Ivory"    | "#f3e9d2"     | "#9a7a52"
}

// Where a snake hangs. It always lunges straight down, and its jaws close at `target`.
pub data Perch { species: Species, target: Point }

pub type Stage = ready | lunging | climbing | fed

// `ticks` is how long the snake has been at its stage.
pub data Snake { perch: Perch, stage: Stage = :ready, ticks: Int = 0, misses: Int = 0 }

pub fn Snake.is_fed(self) -> Bool { @stage == :fed }

pub fn Snake.is_biting(self) -> Bool { @stage == :lunging and @ticks >= lunge_ticks }

// Whether this snake's jaws are closing, with a bat inside its ring.
pub spec fn Snake.snaps_at(self, bat: Bat) -> Bool {
  @is_biting() and bat.position().distance_to(@perch.target) <= 27.0
}

// Each miss tires a snake, so that striking wildly costs more time than waiting does.
pub fn Snake.climb_ticks(self) -> Int {
  // A climb takes at least a second and a half.
  claim 90 <= result <= 270
  claim if @misses <= 1 { result == 90 } else { result > 90 }

  90 + 30 * (@misses - 1).clamp(0, 6)
}

pub proof fn climbs_never_shorten(fresh: Snake, tired: Snake) {
  require 0 <= fresh.misses <= tired.misses

  claim fresh.climb_ticks() <= tired.climb_ticks()
}

// This snake, one tick later. `has_caught` says how its bite went, if it's biting.
pub fn Snake.advanced(self, has_caught: Bool) -> Snake {
  // A lunge never starts by itself, and ends with its one bite. A snake that misses needs its whole
  // climb, and a fed one stays fed.
  claim match @stage {
    :ready => result.stage == :ready
    :lunging if @ticks < 14 => result.stage == :lunging
    :lunging => result.stage == (if has_caught { Stage.fed } else { Stage.climbing })
    :climbing if @ticks + 1 < @climb_ticks() => result.stage == :climbing
    :climbing => result.stage == :ready
    :fed => result.stage == :fed
  }

  claim result.ticks == (if result.stage == @stage { @ticks + 1 } else { 0 })
  claim result.misses == @misses + (if @is_biting() and not has_caught { 1 } else { 0 })
  claim identical(result.perch, @perch)

  if @is_biting() and has_caught {
    Snake { ..self, stage: :fed, ticks: 0 }
  } else if @is_biting() {
    Snake { ..self, stage: :climbing, ticks: 0, misses: @misses + 1 }
  } else if @stage == :climbing and @ticks + 1 >= @climb_ticks() {
    Snake { ..self, stage: :ready, ticks: 0 }
  } else {
    Snake { ..self, ticks: @ticks + 1 }
  }
}

// How far the snake is stretched, from 0 at rest to 1 at its target. A fed one draws up past 0.
pub fn Snake.stretch(self) -> F64 {
  ticks = F64(@ticks)
  match @stage {
    :ready => 0.0
    :lunging => 1.0 - (1.0 - ticks / F64(lunge_ticks)).powi(2)
    :climbing => 1.0 - ease(ticks, 0.0, F64(@climb_ticks()))
    :fed => 1.0 - 1.15 * ease(ticks, 10.0, 130.0)
  }
}

pub fn Snake.head(self) -> Point {
  @perch.target - Point { x: 0.0, y: lunge_length * (1.0 - @stretch()) }
}

// A snake that's hanging still, or climbing slowly, looks like a vine.
pub fn Snake.danger(self) -> Danger? {
  claim (result is not none) == (@stage == :lunging)
  claim if result is some(danger) {
    identical(danger.head, @head()) and identical(danger.target, @perch.target)
  }

  if @stage == :lunging { Danger { head: @head(), target: @perch.target } } else { none }
}
