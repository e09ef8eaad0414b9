// A hunt whose snakes are hung as it goes along. A snake makes no difference to the bats until it
// lunges, so its place can be chosen just before its first turn. Only one lunges at a time.
import ./bat { Danger, swerve_ticks }
import ./colony { Colony, leaves_at }
import ./hunt { Cave }
import ./plan { Plan }
import ./snake { Perch, Snake, Species, bite_radius, ticks_to_bite }
import ./stream { Course, Stream }
import ./world { Point, ticks_per_second }

// A person needs this long from one press to the next.
pub const ticks_between_strikes = 24

// A gold bat only counts as a meal with this much of its swerve to go at the bite. With less,
// it's nearly back on its course, and about to turn calm.
const least_swerve_left = 15

// A strike on `tick`, by a snake whose ring is at the height `y`.
pub data Chance { tick: Int, y: F64 }

pub type Sketch { pub readonly plan: Plan, colony: Colony, ticks: Int = 0 }

pub fn Sketch.new(cave: Cave) -> Sketch {
  Sketch { plan: Plan { cave, strikes: [] }, colony: Colony(cave.bats) }
}

// Hangs the next snake, has it strike, and waits until the one after it could. Returns whether it
// caught a bat.
pub fn Sketch.hang(edit self, species: Species, x: F64, chance: Chance) -> Bool {
  perch = Perch { species, target: Point { x, y: chance.y.round() } }
  @plan.cave.perches.push(perch)
  @plan.strikes.push(chance.tick)
  @wait_until(chance.tick)
  for ticks in 0..ticks_to_bite {
    @advance([
      Danger { head: Snake { perch, stage: :lunging, ticks }.head(), target: perch.target },
    ])
  }

  has_caught = @colony.catch_nearest(perch.target, bite_radius)
  @wait_until(chance.tick + ticks_between_strikes)
  has_caught
}

fn Sketch.wait_until(edit self, tick: Int) {
  while @ticks < tick { @advance([]) }
}

fn Sketch.advance(edit self, dangers: [Danger]) {
  if @colony.is_next_due(@ticks) { @colony.release(@plan.cave.stream) }
  @colony.fly(@plan.cave.sight, dangers)
  @colony.see_off()
  @ticks += 1
}

// How long a bat takes to fly on to `x`.
pub fn ticks_to(x: F64, course: Course) -> Int {
  seconds = (x - course.x) / course.speed
  (seconds * F64(ticks_per_second)).round().to_int() else panic("a bat is standing still")
}

// The chances at the bats in the air that won't be able to dodge as they cross `x`. Those are the
// gold bats that still have some of their swerve to go by then, and the pups if they're wanted.
pub fn Sketch.meals_crossing(self, x: F64, with_pups: Bool) -> List<Chance> {
  @colony.flying.filter_map(bat => {
    wait = ticks_to(x, bat.course)
    stays_gold = bat.alarm is some(alarm) and alarm.ticks + wait <= swerve_ticks - least_swerve_left
    is_wanted = if bat.is_pup { with_pups } else { stays_gold }
    if wait < ticks_to_bite or not is_wanted { return none }
    var later = bat
    for _ in 0..wait { later = later.flown(@plan.cave.sight, [], []) }
    Chance { tick: @ticks + wait - ticks_to_bite, y: later.position().y }
  })
}

// The chances at each of a colony's pups as it crosses `x`. No strike changes those by much.
pub fn pups_crossing(x: F64, stream: Stream, bats: Size) -> List<Chance> {
  var colony = Colony(bats), chances = List<Chance>()
  for number in 0..bats {
    bat = colony.next_bat(stream)
    tick = leaves_at(number) + ticks_to(x, bat.course) - ticks_to_bite
    if bat.is_pup { chances.push(Chance { tick, y: bat.course.level }) }
    colony.release(stream)
  }

  chances
}
