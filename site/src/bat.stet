// One bat, and the only two things that can make it swerve.
import ./sight { Sight }
import ./stream { Course }
import ./world { Point }

pub const neighbor_range = 40.0
pub const swerve_ticks = 150
const widest_swerve = 115.0
const cry_ends_at = 12

// A pup's wings are too weak to get it out of a snake's way.
const pup_agility = 0.12

// An alarm loses this much of its strength each time that it's passed on.
const fade_per_bat = 18

pub type Strength = Int where 1 <= it <= 100

pub table Direction | sign: F64 {
  up                | -1.0
  down              | 1.0
}

// A lunging snake. Bats see its head, and flee from the spot that it's lunging at.
pub data Danger { head: Point, target: Point }

// `source` is the target of the lunge that began it, however many bats have passed it on since.
pub data Alarm { direction: Direction, strength: Strength, source: Point, ticks: Int = 0 }

pub fn Alarm.is_same_swerve(self, other: Alarm) -> Bool {
  @direction == other.direction and @strength == other.strength and @ticks == other.ticks
}

// A bat that has just been startled, as its neighbors hear it.
pub data Cry { position: Point, alarm: Alarm }

pub data Bat { course: Course, is_pup: Bool = false, alarm: Alarm? = none }

pub fn Bat.is_startled(self) -> Bool { @alarm is not none }

pub fn Bat.position(self) -> Point {
  // Nothing but an alarm takes a bat off its course.
  claim if @alarm is none { identical(result, @course.position()) }
  claim identical(result.x, @course.x)

  on_course = @course.position()
  alarm = @alarm else return on_course
  agility = if @is_pup { pup_agility } else { 1.0 }
  Point { x: on_course.x, y: on_course.y + alarm.swerve() * agility }
}

// A swerve starts sharply, is widest a third of the way through, and eases back onto the course.
fn Alarm.swerve(self) -> F64 {
  part = F64(@ticks) / F64(swerve_ticks)
  shape = 6.75 * part * (1.0 - part) * (1.0 - part)
  @direction.sign * widest_swerve * F64(@strength) / 100.0 * shape
}

// A bat cries out a moment after it's startled, so an alarm travels as a wave.
pub fn Bat.cry(self) -> Cry? {
  claim (result is not none) == (@alarm is some(alarm) and 4 <= alarm.ticks < 12)
  claim if result is some(cry) {
    identical(@alarm, some(cry.alarm)) and identical(cry.position, @position())
  }

  alarm = try @alarm
  if 4 <= alarm.ticks < cry_ends_at { Cry { position: @position(), alarm } } else { none }
}

// Whether this bat is crying out, or is about to.
pub fn Bat.is_spreading_alarm(self) -> Bool { @alarm is some(alarm) and alarm.ticks < cry_ends_at }

// Whether a bat at `eye` has this alarm from `danger`: up if it's above the ring, and else down.
pub spec fn Alarm.is_flight_from(self, danger: Danger, eye: Point) -> Bool {
  (@direction == :up) == (eye.y < danger.target.y)
    and @strength >= 50
    and identical(@source, danger.target)
}

// Whether this is what a neighbor makes of `heard`.
pub spec fn Alarm.is_echo_of(self, heard: Alarm) -> Bool {
  @direction == heard.direction and @strength < heard.strength and identical(@source, heard.source)
}

// Whether a cry is near enough, and loud enough, to startle a calm bat at `ear`.
pub spec fn Cry.carries_to(self, ear: Point) -> Bool {
  ear.distance_to(@position) <= 40.0 and @alarm.strength > 36
}

pub spec fn Bat.hears(self, neighbor: Bat) -> Bool {
  neighbor.cry() is some(cry) and cry.carries_to(@position())
}

// How a bat at `eye` takes a danger, if it can see it.
pub fn Danger.alarm_at(self, eye: Point, sight: Sight) -> Alarm? {
  if not sight.reaches(eye, @head) { return none }
  direction = if eye.y < @target.y { Direction.up } else { Direction.down }
  strength = (100.0 - (@target.x - eye.x).abs() / 6.0).to_int_clamped(50, 100)
  Alarm { direction, strength, source: @target }
}

// A neighbor swerves the same way, but less far, so every alarm dies out.
fn Cry.alarm_at(self, ear: Point) -> Alarm? {
  claim if result is some(heard) {
    heard.direction == @alarm.direction and heard.strength < @alarm.strength
  }

  claim if result is some(heard) { identical(heard.source, @alarm.source) }

  is_near = ear.distance_to(@position) <= neighbor_range
  if not is_near or @alarm.strength <= 2 * fade_per_bat { return none }
  Alarm { ..@alarm, strength: @alarm.strength - fade_per_bat, ticks: 0 }
}

fn first_alarm(here: Point, sight: Sight, dangers: [Danger], cries: [Cry]) -> Alarm? {
  for danger in dangers {
    if danger.alarm_at(here, sight) is some(alarm) { return alarm }
  }

  for cry in cries {
    if cry.alarm_at(here) is some(alarm) { return alarm }
  }

  none
}

// This bat, one tick later.
pub fn Bat.flown(self, sight: Sight, dangers: [Danger], cries: [Cry]) -> Bat {
  spec sees_danger = any danger in dangers { sight.reaches(@position(), danger.head) }
  spec hears_cry = any cry in cries { cry.carries_to(@position()) }

  // A bat swerves only from a danger that it can see or an alarmed neighbor, and always from those.
  claim if @alarm is none { result.is_startled() == (sees_danger or hears_cry) }

  // It heeds the danger, or failing that, the cry.
  claim if @alarm is none and result.alarm is some(alarm) {
    alarm.ticks == 0
      and if sees_danger {
        any danger in dangers {
          sight.reaches(@position(), danger.head) and alarm.is_flight_from(danger, @position())
        }
      } else {
        any cry in cries { cry.carries_to(@position()) and alarm.is_echo_of(cry.alarm) }
      }
  }

  // A bat can't dodge twice: once it has begun a swerve, it has to see that one through.
  claim if @alarm is some(before) and result.alarm is some(after) {
    after.direction == before.direction
      and after.strength == before.strength
      and after.ticks == before.ticks + 1
      and identical(after.source, before.source)
  }

  // A swerve lasts two and a half seconds, and then the bat is calm again.
  claim if @alarm is some(before) { result.is_startled() == (before.ticks < 150) }
  claim identical(result.course, @course.advanced()) and result.is_pup == @is_pup

  alarm: Alarm? = match @alarm {
    none => first_alarm(@position(), sight, dangers, cries)
    some(begun) if begun.ticks < swerve_ticks => Alarm { ..begun, ticks: begun.ticks + 1 }
    some(_) => none
  }

  Bat { ..self, course: @course.advanced(), alarm }
}
