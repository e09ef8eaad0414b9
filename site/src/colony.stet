// All the bats. Only this file can move one from the cave to the air, the sky or a snake.
import ./bat { Bat, Danger, neighbor_range }
import ./sight { Sight }
import ./stream { Stream, bats_per_second }
import ./world { Point, ticks_per_second }

const bats_per_pup = 36

pub type Colony {
  pub readonly size: Int,
  pub readonly inside: Int,
  pub readonly flying: List<Bat> = [],
  pub readonly caught: Int = 0,
  pub readonly escaped: Int = 0,
}
  claim @caught + @escaped + @inside + @flying.size == @size
  claim @caught >= 0 and @escaped >= 0 and @inside >= 0

pub fn Colony.new(size: Size) -> Colony {
  claim result.size == size and result.inside == size

  Colony { size, inside: size }
}

pub fn Colony.is_gone(self) -> Bool {
  claim result == (@caught + @escaped == @size)

  @inside == 0 and @flying.is_empty()
}

// The bat that comes out next, which is calm.
pub fn Colony.next_bat(self, stream: Stream) -> Bat {
  claim not result.is_startled() and result.course.x == 30.0

  number = @size - @inside
  is_pup = number % bats_per_pup == bats_per_pup - 1
  course = if is_pup { stream.stray_course(number / bats_per_pup) } else { stream.course(number) }
  Bat { course, is_pup }
}

// Lets the next bat out of the cave, if there is one.
pub fn Colony.release(edit self, stream: Stream) {
  claim @size == old @size and @caught == old @caught and @escaped == old @escaped
  claim if old @inside == 0 {
    identical(self, old self)
  } else {
    @inside == old @inside - 1 and identical(@flying, old @flying + [old @next_bat(stream)])
  }

  if @inside == 0 { return }
  @flying.push(@next_bat(stream))
  @inside -= 1
}

// The tick on which a bat comes out, if it has `number` bats ahead of it.
pub fn leaves_at(number: Int) -> Int { number * ticks_per_second / bats_per_second }

pub fn Colony.is_next_due(self, tick: Int) -> Bool { leaves_at(@size - @inside) <= tick }

// Moves every bat in the air on by a tick. They all react to how things stood before any moved.
pub fn Colony.fly(edit self, sight: Sight, dangers: [Danger]) {
  claim @size == old @size and @caught == old @caught and @inside == old @inside
  claim @flying.size == old @flying.size

  // A bat swerves only from a danger that it can see, or an alarmed neighbor.
  claim every i, bat in old @flying {
    if @flying[i].is_startled() and not bat.is_startled() {
      (any danger in dangers { sight.reaches(bat.position(), danger.head) })
        or (any other in old @flying {
          other.is_startled() and bat.position().distance_to(other.position()) <= neighbor_range
        })
    }
  }

  // Either of those does startle a calm bat, if the neighbor is crying out loudly enough.
  claim every i, bat in old @flying {
    if (any danger in dangers { sight.reaches(bat.position(), danger.head) })
        or (any other in old @flying { bat.hears(other) }) {
      bat.is_startled() or @flying[i].is_startled()
    }
  }

  // Each bat flies on by the rules for one bat, and keeps its place in the list.
  claim every i, bat in old @flying {
    identical(@flying[i], bat.flown(sight, dangers, (old @flying).filter_map(other => other.cry())))
  }

  // A calm colony never panics by itself.
  claim if dangers.is_empty() and (every bat in old @flying { not bat.is_startled() }) {
    every bat in @flying { not bat.is_startled() }
  }

  cries = @flying.filter_map(bat => bat.cry())
  @flying = @flying.map(bat => bat.flown(sight, dangers, cries))
}

// Counts the bats that have reached the open sky as escaped.
pub fn Colony.see_off(edit self) {
  claim @size == old @size and @caught == old @caught and @inside == old @inside
  claim identical(@flying, (old @flying).filter(bat => not bat.course.is_finished()))

  staying = @flying.filter(bat => not bat.course.is_finished())
  @escaped += @flying.size - staying.size
  @flying = staying
}

// Catches the bat that's nearest to `jaws`, and returns false if none is within `reach`.
pub fn Colony.catch_nearest(edit self, jaws: Point, reach: F64) -> Bool {
  claim @size == old @size and @inside == old @inside and @escaped == old @escaped
  claim @caught == old @caught + (if result { 1 } else { 0 })
  claim result == (any bat in old @flying { bat.position().distance_to(jaws) <= reach })

  // The bat that goes is the nearest one in reach, and the others are left as they were.
  claim if result {
    any i, bat in old @flying {
      bat.position().distance_to(jaws) <= reach
        and is_nearest(bat, old @flying, jaws)
        and identical(@flying, (old @flying)[..i] + (old @flying)[i + 1..])
    }
  } else {
    identical(self, old self)
  }

  index = nearest(@flying, jaws, reach) else return false
  _ = @flying.remove(index)
  @caught += 1
  true
}

spec fn is_nearest(bat: Bat, bats: [Bat], jaws: Point) -> Bool {
  every other in bats {
    not (other.position().distance_to(jaws) < bat.position().distance_to(jaws))
  }
}

fn nearest(bats: [Bat], jaws: Point, reach: F64) -> Int? {
  claim (result is not none) == (any bat in bats { bat.position().distance_to(jaws) <= reach })
  claim if result is some(i) {
    0 <= i < bats.size and bats[i].position().distance_to(jaws) <= reach
  }

  claim if result is some(i) { is_nearest(bats[i], bats, jaws) }

  var found: Int? = none, shortest = reach
  for i, bat in bats {
    invariant if found is some(at) {
      0 <= at < i
        and bats[at].position().distance_to(jaws) <= shortest <= reach
        and identical(shortest, bats[at].position().distance_to(jaws))
        and is_nearest(bats[at], bats[..i], jaws)
    } else {
      identical(shortest, reach)
        and (every at in 0..i { not (bats[at].position().distance_to(jaws) <= reach) })
    }

    distance = bat.position().distance_to(jaws)
    if distance <= shortest { (found, shortest) = (some(i), distance) }
  }

  found
}
