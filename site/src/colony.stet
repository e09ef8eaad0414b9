// All the bats. Only this file can move one from the cave to the air, the sky or a snake.
import ./bat { Bat, Danger, neighbor_range }
import ./sight { Sight }
import ./stream { Stream }
import ./world { Point }

const bats_per_pup = 36

pub type Colony {
  pub readonly size: Int,
  pub readonly inside: Int,
  pub readonly flying: List<Bat> = [],
  pub readonly caught: Int = 0,
  pub readonly escaped: Int = 0,
}
  claim @caught + @escaped + @inside + @flying.size == @size
  claim @caught >= 0 and @escaped >= 0 and @inside >= 0

pub fn Colony.new(size: Size) -> Colony {
  claim result.size == size and result.inside == size

  Colony { size, inside: size }
}

pub fn Colony.is_gone(self) -> Bool { @inside == 0 and @flying.is_empty() }

// Lets the next bat out of the cave, if there is one.
pub fn Colony.release(edit self, stream: Stream) {
  claim @size == old @size and @caught == old @caught and @escaped == old @escaped
  claim @inside == max(old @inside - 1, 0)
  claim every i in (old @flying.size)..@flying.size { not @flying[i].is_startled() }

  if @inside == 0 { return }
  number = @size - @inside
  is_pup = number % bats_per_pup == bats_per_pup - 1
  course = if is_pup { stream.stray_course(number / bats_per_pup) } else { stream.course(number) }
  @flying.push(Bat { course, is_pup })
  @inside -= 1
}

// Moves every bat in the air on by a tick. They all react to how things stood before any moved.
pub fn Colony.fly(edit self, sight: Sight, dangers: [Danger]) {
  claim @size == old @size and @caught == old @caught and @inside == old @inside
  claim @flying.size == old @flying.size

  // A bat swerves only from a danger that it can see, or an alarmed neighbor.
  claim every i, bat in old @flying {
    if @flying[i].is_startled() and not bat.is_startled() {
      (any danger in dangers { sight.reaches(bat.position(), danger.head) })
        or (any other in old @flying {
          other.is_startled() and bat.position().distance_to(other.position()) <= neighbor_range
        })
    }
  }

  // A calm colony never panics by itself.
  claim if dangers.is_empty() and (every bat in old @flying { not bat.is_startled() }) {
    every bat in @flying { not bat.is_startled() }
  }

  cries = @flying.filter_map(bat => bat.cry())
  @flying = @flying.map(bat => bat.flown(sight, dangers, cries))
}

// Counts the bats that have reached the open sky as escaped.
pub fn Colony.see_off(edit self) {
  claim @size == old @size and @caught == old @caught and @inside == old @inside
  claim identical(@flying, (old @flying).filter(bat => not bat.course.is_finished()))

  staying = @flying.filter(bat => not bat.course.is_finished())
  @escaped += @flying.size - staying.size
  @flying = staying
}

// Catches the bat that's nearest to `jaws`, and returns false if none is within `reach`.
pub fn Colony.catch_nearest(edit self, jaws: Point, reach: F64) -> Bool {
  claim @size == old @size and @inside == old @inside and @escaped == old @escaped
  claim @caught == old @caught + (if result { 1 } else { 0 })
  claim result == (any bat in old @flying { bat.position().distance_to(jaws) <= reach })

  index = nearest(@flying, jaws, reach) else return false
  _ = @flying.remove(index)
  @caught += 1
  true
}

fn nearest(bats: [Bat], jaws: Point, reach: F64) -> Int? {
  claim (result is not none) == (any bat in bats { bat.position().distance_to(jaws) <= reach })
  claim if result is some(i) {
    0 <= i < bats.size and bats[i].position().distance_to(jaws) <= reach
  }

  var found: Int? = none, shortest = reach
  for i, bat in bats {
    invariant if found is some(at) {
      0 <= at < i and bats[at].position().distance_to(jaws) <= shortest <= reach
    } else {
      identical(shortest, reach)
        and (every at in 0..i { not (bats[at].position().distance_to(jaws) <= reach) })
    }

    distance = bat.position().distance_to(jaws)
    if distance <= shortest { (found, shortest) = (some(i), distance) }
  }

  found
}
