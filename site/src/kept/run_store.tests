import json
import page { FakeStorage }
import ../rule_helpers { run_at }

with Storage = FakeStorage()

// With so few, tabs often show the same run, and equal runs are often kept.
type TabNumber = Int where 0 <= it < 3
type SmallSeason = Int where 1 <= it <= 3
type Step = win(SmallSeason) | reload | start
type Turn { tab: TabNumber, step: Step, refuses_saves: Bool }

// A browser that allows only so many more saves.
type Grudging { saves_left: Size, allows_removal: Bool = true }

Grudging is Storage {
  forward get, set_if_unchanged, keys, get_file, set_file, files

  fn set(edit self, area: page.StorageArea, key: Str, value: Str?) -> Bool {
    if value is none { return @allows_removal and Storage.set(area, key, none) }
    if @saves_left == 0 { return false }
    @saves_left -= 1
    Storage.set(area, key, value)
  }
}

// Before each run had a key of its own, they were all kept like this.
fn keep_as_before(numbers: [SmallSeason]) {
  runs = numbers.map(number => json.fill(`{"season":?,"night":2,"bats":934}`, number))
  expect Storage.set(:local, "runs", "\{\"runs\":[{runs.join(",")}]}")
}

// Starts every night that's waiting, as a player would by reloading, and gives their seasons.
fn use_up() -> List<Int> {
  var numbers = List<Int>()
  while tidy_and_find_newest() is some(found) {
    numbers.insert(0, found.run.season)
    expect remove(found)
  }

  numbers
}

test "whenever saves are refused, tabs agree with a plain list of the runs that are waiting" (
  earlier: List<SmallSeason>,
  turns: List<Turn>,
) {
  keep_as_before(earlier)
  var waiting = earlier.map(number => Int(number))
  var tabs = List.filled_by(3, _ => tidy_and_find_newest())
  for turn in turns {
    with Storage = Grudging { saves_left: if turn.refuses_saves { 0 } else { 1000 } } {
      match turn.step {
        :win(number) => {
          tabs[turn.tab] = add(run_at(number, 2, 634))
          expect (tabs[turn.tab] is none) == turn.refuses_saves
          if not turn.refuses_saves { waiting.push(number) }
        }
        :reload => {
          tabs[turn.tab] = tidy_and_find_newest()
          expect tabs[turn.tab]?.run.season == waiting.last()
        }
        :start => if tabs[turn.tab].take() is some(shown) {
          expect remove(shown) == waiting.has(shown.run.season)
          if waiting.find(shown.run.season) is some(at) { _ = waiting.remove(at) }
        }
      }
    }
  }

  expect use_up().sorted() == waiting.sorted()
}

test "however few saves are allowed, moving runs to their own keys keeps each once, in order" (
  earlier: List<SmallSeason>,
  allowances: List<u8>,
) {
  keep_as_before(earlier)
  for allowance in allowances {
    with Storage = Grudging { saves_left: allowance % 8 } {
      expect tidy_and_find_newest()?.run.season == earlier.last()
    }
  }

  expect Storage.keys(:local).size <= earlier.size + 2
  expect keys().flat_map(key => run_list.read(key)?.runs else []).map(run => Int(run.season))
    == earlier
}

test "while saves are refused, an earlier version's only run is good for one try" {
  keep_as_before([1])
  with Storage = Grudging { saves_left: 0 } {
    shown = tidy_and_find_newest() else panic("no run was found")
    expect remove(shown) and not remove(shown) and tidy_and_find_newest() is none
  }
}

test "while saves are refused, an earlier version's runs can be played, and none is lost" {
  keep_as_before([1, 2])
  with Storage = Grudging { saves_left: 0 } {
    expect tidy_and_find_newest() is some(shown) and shown.run.season == 2 and remove(shown)
  }

  expect use_up() == [1, 2]
}

test "a run that the browser won't remove can still be played, and ends if it allows a save" {
  shown = add(run_at(42, 2, 634)) else panic("the run wasn't kept")
  saves_left = each(0, 1)
  with Storage = Grudging { saves_left, allows_removal: false } { expect remove(shown) }
  expect use_up().size == 1 - saves_left
}

test "a damaged run can still be played by the tab that shows it, and spoils no other" {
  other = add(run_at(7, 2, 634)) else panic("the run wasn't kept")
  shown = add(run_at(42, 2, 634)) else panic("the run wasn't kept")
  expect Storage.set(:local, shown.key, "bats")
  expect remove(shown) and tidy_and_find_newest() == other
  expect remove(other) and not remove(other)
}

test "the run that was won last is found among more than nine" {
  for number in 1..=12 { _ = add(run_at(number, 2, 634)) }
  expect use_up() == [1, 2, 3, 4, 5, 6, 7, 8, 9, 10, 11, 12]
}
