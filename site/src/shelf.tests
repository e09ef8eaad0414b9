import page { FakeStorage }
import ./season { Run }

with Storage = FakeStorage()

// With so few, tabs often show the same run, and equal runs are often kept.
type TabNumber = Int where 0 <= it < 3
type SmallSeason = Int where 1 <= it <= 3
type Step = win(SmallSeason) | reload | start
type Turn { tab: TabNumber, step: Step, refuses_saves: Bool }

// A browser that allows only so many more saves.
type Grudging { saves_left: Size, allows_removal: Bool = true }

Grudging is Storage {
  forward get, set_if_unchanged, keys, get_file, set_file, files

  fn set(edit self, area: page.StorageArea, key: Str, value: Str?) -> Bool {
    if value is none { return @allows_removal and Storage.set(area, key, none) }
    if @saves_left == 0 { return false }
    @saves_left -= 1
    Storage.set(area, key, value)
  }
}

fn second_night(number: season.SeasonNumber) -> KeptRun {
  Run(number).after_win(634) else panic("the season is over")
}

// Before each run had a key of its own, they were all kept like this.
fn keep_as_before(numbers: [SmallSeason]) {
  runs = numbers.map(number => json.fill(`{"season":?,"night":2,"bats":934}`, number))
  expect Storage.set(:local, "runs", "\{\"runs\":[{runs.join(",")}]}")
}

// Starts every night that's waiting, as a player would by reloading, and gives their seasons.
fn use_up() -> List<Int> {
  var numbers = List<Int>()
  while open() is some(found) {
    numbers.insert(0, found.season)
    expect remove(found)
  }

  numbers
}

test "whenever saves are refused, tabs agree with a plain list of the runs that are waiting" (
  earlier: List<SmallSeason>,
  turns: List<Turn>,
) {
  keep_as_before(earlier)
  var waiting = earlier.map(number => Int(number)), tabs = List.filled_by(3, _ => open())
  for turn in turns {
    with Storage = Grudging { saves_left: if turn.refuses_saves { 0 } else { 1000 } } {
      match turn.step {
        :win(number) => {
          tabs[turn.tab] = add(second_night(number))
          expect (tabs[turn.tab] is none) == turn.refuses_saves
          if not turn.refuses_saves { waiting.push(number) }
        }
        :reload => {
          tabs[turn.tab] = open()
          expect tabs[turn.tab]?.season == waiting.last()
        }
        :start => if tabs[turn.tab].take() is some(shown) {
          expect remove(shown) == waiting.has(shown.season)
          if waiting.find(shown.season) is some(at) { _ = waiting.remove(at) }
        }
      }
    }
  }

  expect use_up().sorted() == waiting.sorted()
}
