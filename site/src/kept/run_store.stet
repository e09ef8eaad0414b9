// The waiting runs of all the browser's tabs, whether they have their own keys or are in the inbox.
import ./inbox
import ./own_keys
import ./run_list { KeptRun, times_in }

// A run, and the key that it was found under.
pub data Entry { key: Text, run: KeptRun }

// Every key that may hold a run, from the oldest run to the newest.
fn keys() -> List<Text> { own_keys.all() + [inbox.key] }

// Moves what it can out of the inbox, which takes saves, and then finds the run that was won last.
pub fn tidy_and_find_newest() -> Entry? {
  inbox.move_to_own_keys()
  for key in reverse keys() {
    if run_list.read(key)?.newest() is some(run) { return Entry { key, run } }
  }

  none
}

// Returns none if the browser refuses.
pub fn add(run: KeptRun) -> Entry? {
  // This run is saved first, so tidying can't use up the one save that a browser allows.
  claim inbox.add.calls.size == 1
  claim before inbox.add(added) { added == run and Storage.set never called }

  if inbox.add(run) { tidy_and_find_newest() } else { none }
}

// Returns false if another tab has already removed it. If the browser won't, the run stays.
pub fn remove(entry: Entry) -> Bool {
  // Whatever the browser refuses, no other run is lost, either by a save or with its whole key.
  claim before run_list.save(key, rest) {
    last run_list.read(key) returned some(list) and every other: KeptRun {
      other == entry.run or times_in(rest, other) == times_in(list, other)
    }
  }

  claim before run_list.erase(key) {
    last run_list.read(key) returned some(list)
      and every other: KeptRun { other == entry.run or times_in(list, other) == 0 }
  }

  // The entry's key may be out of date. Any tab can have moved the run out of the inbox since, or
  // ended it and given its key to another run.
  for key in keys() {
    var list = run_list.read(key) else continue
    if not list.remove(entry.run) { continue }
    if not (list.runs.is_empty() and run_list.erase(key)) { _ = run_list.save(key, list) }
    return true
  }

  is_erased_or_damaged(entry.key)
}

// If so, no other tab is to blame for a run that's missing from this key.
fn is_erased_or_damaged(key: Str) -> Bool {
  if run_list.exists(key) { return run_list.read(key) is none }

  // For a run that was still in the inbox, there may never have been an own key to tell by.
  key != inbox.key and own_keys.are_erased()
}
