// Where the browser keeps the runs of all its tabs.
//
// A browser that refuses saves may still allow a removal. So each run gets a key of its own, and
// can be ended without a save. They're "runs/1", "runs/2" and so on, with the newest last.
import json
import ./run_list { KeptRun, RunList }

// A run waits in this list until the browser allows it a key. Earlier versions left them all here.
const list_key = "runs"

// This holds no run and is never removed, so if it has gone, the browser has erased everything.
const witness_key = "runs/witness"

// A run, and the key that it was found under.
pub data Entry { key: Text, run: KeptRun }

// It's read afresh each time, since another tab may have changed it while this one slept.
fn stored(key: Str) -> RunList? { json.try_decode<RunList>(try Storage.get(:local, key)) }

// Returns false if the browser refuses. With none, it removes the key.
fn store(key: Str, list: RunList?) -> Bool {
  // The stars and the best have keys of their own, so this can't touch them.
  proved require key.starts_with("runs")
  claim before Storage.set(_, changed, text) {
    changed == key and if text is some(written) { json.try_decode<RunList>(written) == list }
  }

  Storage.set(:local, key, list.map(it => json.encode(it)))
}

fn own_key(number: Int) -> Text { "runs/{number}" }

fn numbers_in_use() -> List<Int> {
  Storage.keys(:local).filter_map(key => key.strip_prefix("runs/")?.to_int()).sorted()
}

// Every key that may hold a run, from the oldest run to the newest.
fn keys() -> List<Text> { numbers_in_use().map(own_key) + [list_key] }

// Moves the list's runs to keys of their own, for as long as the browser allows.
fn spread() {
  // It makes up no runs.
  claim before store(_, list) {
    last stored(_) returned some(found)
      and every run: KeptRun { times_in(list, run) <= times_in(found, run) }
  }

  found = stored(list_key) else return
  var list = copy found
  for run in found.runs {
    invariant every other: KeptRun { times_in(list, other) <= times_in(found, other) }

    key = own_key((numbers_in_use().last() else 0) + 1)
    if not (store(witness_key, RunList {}) and store(key, RunList { runs: [run] })) { return }
    _ = list.remove(run)
    if not store(list_key, copy list) {
      // A run that was in both places would be good for two tries.
      _ = store(key, none)
      return
    }
  }
}

// The run that was won last.
pub fn open() -> Entry? {
  spread()
  for key in reverse keys() {
    if stored(key)?.newest() is some(run) { return Entry { key, run } }
  }

  none
}

// Returns none if the browser refuses.
pub fn add(run: KeptRun) -> Entry? {
  claim store called
  claim before store(_, list) { store called or list?.newest() == run }

  var list = stored(list_key) else RunList {}
  list.add(run)
  if store(list_key, list) { open() } else { none }
}

// Returns false if another tab has already removed it. If the browser won't, the run stays.
pub fn remove(entry: Entry) -> Bool {
  // Whatever the browser refuses, no other run is lost.
  claim before store(key, rest) {
    last stored(key) returned some(list) and every other: KeptRun {
      other == entry.run or times_in(rest, other) == times_in(list, other)
    }
  }

  for key in keys() {
    var list = stored(key) else continue
    if not list.remove(entry.run) { continue }
    if not (list.runs.is_empty() and store(key, none)) { _ = store(key, list) }
    return true
  }

  is_erased_or_damaged(entry.key)
}

// If so, no other tab is to blame for a run that's missing from this key.
fn is_erased_or_damaged(key: Str) -> Bool {
  if Storage.get(:local, key) is not none { return stored(key) is none }

  // There may never have been a witness for a run that was still in the list.
  key != list_key and Storage.get(:local, witness_key) is none
}

spec fn times_in(list: RunList?, run: KeptRun) -> Int { list?.runs.count(it => it == run) else 0 }
