// Where the browser keeps the runs of all its tabs.
import json
import ./kept { Kept, KeptRun }

const list_key = "runs"

// It's read afresh each time, since another tab may have changed it while this one slept.
fn stored() -> Kept? { json.try_decode<Kept>(try Storage.get(:local, list_key)) }

// Returns false if the browser refuses. With none, it removes whatever is kept.
fn store(kept: Kept?) -> Bool {
  // The stars and the best have keys of their own, so this can't touch them.
  claim before Storage.set(_, key, text) {
    key == "runs" and if text is some(written) { json.try_decode<Kept>(written) == kept }
  }

  Storage.set(:local, list_key, kept.map(it => json.encode(it)))
}

// The run that was won last.
pub fn open() -> KeptRun? { stored()?.newest() }

// Returns none if the browser refuses.
pub fn add(run: KeptRun) -> KeptRun? {
  claim store.calls.size == 1
  claim before store(kept) { kept?.newest() == run }

  var kept = stored() else Kept {}
  kept.add(run)
  if store(kept) { run } else { none }
}

// Returns false if another tab has already removed it.
pub fn remove(run: KeptRun) -> Bool {
  // Whatever the browser refuses, no other run is lost.
  claim before store(rest) {
    last stored() returned some(kept) and every other: KeptRun {
      other == run or times_in(rest, other) == times_in(kept, other)
    }
  }

  // If what was kept has been erased or damaged, no other tab is to blame.
  var kept = stored() else return true
  if not kept.remove(run) { return false }

  // A browser that has begun to refuse saves may still allow a removal.
  if not store(kept) { _ = store(none) }
  true
}

spec fn times_in(kept: Kept?, run: KeptRun) -> Int { kept?.runs.count(it => it == run) else 0 }
