// Where a waiting run belongs: under a key of its own, "runs/1", "runs/2" and so on. A browser that
// refuses saves may still allow a removal, and so such a run can be ended without a save.
import ./run_list { KeptRun, RunList }

// This holds no run and is never removed, so if it has gone, the browser has erased everything.
const witness_key = "runs/witness"

fn key_of(number: Int) -> Text { "runs/{number}" }

fn numbers_in_use() -> List<Int> {
  Storage.keys(:local).filter_map(key => key.strip_prefix("runs/")?.to_int()).sorted()
}

// From the oldest run's to the newest's.
pub fn all() -> List<Text> { numbers_in_use().map(key_of) }

// Returns the run's new key, or none if the browser refuses.
pub fn add(run: KeptRun) -> Text? {
  key = key_of((numbers_in_use().last() else 0) + 1)
  if not run_list.save(witness_key, RunList {}) { return none }
  if run_list.save(key, RunList { runs: [run] }) { key } else { none }
}

// Whether the browser has erased them all, given that one was added.
pub fn are_erased() -> Bool { not run_list.exists(witness_key) }
