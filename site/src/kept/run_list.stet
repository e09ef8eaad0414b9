// What one key in the browser's storage holds: runs that are waiting between two nights.
import json { Json }
import ../season { Run }

// A run with no night won is never kept.
pub type KeptRun = Run where it.night > 1

// A run's own key holds just that run. Only the key "runs" can hold several, with the newest last.
pub data RunList { runs: List<KeptRun> = [] }
pub RunList is Json { is_saved = true }

pub fn RunList.newest(self) -> KeptRun? { @runs.last() }

pub fn RunList.add(edit self, run: KeptRun) {
  claim @runs == old @runs + [run] and @newest() == run

  @runs.push(run)
}

// Returns whether the run was there to remove.
pub fn RunList.remove(edit self, run: KeptRun) -> Bool {
  claim result == old @runs.has(run)

  // One win is good for one try, and no other run is lost.
  claim every other: KeptRun {
    @runs.count(it => it == other)
      == old @runs.count(it => it == other) - (if result and other == run { 1 } else { 0 })
  }

  _ = @runs.remove(@runs.find(run) else return false)
  true
}

pub proof fn reads_back_as_it_was_kept(list: RunList) {
  claim json.try_decode<RunList>(json.encode(list)) == list
}
