// What one key in the browser's storage holds, and how it's read, saved and erased.
import json { Json }
import ../season { Run }

// A run that's waiting between two nights. One with no night won is never kept.
pub type KeptRun = Run where it.night > 1

// A run's own key holds just that run. Only the inbox can hold several, with the newest last.
pub data RunList { runs: List<KeptRun> = [] }
pub RunList is Json { is_saved = true }

pub fn RunList.newest(self) -> KeptRun? { @runs.last() }

pub fn RunList.add(edit self, run: KeptRun) {
  claim @runs == old @runs + [run] and @newest() == run

  @runs.push(run)
}

// Returns whether the run was there to remove.
pub fn RunList.remove(edit self, run: KeptRun) -> Bool {
  claim result == old @runs.has(run)

  // One win is good for one try, and no other run is lost.
  claim every other: KeptRun {
    @runs.count(it => it == other)
      == old @runs.count(it => it == other) - (if result and other == run { 1 } else { 0 })
  }

  _ = @runs.remove(@runs.find(run) else return false)
  true
}

pub proof fn reads_back_as_it_was_kept(list: RunList) {
  claim json.try_decode<RunList>(json.encode(list)) == list
}

pub spec fn times_in(list: RunList, run: KeptRun) -> Int { list.runs.count(it => it == run) }

// Whether there's anything under the key, even something that's damaged.
pub fn exists(key: Str) -> Bool { Storage.get(:local, key) is not none }

// It's read afresh each time, since another tab may have changed it while this one slept.
pub fn read(key: Str) -> RunList? { json.try_decode<RunList>(try Storage.get(:local, key)) }

// Returns false if the browser refuses.
pub fn save(key: Str, list: RunList) -> Bool {
  // The stars and the best have keys of their own, so this can't touch them.
  proved require key.starts_with("runs")
  claim before Storage.set(_, changed, text) {
    changed == key and text is some(written) and json.try_decode<RunList>(written) == list
  }

  Storage.set(:local, key, json.encode(list))
}

// Likewise, but it removes the key.
pub fn erase(key: Str) -> Bool {
  proved require key.starts_with("runs")
  claim before Storage.set(_, changed, text) { changed == key and text is none }

  Storage.set(:local, key, none)
}
