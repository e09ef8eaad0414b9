// The runs that are waiting between two nights, which are kept between visits.
import json { Json }
import ./season { Run }

// A run with no night won is never kept.
pub type KeptRun = Run where it.night > 1

// There's only more than one if seasons have been played in several tabs. The newest is last.
pub data Kept { runs: List<KeptRun> = [] }
pub Kept is Json { is_saved = true }

pub fn Kept.newest(self) -> KeptRun? { @runs.last() }

pub fn Kept.add(edit self, run: KeptRun) {
  claim @runs == old @runs + [run] and @newest() == run

  @runs.push(run)
}

// Returns whether the run was there to remove.
pub fn Kept.remove(edit self, run: KeptRun) -> Bool {
  claim result == old @runs.has(run)

  // One win is good for one try, and no other run is lost.
  claim every other: KeptRun {
    @runs.count(it => it == other)
      == old @runs.count(it => it == other) - (if result and other == run { 1 } else { 0 })
  }

  _ = @runs.remove(@runs.find(run) else return false)
  true
}

pub proof fn reads_back_as_it_was_kept(kept: Kept) {
  claim json.try_decode<Kept>(json.encode(kept)) == kept
}
